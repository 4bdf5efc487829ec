// Finds the groups of duplicates in a collection, and the doubts between them.

part duplicate_rules

import ./bonds { Bond }
import ./close_pairs
import ./comparing { Comparison }
import ./grouping { Pair }
import ./names { Name }
import ./spellings { Copies, Spellings, WordId, is_listed, spelled }

// The name at `index` in the collection. In the comparison, the group's main name is on the left.
pub data Member { index: Size, name: Text, comparison: Comparison }

pub data Group {
  // The member to keep.
  main: Member,
  // In the collection's order, with the main one among them.
  members: List<Member>,
  // Between any two members.
  lowest_score: F64,
}

// Two names that are alike, but aren't in one group. The earlier is on the left.
pub data Doubt {
  left_index: Size,
  left_name: Text,
  right_index: Size,
  right_name: Text,
  comparison: Comparison,
}

pub data Duplicates {
  // In the order of their first names.
  groups: List<Group>,
  // The highest score comes first, and ties keep the collection's order.
  doubts: List<Doubt>,
}

// This groups spellings and not names, so that a name's copies cost next to nothing. The groups are
// the same: copies score 1, and can only be kept from a name together, so they're in one group
// before any lower score's turn comes. Of the pairs between two spellings, only the first can then
// join anything.
pub fn find(names: [Name], min_score: F64, keep_apart: [(Text, Text)]) -> Duplicates {
  claim fails == any (left, right) in keep_apart { spellings.is_refused(left, right) }
  claim if succeeds { keeps_the_rules(result, names, min_score, keep_apart) }

  known = Spellings(names)
  apart = known.kept_apart(keep_apart)
  found = bonds_in_order(known.copies, apart, names, min_score)
  group_of = join_spellings(known.copies.size, found)
  standing_of = standings(found, group_of, known.copies, names)
  groups = describe_groups(known.id_of, group_of, names, standing_of)
  doubtful = grouping.first_between_groups(found.map(bond => bond.spellings), group_of)

  proof groups_are_allowed(group_of, found, known.copies, apart, names, min_score, keep_apart)
  prove every group in groups { are_allowed(group.members, names, min_score, keep_apart) } by {
    members_are_allowed(group, known.id_of, group_of, known.copies, names, min_score, keep_apart)
  }

  Duplicates { groups, doubts: doubtful.map(at => doubt_about(found[at].first_names, names)) }
}

fn bonds_in_order(copies: [Copies], apart: Set<Pair>, names: [Name], min_score: F64) -> List<Bond> {
  claim every bond in result {
    not apart.has(bond.spellings) and bonds.is_real(bond, copies, min_score)
  }

  var found = List<Bond>()
  close_pairs.for_each(copies.map(same => same.least), min_score, pair => {
    invariant every bond in found {
      not apart.has(bond.spellings) and bonds.is_real(bond, copies, min_score)
    }

    if not apart.has(pair) and bonds.bond_between(pair, copies, names, min_score) is some(bond) {
      found.push(bond)
    }
  })

  found.sort_by(bond => (-bond.likeness.highest(), bond.first_names.low, bond.first_names.high))
  found
}

fn join_spellings(count: Size, found: [Bond]) -> List<Size> {
  claim result.size == count and are_all_bonded(result, found)

  complete = found.filter(bond => bond.likeness.is_complete())
  grouping.join(count, Set.of(complete.map(bond => bond.spellings)))
}

fn describe_groups(
  id_of: [Size?],
  group_of: [Size],
  names: [Name],
  standing_of: [Standing],
) -> List<Group> {
  claim share_no_name(result)
  claim every group in result {
    is_well_formed(group, names) and is_one_group(group, id_of, group_of, names)
  }

  indexes_by_group(id_of, group_of).map(indexes => describe_group(indexes, names, standing_of))
}

// The names of each group of two or more, in the order of their first names.
fn indexes_by_group(id_of: [Size?], group_of: [Size]) -> List<List<Size>> {
  claim every indexes in result {
    indexes.size >= 2
      and is_rising(indexes)
      and are_in_group(indexes, group_at(indexes[0], id_of, group_of), id_of, group_of)
  }

  claim every at, later in result {
    every i in 0..at {
      every a in result[i] { not later.has(a) }
    }
  }

  var by_group = Map<Size, List<Size>>()
  for index, found in id_of {
    invariant every group, indexes in by_group {
      is_rising(indexes)
        and are_in_group(indexes, group, id_of, group_of)
        and every other in indexes { other < index }
    }

    if found is some(id) { by_group.get_or_insert(group_of[id], []).push(index) }
  }

  by_group.values().filter(indexes => indexes.size > 1)
}

// What decides whether a name is its group's main one: how many members have its spelling, and its
// lowest score against the others.
type Standing { count: Size = 0, lowest_score: F64 = 1.0 }

// Returns the standing of each name.
fn standings(found: [Bond], group_of: [Size], copies: [Copies], names: [Name]) -> List<Standing> {
  var all = List.filled(names.size, Standing {})
  for same in copies {
    for index in same.indexes { all[index].count = same.indexes.size }
  }

  for bond in found {
    (a, b) = (bond.spellings.low, bond.spellings.high)
    if group_of[a] != group_of[b] { continue }
    for (own, other, likeness) in [(a, b, bond.likeness), (b, a, bond.likeness.mirrored())] {
      for index in copies[own].indexes {
        (lowest, _) = likeness.range(names[index], copies[other])
        all[index].lowest_score = min(all[index].lowest_score, lowest)
      }
    }
  }

  all
}

fn describe_group(indexes: [Size], names: [Name], standing_of: [Standing]) -> Group {
  claim result.members.size == indexes.size
    and every at, member in result.members { member.index == indexes[at] }
  claim if indexes.size >= 2 and is_rising(indexes) { is_well_formed(result, names) }

  own = indexes.map(index => standing_of[index])
  main_at = own.find_min_by(it => (-it.count, -it.lowest_score)) else panic("a group has members")
  lowest_score = own.map(it => it.lowest_score).min() else panic("a group has members")

  // A comparison can be slow, and a name may be there many times.
  main = names[indexes[main_at]]
  var by_text = Map<Text, Comparison>(), members = List<Member>()
  for at, index in indexes {
    invariant members.size == at and every i, member in members {
      member.index == indexes[i] and is_member(member, main, names)
    }

    invariant every text, known in by_text {
      any name in names { name.text == text and is_comparison(known, main, name) }
    }

    name = names[index]
    comparison = by_text.get_or_insert_by(name.text, () => comparing.compare(main, name))
    members.push(Member { index, name: name.text, comparison })
  }

  Group { main: members[main_at], members, lowest_score }
}

fn doubt_about(pair: Pair, names: [Name]) -> Doubt {
  claim quotes_its_names(result, names)

  (left, right) = (names[pair.low], names[pair.high])
  Doubt {
    left_index: pair.low,
    left_name: left.text,
    right_index: pair.high,
    right_name: right.text,
    comparison: comparing.compare(left, right),
  }
}
