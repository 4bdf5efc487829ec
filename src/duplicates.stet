// Finds the groups of duplicates in a collection, and the doubts between them.

import ./bonds { Bond }
import ./close_pairs
import ./comparing { Comparison }
import ./grouping { Pair }
import ./lexicon { Name }
import ./spellings { Copies, Spellings }

// The name at `index` in the collection. In the comparison, the group's main name is on the left.
pub data Member { index: Size, name: Text, comparison: Comparison }

pub data Group {
  // The member to keep.
  main: Member,
  // In the collection's order, with the main one among them.
  members: List<Member>,
  // Between any two members.
  lowest_score: F64,
}

// Two names that are alike, but aren't in one group. The earlier is on the left.
pub data Doubt {
  left_index: Size,
  left_name: Text,
  right_index: Size,
  right_name: Text,
  comparison: Comparison,
}

pub data Duplicates {
  // In the order of their first names.
  groups: List<Group>,
  // The highest score comes first, and ties keep the collection's order.
  doubts: List<Doubt>,
}

// This groups spellings and not names, so that a name's copies cost next to nothing. The groups are
// the same: copies score 1, and can only be kept from a name together, so they're in one group
// before any lower score's turn comes. Of the pairs between two spellings, only the first can then
// join anything.
pub fn find(names: [Name], min_score: F64, keep_apart: [(Text, Text)]) -> Duplicates {
  known = Spellings(names)
  apart = known.kept_apart(keep_apart)
  copies = known.copies
  var found = List<Bond>()
  close_pairs.for_each(copies.map(same => same.least), min_score, pair => {
    if not apart.has(pair) and bonds.bond_between(pair, copies, names, min_score) is some(bond) {
      found.push(bond)
    }
  })

  found.sort_by(bond => (-bond.likeness.highest(), bond.first_names.low, bond.first_names.high))
  complete = found.filter(bond => bond.likeness.is_complete()).map(bond => bond.spellings)
  group_of = grouping.join(copies.size, complete)
  doubtful = grouping.first_between_groups(found.map(bond => bond.spellings), group_of)
  Duplicates {
    groups: describe_groups(group_of, copies, names, standings(found, group_of, copies, names)),
    doubts: doubtful.map(at => doubt_about(found[at].first_names, names)),
  }
}

// What decides whether a name is its group's main one: how many members have its spelling, and its
// lowest score against the others.
type Standing { count: Size = 0, lowest_score: F64 = 1.0 }

// Returns the standing of each name.
fn standings(found: [Bond], group_of: [Size], copies: [Copies], names: [Name]) -> List<Standing> {
  var all = List.filled(names.size, Standing {})
  for same in copies {
    for index in same.indexes { all[index].count = same.indexes.size }
  }

  for bond in found {
    (a, b) = (bond.spellings.low, bond.spellings.high)
    if group_of[a] != group_of[b] { continue }
    for (own, other, likeness) in [(a, b, bond.likeness), (b, a, bond.likeness.mirrored())] {
      for index in copies[own].indexes {
        (lowest, _) = likeness.range(names[index], copies[other])
        all[index].lowest_score = min(all[index].lowest_score, lowest)
      }
    }
  }

  all
}

fn describe_groups(
  group_of: [Size],
  copies: [Copies],
  names: [Name],
  standing_of: [Standing],
) -> List<Group> {
  var indexes_by_group = Map<Size, List<Size>>()
  for id, same in copies {
    indexes_by_group.get_or_insert(group_of[id], []).extend(same.indexes)
  }

  var groups = List<Group>()
  for _, indexes in indexes_by_group {
    if indexes.size > 1 {
      groups.push(describe_group(indexes.sorted(), names, standing_of))
    }
  }

  groups
}

fn describe_group(indexes: [Size], names: [Name], standing_of: [Standing]) -> Group {
  own = indexes.map(index => standing_of[index])
  main_at = own.find_min_by(it => (-it.count, -it.lowest_score)) else panic("a group has members")
  lowest_score = own.map(it => it.lowest_score).min() else panic("a group has members")

  // A comparison can be slow, and a name may be there many times.
  main = names[indexes[main_at]]
  var by_text = Map<Text, Comparison>(), members = List<Member>()
  for index in indexes {
    name = names[index]
    comparison = by_text.get_or_insert_by(name.text, () => comparing.compare(main, name))
    members.push(Member { index, name: name.text, comparison })
  }

  Group { main: members[main_at], members, lowest_score }
}

fn doubt_about(pair: Pair, names: [Name]) -> Doubt {
  (left, right) = (names[pair.low], names[pair.high])
  Doubt {
    left_index: pair.low,
    left_name: left.text,
    right_index: pair.high,
    right_name: right.text,
    comparison: comparing.compare(left, right),
  }
}
