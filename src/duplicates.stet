// Finds the groups of duplicates in a collection, and the doubts between them.

import ./comparing { Comparison }
import ./grouping { Pair }
import ./lexicon { Name }
import ./scoring
import ./spellings { spelling_of }

// The name at `index` in the collection. In the comparison, the group's main name is on the left.
pub data Member { index: Size, name: Text, comparison: Comparison }

pub data Group {
  // The member to keep.
  main: Member,
  // In the collection's order, with the main one among them.
  members: List<Member>,
  // Between any two members.
  lowest_score: F64,
}

// Two names that are alike, but aren't in one group. The earlier is on the left.
pub data Doubt {
  left_index: Size,
  left_name: Text,
  right_index: Size,
  right_name: Text,
  comparison: Comparison,
}

pub data Duplicates {
  // In the order of their first names.
  groups: List<Group>,
  // The highest score comes first, and ties keep the collection's order.
  doubts: List<Doubt>,
}

// Two names that are alike.
type Bond { names: Pair, score: F64 }

pub fn find(names: [Name], min_score: F64, keep_apart: [(Text, Text)]) -> Duplicates {
  apart = Set.of(spellings.kept_apart(keep_apart))
  spelled = names.map(name => spelling_of(name.text))
  var bonds = List<Bond>()
  for b in 0..names.size {
    for a in 0..b {
      if apart.has((spelled[a], spelled[b])) or apart.has((spelled[b], spelled[a])) { continue }
      score = likeness(names[a], names[b], min_score)
      if score > 0.0 { bonds.push(Bond { names: Pair(a, b), score }) }
    }
  }

  bonds.sort_by(bond => (-bond.score, bond.names.low, bond.names.high))
  pairs = bonds.map(bond => bond.names)
  group_of = grouping.join(names.size, pairs)

  // Each name's lowest score against the others in its group.
  var lowest = List.filled(names.size, 1.0)
  for bond in bonds {
    (a, b) = (bond.names.low, bond.names.high)
    if group_of[a] != group_of[b] { continue }
    for index in [a, b] { lowest[index] = min(lowest[index], bond.score) }
  }

  var indexes_by_group = Map<Size, List<Size>>()
  for index, group in group_of { indexes_by_group.get_or_insert(group, []).push(index) }

  var groups = List<Group>()
  for _, indexes in indexes_by_group {
    if indexes.size > 1 { groups.push(describe_group(indexes, names, lowest)) }
  }

  doubts = grouping.first_between_groups(pairs, group_of).map(at => doubt_about(pairs[at], names))
  Duplicates { groups, doubts }
}

// The score of two names if they're alike, and otherwise 0.
fn likeness(a: Name, b: Name, min_score: F64) -> F64 {
  alignment = comparing.align(a, b)
  is_alike =
    alignment.score >= min_score and not scoring.has_number_conflict(alignment.chosen, a, b)
  if is_alike { alignment.score } else { 0.0 }
}

fn describe_group(indexes: [Size], names: [Name], lowest: [F64]) -> Group {
  spelled = indexes.map(index => spelling_of(names[index].text))
  main = List
      .filled_by(indexes.size, at => at)
      .find_min_by(at => (-spelled.count(other => other == spelled[at]), -lowest[indexes[at]]))
    else panic("a group has members")

  members = indexes.map(index => Member {
    index,
    name: names[index].text,
    comparison: comparing.compare(names[indexes[main]], names[index]),
  })

  lowest_score = indexes.map(index => lowest[index]).min() else panic("a group has members")
  Group { main: members[main], members, lowest_score }
}

fn doubt_about(pair: Pair, names: [Name]) -> Doubt {
  (left, right) = (names[pair.low], names[pair.high])
  Doubt {
    left_index: pair.low,
    left_name: left.text,
    right_index: pair.high,
    right_name: right.text,
    comparison: comparing.compare(left, right),
  }
}
