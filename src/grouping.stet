// Joins items into groups in which every two are alike. An item is a number, counting from 0.

// Two items, or two groups, either way round.
pub type Pair { pub readonly low: Size, pub readonly high: Size }
  claim @low <= @high

pub fn Pair.new(a: Size, b: Size) -> Pair { Pair { low: min(a, b), high: max(a, b) } }

// Each item's group, and each group's items. A group that was merged into another has none.
type Groups { group_of: List<Size>, members: List<List<Size>> }
  claim @members.size == @group_of.size
  claim every item, group in @group_of { group < @members.size and @members[group].has(item) }
  claim every group, items in @members {
    every item in items { item < @group_of.size and @group_of[item] == group }
  }

fn Groups.new(count: Size) -> Groups {
  claim result.group_of.size == count and every item, group in result.group_of { group == item }

  Groups {
    group_of: List.filled_by(count, item => item),
    members: List.filled_by(count, item => [item]),
  }
}

fn Groups.merge(edit self, from: Size, into: Size) {
  require from != into
  claim is_merged(@group_of, old @group_of, from, into)

  moved = replace(edit @members[from], [])
  for item in moved { @group_of[item] = into }

  @members[into].extend(moved)
}

spec fn is_merged(after: [Size], before: [Size], from: Size, into: Size) -> Bool {
  after.size == before.size and every item, group in before {
    after[item] == if group == from { into } else { group }
  }
}

fn Groups.are_alike(self, a: Size, b: Size, alike: Set<Pair>) -> Bool {
  claim result != have_unlike_items(a, b, @group_of, alike)

  @members[a].all(x => @members[b].all(y => alike.has(Pair(x, y))))
}

// Returns the number of each item's group, which is below `count`. The alike pairs are taken in the
// order that they were added. Each joins its two groups, if every item in one is alike to every
// item in the other.
pub fn join(count: Size, alike: Set<Pair>) -> List<Size> {
  claim result.size == count and are_all_alike(result, alike)

  // Two groups with a pair between them stay separate only for a reason.
  claim every pair in alike { is_settled(pair, result, alike) }

  var groups = Groups(count)

  // Groups only grow, so two that were refused needn't be checked again. They seldom are, since the
  // larger of two groups keeps its number.
  var refused = Set<Pair>()
  for pair in alike {
    invariant groups.group_of.size == count and are_all_alike(groups.group_of, alike)
    invariant every two in refused { is_refused(two, groups.group_of, alike) }
    invariant every done in alike { _rest.has(done) or is_settled(done, groups.group_of, alike) }

    (a, b) = (groups.group_of[pair.low], groups.group_of[pair.high])
    if a == b or refused.has(Pair(a, b)) { continue }
    if not groups.are_alike(a, b, alike) {
      refused.add(Pair(a, b))
      continue
    }

    spec before = groups.group_of
    (from, into) = if groups.members[a].size < groups.members[b].size { (a, b) } else { (b, a) }
    groups.merge(from, into)
    proof merging_keeps_the_rules(groups.group_of, before, from, into, alike)
  }

  groups.group_of
}

// Every two items in a group are alike.
pub spec fn are_all_alike(group_of: [Size], alike: Set<Pair>) -> Bool {
  every x: Size {
    every y: Size {
      x >= group_of.size
        or y >= group_of.size
        or x == y
        or group_of[x] != group_of[y]
        or alike.has(Pair(x, y))
    }
  }
}

spec fn have_unlike_items(a: Size, b: Size, group_of: [Size], alike: Set<Pair>) -> Bool {
  any x: Size {
    any y: Size {
      x < group_of.size
        and y < group_of.size
        and group_of[x] == a
        and group_of[y] == b
        and not alike.has(Pair(x, y))
    }
  }
}

spec fn is_refused(two: Pair, group_of: [Size], alike: Set<Pair>) -> Bool {
  not group_of.has(two.low)
    or not group_of.has(two.high)
    or have_unlike_items(two.low, two.high, group_of, alike)
}

spec fn is_settled(pair: Pair, group_of: [Size], alike: Set<Pair>) -> Bool {
  if pair.low >= group_of.size or pair.high >= group_of.size { return false }
  (a, b) = (group_of[pair.low], group_of[pair.high])
  a == b or have_unlike_items(a, b, group_of, alike)
}

proof fn merging_keeps_the_rules(
  after: [Size],
  before: [Size],
  from: Size,
  into: Size,
  alike: Set<Pair>,
) {
  require is_merged(after, before, from, into) and from != into and before.has(into)
  require are_all_alike(before, alike)
  require not have_unlike_items(from, into, before, alike)
    or not have_unlike_items(into, from, before, alike)
  claim are_all_alike(after, alike)
  claim every two: Pair {
    not is_refused(two, before, alike) or is_refused(two, after, alike)
  }

  claim every pair: Pair {
    not is_settled(pair, before, alike) or is_settled(pair, after, alike)
  }
}

// For each two groups that have a pair between them, returns the position of the first such pair.
pub fn first_between_groups(pairs: [Pair], group_of: [Size]) -> List<Size> {
  claim every i in 1..result.size { result[i - 1] < result[i] }
  claim every at in result { is_first_between_groups(at, pairs, group_of) }

  // No pair is lost sight of.
  claim every pair in pairs {
    is_covered(groups_of(pair, group_of), result, pairs, group_of)
  }

  var found = List<Size>(), seen = Set<Pair>()
  for at, pair in pairs {
    invariant every first in found {
      first < at and is_first_between_groups(first, pairs, group_of)
    }

    invariant every two in seen { is_covered(two, found, pairs, group_of) }
    invariant every i in 0..at {
      two = groups_of(pairs[i], group_of)
      two.low == two.high or seen.has(two)
    }

    groups = Pair(group_of[pair.low], group_of[pair.high])
    if groups.low != groups.high and seen.add(groups) { found.push(at) }
  }

  found
}

spec fn is_covered(groups: Pair, found: [Size], pairs: [Pair], group_of: [Size]) -> Bool {
  groups.low == groups.high
    or any at in found { at < pairs.size and groups_of(pairs[at], group_of) == groups }
}

spec fn is_first_between_groups(at: Size, pairs: [Pair], group_of: [Size]) -> Bool {
  if at >= pairs.size { return false }
  groups = groups_of(pairs[at], group_of)
  groups.low != groups.high and every i in 0..at { groups_of(pairs[i], group_of) != groups }
}

spec fn groups_of(pair: Pair, group_of: [Size]) -> Pair {
  Pair(group_of.get(pair.low) else 0, group_of.get(pair.high) else 0)
}
