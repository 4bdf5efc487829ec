// Joins items into groups in which every two are alike. An item is a number, counting from 0.

// Two items, or two groups, either way round.
pub type Pair { pub readonly low: Size, pub readonly high: Size }

pub fn Pair.new(a: Size, b: Size) -> Pair { Pair { low: min(a, b), high: max(a, b) } }

// Returns the number of each item's group, which is below `count`. Each of the alike pairs in turn
// joins its two groups, if every item in one is alike to every item in the other.
pub fn join(count: Size, pairs: [Pair]) -> List<Size> {
  alike = Set.of(pairs)
  var group_of: List<Size> = List.filled_by(count, item => item)
  var members: List<List<Size>> = List.filled_by(count, item => [item])

  // Groups only grow, so two that were refused needn't be checked again. They seldom are, since the
  // larger of two groups keeps its number.
  var refused = Set<Pair>()
  for pair in pairs {
    (a, b) = (group_of[pair.low], group_of[pair.high])
    if a == b or refused.has(Pair(a, b)) { continue }
    if not members[a].all(x => members[b].all(y => alike.has(Pair(x, y)))) {
      refused.add(Pair(a, b))
      continue
    }

    (larger, smaller) = if members[a].size >= members[b].size { (a, b) } else { (b, a) }
    moved = replace(edit members[smaller], [])
    for item in moved { group_of[item] = larger }
    members[larger].extend(moved)
  }

  group_of
}

// For each two groups that have a pair between them, returns the position of the first such pair.
pub fn first_between_groups(pairs: [Pair], group_of: [Size]) -> List<Size> {
  var found = List<Size>(), seen = Set<Pair>()
  for at, pair in pairs {
    groups = Pair(group_of[pair.low], group_of[pair.high])
    if groups.low != groups.high and seen.add(groups) { found.push(at) }
  }

  found
}
