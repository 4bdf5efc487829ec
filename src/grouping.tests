// For each item, the first item of its group.
fn firsts(group_of: [Size]) -> List<Int> {
  group_of.map(group => group_of.find(group) else panic("it's in the list"))
}

test "a chain of alike pairs doesn't pull its ends together" {
  pairs = [Pair(0, 1), Pair(2, 1), Pair(2, 3), Pair(0, 3)]
  group_of = join(5, Set.of(pairs))
  expect firsts(group_of) == [0, 0, 2, 2, 4]
  expect first_between_groups(pairs, group_of) == [1]
}

test "two groups are joined if all their items are alike" {
  pairs = [Pair(0, 1), Pair(2, 3), Pair(1, 2), Pair(0, 2), Pair(0, 3), Pair(1, 3)]
  group_of = join(4, Set.of(pairs))
  expect firsts(group_of) == [0, 0, 0, 0]
  expect first_between_groups(pairs, group_of) == []
}

test "of two pairs that compete for an item, the earlier is joined" {
  expect firsts(join(3, Set.of([Pair(1, 2), Pair(0, 1)]))) == [0, 1, 1]
}

test "two large groups that lack one pair aren't checked again for each of the others" {
  size = 400
  var within = List<Pair>(), between = List<Pair>()
  for b in 0..2 * size {
    for a in 0..b {
      if a / size == b / size { within.push(Pair(a, b)) } else { between.push(Pair(a, b)) }
    }
  }

  _ = between.pop()
  expect firsts(join(2 * size, Set.of(within + between)))
    == List.filled(size, 0) + List.filled(size, size)
}
