test "a rarer word never weighs less, and any word outweighs a filler" (a: Size, b: Size, c: Size) {
  counts = [a, b, c].sorted()
  expect rarity(counts[0], counts[2]) >= rarity(counts[1], counts[2]) > filler_weight
}
