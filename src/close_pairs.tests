import random
import ./comparing
import ./drawn_names { tangled_names }
import ./lexicon { Lexicon }

fn visited(names: [Name], min_score: F64, first_budget: Size = default_first_budget) -> List<Pair> {
  var pairs = List<Pair>()
  for_each(names.map(name => name), min_score, pair => pairs.push(pair), first_budget)
  pairs
}

test "each pair that scores above 0 is visited once, with its own score as the minimum" (
  seed: u32,
) {
  var rng = random.new(seed)
  names = tangled_names(edit rng, entries: rng.below(4))

  // With a small budget, the names are taken in several rounds.
  budget = [1, 2, 4, 8, 64][rng.below(5)]
  for b in 0..names.size {
    for a in 0..b {
      score = comparing.align(names[a], names[b]).score
      if score > 0.0 {
        expect visited(names, score, budget).count(pair => pair == Pair(a, b)) == 1
      }
    }
  }
}

test "names that only share a common word aren't visited, unless the minimum is low" {
  texts: List<Text> = ["Acme Group", "Zenith Group", "Acne Group", "Eastlake"]
  known = Lexicon(texts)
  names = texts.map(text => known.read(text))
  expect visited(names, 0.6) == [Pair(0, 2)]
  expect visited(names, 0.0).size == 3
}
