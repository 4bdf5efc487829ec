// Learns what words weigh from how many of the caller's names they're in.

import ./words { words_of }

pub type Weight = Int where 1 <= it <= 10_000

// Not quite nothing, so that "S21" is closer to "S21" than to "S21+", and "The The" has a weight.
pub const filler_weight = 10

// What a word weighs where it isn't a filler.
pub type WordWeight = Weight where it >= filler_weight

pub fn learn_weights(names: [Text]) -> Map<List<Char>, WordWeight> {
  var weights = Map<List<Char>, WordWeight>()
  for key, count in name_counts(names) { weights[key] = rarity(count, names.size) }
  weights
}

// How many of the names each word is in.
fn name_counts(names: [Text]) -> Map<List<Char>, Int> {
  claim every key: List<Char> {
    (result.get(key) else 0) == names.count(name => has_key(name, key))
  }

  var counts = Map<List<Char>, Int>()
  for at, name in names {
    invariant every key: List<Char> {
      (counts.get(key) else 0) == names[..at].count(other => has_key(other, key))
    }

    spec before = counts
    keys = Set.of(words.split(name).map(word => word.key))
    prove every key: List<Char> { keys.has(key) == has_key(name, key) }
    for key in keys {
      invariant every other: List<Char> {
        (counts.get(other) else 0)
          == (before.get(other) else 0) + Int(keys.has(other) and not _rest.has(other))
      }

      counts.increment(key)
    }
  }

  counts
}

spec fn has_key(name: Str, key: [Char]) -> Bool {
  any word in words_of(name) { word.key == key }
}

// The inverse document frequency of a word that's in `count` of `total` names, in hundredths. It's
// smoothed so that a word in every name still counts. Weights are whole numbers so that a score
// doesn't depend on the order in which they're added up.
pub fn rarity(count: Size, total: Size) -> WordWeight {
  (100.0 * (1.0 + F64(total + 1) / F64(count + 1)).ln()).round().to_int()
    else panic("the logarithm of a number above 1 is finite")
}
