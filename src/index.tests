import random
import ./comparing
import ./drawn_names { tangled_names }

// The proof that a search misses nothing relies on this.
test "each name that scores above 0 has a ceiling at least that high" (seed: u32) {
  var rng = random.new(seed)
  names = tangled_names(edit rng)
  index = Index(names)
  for query in names {
    ceilings = index.ceilings(query, names)
    for at, name in names {
      ceiling = ceilings.first_where(rank => rank.index == at)?.score else 0.0
      expect comparing.align(query, name).score <= ceiling
    }
  }
}
