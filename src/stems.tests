import random
import /tests/drawing { mistyped, random_letters }
import ./lexicon { Lexicon }

test "every typo is looked up, whichever words are in crowds" (seed: u32) {
  var rng = random.new(seed)
  letters = "абвгдежзиклмнопрстуфхцчшщэюя".char_list()[..[3, 10, 28][rng.below(3)]].list()
  before = random_letters(edit rng, letters, rng.between(0, 12))
  after = random_letters(edit rng, letters, rng.between(0, 12))
  var keys = List.filled_by(20, _ => {
    before + ['а'] + random_letters(edit rng, letters, rng.between(0, 5)) + after
  })

  for at in 0..20 { keys.push(mistyped(edit rng, keys[at], letters)) }
  text = keys.map(key => Text.from_chars(key)).join(" ")
  index = StemIndex(Lexicon([]).read(text).terms, crowd_size: [0, 1, 3, 8, 32][rng.below(5)])

  // What's looked up needn't be one of the words.
  for key in keys + keys.map(key => mistyped(edit rng, key, letters)) {
    found = index.near(key)
    for id, word in keys {
      if word == key or typos.count(word, key) is not none { expect found.has(id) }
    }
  }
}
