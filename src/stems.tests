import random
import ./lexicon { Lexicon }

fn random_letters(edit rng: random.Rng, letters: [Char], most: Size) -> List<Char> {
  List.filled_by(rng.between(0, most), _ => letters[rng.below(letters.size)])
}

// Makes up to two edits, of any kind and in any place.
fn mistyped(edit rng: random.Rng, take word: List<Char>, letters: [Char]) -> List<Char> {
  for _ in 0..rng.below(3) {
    (at, letter) = (rng.below(word.size), letters[rng.below(letters.size)])
    match rng.below(4) {
      0 => word.insert(rng.below(word.size + 1), letter)
      1 => if word.size > 1 { word.remove(at) }
      2 => if at > 0 { word.swap(at - 1, at) }
      else => word[at] = letter
    }
  }

  word
}

test "every typo is looked up, whichever words are in crowds" (seed: u32) {
  var rng = random.new(seed)
  letters = "абвгдежзиклмнопрстуфхцчшщэюя".char_list()[..[3, 10, 28][rng.below(3)]].list()
  (before, after) = (random_letters(edit rng, letters, 12), random_letters(edit rng, letters, 12))
  var keys = List.filled_by(20, _ => before + ['а'] + random_letters(edit rng, letters, 5) + after)
  for at in 0..20 { keys.push(mistyped(edit rng, keys[at], letters)) }
  text = keys.map(key => key.map(letter => "{letter}").join("")).join(" ")
  index = StemIndex(Lexicon([]).read(text).terms, crowd_size: [0, 1, 3, 8, 32][rng.below(5)])

  // What's looked up needn't be one of the words.
  for key in keys + keys.map(key => mistyped(edit rng, key, letters)) {
    found = index.near(key)
    for id, word in keys {
      if word == key or typos.count(word, key) is not none { expect found.has(id) }
    }
  }
}
