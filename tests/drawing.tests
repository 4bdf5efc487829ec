// Draws choices, words and typos for the tests.
import random

pub fn pick<T: Copy>(edit rng: random.Rng, choices: [T]) -> T {
  rng.choice(choices) else panic("there's nothing to pick")
}

pub fn random_letters(edit rng: random.Rng, letters: [Char], size: Size) -> List<Char> {
  List.filled_by(size, _ => pick(edit rng, letters))
}

// With so few letters, one word often begins another or is its typo. None of them is a numeral.
pub fn word_of_a_and_b(edit rng: random.Rng, most: Size, chance_of_a: F64) -> Text {
  List
    .filled_by(rng.between(1, most), _ => if rng.chance(chance_of_a) { "a" } else { "b" })
    .join("")
}

// Makes up to two edits, of any kind and in any place. A new letter is one of `letters`.
pub fn mistyped(
  edit rng: random.Rng,
  take word: List<Char>,
  letters: [Char],
  fewest_edits: Size = 0,
) -> List<Char> {
  for _ in 0..rng.between(fewest_edits, 2) {
    (at, letter) = (rng.below(word.size), pick(edit rng, letters))
    match rng.below(4) {
      0 => word.insert(rng.below(word.size + 1), letter)
      1 => if word.size > 1 { word.remove(at) }
      2 => if at > 0 { word.swap(at - 1, at) }
      else => word[at] = letter
    }
  }

  word
}
