// A filler of under 5 letters has no typos, joined or not.
import namematch { Matcher }
import random
import ./drawing { word_of_a_and_b }

fn are_typos(matcher: Matcher, a: Str, b: Str) -> Bool {
  matcher.compare(a, b).pairings is [pairing]
    and pairing.variation is :typo | :joined_typo
    and (pairing.left.text, pairing.right.text) == (a, b)
}

test "a short filler is never the word with the typo, and a longer one has any word's typos" (
  seed: u32,
) {
  var rng = random.new(seed)
  for _ in 0..30 {
    (filler, other) = (word_of_a_and_b(edit rng, 6, 0.7), word_of_a_and_b(edit rng, 6, 0.7))
    beside = word_of_a_and_b(edit rng, 2, 0.7)
    matcher = Matcher([], fillers: [filler])
    for name in [other, "{other} {beside}", "{beside} {other}"] {
      if filler.size < 5 {
        expect not are_typos(matcher, filler, name) and not are_typos(matcher, name, filler)
      } else if name == other {
        expect are_typos(matcher, filler, name) == are_typos(Matcher([]), filler, name)
      }
    }
  }
}

test "in two words that are joined with a typo, a short filler is the one that's intact" (
  seed: u32,
) {
  var rng = random.new(seed)
  for _ in 0..30 {
    (filler, typed) = (word_of_a_and_b(edit rng, 4, 0.7), word_of_a_and_b(edit rng, 4, 0.7))
    matcher = Matcher([], fillers: [filler])
    for word in ["paper", "papre"] {
      if are_typos(matcher, typed + word, "{filler} paper") { expect typed.starts_with(filler) }
      if are_typos(matcher, word + typed, "paper {filler}") { expect typed.ends_with(filler) }
    }

    expect are_typos(matcher, filler + "papre", "{filler} paper")
  }
}
