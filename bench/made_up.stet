// Makes up company names.
import random

pub fn names(edit rng: random.Rng, count: Size) -> List<Text> {
  vocabulary = List.filled_by(count, _ => made_up_word(edit rng))
  List.filled_by(count, _ => made_up_name(edit rng, vocabulary))
}

fn made_up_word(edit rng: random.Rng) -> Text {
  var word = ""
  for _ in 0..rng.between(2, 4) {
    word.push("bcdfghjklmnprstvwz"[rng.below(18)])
    word.push("aeiou"[rng.below(5)])
    if rng.chance(0.3) { word.push("lnrst"[rng.below(5)]) }
  }

  word
}

// As in real names, a few words are very common and most are rare.
fn made_up_name(edit rng: random.Rng, vocabulary: [Text]) -> Text {
  words = List.filled_by(rng.between(2, 4), _ => {
    rank = F64(vocabulary.size).pow(rng.float().sqrt()).to_int() else panic("a rank is finite")
    vocabulary[rank - 1]
  })

  words.join(" ") + ["", " Co", " Company", " Inc", " Group"][rng.below(5)]
}

pub fn letters(edit rng: random.Rng, size: Size) -> Text {
  var text = ""
  for _ in 0..size { text.push("ABCDEFGHIJKLMNOPQRSTUVWXYZ"[rng.below(26)]) }
  text
}
