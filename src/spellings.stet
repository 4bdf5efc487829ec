// Tells which names have the same words in the same order.

import ./words { WordKind }

pub type Spelling = List<(List<Char>, WordKind)>

pub fn spelling_of(text: Str) -> Spelling { words.split(text).map(word => (word.key, word.kind)) }

pub data NamePair { left: Text, right: Text }

pub type KeepApartError =
  | no_words(NamePair)       // One side is empty, or is only punctuation.
  | same_spelling(NamePair)  // The sides have the same words in the same order.

KeepApartError is Shown {
  fn text(self) -> Text {
    match self {
      :no_words(pair) => "can't keep \"{pair.left}\" and \"{pair.right}\" apart: one has no words"
      :same_spelling(pair) =>
        "can't keep \"{pair.left}\" and \"{pair.right}\" apart: they have the same spelling"
    }
  }
}

// Returns the spellings of the pairs that the caller keeps apart.
pub fn kept_apart(pairs: [(Text, Text)]) -> List<(Spelling, Spelling)> {
  pairs.map(((left, right)) => {
    (a, b) = (spelling_of(left), spelling_of(right))
    if a.is_empty() or b.is_empty() { fail KeepApartError.no_words(NamePair { left, right }) }
    if a == b { fail KeepApartError.same_spelling(NamePair { left, right }) }
    (a, b)
  })
}
