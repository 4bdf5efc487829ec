// Tells which names have the same words in the same order.

import ./grouping { Pair }
import ./lexicon { Name }
import ./words { WordKind }

type Spelling = List<(List<Char>, WordKind)>

fn spelling_of(text: Str) -> Spelling { words.split(text).map(word => (word.key, word.kind)) }

// The names that have one spelling, with the two whose text sorts first and last.
pub data Copies { indexes: List<Size>, least: read Name, greatest: read Name }

// A collection's spellings, numbered in the order of their first names.
pub type Spellings { pub readonly copies: List<Copies>, ids: Map<Spelling, Size> }

// A name with no words is left out, since it isn't even alike to itself.
pub fn Spellings.new(names: [Name]) -> Spellings {
  var copies = List<Copies>(), ids = Map<Spelling, Size>()
  for index, name in names {
    if name.terms.is_empty() { continue }
    id = ids.get_or_insert(spelling_of(name.text), copies.size)
    if id == copies.size {
      copies.push(Copies { indexes: [], least: name, greatest: name })
    }

    edit same = copies[id]
    same.indexes.push(index)
    if name.text < same.least.text { same.least = name }
    if name.text > same.greatest.text { same.greatest = name }
  }

  Spellings { copies, ids }
}

pub data NamePair { left: Text, right: Text }

pub type KeepApartError =
  | no_words(NamePair)       // One side is empty, or is only punctuation.
  | same_spelling(NamePair)  // The sides have the same words in the same order.

KeepApartError is Shown {
  fn text(self) -> Text {
    match self {
      :no_words(pair) => "can't keep \"{pair.left}\" and \"{pair.right}\" apart: one has no words"
      :same_spelling(pair) =>
        "can't keep \"{pair.left}\" and \"{pair.right}\" apart: they have the same spelling"
    }
  }
}

// Returns the pairs of the collection's spellings that the caller keeps apart.
pub fn Spellings.kept_apart(self, pairs: [(Text, Text)]) -> Set<Pair> {
  var apart = Set<Pair>()
  for (left, right) in pairs {
    (a, b) = (spelling_of(left), spelling_of(right))
    if a.is_empty() or b.is_empty() { fail KeepApartError.no_words(NamePair { left, right }) }
    if a == b { fail KeepApartError.same_spelling(NamePair { left, right }) }
    if @ids.get(a) is some(x) and @ids.get(b) is some(y) { apart.add(Pair(x, y)) }
  }

  apart
}
