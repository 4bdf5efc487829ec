// Tells which names have the same words in the same order.

import ./grouping { Pair }
import ./names { Name }
import ./words { WordKind, words_of }

// All that decides whether two words are the same.
pub type WordId = (List<Char>, WordKind)

type Spelling = List<WordId>

fn spelling_of(text: Str) -> Spelling {
  claim result == spelled(text)

  words.split(text).map(word => (word.key, word.kind))
}

pub spec fn spelled(text: Str) -> [WordId] {
  opaque
  words_of(text).map(word => (word.key, word.kind))
}

// The names that have one spelling, with the two whose text sorts first and last.
pub data Copies { indexes: List<Size>, least: read Name, greatest: read Name }

// A collection's spellings, numbered in the order of their first names.
pub type Spellings {
  pub readonly copies: List<Copies>,
  // For each name. One with no words has none, since it isn't even alike to itself.
  pub readonly id_of: List<Size?>,
  ids: Map<Spelling, Size>,
}
  claim are_numbered(@copies, @ids)

spec fn are_numbered(copies: [Copies], ids: Map<Spelling, Size>) -> Bool {
  every id, same in copies { ids.get(spelled(same.least.text)) == id }
}

pub fn Spellings.new(names: [Name]) -> Spellings {
  claim result.id_of.size == names.size and are_copies(result.copies, result.id_of, names)

  var copies = List<Copies>(), id_of = List<Size?>(), ids = Map<Spelling, Size>()
  for index, name in names {
    invariant id_of.size == index and are_copies(copies, id_of, names) and are_numbered(copies, ids)
    invariant every spelling, id in ids {
      id < copies.size and spelled(copies[id].least.text) == spelling
    }

    spelling = spelling_of(name.text)
    if spelling.is_empty() {
      id_of.push(none)
      continue
    }

    id = ids.get_or_insert(spelling, copies.size)
    if id == copies.size {
      copies.push(Copies { indexes: [], least: name, greatest: name })
    }

    id_of.push(id)
    edit same = copies[id]
    same.indexes.push(index)
    if name.text < same.least.text { same.least = name }
    if name.text > same.greatest.text { same.greatest = name }
  }

  Spellings { copies, id_of, ids }
}

// Each name has the spelling that its id says.
pub spec fn are_copies(copies: [Copies], id_of: [Size?], names: [Name]) -> Bool {
  stand_for_names(copies, names) and every index, found in id_of {
    if found is some(id) {
      index < names.size
        and id < copies.size
        and spelled(names[index].text) == spelled(copies[id].least.text)
    }
  }
}

pub spec fn stand_for_names(copies: [Copies], names: [Name]) -> Bool {
  every same in copies {
    spelled(same.least.text) == spelled(same.greatest.text)
      and (any name in names { identical(name, same.least) })
      and any name in names { identical(name, same.greatest) }
  }
}

pub data NamePair { left: Text, right: Text }

pub type KeepApartError =
  | no_words(NamePair)       // One side is empty, or is only punctuation.
  | same_spelling(NamePair)  // The sides have the same words in the same order.

KeepApartError is Shown {
  fn text(self) -> Text {
    match self {
      :no_words(pair) => "can't keep \"{pair.left}\" and \"{pair.right}\" apart: one has no words"
      :same_spelling(pair) =>
        "can't keep \"{pair.left}\" and \"{pair.right}\" apart: they have the same spelling"
    }
  }
}

// Returns the pairs of the collection's spellings that the caller keeps apart.
pub fn Spellings.kept_apart(self, pairs: [(Text, Text)]) -> Set<Pair> {
  claim fails == any (left, right) in pairs { is_refused(left, right) }
  claim if succeeds { has_listed(result, @copies, pairs) }

  var apart = Set<Pair>()
  for (left, right) in pairs {
    (a, b) = (spelling_of(left), spelling_of(right))
    if a.is_empty() or b.is_empty() { fail KeepApartError.no_words(NamePair { left, right }) }
    if a == b { fail KeepApartError.same_spelling(NamePair { left, right }) }
    if @ids.get(a) is some(x) and @ids.get(b) is some(y) { apart.add(Pair(x, y)) }
  }

  apart
}

pub spec fn is_refused(left: Str, right: Str) -> Bool {
  spelled(left).is_empty() or spelled(right).is_empty() or spelled(left) == spelled(right)
}

// `apart` has every two of the spellings that are listed.
pub spec fn has_listed(apart: Set<Pair>, copies: [Copies], pairs: [(Text, Text)]) -> Bool {
  every a: Size {
    every b: Size {
      a >= copies.size
        or b >= copies.size
        or apart.has(Pair(a, b))
        or not is_listed(pairs, spelled(copies[a].least.text), spelled(copies[b].least.text))
    }
  }
}

// One of the pairs has the two spellings, in this order.
pub spec fn is_listed(pairs: [(Text, Text)], a: [WordId], b: [WordId]) -> Bool {
  any (left, right) in pairs { spelled(left) == a and spelled(right) == b }
}
