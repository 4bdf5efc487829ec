// The caller's table of abbreviations.

import ./phrases { Mention, PhraseTable }
import ./words { Word }

pub data Abbreviation { short: Text, long: Text }

pub type AbbreviationError =
  | no_words(Abbreviation)  // One side is empty, or is only punctuation.
  // The sides have different numbers, or the entry makes one a word for a second number.
  | different_numbers(Abbreviation)

AbbreviationError is Shown {
  fn text(self) -> Text {
    match self {
      :no_words(entry) => "\"{entry.short}\" for \"{entry.long}\" has no words on one side"
      :different_numbers(entry) => "\"{entry.short}\" for \"{entry.long}\" changes a number"
    }
  }
}

type Keys = List<List<Char>>

fn keys_of(phrase: [Word]) -> Keys { phrase.map(word => word.key) }

// Each long form gets an id, which its short forms share. So "Intl" can be paired with "Int", while
// "Saint" and "Street" stay apart even though both are "St".
//
// A phrase that the table pairs with a number alone is a word for that number. It's kept as a short
// form of the number, however it was listed, so that "VII" and "Seven" share the id of 7.
pub type Meanings {
  phrases: PhraseTable = PhraseTable(),
  ids: Map<Keys, Size> = Map(),
  number_ids: Set<Size> = Set(),
  number_by_word: Map<Keys, Size> = Map(),
}

pub fn Meanings.new(entries: [Abbreviation]) -> Meanings {
  var meanings = Meanings {}, number_by_long_form = Map<Keys, List<Word>>()
  for entry in entries {
    (short, long) = (words.split(entry.short), words.split(entry.long))
    if short.is_empty() or long.is_empty() { fail AbbreviationError.no_words(entry) }
    if not numbers_agree(short, long) { fail AbbreviationError.different_numbers(entry) }

    if is_number(short) {
      meanings.add(long, short, entry)
      number_by_long_form[keys_of(long)] = short
    } else {
      meanings.add(short, long, entry)
    }
  }

  // If "12" and "Doz" are both short for "Dozen", then "Doz" is a word for 12 too.
  for entry in entries {
    number = number_by_long_form.get(keys_of(words.split(entry.long))) else continue
    short = words.split(entry.short)
    if numbers_agree(short, number) { meanings.add(short, number, entry) }
  }

  meanings
}

// Fails with `entry` if this would make `short` a word for a second number.
fn Meanings.add(edit self, short: [Word], long: [Word], entry: Abbreviation) {
  next_id = @ids.size
  id = @ids.get_or_insert(keys_of(long), next_id)
  if is_number(long) {
    @number_ids.add(id)
    if @number_by_word.get_or_insert(keys_of(short), id) != id {
      fail AbbreviationError.different_numbers(entry)
    }
  }

  @phrases.add(short, id)
  @phrases.add(long, id)
}

pub fn Meanings.mentions(self, name: [Word]) -> List<Mention> { @phrases.mentions(name) }

// Whether the mention is of a number alone, or of a word for one.
pub fn Meanings.is_for_a_number(self, mention: Mention) -> Bool { @number_ids.has(mention.id) }

fn is_number(phrase: [Word]) -> Bool { phrase is [word] and word.kind is :number }

// A table may spell a number out, as in "1st" for "First", but may not change it.
pub fn numbers_agree(a: [Word], b: [Word]) -> Bool {
  (x, y) = (numbers_in(a), numbers_in(b))
  x.is_empty() or y.is_empty() or x == y
}

fn numbers_in(phrase: [Word]) -> Keys {
  phrase.filter(word => word.kind is :number).map(word => word.key)
}
