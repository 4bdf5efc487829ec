// The caller's table of abbreviations.

import ./phrases { PhraseTable }
import ./words { Word }

pub data Abbreviation { short: Text, long: Text }

pub type AbbreviationError =
  | no_words(Abbreviation)  // One side is empty, or is only punctuation.
  | different_numbers(Abbreviation)

AbbreviationError is Shown {
  fn text(self) -> Text {
    match self {
      :no_words(entry) => "\"{entry.short}\" for \"{entry.long}\" has no words on one side"
      :different_numbers(entry) => "\"{entry.short}\" for \"{entry.long}\" changes a number"
    }
  }
}

// Each long form gets an id, which its short forms share. So "Intl" can be paired with "Int", while
// "Saint" and "Street" stay apart even though both are "St".
pub fn table_of(entries: [Abbreviation]) -> PhraseTable {
  var known = PhraseTable(), ids = Map<List<List<Char>>, Size>()
  for entry in entries {
    (short, long) = (words.split(entry.short), words.split(entry.long))
    if short.is_empty() or long.is_empty() { fail AbbreviationError.no_words(entry) }
    if not numbers_agree(numbers_in(short), numbers_in(long)) {
      fail AbbreviationError.different_numbers(entry)
    }

    next_id = ids.size
    id = ids.get_or_insert(long.map(word => word.key), next_id)
    known.add(short, id)
    known.add(long, id)
  }

  known
}

// A table may spell a number out, as in "1st" for "First", but may not change it.
pub fn numbers_agree(a: [List<Char>], b: [List<Char>]) -> Bool {
  a.is_empty() or b.is_empty() or a == b
}

fn numbers_in(phrase: [Word]) -> List<List<Char>> {
  phrase.filter(word => word.kind is :number).map(word => word.key)
}
