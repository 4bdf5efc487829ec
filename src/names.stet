// A name as the lexicon has read it.

import ./phrases { Mention }
import ./weights { Weight }
import ./words { Word }

// A word of a name, with what the lexicon knows about it.
pub data Term { word: Word, weight: Weight, is_filler: Bool } where not word.key.is_empty()

pub fn Term.is_letters(self) -> Bool { @word.kind is :letters | :numeral }

// "Ford" isn't a typo of "for", nor "Zinc" of "Inc". But "Compnay" is one of "Company".
pub fn Term.is_short_filler(self) -> Bool { @is_filler and @word.key.size < 5 }

pub type Name {
  pub readonly text: Text,
  pub readonly terms: List<Term>,
  // Where the name has a phrase from the table of abbreviations.
  pub readonly meanings: List<Mention>,
  // Those of them that are a word for a number, or that number itself, with one id for each number.
  pub readonly numbers: List<Mention>,
  // The words for a number that lie inside a phrase for a different one, as "First" does in "Twenty
  // First". Only the longer phrase counts there, so these are in neither list above.
  pub readonly inner_numbers: List<Mention>,
} where are_within(meanings, terms.size) and are_within(numbers, terms.size)
  claim every a in @numbers {
    every b in @numbers { not a.is_nested_in(b) }
  }

// `meanings` are all the table's phrases in the name, and `numbers` are those that are for a
// number.
pub fn Name.new(
  text: Str,
  take terms: List<Term>,
  take meanings: List<Mention>,
  take numbers: List<Mention>,
) -> Name {
  claim result.text == text and identical(result.terms, old terms)

  inner = phrases.nested(numbers, terms.size)
  meanings.retain(meaning => not inner.has(meaning))
  numbers.retain(number => not inner.has(number))
  Name { text, terms, meanings, numbers, inner_numbers: inner.into_list() }
}

fn are_within(mentions: [Mention], size: Size) -> Bool {
  mentions.all(mention => mention.from < mention.to <= size)
}

pub fn weight_of(terms: [Term]) -> Int { terms.sum(term => Int(term.weight)) }

// Whether two phrases have the same keys in the same order.
pub fn keys_match(a: [Term], b: [Term]) -> Bool {
  if a.size != b.size { return false }
  for at, term in a {
    if term.word.key != b[at].word.key { return false }
  }

  true
}
