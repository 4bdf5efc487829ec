// Finds every way that words of one name could be paired with words of another.

import ./lexicon { Term }
import ./typos

// Why words were paired.
pub type Variation =
  | same
  | typo     // "Papre" and "Paper"
  | initial  // "J" and "John"

pub type Percent = Int where 0 <= it <= 100

const initial_similarity = 60

// The words of a name at the positions `from..to`.
pub data Span { from: Size, to: Size }

pub fn Span.covers(self, at: Int) -> Bool { @from <= at < @to }

pub fn one_word(at: Size) -> Span { Span { from: at, to: at + 1 } }

// A pairing that could be made. Links may compete for a word.
pub data Link { left: Span, right: Span, variation: Variation, similarity: Percent }

pub fn Link.mirrored(self) -> Link { Link { ..self, left: @right, right: @left } }

pub fn find(left: [Term], right: [Term]) -> List<Link> {
  var links = List<Link>()
  for i, a in left {
    for j, b in right {
      if word_to_word(a, b) is some((variation, similarity)) {
        links.push(Link { left: one_word(i), right: one_word(j), variation, similarity })
      }
    }
  }

  links
}

pub fn word_to_word(a: Term, b: Term) -> (Variation, Percent)? {
  if a.key == b.key { return (:same, 100) }
  if not can_vary(a, b) { return none }
  if is_initial(a, b) or is_initial(b, a) { return (:initial, initial_similarity) }
  (:typo, typo_similarity(try typos.count(a.key, b.key), max(a.key.size, b.key.size)))
}

// "VII" isn't a typo of "VIII", and "V" isn't its initial.
fn can_vary(a: Term, b: Term) -> Bool {
  is_letters(a) and is_letters(b) and not (a.kind is :numeral and b.kind is :numeral)
}

fn is_letters(term: Term) -> Bool { term.kind is :letters | :numeral }

fn is_initial(letter: Term, word: Term) -> Bool { letter.key == word.key[..1] }

// The share of the letters that are right, but never so high that a typo is as good as none.
fn typo_similarity(edits: Size, letters: Size) -> Percent {
  min(100 * (letters - edits) / letters, 90)
}
