// Finds every way that words of one name could be paired with words of another.

import ./link_rules { has_same_links, is_sound }
import ./names { Name }
import ./number_words { keeps_numbers_apart }
import ./run_links
import ./table_links
import ./word_links

// Why words were paired.
pub type Variation =
  | same
  | abbreviation  // "Co" and "Company", by the caller's table
  | typo          // "Papre" and "Paper"
  | initial       // "J" and "John"
  | acronym       // "IBM" and "International Business Machines"
  | joined        // "Northfield" and "North Field"
  | joined_typo   // "Northfeild" and "North Field"
  | cut_short     // "Manuf" and "Manufacturing"

pub type Percent = Int where 0 <= it <= 100

// The words of a name at the positions `from..to`.
pub data Span { from: Size, to: Size } where from < to

pub fn Span.covers(self, at: Int) -> Bool { @from <= at < @to }

// The most words that a name can have for a u64 to hold a bit for each.
pub const max_words_in_bits = 64

// A bit for each word.
pub fn Span.bits(self) -> u64 {
  var bits: u64 = 0
  for at in @from..@to { bits |= u64(1) << at }
  bits
}

pub fn one_word(at: Size) -> Span { Span { from: at, to: at + 1 } }

// A pairing that could be made. Links may compete for a word.
pub data Link { left: Span, right: Span, variation: Variation, similarity: Percent }

pub fn Link.mirrored(self) -> Link { Link { ..self, left: @right, right: @left } }

// Whether the links need the same word.
pub fn clash(a: Link, b: Link) -> Bool { overlap(a.left, b.left) or overlap(a.right, b.right) }

fn overlap(a: Span, b: Span) -> Bool { a.from < b.to and b.from < a.to }

pub fn find(left: Name, right: Name) -> List<Link> {
  claim every link in result { is_sound(link, left.terms, right.terms) }
  claim every link in result {
    keeps_numbers_apart(left, link.left, right, link.right, link.variation)
  }

  claim has_same_links(result, left.terms, right.terms)

  listed = table_links.find(left, right)
  links = word_links.find(left.terms, right.terms, listed)
    + listed
    + run_links.find(left.terms, right.terms)
    + run_links.find(right.terms, left.terms).map(link => link.mirrored())

  number_words.without_mixed_numbers(links, left, right)
}
