// Tells which names of two spellings are alike, without comparing them all.
//
// They needn't all score the same. The text of two names can decide which goes first in a
// comparison, and that can settle a tie between pairings. Nothing else about the text matters.

import ./comparing { goes_first }
import ./grouping { Pair }
import ./names { Name }
import ./numbers_left_over
import ./spellings { Copies }

// The score of two names if they're alike unless kept apart, and otherwise 0.
fn likeness(a: Name, b: Name, min_score: F64) -> F64 {
  claim if result > 0.0 { are_close(a, b, min_score) }

  alignment = comparing.align(a, b)
  is_alike =
    alignment.score >= min_score and not numbers_left_over.found_in_both(alignment.chosen, a, b)
  if is_alike { alignment.score } else { 0.0 }
}

// Comparing the names gives a score above 0 and at least the minimum, and they don't each have a
// number left over.
pub spec fn are_close(a: Name, b: Name, min_score: F64) -> Bool {
  opaque
  alignment = comparing.align(a, b)
  alignment.score > 0.0
    and alignment.score >= min_score
    and not numbers_left_over.exist_in_both(alignment.chosen, a, b)
}

// The likeness of a name of one spelling with a name of another, by where its own name goes.
pub data Likeness { as_first: F64, as_second: F64 }

fn Likeness.new(own: Copies, others: Copies, min_score: F64) -> Likeness {
  // If any two of their names go one way round, then one of these pairs does.
  (a, b) = (own.least, others.greatest)
  (c, d) = (own.greatest, others.least)
  as_first = likeness(a, b, min_score)
  is_one_way = goes_first(a, b) == goes_first(c, d)
  Likeness { as_first, as_second: if is_one_way { as_first } else { likeness(c, d, min_score) } }
}

pub fn Likeness.mirrored(self) -> Likeness {
  Likeness { as_first: @as_second, as_second: @as_first }
}

pub fn Likeness.highest(self) -> F64 { max(@as_first, @as_second) }

// Whether every name of one spelling is alike to every name of the other.
pub fn Likeness.is_complete(self) -> Bool { @as_first > 0.0 and @as_second > 0.0 }

fn Likeness.between(self, own: Name, other: Name) -> F64 {
  if goes_first(own, other) { @as_first } else { @as_second }
}

// The lowest and the highest likeness of a name with the names of the other spelling.
pub fn Likeness.range(self, own: Name, others: Copies) -> (F64, F64) {
  (a, b) = (@between(own, others.least), @between(own, others.greatest))
  (min(a, b), max(a, b))
}

// Two spellings that have alike names. The likeness is that of the low one with the high one.
pub data Bond {
  spellings: Pair,
  likeness: Likeness,
  // Of their pairs with the highest score, this has the earliest names.
  first_names: Pair,
}

pub fn bond_between(spellings: Pair, copies: [Copies], names: [Name], min_score: F64) -> Bond? {
  claim if result is some(bond) {
    bond.spellings == spellings and is_real(bond, copies, min_score)
  }

  (low, high) = (copies[spellings.low], copies[spellings.high])
  found = Likeness(low, high, min_score)
  if found.highest() == 0.0 { return none }
  (a, b) = (first_best(low, high, found, names), first_best(high, low, found.mirrored(), names))
  Bond { spellings, likeness: found, first_names: if a.low <= b.low { a } else { b } }
}

// A complete bond comes from two names that are close.
pub spec fn is_real(bond: Bond, copies: [Copies], min_score: F64) -> Bool {
  not bond.likeness.is_complete() or have_close_names(bond.spellings, copies, min_score)
}

pub spec fn have_close_names(spellings: Pair, copies: [Copies], min_score: F64) -> Bool {
  spellings.high < copies.size
    and are_close(copies[spellings.low].least, copies[spellings.high].greatest, min_score)
}

// The first of `own` that's in a pair with the highest score, and the first name that it has that
// score with.
fn first_best(own: Copies, others: Copies, found: Likeness, names: [Name]) -> Pair {
  best = found.highest()
  a = own.indexes.first_where(index => found.range(names[index], others).1 == best)
    else panic("the score came from one of these names")
  b = others.indexes.first_where(index => found.between(names[a], names[index]) == best)
    else panic("the range came from two of these names")
  Pair(a, b)
}
