// Keeps a word that the caller's table gives for a number from being linked with another number.

import ./lexicon { Name }
import ./links { Span, Variation }

// If one side is a word for a number, or is part of one, the other side has no other number in it.
// But two forms of one number may, since "One Hundred" has a word for 1. And a word can always be
// linked with its equal, as "Hundred" is in "One Hundred" and "Two Hundred".
pub spec fn keeps_numbers_apart(left: Name, a: Span, right: Name, b: Span, variation: Variation) -> Bool {
  variation is :same
    or are_one_number(left, a, right, b)
    or not (meets_other_number(left, a, right, b) or meets_other_number(right, b, left, a))
}

spec fn are_one_number(left: Name, a: Span, right: Name, b: Span) -> Bool {
  any x in left.numbers {
    (x.from, x.to) == (a.from, a.to) and any y in right.numbers {
      (y.from, y.to) == (b.from, b.to) and x.id == y.id
    }
  }
}

spec fn meets_other_number(name: Name, span: Span, other: Name, other_span: Span) -> Bool {
  any word in name.numbers {
    word.from <= span.from
      and span.to <= word.to
      and any at in other_span.from..other_span.to { is_other_number(other, at, word.id) }
  }
}

// The word at `at` is in another of the table's numbers, or is one that the table doesn't have.
spec fn is_other_number(name: Name, at: Int, id: Size) -> Bool {
  is_digits = 0 <= at < name.terms.size and name.terms[at].kind is :number
  (any number in name.numbers { number.covers(at) and number.id != id })
    or (is_digits and every number in name.numbers { not number.covers(at) })
}
