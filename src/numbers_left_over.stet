// Decides whether two names each have a number left over. Then their score is halved, and they
// aren't alike. A number that only one name has may just have been left out, but two that differ
// set the names apart.

import ./links { Link }
import ./names { Name, keys_match }
import ./phrases { Mention }

pub fn found_in_both(chosen: [Link], left: Name, right: Name) -> Bool {
  claim result == exist_in_both(chosen, left, right)

  is_all_equal = chosen.size == left.terms.size == right.terms.size
    and chosen.all(link => link.variation is :same)

  found_in(left, right, is_all_equal, at => chosen.any(link => link.left.covers(at)))
    and found_in(right, left, is_all_equal, at => chosen.any(link => link.right.covers(at)))
}

// A name has a number left over if one wasn't paired, or if `other` has one only inside a longer
// phrase. But names with the same words have none, and `is_all_equal` says that every word of both
// is paired with its equal.
fn found_in(name: Name, other: Name, is_all_equal: Bool, is_paired: fn(Size) -> Bool) -> Bool {
  has_unpaired_number(name, is_paired) or (not is_all_equal and has_number_inside(name, other))
}

// Digits always count as a number. So does a word for one, or a word in a phrase for one, unless
// it's a filler.
fn has_unpaired_number(name: Name, is_paired: fn(Size) -> Bool) -> Bool {
  is_spelled_out = phrases.coverage(name.numbers, name.terms.size)
  for at, term in name.terms {
    is_number = term.word.kind is :number or (is_spelled_out[at] and not term.is_filler)
    if is_number and not is_paired(at) { return true }
  }

  false
}

// Whether `name` has words for a number that `other` lacks, and `other` has those words inside a
// longer phrase for a different number. The "First" of "First Street" is paired with that of
// "Twenty First Street", but they don't mean the same.
fn has_number_inside(name: Name, other: Name) -> Bool {
  if other.inner_numbers.is_empty() { return false }
  other_ids = Set.of(other.numbers.map(number => number.id))
  name.numbers.any(number => {
    not other_ids.has(number.id)
      and other.inner_numbers.any(inner => counts_against(name, number, other, inner))
  })
}

// The two mentions are of one number in the same words, which aren't all fillers in `name`.
fn counts_against(name: Name, number: Mention, other: Name, inner: Mention) -> Bool {
  if number.id != inner.id { return false }
  own = name.terms[number.from..number.to]
  keys_match(own, other.terms[inner.from..inner.to]) and not own.all(term => term.is_filler)
}

// The rest is the rule as claims state it. It shares only `has_number_inside` with the code, so
// that function is only tested.
pub spec fn exist_in_both(chosen: [Link], left: Name, right: Name) -> Bool {
  is_all_equal = chosen.size == left.terms.size == right.terms.size
    and every link in chosen { link.variation is :same }

  exist_in(left, right, is_all_equal, at => chosen.any(link => link.left.covers(at)))
    and exist_in(right, left, is_all_equal, at => chosen.any(link => link.right.covers(at)))
}

pub spec fn exist_in(
  name: Name,
  other: Name,
  is_all_equal: Bool,
  is_paired: fn(Int) -> Bool,
) -> Bool {
  (any at in 0..name.terms.size { counts_as_number(name, at) and not is_paired(at) })
    or (not is_all_equal and has_number_inside(name, other))
}

spec fn counts_as_number(name: Name, at: Int) -> Bool {
  0 <= at < name.terms.size
    and (name.terms[at].word.kind is :number
      or (not name.terms[at].is_filler and any number in name.numbers { number.covers(at) }))
}
