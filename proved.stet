// Laws that relate several calls. This file is only here for its proofs.
import ./namematch { Matcher }
import ./src/comparing { Comparison, Phrase }
import ./src/link_rules { number_keys }
import ./src/names { Name, Term }

pub proof fn swapping_keeps_the_score(matcher: Matcher, a: Str, b: Str) {
  claim if matcher.compare(a, b) returns forward {
    if matcher.compare(b, a) returns backward { identical(forward.score, backward.score) }
  }
}

// The harm that rule 3 is there to prevent, without a word about how numbers are paired: Model 12
// never passes for Model 13, unless the caller's table was used.
pub proof fn different_numbers_never_pass(comparison: Comparison, left: Name, right: Name) {
  require comparing.keeps_the_rules(comparison, left, right)
  require every pairing in comparison.pairings { pairing.variation is not :abbreviation }
  require has_own_number(left, right) and has_own_number(right, left)

  claim comparison.score <= 0.5

  prove every pairing in comparison.pairings {
    has_partners(left.terms, pairing.left, right.terms)
      and has_partners(right.terms, pairing.right, left.terms)
  } by {
    numbers_have_partners(left.terms, pairing.left, right.terms, pairing.right)
    numbers_have_partners(right.terms, pairing.right, left.terms, pairing.left)
  }
}

spec fn has_own_number(name: Name, other: Name) -> Bool {
  any term in name.terms {
    term.word.kind is :number and every rival in other.terms { rival.word.key != term.word.key }
  }
}

// Each number in the phrase is somewhere in `others` too.
spec fn has_partners(terms: [Term], phrase: Phrase, others: [Term]) -> Bool {
  every at, term in terms {
    at < phrase.from
      or at >= phrase.to
      or term.word.kind is not :number
      or any other in others { other.word.key == term.word.key }
  }
}

proof fn numbers_have_partners(terms: [Term], a: Phrase, others: [Term], b: Phrase) {
  require a.from <= a.to <= terms.size and b.from <= b.to <= others.size
  require number_keys(terms[a.from..a.to]) == number_keys(others[b.from..b.to])
  claim has_partners(terms, a, others)

  number_keys_has(terms[a.from..a.to])
}

proof fn number_keys_has(terms: [Term]) {
  claim every term in terms {
    term.word.kind is not :number or number_keys(terms).has(term.word.key)
  }

  claim every key in number_keys(terms) {
    any term in terms { term.word.key == key }
  }
}

// "1st" never passes for the "First" of "Twenty First": unless they're the same word, a number or a
// word for one isn't paired with words that lie in a phrase for a different number.
pub proof fn part_of_a_phrase_never_passes(comparison: Comparison, left: Name, right: Name) {
  require comparing.keeps_the_rules(comparison, left, right)

  claim every pairing in comparison.pairings {
    pairing.variation is :same
      or not (takes_a_part(left, pairing.left, right, pairing.right)
        or takes_a_part(right, pairing.right, left, pairing.left))
  }
}

spec fn takes_a_part(name: Name, side: Phrase, other: Name, other_side: Phrase) -> Bool {
  any number in name.numbers {
    (number.from, number.to) == (side.from, side.to) and any phrase in other.numbers {
      phrase.id != number.id and phrase.from <= other_side.from and other_side.to <= phrase.to
    }
  }
}
