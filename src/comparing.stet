// Pairs up the words of two names, and describes the outcome.

import ./choosing
import ./link_rules
import ./links { Link, Percent, Span, Variation }
import ./names { Name }
import ./number_words { keeps_numbers_apart }
import ./numbers_left_over
import ./same_words { have_same_words }
import ./scoring

// One or more neighboring words of a name.
pub data Phrase {
  // The words as they were written, which is `name[start..end]`.
  text: Text,
  start: Size,
  end: Size,
  // They are the words `from..to`, counting from 0.
  from: Size,
  to: Size,
}

fn Phrase.covers(self, word: Int) -> Bool { @from <= word < @to }

// The similarity is above 0, and is 1 only for the same word.
pub data Pairing { left: Phrase, right: Phrase, variation: Variation, similarity: F64 }

pub data Comparison {
  // From 0, if nothing was paired, to 1, if the names have the same words.
  score: F64,
  // In the order of their words in the left name.
  pairings: List<Pairing>,
  // Each leftover is a single word.
  left_leftovers: List<Phrase>,
  right_leftovers: List<Phrase>,
}

pub fn compare(left: Name, right: Name) -> Comparison { describe(align(left, right), left, right) }

pub type Alignment { pub readonly score: F64, pub readonly chosen: List<Link> }
  claim choosing.share_no_word(@chosen)

// The work is always done with the names in the same order, so that a tie between two choices of
// links can't be settled differently when they're swapped.
pub fn align(left: Name, right: Name) -> Alignment {
  claim is_sound(result, left, right)

  if goes_first(left, right) { return align_in_order(left, right) }
  swapped = align_in_order(right, left)
  Alignment { score: swapped.score, chosen: swapped.chosen.map(link => link.mirrored()) }
}

// The longer name goes first, since choosing links costs more for each word on the right.
pub fn goes_first(a: Name, b: Name) -> Bool {
  if a.terms.size == b.terms.size { a.text <= b.text } else { a.terms.size > b.terms.size }
}

fn align_in_order(left: Name, right: Name) -> Alignment {
  claim is_sound(result, left, right)

  chosen = choosing.choose(links.find(left, right), left.terms, right.terms)
  Alignment { score: scoring.score(chosen, left, right), chosen }
}

pub spec fn is_sound(alignment: Alignment, left: Name, right: Name) -> Bool {
  opaque
  scoring.is_fair(alignment.score, alignment.chosen, left, right)
    and same_words_score_1(alignment.score, left, right)
    and (alignment.score > 0.0) == (alignment.chosen.size > 0)
    and link_rules.links_shared_words(alignment.chosen, left.terms, right.terms)
    and every link in alignment.chosen {
      link_rules.is_sound(link, left.terms, right.terms)
        and keeps_numbers_apart(left, link.left, right, link.right, link.variation)
    }
}

spec fn same_words_score_1(score: F64, left: Name, right: Name) -> Bool {
  left.terms.is_empty() or not have_same_words(left.terms, right.terms) or score == 1.0
}

pub fn describe(alignment: Alignment, left: Name, right: Name) -> Comparison {
  claim identical(result.score, alignment.score)

  // The last claim is much quicker to prove with its parts proved first.
  claim accounts_for_each_word(result, left.terms.size, right.terms.size)
  claim quotes_its_words(result, left, right) and result.pairings.size == alignment.chosen.size
  claim if link_rules.links_shared_words(alignment.chosen, left.terms, right.terms) {
    pairs_shared_words(result, left, right)
  }

  claim if scoring.is_fair(alignment.score, alignment.chosen, left, right) {
    has_fair_score(result, left, right)
  }

  claim if is_sound(alignment, left, right) { keeps_the_rules(result, left, right) }

  chosen = alignment.chosen.sorted_by(link => link.left.from)
  pairings = chosen.map(link => pairing_of(link, left, right))

  prove every word: Int {
    pairings.count(pairing => pairing.left.covers(word))
      == chosen.count(link => link.left.covers(word))
  }

  prove every word: Int {
    pairings.count(pairing => pairing.right.covers(word))
      == chosen.count(link => link.right.covers(word))
  }

  prove choosing.share_no_word(chosen)

  Comparison {
    score: alignment.score,
    pairings,
    left_leftovers: leftovers(left, pairings.map(pairing => pairing.left)),
    right_leftovers: leftovers(right, pairings.map(pairing => pairing.right)),
  }
}

// What a caller can rely on in any comparison, whether it came from `compare` or from a search.
pub spec fn keeps_the_rules(comparison: Comparison, left: Name, right: Name) -> Bool {
  opaque
  accounts_for_each_word(comparison, left.terms.size, right.terms.size)
    and quotes_its_words(comparison, left, right)
    and pairs_shared_words(comparison, left, right)
    and has_fair_score(comparison, left, right)
    and same_words_score_1(comparison.score, left, right)
    and (comparison.score > 0.0) == (comparison.pairings.size > 0)
    and every pairing in comparison.pairings {
      is_allowed(pairing, left, right)
        and keeps_number_words(pairing, left, right)
        and is_well_labeled(pairing, left, right)
    }
}

// Each word of each name is in exactly one pairing or leftover.
spec fn accounts_for_each_word(comparison: Comparison, left_size: Int, right_size: Int) -> Bool {
  (every word in 0..left_size {
    comparison.pairings.count(pairing => pairing.left.covers(word))
        + comparison.left_leftovers.count(phrase => phrase.covers(word))
      == 1
  })
    and every word in 0..right_size {
      comparison.pairings.count(pairing => pairing.right.covers(word))
          + comparison.right_leftovers.count(phrase => phrase.covers(word))
        == 1
    }
}

// Each phrase is the part of its name that has its words. A leftover is one word, and the pairings
// are in the order of the left name.
spec fn quotes_its_words(comparison: Comparison, left: Name, right: Name) -> Bool {
  pairings = comparison.pairings
  (every pairing in pairings {
    is_quote(pairing.left, left) and is_quote(pairing.right, right)
  })
    and (every at in 1..pairings.size { pairings[at - 1].left.from <= pairings[at].left.from })
    and are_single_words(comparison.left_leftovers, left)
    and are_single_words(comparison.right_leftovers, right)
}

spec fn is_quote(phrase: Phrase, name: Name) -> Bool {
  phrase.from < phrase.to <= name.terms.size
    and phrase.start == name.terms[phrase.from].word.start
    and phrase.end == name.terms[phrase.to - 1].word.end
    and phrase.start <= phrase.end <= name.text.size
    and phrase.text.bytes == name.text.bytes[phrase.start..phrase.end]
}

spec fn are_single_words(phrases: [Phrase], name: Name) -> Bool {
  every phrase in phrases { is_quote(phrase, name) and phrase.to == phrase.from + 1 }
}

// The same as `link_rules.links_shared_words`, in terms of what the caller sees. So no word is left
// over in both names.
spec fn pairs_shared_words(comparison: Comparison, left: Name, right: Name) -> Bool {
  every i, a in left.terms {
    every j, b in right.terms {
      not link_rules.are_same_word(a, b)
        or any pairing in comparison.pairings { pairing.left.covers(i) or pairing.right.covers(j) }
    }
  }
}

// The rules for numbers, numerals, short fillers and cuts.
spec fn is_allowed(pairing: Pairing, left: Name, right: Name) -> Bool {
  (a, b) = (pairing.left, pairing.right)
  a.from <= a.to <= left.terms.size
    and b.from <= b.to <= right.terms.size
    and link_rules.may_pair(left.terms[a.from..a.to], right.terms[b.from..b.to], pairing.variation)
}

// The rule for the table's words for numbers.
spec fn keeps_number_words(pairing: Pairing, left: Name, right: Name) -> Bool {
  (a, b) = (pairing.left, pairing.right)
  a.from < a.to
    and b.from < b.to
    and keeps_numbers_apart(
      left,
      Span { from: a.from, to: a.to },
      right,
      Span { from: b.from, to: b.to },
      pairing.variation,
    )
}

// The similarity is above 0, and is 1 only for two of the same word.
spec fn is_well_labeled(pairing: Pairing, left: Name, right: Name) -> Bool {
  (a, b) = (pairing.left, pairing.right)
  if pairing.variation is not :same { return 0.0 < pairing.similarity < 1.0 }
  pairing.similarity == 1.0
    and a.from + 1 == a.to <= left.terms.size
    and b.from + 1 == b.to <= right.terms.size
    and link_rules.are_same_word(left.terms[a.from], right.terms[b.from])
}

// The same as `scoring.is_fair`, in terms of what the caller sees.
spec fn has_fair_score(comparison: Comparison, left: Name, right: Name) -> Bool {
  pairings = comparison.pairings
  is_all_equal = pairings.size == left.terms.size == right.terms.size
    and every pairing in pairings { pairing.variation is :same }

  is_halved = numbers_left_over.exist_in(
    left,
    right,
    is_all_equal,
    at => pairings.any(it => it.left.covers(at)),
  )
    and numbers_left_over.exist_in(
      right,
      left,
      is_all_equal,
      at => pairings.any(it => it.right.covers(at)),
    )

  0.0 <= comparison.score <= if is_halved { 0.5 } else { 1.0 }
}

fn pairing_of(link: Link, left: Name, right: Name) -> Pairing {
  claim if link_rules.is_sound(link, left.terms, right.terms) {
    is_allowed(result, left, right) and is_well_labeled(result, left, right)
  }

  claim if keeps_numbers_apart(left, link.left, right, link.right, link.variation) {
    keeps_number_words(result, left, right)
  }

  Pairing {
    left: phrase(left, link.left),
    right: phrase(right, link.right),
    variation: link.variation,
    similarity: fraction_of(link.similarity),
  }
}

fn fraction_of(percent: Percent) -> F64 {
  claim if percent == 100 { result == 1.0 } else { percent == 0 or 0.0 < result < 1.0 }

  F64(percent) / 100.0
}

fn leftovers(name: Name, paired: [Phrase]) -> List<Phrase> {
  claim are_single_words(result, name)
  claim every word in 0..name.terms.size {
    result.count(phrase => phrase.covers(word)) == Int(not paired.any(other => other.covers(word)))
  }

  var found = List<Phrase>()
  for at in 0..name.terms.size {
    invariant every word in 0..name.terms.size {
      found.count(phrase => phrase.covers(word))
        == Int(word < at and not paired.any(other => other.covers(word)))
    }

    if not paired.any(other => other.covers(at)) { found.push(phrase(name, links.one_word(at))) }
  }

  found
}

fn phrase(name: Name, span: Span) -> Phrase {
  claim is_quote(result, name) and (result.from, result.to) == (span.from, span.to)

  (start, end) = (name.terms[span.from].word.start, name.terms[span.to - 1].word.end)
  Phrase { text: name.text[start..end], start, end, from: span.from, to: span.to }
}
