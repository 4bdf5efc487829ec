// Pairs up the words of two names, and describes the outcome.

part comparison_rules

import ./choosing
import ./link_rules
import ./links { Link, Percent, Span, Variation }
import ./names { Name }
import ./number_words { keeps_numbers_apart }
import ./numbers_left_over
import ./same_words { have_same_words }
import ./scoring

// One or more neighboring words of a name.
pub data Phrase {
  // The words as they were written, which is `name[start..end]`.
  text: Text,
  start: Size,
  end: Size,
  // They are the words `from..to`, counting from 0.
  from: Size,
  to: Size,
}

fn Phrase.covers(self, word: Int) -> Bool { @from <= word < @to }

// The similarity is above 0, and is 1 only for the same word.
pub data Pairing { left: Phrase, right: Phrase, variation: Variation, similarity: F64 }

pub data Comparison {
  // From 0, if nothing was paired, to 1, if the names have the same words.
  score: F64,
  // In the order of their words in the left name.
  pairings: List<Pairing>,
  // Each leftover is a single word.
  left_leftovers: List<Phrase>,
  right_leftovers: List<Phrase>,
}

pub fn compare(left: Name, right: Name) -> Comparison { describe(align(left, right), left, right) }

pub type Alignment { pub readonly score: F64, pub readonly chosen: List<Link> }
  claim choosing.share_no_word(@chosen)

// The work is always done with the names in the same order, so that a tie between two choices of
// links can't be settled differently when they're swapped.
pub fn align(left: Name, right: Name) -> Alignment {
  claim is_sound(result, left, right)

  if goes_first(left, right) { return align_in_order(left, right) }
  swapped = align_in_order(right, left)
  Alignment { score: swapped.score, chosen: swapped.chosen.map(link => link.mirrored()) }
}

// The longer name goes first, since choosing links costs more for each word on the right.
pub fn goes_first(a: Name, b: Name) -> Bool {
  if a.terms.size == b.terms.size { a.text <= b.text } else { a.terms.size > b.terms.size }
}

fn align_in_order(left: Name, right: Name) -> Alignment {
  claim is_sound(result, left, right)

  chosen = choosing.choose(links.find(left, right), left.terms, right.terms)
  Alignment { score: scoring.score(chosen, left, right), chosen }
}

// Turns the chosen links into pairings, and the other words into leftovers.
pub fn describe(alignment: Alignment, left: Name, right: Name) -> Comparison {
  claim identical(result.score, alignment.score)

  // The last claim is much quicker to prove with its parts proved first.
  claim accounts_for_each_word(result, left.terms.size, right.terms.size)
  claim quotes_its_words(result, left, right) and result.pairings.size == alignment.chosen.size
  claim if link_rules.links_shared_words(alignment.chosen, left.terms, right.terms) {
    pairs_shared_words(result, left, right)
  }

  claim if scoring.is_fair(alignment.score, alignment.chosen, left, right) {
    has_fair_score(result, left, right)
  }

  claim if is_sound(alignment, left, right) { keeps_the_rules(result, left, right) }

  chosen = alignment.chosen.sorted_by(link => link.left.from)
  pairings = chosen.map(link => pairing_of(link, left, right))
  proof pairings_cover_the_same_words(pairings, chosen)
  prove choosing.share_no_word(chosen)

  Comparison {
    score: alignment.score,
    pairings,
    left_leftovers: leftovers(left, pairings.map(pairing => pairing.left)),
    right_leftovers: leftovers(right, pairings.map(pairing => pairing.right)),
  }
}

fn pairing_of(link: Link, left: Name, right: Name) -> Pairing {
  claim if link_rules.is_sound(link, left.terms, right.terms) {
    is_allowed(result, left, right) and is_well_labeled(result, left, right)
  }

  claim if keeps_numbers_apart(left, link.left, right, link.right, link.variation) {
    keeps_number_words(result, left, right)
  }

  Pairing {
    left: phrase(left, link.left),
    right: phrase(right, link.right),
    variation: link.variation,
    similarity: fraction_of(link.similarity),
  }
}

fn fraction_of(percent: Percent) -> F64 {
  claim if percent == 100 { result == 1.0 } else { percent == 0 or 0.0 < result < 1.0 }

  F64(percent) / 100.0
}

fn leftovers(name: Name, paired: [Phrase]) -> List<Phrase> {
  claim are_single_words(result, name)
  claim every word in 0..name.terms.size {
    result.count(phrase => phrase.covers(word)) == Int(not paired.any(other => other.covers(word)))
  }

  var found = List<Phrase>()
  for at in 0..name.terms.size {
    invariant every word in 0..name.terms.size {
      found.count(phrase => phrase.covers(word))
        == Int(word < at and not paired.any(other => other.covers(word)))
    }

    if not paired.any(other => other.covers(at)) { found.push(phrase(name, links.one_word(at))) }
  }

  found
}

fn phrase(name: Name, span: Span) -> Phrase {
  claim is_quote(result, name) and (result.from, result.to) == (span.from, span.to)

  (start, end) = (name.terms[span.from].word.start, name.terms[span.to - 1].word.end)
  Phrase { text: name.text[start..end], start, end, from: span.from, to: span.to }
}
