// What's claimed of a comparison, and why it holds. None of this is built.

part of comparing

// What a caller can rely on in any comparison, whether it came from `compare` or from a search.
pub spec fn keeps_the_rules(comparison: Comparison, left: Name, right: Name) -> Bool {
  opaque
  accounts_for_each_word(comparison, left.terms.size, right.terms.size)
    and quotes_its_words(comparison, left, right)
    and pairs_shared_words(comparison, left, right)
    and has_fair_score(comparison, left, right)
    and same_words_score_1(comparison.score, left, right)
    and (comparison.score > 0.0) == (comparison.pairings.size > 0)
    and every pairing in comparison.pairings {
      is_allowed(pairing, left, right)
        and keeps_number_words(pairing, left, right)
        and is_well_labeled(pairing, left, right)
    }
}

// Each word of each name is in exactly one pairing or leftover.
spec fn accounts_for_each_word(comparison: Comparison, left_size: Int, right_size: Int) -> Bool {
  (every word in 0..left_size {
    comparison.pairings.count(pairing => pairing.left.covers(word))
        + comparison.left_leftovers.count(phrase => phrase.covers(word))
      == 1
  })
    and every word in 0..right_size {
      comparison.pairings.count(pairing => pairing.right.covers(word))
          + comparison.right_leftovers.count(phrase => phrase.covers(word))
        == 1
    }
}

// Each phrase is the part of its name that has its words. A leftover is one word, and the pairings
// are in the order of the left name.
spec fn quotes_its_words(comparison: Comparison, left: Name, right: Name) -> Bool {
  pairings = comparison.pairings
  (every pairing in pairings {
    is_quote(pairing.left, left) and is_quote(pairing.right, right)
  })
    and (every at in 1..pairings.size { pairings[at - 1].left.from <= pairings[at].left.from })
    and are_single_words(comparison.left_leftovers, left)
    and are_single_words(comparison.right_leftovers, right)
}

spec fn is_quote(phrase: Phrase, name: Name) -> Bool {
  phrase.from < phrase.to <= name.terms.size
    and phrase.start == name.terms[phrase.from].word.start
    and phrase.end == name.terms[phrase.to - 1].word.end
    and phrase.start <= phrase.end <= name.text.size
    and phrase.text.bytes == name.text.bytes[phrase.start..phrase.end]
}

spec fn are_single_words(phrases: [Phrase], name: Name) -> Bool {
  every phrase in phrases { is_quote(phrase, name) and phrase.to == phrase.from + 1 }
}

// The same as `link_rules.links_shared_words`, in terms of what the caller sees. So no word is left
// over in both names.
spec fn pairs_shared_words(comparison: Comparison, left: Name, right: Name) -> Bool {
  every i, a in left.terms {
    every j, b in right.terms {
      not link_rules.are_same_word(a, b)
        or any pairing in comparison.pairings { pairing.left.covers(i) or pairing.right.covers(j) }
    }
  }
}

// The same as `scoring.is_fair`, in terms of what the caller sees.
spec fn has_fair_score(comparison: Comparison, left: Name, right: Name) -> Bool {
  pairings = comparison.pairings
  is_all_equal = pairings.size == left.terms.size == right.terms.size
    and every pairing in pairings { pairing.variation is :same }

  is_halved = numbers_left_over.exist_in(
    left,
    right,
    is_all_equal,
    at => pairings.any(it => it.left.covers(at)),
  )
    and numbers_left_over.exist_in(
      right,
      left,
      is_all_equal,
      at => pairings.any(it => it.right.covers(at)),
    )

  0.0 <= comparison.score <= if is_halved { 0.5 } else { 1.0 }
}

spec fn same_words_score_1(score: F64, left: Name, right: Name) -> Bool {
  left.terms.is_empty() or not have_same_words(left.terms, right.terms) or score == 1.0
}

// The rules for numbers, numerals, short fillers and cuts.
spec fn is_allowed(pairing: Pairing, left: Name, right: Name) -> Bool {
  (a, b) = (pairing.left, pairing.right)
  a.from <= a.to <= left.terms.size
    and b.from <= b.to <= right.terms.size
    and link_rules.may_pair(left.terms[a.from..a.to], right.terms[b.from..b.to], pairing.variation)
}

// The rule for the table's words for numbers.
spec fn keeps_number_words(pairing: Pairing, left: Name, right: Name) -> Bool {
  (a, b) = (pairing.left, pairing.right)
  a.from < a.to
    and b.from < b.to
    and keeps_numbers_apart(
      left,
      Span { from: a.from, to: a.to },
      right,
      Span { from: b.from, to: b.to },
      pairing.variation,
    )
}

// The similarity is above 0, and is 1 only for two of the same word.
spec fn is_well_labeled(pairing: Pairing, left: Name, right: Name) -> Bool {
  (a, b) = (pairing.left, pairing.right)
  if pairing.variation is not :same { return 0.0 < pairing.similarity < 1.0 }
  pairing.similarity == 1.0
    and a.from + 1 == a.to <= left.terms.size
    and b.from + 1 == b.to <= right.terms.size
    and link_rules.are_same_word(left.terms[a.from], right.terms[b.from])
}

// What `align` promises, from which `describe` gets the rules above.
pub spec fn is_sound(alignment: Alignment, left: Name, right: Name) -> Bool {
  opaque
  scoring.is_fair(alignment.score, alignment.chosen, left, right)
    and same_words_score_1(alignment.score, left, right)
    and (alignment.score > 0.0) == (alignment.chosen.size > 0)
    and link_rules.links_shared_words(alignment.chosen, left.terms, right.terms)
    and every link in alignment.chosen {
      link_rules.is_sound(link, left.terms, right.terms)
        and keeps_numbers_apart(left, link.left, right, link.right, link.variation)
    }
}

// Each word is in as many pairings as links.
proof fn pairings_cover_the_same_words(pairings: [Pairing], chosen: [Link]) {
  require pairings.size == chosen.size and every at, link in chosen {
    (a, b) = (pairings[at].left, pairings[at].right)
    (a.from, a.to, b.from, b.to) == (link.left.from, link.left.to, link.right.from, link.right.to)
  }

  claim every word: Int {
    pairings.count(pairing => pairing.left.covers(word))
      == chosen.count(link => link.left.covers(word))
  }

  claim every word: Int {
    pairings.count(pairing => pairing.right.covers(word))
      == chosen.count(link => link.right.covers(word))
  }
}
