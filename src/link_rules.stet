// What's claimed of the links that are found. None of this is built.

import ./links { Link, Variation }
import ./names { Term }
import ./numbers
import ./words { begins_with, ends_with }

pub spec fn is_sound(link: Link, left: [Term], right: [Term]) -> Bool {
  (a, b) = (link.left, link.right)
  a.from <= a.to <= left.size
    and b.from <= b.to <= right.size
    and may_pair(left[a.from..a.to], right[b.from..b.to], link.variation)
    and is_well_labeled(link, left, right)
}

// The rules about the words on the two sides of a link or a pairing.
pub spec fn may_pair(a: [Term], b: [Term], variation: Variation) -> Bool {
  keeps_numbers(a, b, variation)
    and keeps_numerals(a, b, variation)
    and keeps_short_fillers(a, b, variation)
    and (variation is not :cut_short or is_a_cut(a, b))
}

// The two sides have the same numbers, as often and in the same order. The one exception is a
// number that the caller's table spells out, and then the other side has no number at all.
pub spec fn keeps_numbers(a: [Term], b: [Term], variation: Variation) -> Bool {
  (variation is :abbreviation and (has_no_number(a) or has_no_number(b)))
    or number_keys(a) == number_keys(b)
}

pub spec fn has_no_number(terms: [Term]) -> Bool {
  every term in terms { term.word.kind is not :number }
}

pub spec fn number_keys(terms: [Term]) -> [List<Char>] {
  terms.map(term => term.word).filter(word => word.kind is :number).map(word => word.key)
}

// A numeral isn't a guess at other numerals, on either side of a link.
spec fn keeps_numerals(a: [Term], b: [Term], variation: Variation) -> Bool {
  not (a.size == 1 and a[0].word.kind is :numeral and guesses_at_numerals(b, variation))
    and not (b.size == 1 and b[0].word.kind is :numeral and guesses_at_numerals(a, variation))
}

// Whether the link takes just the initial of a numeral, or has a typo or a cut and only numerals.
pub spec fn guesses_at_numerals(terms: [Term], variation: Variation) -> Bool {
  match variation {
    :same | :abbreviation | :joined => false
    :acronym => any term in terms { term.word.kind is :numeral and not term.is_filler }
    :initial | :typo | :joined_typo | :cut_short => every term in terms {
      term.word.kind is :numeral
    }
  }
}

// A filler of under 5 letters has no typos. In a link with a typo it can only be one of two joined
// words, and then the other side has it intact.
pub spec fn keeps_short_fillers(a: [Term], b: [Term], variation: Variation) -> Bool {
  variation is not :typo | :joined_typo or (are_fillers_intact(a, b) and are_fillers_intact(b, a))
}

spec fn are_fillers_intact(terms: [Term], others: [Term]) -> Bool {
  every at, term in terms {
    not (term.is_filler and term.word.key.size < 5)
      or (terms.size == 2
        and others.size == 1
        and if at == 0 {
          begins_with(others[0].word.key, term.word.key)
        } else {
          ends_with(others[0].word.key, term.word.key)
        })
  }
}

// Each side is one word, and one of them is the other cut short.
spec fn is_a_cut(a: [Term], b: [Term]) -> Bool {
  a.size == 1 and b.size == 1 and (is_cut_from(a[0], b[0]) or is_cut_from(b[0], a[0]))
}

// The characters on the two sides of the cut aren't both in a Chinese number.
spec fn is_cut_from(short: Term, long: Term) -> Bool {
  (start, whole) = (short.word.key[..], long.word.key[..])
  3 <= start.size < whole.size
    and not short.is_filler
    and start == whole[..start.size]
    and not whole[start.size - 1..start.size + 1].all(numbers.is_chinese_numeral)
}

// A link counts for something, and counts in full only if it's between two of the same word.
spec fn is_well_labeled(link: Link, left: [Term], right: [Term]) -> Bool {
  (i, j) = (link.left.from, link.right.from)
  if link.variation is not :same { return 0 < link.similarity < 100 }
  link.similarity == 100
    and is_same_link(link, i, j)
    and i < left.size
    and j < right.size
    and are_same_word(left[i], right[j])
}

pub spec fn are_same_word(a: Term, b: Term) -> Bool {
  a.word.key == b.word.key and a.word.kind == b.word.kind
}

pub spec fn is_same_link(link: Link, i: Int, j: Int) -> Bool {
  link.variation is :same
    and (link.left.from, link.left.to, link.right.from, link.right.to) == (i, i + 1, j, j + 1)
}

// Whether each word of `left` is linked with each place where `right` has it too.
pub spec fn has_same_links(links: [Link], left: [Term], right: [Term]) -> Bool {
  every i, a in left {
    every j, b in right {
      not are_same_word(a, b) or any link in links { is_same_link(link, i, j) }
    }
  }
}

// If both names have a word, it's linked in at least one of them.
pub spec fn links_shared_words(chosen: [Link], left: [Term], right: [Term]) -> Bool {
  every i, a in left {
    every j, b in right {
      not are_same_word(a, b) or any link in chosen { link.left.covers(i) or link.right.covers(j) }
    }
  }
}
