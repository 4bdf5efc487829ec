// Links one word with a run of neighboring words: as their acronym, or as them joined, perhaps with
// a typo.

import ./link_rules { guesses_at_numerals, has_no_number, is_sound, keeps_short_fillers }
import ./links { Link, Percent, Span, Variation, one_word }
import ./lists { once_each }
import ./names { Term }
import ./numbers
import ./typos
import ./word_links { typo_similarity }
import ./words { begins_with, ends_with }

const joined_similarity = 95

// A run has at most this many more words than its word has letters. A long acronym passes over four
// or five fillers, and with no limit every two of a row of fillers could begin and end one.
pub const max_extra_words = 8

// Links one word of `left` with several neighboring words of `right`.
pub fn find(left: [Term], right: [Term]) -> List<Link> {
  claim every link in result { is_sound(link, left, right) }

  var links = List<Link>()
  for i, single in left {
    for from in 0..right.size - 1 {
      for run in runs_at_start(single, right[from..]) {
        links.push(Link {
          left: one_word(i),
          right: Span { from, to: from + run.size },
          variation: run.variation,
          similarity: run.similarity,
        })
      }
    }
  }

  links
}

pub data Run { size: Size, variation: Variation, similarity: Percent }

// Returns the ways in which `single` stands for the first few of `terms`.
pub fn runs_at_start(single: Term, terms: [Term]) -> List<Run> {
  claim every run in result {
    single.word.kind is not :number and run.size <= terms.size and has_no_number(terms[..run.size])
  }

  claim every run in result {
    run.variation is not :same | :cut_short and 0 < run.similarity < 100
  }

  claim every run in result {
    run.size >= 2
      and not (single.word.kind is :numeral
        and guesses_at_numerals(terms[..run.size], run.variation))
  }

  claim every run in result {
    keeps_short_fillers([single], terms[..run.size], run.variation)
  }

  var runs = List<Run>()
  if terms.size < 2 or not single.is_letters() or not terms[0].is_letters() { return runs }
  (key, is_numeral) = (single.word.key[..], single.word.kind is :numeral)

  for size in spelling_sizes(key, terms, term => term.word.key.size) {
    runs.push(Run { size, variation: :joined, similarity: joined_similarity })
  }

  if not single.is_filler {
    for size in spelling_sizes(key, terms, _ => 1) {
      // "II" isn't short for "III Investors".
      if is_numeral and terms[..size].any(is_numeral_that_counts) { continue }
      runs.push(Run { size, variation: :acronym, similarity: acronym_similarity(key.size) })
    }
  }

  // "Seventeen" isn't a typo of "Seven Ten", nor the filler "SARL" of "S. Carl".
  are_all_numerals = is_numeral and terms[..2].all(term => term.word.kind is :numeral)
  can_be_typo = not are_all_numerals and not single.is_short_filler()
  if can_be_typo and joined_typo_edits(key, terms[0], terms[1]) is some(edits) {
    letters = max(key.size, terms[0].word.key.size + terms[1].word.key.size)
    similarity = typo_similarity(edits, letters) * joined_similarity / 100
    runs.push(Run { size: 2, variation: :joined_typo, similarity })
  }

  runs
}

// A filler such as the Italian "di" is a numeral only by chance.
fn is_numeral_that_counts(term: Term) -> Bool { term.word.kind is :numeral and not term.is_filler }

// Two initials often agree by chance, and three seldom do.
fn acronym_similarity(letters: Size) -> Percent {
  if letters > 2 { 90 } else { 70 }
}

// Returns each count of leading terms, from 2 up, that spell `key` when each gives its first
// `piece_size` letters. A filler in the middle may be passed over, as "the" is in "DOI" for
// "Department of the Interior".
fn spelling_sizes(key: [Char], terms: [Term], piece_size: fn(Term) -> Size) -> List<Size> {
  claim every size in result {
    2 <= size <= terms.size and every at in 1..size { terms[at].word.kind is not :number }
  }

  first = terms[0].word.key[..piece_size(terms[0])]
  if first.size >= key.size or not begins_with(key, first) { return [] }

  // `spelled` has each number of letters that the terms so far could have given.
  var sizes = List<Size>(), spelled: List<Size> = [first.size]
  for at in 1..min(terms.size, key.size + max_extra_words) {
    term = terms[at]
    if spelled.is_empty() or term.word.kind is :number { break }
    piece = term.word.key[..piece_size(term)]
    var next = if term.is_filler { copy spelled } else { List<Size>() }
    for done in spelled {
      if not begins_with(key[done..], piece) { continue }
      if done + piece.size == key.size { sizes.push(at + 1) } else { next.push(done + piece.size) }
    }

    spelled = once_each(next)
  }

  sizes
}

// One part has to be intact, and the other a typo in its own right. If the edits could fall
// anywhere, "International" would swallow the second word of "International Co".
fn joined_typo_edits(key: [Char], first: Term, second: Term) -> Int? {
  if not second.is_letters() { return none }
  if begins_with(key, first.word.key)
      and part_edits(key[first.word.key.size..], second) is some(edits) {
    return edits
  }

  if ends_with(key, second.word.key) {
    part_edits(key[..key.size - second.word.key.size], first)
  } else {
    none
  }
}

fn part_edits(part: [Char], term: Term) -> Int? {
  if term.is_short_filler() or (term.word.kind is :numeral and numbers.is_numeral(part)) {
    return none
  }

  typos.count(part, term.word.key)
}
