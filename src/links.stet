// Finds every way that words of one name could be paired with words of another.

import ./abbreviations
import ./link_rules {
  guesses_at_numerals, has_no_number, has_same_links, is_sound, keeps_numbers, keeps_short_fillers,
}
import ./names { Name, Term, keys_match }
import ./number_words { keeps_numbers_apart }
import ./numbers
import ./phrases { Mention }
import ./typos
import ./words { begins_with, ends_with }

// Why words were paired.
pub type Variation =
  | same
  | abbreviation  // "Co" and "Company", by the caller's table
  | typo          // "Papre" and "Paper"
  | initial       // "J" and "John"
  | acronym       // "IBM" and "International Business Machines"
  | joined        // "Northfield" and "North Field"
  | joined_typo   // "Northfeild" and "North Field"
  | cut_short     // "Manuf" and "Manufacturing"

pub type Percent = Int where 0 <= it <= 100

pub const abbreviation_similarity = 95
const joined_similarity = 95
const cut_short_similarity = 75
const initial_similarity = 60

// The fewest characters that a word can be cut to.
pub const min_cut_size = 3

// The words of a name at the positions `from..to`.
pub data Span { from: Size, to: Size } where from < to

pub fn Span.covers(self, at: Int) -> Bool { @from <= at < @to }

// A bit for each word, in a name of up to 64.
pub fn Span.bits(self) -> u64 {
  var bits: u64 = 0
  for at in @from..@to { bits |= u64(1) << at }
  bits
}

pub fn one_word(at: Size) -> Span { Span { from: at, to: at + 1 } }

// A pairing that could be made. Links may compete for a word.
pub data Link { left: Span, right: Span, variation: Variation, similarity: Percent }

pub fn Link.mirrored(self) -> Link { Link { ..self, left: @right, right: @left } }

pub fn find(left: Name, right: Name) -> List<Link> {
  claim every link in result { is_sound(link, left.terms, right.terms) }
  claim every link in result {
    keeps_numbers_apart(left, link.left, right, link.right, link.variation)
  }

  claim has_same_links(result, left.terms, right.terms)

  listed = abbreviated(left, right)
  links = without_listed_cuts(single_words(left.terms, right.terms), listed)
    + listed
    + word_to_run(left.terms, right.terms)
    + word_to_run(right.terms, left.terms).map(link => link.mirrored())

  number_words.without_mixed_numbers(links, left, right)
}

// Two words that the table pairs aren't a cut as well. That link would never be chosen, but it
// could change how a tie between others is settled.
fn without_listed_cuts(take links: List<Link>, listed: [Link]) -> List<Link> {
  if listed.is_empty() or links.all(link => link.variation is not :cut_short) { return links }
  spans = Set.of(listed.map(link => (link.left, link.right)))
  links.retain(link => link.variation is not :cut_short or not spans.has((link.left, link.right)))
  links
}

fn single_words(left: [Term], right: [Term]) -> List<Link> {
  claim every link in result { is_sound(link, left, right) }
  claim has_same_links(result, left, right)

  var links = List<Link>()
  for i, a in left {
    for j, b in right {
      if word_to_word(a, b) is some((variation, similarity)) {
        links.push(Link { left: one_word(i), right: one_word(j), variation, similarity })
      }
    }
  }

  links
}

pub fn word_to_word(a: Term, b: Term) -> (Variation, Percent)? {
  if a.word.key == b.word.key and a.word.kind == b.word.kind { return (:same, 100) }
  if not can_vary(a, b) { return none }
  if is_initial(a, b) or is_initial(b, a) { return (:initial, initial_similarity) }
  can_be_typo = not is_short_filler(a) and not is_short_filler(b)
  if can_be_typo and typos.count(a.word.key, b.word.key) is some(edits) {
    return (:typo, typo_similarity(edits, max(a.word.key.size, b.word.key.size)))
  }

  if is_cut_short(a, b) or is_cut_short(b, a) { return (:cut_short, cut_short_similarity) }
  none
}

// "VII" isn't "VIII" mistyped or cut short, and "V" isn't its initial.
fn can_vary(a: Term, b: Term) -> Bool {
  is_letters(a) and is_letters(b) and not (a.word.kind is :numeral and b.word.kind is :numeral)
}

pub fn is_letters(term: Term) -> Bool { term.word.kind is :letters | :numeral }

fn is_initial(letter: Term, full: Term) -> Bool {
  letter.word.key == full.word.key[..1] and not letter.is_filler and not full.is_filler
}

// "The" isn't "Theater" cut short. But "Comp" is "Company", even if that's a filler.
fn is_cut_short(short: Term, long: Term) -> Bool {
  min_cut_size <= short.word.key.size < long.word.key.size
    and not short.is_filler
    and begins_with(long.word.key, short.word.key)
    and not splits_a_number(long.word.key, short.word.key.size)
}

// "第二十" (20th) isn't "第二十一" (21st) cut short.
fn splits_a_number(key: [Char], at: Size) -> Bool {
  numbers.is_chinese_numeral(key[at - 1]) and numbers.is_chinese_numeral(key[at])
}

// "Ford" isn't a typo of "for", nor "Zinc" of "Inc". But "Compnay" is one of "Company".
fn is_short_filler(term: Term) -> Bool { term.is_filler and term.word.key.size < 5 }

// The share of the letters that are right, but never so high that a typo is as good as none.
fn typo_similarity(edits: Size, letters: Size) -> Percent {
  min(100 * (letters - edits) / letters, 90)
}

// Links phrases that the table gives the same meaning. Two phrases get one link, however many
// meanings they have, and the links are in the order of the names and not of the table.
fn abbreviated(left: Name, right: Name) -> List<Link> {
  claim every link in result { is_sound(link, left.terms, right.terms) }

  var links = List<Link>()
  if left.meanings.is_empty() or right.meanings.is_empty() { return links }
  others = by_phrase(right.meanings)
  for own in by_phrase(left.meanings) {
    ids = Set.of(own.map(meaning => meaning.id))
    for other in others {
      if not other.any(meaning => ids.has(meaning.id)) { continue }
      (a, b) = (own[0], other[0])
      if can_abbreviate(left.terms[a.from..a.to], right.terms[b.from..b.to]) {
        links.push(Link {
          left: Span { from: a.from, to: a.to },
          right: Span { from: b.from, to: b.to },
          variation: :abbreviation,
          similarity: abbreviation_similarity,
        })
      }
    }
  }

  links
}

fn by_phrase(meanings: [Mention]) -> List<[Mention]> {
  meanings.chunks_by(meaning => (meaning.from, meaning.to))
}

// Two short forms can differ in a number, even though each agrees with their long form.
pub fn can_abbreviate(a: [Term], b: [Term]) -> Bool {
  claim if result { keeps_numbers(a, b, :abbreviation) }

  not keys_match(a, b)
    and abbreviations.numbers_agree(a.map(term => term.word), b.map(term => term.word))
}

// Links one word of `left` with several neighboring words of `right`.
pub fn word_to_run(left: [Term], right: [Term]) -> List<Link> {
  claim every link in result { is_sound(link, left, right) }

  var links = List<Link>()
  for i, single in left {
    for from in 0..right.size - 1 {
      for run in runs_at_start(single, right[from..]) {
        links.push(Link {
          left: one_word(i),
          right: Span { from, to: from + run.size },
          variation: run.variation,
          similarity: run.similarity,
        })
      }
    }
  }

  links
}

pub data Run { size: Size, variation: Variation, similarity: Percent }

// Returns the ways in which `single` stands for the first few of `terms`.
pub fn runs_at_start(single: Term, terms: [Term]) -> List<Run> {
  claim every run in result {
    single.word.kind is not :number and run.size <= terms.size and has_no_number(terms[..run.size])
  }

  claim every run in result {
    run.variation is not :same | :cut_short and 0 < run.similarity < 100
  }

  claim every run in result {
    run.size >= 2
      and not (single.word.kind is :numeral
        and guesses_at_numerals(terms[..run.size], run.variation))
  }

  claim every run in result {
    keeps_short_fillers([single], terms[..run.size], run.variation)
  }

  var runs = List<Run>()
  if terms.size < 2 or not is_letters(single) or not is_letters(terms[0]) { return runs }

  for size in spelling_sizes(single.word.key, terms, term => term.word.key.size) {
    runs.push(Run { size, variation: :joined, similarity: joined_similarity })
  }

  if not single.is_filler {
    for size in spelling_sizes(single.word.key, terms, _ => 1) {
      // "II" isn't short for "III Investors".
      if single.word.kind is :numeral and terms[..size].any(is_numeral_that_counts) { continue }
      runs.push(Run {
        size,
        variation: :acronym,
        similarity: acronym_similarity(single.word.key.size),
      })
    }
  }

  // "Seventeen" isn't a typo of "Seven Ten", nor the filler "SARL" of "S. Carl".
  are_all_numerals =
    single.word.kind is :numeral and terms[..2].all(term => term.word.kind is :numeral)
  can_be_typo = not are_all_numerals and not is_short_filler(single)
  if can_be_typo and joined_typo_edits(single.word.key, terms[0], terms[1]) is some(edits) {
    letters = max(single.word.key.size, terms[0].word.key.size + terms[1].word.key.size)
    similarity = typo_similarity(edits, letters) * joined_similarity / 100
    runs.push(Run { size: 2, variation: :joined_typo, similarity })
  }

  runs
}

// A filler such as the Italian "di" is a numeral only by chance.
fn is_numeral_that_counts(term: Term) -> Bool { term.word.kind is :numeral and not term.is_filler }

// Two initials often agree by chance, and three seldom do.
fn acronym_similarity(letters: Size) -> Percent {
  if letters > 2 { 90 } else { 70 }
}

// A run has at most this many more words than its word has letters. A long acronym passes over four
// or five fillers, and with no limit every two of a row of fillers could begin and end one.
pub const max_extra_words = 8

// Returns each count of leading terms, from 2 up, that spell `key` when each gives its first
// `piece_size` letters. A filler in the middle may be passed over, as "the" is in "DOI" for
// "Department of the Interior".
fn spelling_sizes(key: [Char], terms: [Term], piece_size: fn(Term) -> Size) -> List<Size> {
  claim every size in result {
    2 <= size <= terms.size and every at in 1..size { terms[at].word.kind is not :number }
  }

  first = terms[0].word.key[..piece_size(terms[0])]
  if first.size >= key.size or not begins_with(key, first) { return [] }

  // `spelled` has each number of letters that the terms so far could have given.
  var sizes = List<Size>(), spelled: List<Size> = [first.size]
  for at in 1..min(terms.size, key.size + max_extra_words) {
    term = terms[at]
    if spelled.is_empty() or term.word.kind is :number { break }
    piece = term.word.key[..piece_size(term)]
    var next = if term.is_filler { copy spelled } else { List<Size>() }
    for done in spelled {
      if not begins_with(key[done..], piece) { continue }
      if done + piece.size == key.size { sizes.push(at + 1) } else { next.push(done + piece.size) }
    }

    next.sort()
    next.dedup()
    spelled = next
  }

  sizes
}

// One part has to be intact, and the other a typo in its own right. If the edits could fall
// anywhere, "International" would swallow the second word of "International Co".
fn joined_typo_edits(key: [Char], first: Term, second: Term) -> Int? {
  if not is_letters(second) { return none }
  if begins_with(key, first.word.key)
      and part_edits(key[first.word.key.size..], second) is some(edits) {
    return edits
  }

  if ends_with(key, second.word.key) {
    part_edits(key[..key.size - second.word.key.size], first)
  } else {
    none
  }
}

fn part_edits(part: [Char], term: Term) -> Int? {
  if is_short_filler(term) or (term.word.kind is :numeral and numbers.is_numeral(part)) {
    return none
  }

  typos.count(part, term.word.key)
}
