// Links one word with one word: its equal, its initial, a typo of it, or it cut short.

import ./link_rules { has_same_links, is_sound }
import ./links { Link, Percent, Variation, one_word }
import ./names { Term }
import ./numbers
import ./table_links
import ./typos
import ./words { begins_with }

const cut_short_similarity = 75
const initial_similarity = 60

// The fewest characters that a word can be cut to.
pub const min_cut_size = 3

// `listed` is what `table_links.find` gives for the two names.
pub fn find(left: [Term], right: [Term], listed: [Link]) -> List<Link> {
  claim every link in result { is_sound(link, left, right) }
  claim has_same_links(result, left, right)

  var links = List<Link>()
  for i, a in left {
    for j, b in right {
      found = word_to_word(a, b, () => table_links.has_link(listed, one_word(i), one_word(j)))
      if found is some((variation, similarity)) {
        links.push(Link { left: one_word(i), right: one_word(j), variation, similarity })
      }
    }
  }

  links
}

// Decides which variation comes first, where two words fit several. `is_listed` tells whether the
// table pairs them. A lookup can leave it out, since it may find too many links.
pub fn word_to_word(
  a: Term,
  b: Term,
  is_listed: fn() -> Bool = never_listed,
) -> (Variation, Percent)? {
  if a.word.key == b.word.key and a.word.kind == b.word.kind { return (:same, 100) }
  if not can_vary(a, b) { return none }
  if is_initial(a, b) or is_initial(b, a) { return (:initial, initial_similarity) }
  can_be_typo = not a.is_short_filler() and not b.is_short_filler()
  if can_be_typo and typos.count(a.word.key, b.word.key) is some(edits) {
    return (:typo, typo_similarity(edits, max(a.word.key.size, b.word.key.size)))
  }

  // Two words that the table pairs aren't a cut as well. That link would never be chosen, but it
  // could change how a tie between others is settled.
  is_cut = is_cut_short(a, b) or is_cut_short(b, a)
  if is_cut and not is_listed() { return (:cut_short, cut_short_similarity) }
  none
}

pub fn never_listed() -> Bool { false }

// "VII" isn't "VIII" mistyped or cut short, and "V" isn't its initial.
fn can_vary(a: Term, b: Term) -> Bool {
  a.is_letters() and b.is_letters() and not (a.word.kind is :numeral and b.word.kind is :numeral)
}

fn is_initial(letter: Term, full: Term) -> Bool {
  letter.word.key == full.word.key[..1] and not letter.is_filler and not full.is_filler
}

// "The" isn't "Theater" cut short. But "Comp" is "Company", even if that's a filler.
fn is_cut_short(short: Term, long: Term) -> Bool {
  min_cut_size <= short.word.key.size < long.word.key.size
    and not short.is_filler
    and begins_with(long.word.key, short.word.key)
    and not splits_a_number(long.word.key, short.word.key.size)
}

// "第二十" (20th) isn't "第二十一" (21st) cut short.
fn splits_a_number(key: [Char], at: Size) -> Bool {
  numbers.is_chinese_numeral(key[at - 1]) and numbers.is_chinese_numeral(key[at])
}

// The share of the letters that are right, but never so high that a typo is as good as none.
pub fn typo_similarity(edits: Size, letters: Size) -> Percent {
  min(100 * (letters - edits) / letters, 90)
}
