// Looks up the words that could be a typo of a word, without trying them all.

import ./names { Term }
import ./typos

// Up to this many words with one stem are cheaper to try than to look up a third way. It changes no
// answer. In test/duplicates.stet, a size of 1 makes ordinary names about a quarter slower, and 128
// makes the companies of one district two or three times as slow.
const default_crowd_size = 8

// A word's id is its position in the list that this was made from.
pub type StemIndex {
  by_front: Stems,
  by_back: Stems,
  // More words than this with one stem are a crowd.
  crowd_size: Size,
  // These two are only of the words that are in a crowd at both ends.
  by_rarest: Stems = Stems {},
  counts: Map<NumberedLetter, Int> = Map(),
}

pub fn StemIndex.new(terms: [Term], crowd_size: Size = default_crowd_size) -> StemIndex {
  var index = StemIndex { by_front: Stems {}, by_back: Stems {}, crowd_size }
  for id, term in terms {
    // Numbers and symbols have no typos.
    if not term.is_letters() { continue }
    index.by_front.add(term.word.key, id)
    index.by_back.add(term.word.key.reversed(), id)
  }

  crowded = index.by_front.crowded(crowd_size).intersection(index.by_back.crowded(crowd_size))
  for id in crowded {
    for letter in numbered_letters(terms[id].word.key) { index.counts.increment(letter) }
  }

  for id in crowded {
    index.by_rarest.add(index.rarest_first(terms[id].word.key), id)
  }

  index
}

// Returns each word that's `key` or a typo of it, perhaps several times, and some others.
//
// Either end finds them all. Thousands of words may begin alike, as the branches of a Chinese bank
// do, so this goes by the end that fewer share. Thousands may also begin and end alike, as the
// companies of one district do. Then what tells them apart is their rarest letters.
pub fn StemIndex.near(self, key: [Char]) -> List<Size> {
  (front, back) = (@by_front.sharing(key), @by_back.sharing(key.reversed()))
  fewer = if size_of(front) <= size_of(back) { front } else { back }
  if fewer.all(ids => ids.size <= @crowd_size) { return flattened(fewer) }

  // A typo that's only found in crowds is in one at each end.
  others =
    (front + back).filter(ids => ids.size <= @crowd_size) + @by_rarest.sharing(@rarest_first(key))
  flattened(if size_of(others) < size_of(fewer) { others } else { fewer })
}

fn size_of(lists: [[Size]]) -> Int { lists.sum(ids => ids.size) }

fn flattened(lists: [[Size]]) -> List<Size> {
  var all = List<Size>()
  for ids in lists { all.extend(ids) }
  all
}

// A letter of a word, and which of its kind it is there. Where all words have one "a", a second may
// still be rare.
type NumberedLetter = (Char, Int)

fn numbered_letters(key: [Char]) -> List<NumberedLetter> {
  var seen = Map<Char, Int>()
  key.map(char => {
    seen.increment(char)
    (char, seen.get(char) else panic("it was just counted"))
  })
}

// Every word's letters are put in the same order, so two words still differ by no more than they
// did.
fn StemIndex.rarest_first(self, key: [Char]) -> List<Char> {
  numbered_letters(key)
    .map(letter => (@counts.get(letter) else 0, letter))
    .sorted()
    .map(it => it.1.0)
}

// A hash of the first few of a word's letters, once some have been dropped. An edit is undone by
// dropping at most one letter on each side, so a word and its typo have a stem in common. With only
// a few letters in each, a long word has no more stems than a short one.
type Stem = u64

const stem_size = 6

// The words that have each stem.
type Stems { ids: Map<Stem, List<Size>> = Map() }

fn Stems.add(edit self, letters: [Char], id: Size) {
  for stem in stems_of(letters) { @ids.get_or_insert(stem, []).push(id) }
}

fn Stems.sharing(self, letters: [Char]) -> List<[Size]> {
  from self

  var found = List<[Size]>()
  for stem in stems_of(letters) {
    if @ids.get(stem) is some(ids) { found.push(ids) }
  }

  found
}

// The words that are in a crowd.
fn Stems.crowded(self, crowd_size: Size) -> Set<Size> {
  var found = Set<Size>()
  for _, ids in @ids {
    if ids.size > crowd_size { found.extend(ids) }
  }

  found
}

fn stems_of(letters: [Char]) -> List<Stem> {
  var stems = List<Stem>()
  add_stems(letters, 0, stem_size, typos.allowed_edits(letters.size), edit stems)
  stems
}

// Adds the stems that go on from `stem` with up to `room` of the letters in `rest`.
// allow(deep-input): each call has less room or fewer drops, and those start at 6 and at most 2.
fn add_stems(rest: [Char], stem: Stem, room: Size, drops: Size, edit stems: List<Stem>) {
  decreases room + drops

  if room == 0 or rest.is_empty() {
    stems.push(stem)
    return
  }

  add_stems(rest[1..], stem *% 1_000_003 +% u64(Int(rest[0])), room - 1, drops, edit stems)
  if drops > 0 { add_stems(rest[1..], stem, room, drops - 1, edit stems) }
}
