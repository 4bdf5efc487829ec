// Looks up the words that could be linked with a word or a run of words, without trying them all.
// Each lookup may return too many, and links.stet decides.

import ./lists { once_each }
import ./names { Term }
import ./run_links
import ./stems { StemIndex }
import ./word_links

// A word's id is its position in the list that this was made from.
pub type Vocabulary {
  // A tree of letters, whose first node is the root, and the words that end at each node.
  next: Map<(Size, Char), Size> = Map(),
  ending_at: List<List<Size>> = [[]],
  by_initial: Map<Char, List<Size>> = Map(),
  stems: StemIndex,
  longest: Size = 0,
}

pub fn Vocabulary.new(terms: [Term]) -> Vocabulary {
  var vocabulary = Vocabulary { stems: StemIndex(terms) }
  for id, term in terms { vocabulary.add(term, id) }
  vocabulary
}

fn Vocabulary.add(edit self, term: Term, id: Size) {
  key = term.word.key
  var node: Size = 0
  for letter in key {
    unused = @ending_at.size
    node = @next.get_or_insert((node, letter), unused)
    if node == unused { @ending_at.push([]) }
  }

  @ending_at[node].push(id)

  // Numbers and symbols have no variations.
  if not term.is_letters() { return }
  @by_initial.get_or_insert(key[0], []).push(id)
  @longest = max(@longest, key.size)
}

// The words that have the same key, or are this one mistyped or cut short, or that it's the initial
// of.
pub fn Vocabulary.like_word(self, term: Term) -> List<Size> {
  if not term.is_letters() { return @spelled_by([term], it => it.word.key.size) }
  if term.word.key.size > 1 {
    return once_each(@stems.near(term.word.key) + @cut_from(term.word.key))
  }

  @by_initial.get(term.word.key[0]) else []
}

// The words that stand for the first few of `terms`.
pub fn Vocabulary.like_run(self, terms: [Term]) -> List<Size> {
  if terms.size < 2 or not terms[0].is_letters() { return [] }
  once_each(
    @spelled_by(terms, term => term.word.key.size)
      + @spelled_by(terms, _ => 1)
      + @stems.near(terms[0].word.key + terms[1].word.key)
  )
}

// The shorter words that `key` begins with. Going from the longer word takes just one path through
// the tree, however many words begin alike.
fn Vocabulary.cut_from(self, key: [Char]) -> List<Size> {
  var found = List<Size>(), node: Size = 0
  for size in 1..key.size {
    node = @next.get((node, key[size - 1])) else break
    if size >= word_links.min_cut_size { found.extend(@ending_at[node]) }
  }

  found
}

// The words that are spelled when each term in turn gives its first `piece_size` letters, or is a
// filler and is passed over.
fn Vocabulary.spelled_by(self, terms: [Term], piece_size: fn(Term) -> Size) -> List<Size> {
  var found = List<Size>(), nodes: List<Size> = [0]
  for at, term in terms.first_items(@longest + run_links.max_extra_words) {
    piece = term.word.key[..piece_size(term)]
    reached = nodes.filter_map(node => @node_after(node, piece))
    for node in reached { found.extend(@ending_at[node]) }
    nodes = if term.is_filler and at > 0 { once_each(nodes + reached) } else { reached }
    if nodes.is_empty() { break }
  }

  found
}

fn Vocabulary.node_after(self, start: Size, letters: [Char]) -> Size? {
  var node = start
  for letter in letters { node = try @next.get((node, letter)) }
  node
}
