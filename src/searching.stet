// Finds the names in a collection that score best against a query.

import ./comparing { Alignment, Comparison }
import ./index { Index, Rank }
import ./lexicon { Name }

// The name at `index` in the collection. In the comparison, the query is on the left.
pub data Candidate { index: Size, name: Text, comparison: Comparison }

pub type Collection { names: List<Name>, index: Index }

pub fn Collection.new(take names: List<Name>) -> Collection {
  Collection { index: Index(names), names }
}

fn is_ahead(a: Rank, b: Rank) -> Bool {
  a.score > b.score or (a.score == b.score and a.index < b.index)
}

data Found { rank: Rank, alignment: Alignment }

fn is_worse(a: Found, b: Found) -> Bool { is_ahead(b.rank, a.rank) }

// Compares names in the order of their ceilings, until none that's left could make the list.
pub fn Collection.search(self, query: Name, limit: Size, min_score: F64) -> List<Candidate> {
  if limit == 0 { return [] }
  ceilings = @index.ceilings(query, @names).filter(ceiling => ceiling.score >= min_score)
  var waiting = Heap.of(ceilings, is_ahead), best = Heap<Found>()
  while waiting.pop(is_ahead) is some(ceiling) {
    if best.size == limit and best.peek() is some(last) and is_ahead(last.rank, ceiling) { break }
    alignment = comparing.align(query, @names[ceiling.index])
    if alignment.score == 0.0 or alignment.score < min_score { continue }
    best.push(
      Found { rank: Rank { score: alignment.score, index: ceiling.index }, alignment },
      is_worse,
    )
    if best.size > limit { best.pop(is_worse) }
  }

  var ranked = best.into_list()
  ranked.sort_with((a, b) => is_ahead(a.rank, b.rank))
  ranked.map(found => {
    name = @names[found.rank.index]
    Candidate {
      index: found.rank.index,
      name: name.text,
      comparison: comparing.describe(found.alignment, query, name),
    }
  })
}
