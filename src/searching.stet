// Finds the names in a collection that score best against a query.

import ./comparing { Alignment, Comparison }
import ./lexicon { Name }

// The name at `index` in the collection. In the comparison, the query is on the left.
pub data Candidate { index: Size, name: Text, comparison: Comparison }

pub type Collection { names: List<Name> }

pub fn Collection.new(take names: List<Name>) -> Collection { Collection { names } }

// A name's score, or a limit on it.
data Rank { score: F64, index: Size }

fn Rank.is_ahead_of(self, other: Rank) -> Bool {
  @score > other.score or (@score == other.score and @index < other.index)
}

data Found { rank: Rank, alignment: Alignment }

fn is_worse(a: Found, b: Found) -> Bool { b.rank.is_ahead_of(a.rank) }

pub fn Collection.search(self, query: Name, limit: Size, min_score: F64) -> List<Candidate> {
  var best = Heap<Found>()
  for index, name in @names {
    alignment = comparing.align(query, name)
    if alignment.score == 0.0 or alignment.score < min_score { continue }
    best.push(Found { rank: Rank { score: alignment.score, index }, alignment }, is_worse)
    if best.size > limit { best.pop(is_worse) }
  }

  var ranked = best.into_list()
  ranked.sort_with((a, b) => a.rank.is_ahead_of(b.rank))
  ranked.map(found => {
    name = @names[found.rank.index]
    Candidate {
      index: found.rank.index,
      name: name.text,
      comparison: comparing.describe(found.alignment, query, name),
    }
  })
}
