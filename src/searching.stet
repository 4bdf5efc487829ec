// Finds the names in a collection that score best against a query.

import ./comparing { Alignment, Comparison }
import ./index { Index, Rank }
import ./names { Name }

// The name at `index` in the collection. In the comparison, the query is on the left.
pub data Candidate { index: Size, name: Text, comparison: Comparison }

pub type Collection { pub readonly names: List<Name>, index: Index }

pub fn Collection.new(take names: List<Name>) -> Collection {
  Collection { index: Index(names), names }
}

fn is_ahead(a: Rank, b: Rank) -> Bool {
  a.score > b.score or (a.score == b.score and a.index < b.index)
}

data Found { rank: Rank, alignment: Alignment }

fn is_worse(a: Found, b: Found) -> Bool { is_ahead(b.rank, a.rank) }

pub fn Collection.search(self, query: Name, limit: Size, min_score: F64) -> List<Candidate> {
  claim result.size <= limit and are_best_first(result)
  claim every candidate in result {
    candidate.comparison.score > 0.0 and candidate.comparison.score >= min_score
  }

  claim every candidate in result { @describes(candidate, query) }
  claim every candidate in result {
    if comparing.compare(query, @names[candidate.index]) returns comparison {
      identical(candidate.comparison, comparison)
    }
  }

  claim @misses_nothing(result, query, limit, min_score)

  if limit == 0 { return [] }
  var ranked = @best_matches(query, limit, min_score)
  ranked.sort_with((a, b) => is_ahead(a.rank, b.rank))
  ranked.map(found => @candidate(found, query))
}

// Ties keep the collection's order, and no name is there twice.
pub spec fn are_best_first(candidates: [Candidate]) -> Bool {
  every at, later in candidates {
    every i in 0..at {
      (a, b) = (candidates[i].comparison.score, later.comparison.score)
      candidates[i].index != later.index
        and (a > b or (a == b and candidates[i].index < later.index))
    }
  }
}

// The candidate is a name of the collection, and its comparison keeps the rules for that name.
pub spec fn Collection.describes(self, candidate: Candidate, query: Name) -> Bool {
  candidate.index < @names.size
    and candidate.name == @names[candidate.index].text
    and comparing.keeps_the_rules(candidate.comparison, query, @names[candidate.index])
}

// A name that scores enough is left out only if the list is full of names that are ahead of it.
// This trusts the index: it covers each name that was given a ceiling as high as its score.
pub spec fn Collection.misses_nothing(
  self,
  candidates: [Candidate],
  query: Name,
  limit: Size,
  min_score: F64,
) -> Bool {
  every rank: Rank {
    not @is_wanted(rank, query, min_score)
      or (any candidate in candidates { candidate.index == rank.index })
      or (candidates.size == limit and every candidate in candidates {
        score = candidate.comparison.score
        score > rank.score or (score == rank.score and candidate.index < rank.index)
      })
  }
}

spec fn Collection.is_wanted(self, rank: Rank, query: Name, min_score: F64) -> Bool {
  rank.index < @names.size
    and identical(rank.score, comparing.align(query, @names[rank.index]).score)
    and rank.score > 0.0
    and rank.score >= min_score
    and has_ceiling(@index.ceilings(query, @names), rank)
}

spec fn has_ceiling(ceilings: [Rank], rank: Rank) -> Bool {
  any ceiling in ceilings { ceiling.index == rank.index and ceiling.score >= rank.score }
}

fn Collection.candidate(self, found: Found, query: Name) -> Candidate {
  name = @names[found.rank.index]
  Candidate {
    index: found.rank.index,
    name: name.text,
    comparison: comparing.describe(found.alignment, query, name),
  }
}

// Compares names in the order of their ceilings, until none that's left could make the list.
fn Collection.best_matches(self, query: Name, limit: Size, min_score: F64) -> List<Found> {
  claim result.size <= limit
  claim every found in result { @is_match(found, query, min_score) }
  claim result.all_distinct(found => found.rank.index)
  claim every rank: Rank {
    not @is_wanted(rank, query, min_score) or is_settled(rank, result, limit)
  }

  ceilings = @index.ceilings(query, @names).filter(ceiling => ceiling.score >= min_score)
  var waiting = Heap.of(ceilings, is_ahead), best = Heap<Found>()
  while waiting.pop(is_ahead) is some(ceiling) {
    invariant best.size <= limit
    invariant every found in best.items() { @is_match(found, query, min_score) }
    invariant waiting.items().all_distinct(other => other.index)
    invariant best.items().all_distinct(found => found.rank.index)
    invariant every other in waiting.items() { not has_index(best.items(), other.index) }
    invariant is_heap(waiting.items(), is_ahead) and is_heap(best.items(), is_worse)
    invariant every wanted: Rank {
      not @is_wanted(wanted, query, min_score)
        or has_ceiling(waiting.items(), wanted)
        or is_settled(wanted, best.items(), limit)
    }

    if best.size == limit and best.peek() is some(last) and is_ahead(last.rank, ceiling) {
      proof heap_root_is_minimum(best.items(), is_worse)
      prove every found in best.items() { is_ahead(found.rank, ceiling) }
      prove every other in waiting.items() { not is_ahead(other, ceiling) }
      break
    }

    alignment = comparing.align(query, @names[ceiling.index])
    if alignment.score == 0.0 or alignment.score < min_score { continue }
    rank = Rank { score: alignment.score, index: ceiling.index }
    offer(edit best, Found { rank, alignment }, limit)
  }

  best.into_list()
}

// Adds a match, and then drops the worst one if there are too many.
fn offer(edit best: Heap<Found>, take found: Found, limit: Size) {
  spec all = (old best).items() + [old found]
  proved require best.size <= limit and is_heap(best.items(), is_worse)
  proved require (best.items() + [found]).all_distinct(other => other.rank.index)
  claim best.size == if all.size > limit { all.size - 1 } else { all.size }
  claim every kept in best.items() {
    any other in all { identical(kept, other) }
  }

  claim best.items().all_distinct(kept => kept.rank.index) and is_heap(best.items(), is_worse)
  claim is_settled((old found).rank, best.items(), limit)
  claim every rank: Rank {
    not is_settled(rank, (old best).items(), limit) or is_settled(rank, best.items(), limit)
  }

  proof worse_is_an_order(all)
  best.push(found, is_worse)
  spec pushed = best.items()
  proof worse_is_an_order(pushed)
  proof permutation_distinct(pushed, all, other => other.rank.index)
  if best.size > limit and best.pop(is_worse) is some(worst) {
    proof permutation_distinct(best.items() + [worst], pushed, other => other.rank.index)
    prove every kept in best.items() { kept.rank.index != worst.rank.index }
    prove every kept in best.items() { not is_worse(kept, worst) }
    prove every kept in best.items() { is_ahead(kept.rank, worst.rank) }
  }
}

// The rank is among the best, or else there's no room for it.
spec fn is_settled(rank: Rank, best: [Found], limit: Size) -> Bool {
  (any found in best { identical(found.rank, rank) })
    or (best.size == limit and every found in best { is_ahead(found.rank, rank) })
}

spec fn has_index(matches: [Found], index: Int) -> Bool {
  any found in matches { found.rank.index == index }
}

spec fn Collection.is_match(self, found: Found, query: Name, min_score: F64) -> Bool {
  found.rank.index < @names.size
    and identical(found.alignment, comparing.align(query, @names[found.rank.index]))
    and comparing.is_sound(found.alignment, query, @names[found.rank.index])
    and identical(found.rank.score, found.alignment.score)
    and found.rank.score > 0.0
    and found.rank.score >= min_score
}

proof fn worse_is_an_order(matches: [Found]) { claim is_strict_weak_order(matches, is_worse) }
