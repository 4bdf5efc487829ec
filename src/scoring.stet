// Turns the links that were chosen into a score.

import ./links { Link, Percent }
import ./names { Name, Term, weight_of }
import ./numbers_left_over
import ./same_words { are_exact, weight_at }

// What links are worth, in weight times percent.
pub data Worth {
  // How much of the two names' weight they account for.
  explained: Int = 0,
  // The same, but as if both sides of a link weighed what the lighter does. Otherwise a common word
  // would become strong evidence by being misspelled, since a misspelling is rare.
  agreement: Int = 0,
}

// The worth of a link between words that weigh `a` and words that weigh `b`.
pub fn Worth.new(similarity: Percent, a: Int, b: Int) -> Worth {
  Worth { explained: similarity * (a + b), agreement: similarity * 2 * min(a, b) }
}

pub fn Worth.plus(self, other: Worth) -> Worth {
  Worth { explained: @explained + other.explained, agreement: @agreement + other.agreement }
}

// Agreement comes first, or else a word would prefer a heavy typo to its own equal.
pub fn Worth.beats(self, other: Worth) -> Bool {
  (@agreement, @explained) > (other.agreement, other.explained)
}

// The most that two names with this weight in all can score, if their links are worth this much.
pub fn Worth.ceiling(self, weight: Int) -> F64 {
  // Links that compete for a word can add up to more than the names weigh.
  share_of(@agreement, max(100 * weight - @explained, 0))
}

pub fn worth_of(link: Link, left: [Term], right: [Term]) -> Worth {
  a = weight_of(left[link.left.from..link.left.to])
  b = weight_of(right[link.right.from..link.right.to])
  Worth(link.similarity, a, b)
}

pub fn score(chosen: [Link], left: Name, right: Name) -> F64 {
  claim is_fair(result, chosen, left, right)
  claim if every link in chosen { link.similarity > 0 } { (result > 0.0) == (chosen.size > 0) }
  spec is_exact = are_exact(chosen, left.terms, right.terms)
    and chosen.size > 0
    and chosen.size == left.terms.size == right.terms.size
  claim if is_exact { result == 1.0 }

  var worth = Worth {}
  for at, link in chosen {
    invariant worth.agreement >= 0
    invariant if is_exact {
      worth.explained
        == 100 * chosen[..at].sum(other => weight_at(left.terms, other.left.from))
          + 100 * chosen[..at].sum(other => weight_at(right.terms, other.right.from))
    }

    invariant if every other in chosen { other.similarity > 0 } {
      (worth.agreement > 0) == (at > 0)
    }

    worth = worth.plus(worth_of(link, left.terms, right.terms))
  }

  unexplained = 100 * (weight_of(left.terms) + weight_of(right.terms)) - worth.explained
  prove if is_exact {
    unexplained == 0 and every at in 0..left.terms.size {
      any link in chosen { link.left.covers(at) }
    }
  } by {
    same_words.all_is_linked(chosen, left.terms, right.terms)
  }

  share = share_of(worth.agreement, unexplained)
  if numbers_left_over.found_in_both(chosen, left, right) { share / 2.0 } else { share }
}

// A score is from 0 to 1, and is at most a half if each name has a number left over.
pub spec fn is_fair(score: F64, chosen: [Link], left: Name, right: Name) -> Bool {
  0.0 <= score <= if numbers_left_over.exist_in_both(chosen, left, right) { 0.5 } else { 1.0 }
}

fn share_of(agreement: Size, unexplained: Size) -> F64 {
  claim 0.0 <= result <= 1.0
  claim if agreement == 0 { result == 0.0 } else { result >= 1e-20 }
  claim if agreement > 0 and unexplained == 0 { result == 1.0 }

  if agreement == 0 { 0.0 } else { F64(agreement) / F64(agreement + unexplained) }
}
