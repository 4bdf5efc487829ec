// Short forms of a comparison, for examples to expect. Each also checks that swapping the names
// gives the same score.
import namematch { Comparison, Matcher }

fn compared(matcher: Matcher, left: Str, right: Str) -> Comparison {
  comparison = matcher.compare(left, right)
  expect matcher.compare(right, left).score == comparison.score
  comparison
}

pub fn score(matcher: Matcher, left: Str, right: Str) -> F64 {
  compared(matcher, left, right).score
}

pub fn rounded_score(matcher: Matcher, left: Str, right: Str) -> Text {
  score(matcher, left, right).to_fixed(3)
}

// The pairings, and then the leftovers of each name, as in "Acme=ACME same; <Mill; >Sons".
pub fn outline(matcher: Matcher, left: Str, right: Str) -> Text {
  comparison = compared(matcher, left, right)
  pairings = comparison.pairings.map(p => "{p.left.text}={p.right.text} {p.variation.name}")
  lefts = comparison.left_leftovers.map(word => "<{word.text}")
  rights = comparison.right_leftovers.map(word => ">{word.text}")
  (pairings + lefts + rights).join("; ")
}

// As in "0.500: Acme=ACME same; <Mill; >Sons".
pub fn scored_outline(matcher: Matcher, left: Str, right: Str) -> Text {
  "{rounded_score(matcher, left, right)}: {outline(matcher, left, right)}"
}

// As in "0.500 Mill Sons".
pub fn score_and_leftovers(matcher: Matcher, left: Str, right: Str) -> Text {
  comparison = compared(matcher, left, right)
  leftovers = (comparison.left_leftovers + comparison.right_leftovers).map(word => word.text)
  ([comparison.score.to_fixed(3)] + leftovers).join(" ")
}
