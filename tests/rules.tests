// The rules in NOTES.md, as a user of the package sees them.
import namematch { Matcher, Phrase }
import random
import ./samples { matcher_with_tables, plain_search, random_name, random_names }

// Calls `check` with many pairs of names. A few are too long for the search for the best pairings.
fn with_pairs<E>(seed: u32, check: fn(Matcher, Str, Str) fails E) {
  var rng = random.new(seed)
  matcher = matcher_with_tables(random_names(edit rng, 20))
  for round in 0..20 {
    most_words = if round == 0 and seed % 8 == 0 { 80 } else { 6 }
    check(matcher, random_name(edit rng, most_words), random_name(edit rng, most_words))
  }
}

fn rebuilt(phrases: [Phrase]) -> Text {
  phrases.sorted_by(phrase => phrase.from).map(phrase => phrase.text).join(" ")
}

test "the pairings and leftovers make up each name exactly" (seed: u32) {
  with_pairs(seed, (matcher, a, b) => {
    comparison = matcher.compare(a, b)
    expect rebuilt(comparison.pairings.map(pairing => pairing.left) + comparison.left_leftovers)
      == a
    expect rebuilt(comparison.pairings.map(pairing => pairing.right) + comparison.right_leftovers)
      == b
  })
}

test "swapping the names gives the same score, which is from 0 to 1" (seed: u32) {
  with_pairs(seed, (matcher, a, b) => {
    comparison = matcher.compare(a, b)
    expect comparison.score == matcher.compare(b, a).score and 0.0 <= comparison.score <= 1.0
    expect (comparison.score == 0.0) == comparison.pairings.is_empty()
  })
}

test "no two leftovers could have been paired" (seed: u32) {
  with_pairs(seed, (matcher, a, b) => {
    comparison = matcher.compare(a, b)

    // "et al" is a filler only as a phrase, so each of its words reads differently alone.
    lefts = comparison.left_leftovers.filter(word => word.text is not "et" | "al")
    rights = comparison.right_leftovers.filter(word => word.text is not "et" | "al")
    for left in lefts {
      for right in rights { expect matcher.compare(left.text, right.text).pairings == [] }
    }
  })
}

fn numbers_in(phrase: Phrase) -> List<F64> {
  phrase.text.words().filter_map(word => word.trim_suffix("st").to_float())
}

test "no number is paired with another, and one left over in each name keeps the score down" (
  seed: u32,
) {
  with_pairs(seed, (matcher, a, b) => {
    comparison = matcher.compare("{a} {seed % 14}", "{b} 12")
    for pairing in comparison.pairings {
      (lefts, rights) = (numbers_in(pairing.left), numbers_in(pairing.right))
      is_spelled_out = pairing.variation is :abbreviation and (lefts == [] or rights == [])
      expect lefts == rights or is_spelled_out
    }

    each_has_one_left_over = comparison.left_leftovers.flat_map(numbers_in) != []
      and comparison.right_leftovers.flat_map(numbers_in) != []
    if each_has_one_left_over { expect comparison.score <= 0.5 }
  })
}

test "the same words in any order score 1, and no others do" (seed: u32) {
  var rng = random.new(seed)
  with_pairs(seed, (matcher, a, b) => {
    var words = "Acme {a}".words().map(word => "{word}")
    rng.shuffle(edit words)
    expect matcher.compare("Acme {a}", words.join(" ")).score == 1.0
    if not b.is_empty() { expect matcher.compare("{a} {b}", a).score < 1.0 }
  })
}

test "any text at all can be compared" (names: List<Text>, a: Text, b: Text) {
  matcher = matcher_with_tables(names)
  comparison = matcher.compare(a, b)
  expect comparison.score == matcher.compare(b, a).score and 0.0 <= comparison.score <= 1.0
  expect matcher.compare(a, a).left_leftovers.is_empty()
}

test "a search gives what comparing the query with every name does" (seed: u32) {
  var rng = random.new(seed)
  names = random_names(edit rng, 40)
  matcher = matcher_with_tables(names)
  for _ in 0..5 {
    query = random_name(edit rng, most_words: 4)
    all = plain_search(matcher, names, query)
    for limit in [1, 3, 100] {
      expect matcher.search(query, limit) == all.first_items(limit)
    }

    // A name's own score is the minimum that's likeliest to lose it.
    for candidate in all {
      min_score = candidate.comparison.score
      expect matcher.search(query, 100, min_score)
        == all.filter(other => other.comparison.score >= min_score)
    }
  }
}
