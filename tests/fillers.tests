// What a filler weighs, and what it can be paired with.
import namematch { Matcher }
import random
import ./drawing { word_of_a_and_b }
import ./outlines { outline, rounded_score, score, score_and_leftovers }
import ./samples { companies }

const fillers: List<Text> = ["a", "The", "of", "for", "Inc.", "limited", "doing business as", "-"]

test "a filler counts for very little" {
  matcher = Matcher(companies, fillers: fillers)
  expect 0.93 < score(matcher, "The Acme Paper, Inc.", "Acme Paper") < 1.0
  expect score(matcher, "The Acme, Inc.", "The Zenith, Inc.") < 0.13
  expect score(matcher, "The The", "the the") == 1.0
}

test "a symbol counts for as little as a filler" {
  expect score_and_leftovers(Matcher([]), "Galaxy S21+", "Galaxy S21") == "0.976 +"
}

test "the words of a filler phrase are fillers only when they're together" {
  matcher = Matcher([], fillers: fillers)
  expect score(matcher, "doing business as Acme", "Acme") == 138.0 / 168.0
  expect score(matcher, "Acme Business", "Acme") == 2.0 / 3.0
}

test "reordered words score 1 even if that changes which are fillers" {
  matcher = Matcher([], fillers: ["red martin", "blue marten"])
  expect score(matcher, "red martin marten blue", "martin red blue marten") == 1.0
}

test "an acronym or a joined word may use a filler or pass over it" {
  (word, run) = each(
    ("BA", "Bank of America"),
    ("BOA", "Bank of America"),
    ("BankAmerica", "Bank of America"),
    ("DOI", "Department of the Interior"),
    ("TWC", "The Weather Channel"),
  )

  [pairing] = Matcher([], fillers: fillers).compare(word, run).pairings else panic("one pairing")
  expect pairing.right.text == run
}

test "an acronym passes over up to 8 fillers" {
  count = each(8, 9)
  name = "Bank {"of ".repeat(count)}America"
  variations = Matcher([], fillers: fillers).compare("BA", name).pairings.map(p => p.variation)
  expect variations == if count == 8 { [:acronym] } else { [] }
}

test "a filler doesn't stand in for a real word" {
  matcher = Matcher([], fillers: fillers)
  (a, b) = each(("for", "Ford"), ("a", "Acme"), ("T", "the"), ("Inc", "Iowa Nail Co"))
  expect matcher.compare(a, b).pairings.is_empty()
  expect outline(matcher, "Limted", "Limited") == "Limted=Limited typo"
}

test "a short filler isn't a typo of two words, though it may be them joined" {
  matcher = Matcher([], fillers: ["SARL", "Corp", "Limited"])
  (a, b, expected) = each(
    ("Dupont SARL", "S. Carl Dupont", "0.483"),
    ("Baker Corp", "Baker, Cory P.", "0.483"),
    ("Dupont SARL", "Dupont SA RL", "0.955"),
    ("Acme Limited", "Acme Lim Ted", "0.839"),
  )

  expect rounded_score(matcher, a, b) == expected
  expect rounded_score(Matcher([]), "Dupont SARL", "S. Carl Dupont") == "0.830"
}

fn are_typos(matcher: Matcher, a: Str, b: Str) -> Bool {
  matcher.compare(a, b).pairings is [pairing]
    and pairing.variation is :typo | :joined_typo
    and (pairing.left.text, pairing.right.text) == (a, b)
}

test "a short filler is never the word with the typo, and a longer one has any word's typos" (
  seed: u32,
) {
  var rng = random.new(seed)
  for _ in 0..30 {
    (filler, other) = (word_of_a_and_b(edit rng, 6, 0.7), word_of_a_and_b(edit rng, 6, 0.7))
    beside = word_of_a_and_b(edit rng, 2, 0.7)
    matcher = Matcher([], fillers: [filler])
    for name in [other, "{other} {beside}", "{beside} {other}"] {
      if filler.size < 5 {
        expect not are_typos(matcher, filler, name) and not are_typos(matcher, name, filler)
      } else if name == other {
        expect are_typos(matcher, filler, name) == are_typos(Matcher([]), filler, name)
      }
    }
  }
}

test "in two words that are joined with a typo, a short filler is the one that's intact" (
  seed: u32,
) {
  var rng = random.new(seed)
  for _ in 0..30 {
    (filler, typed) = (word_of_a_and_b(edit rng, 4, 0.7), word_of_a_and_b(edit rng, 4, 0.7))
    matcher = Matcher([], fillers: [filler])
    for word in ["paper", "papre"] {
      if are_typos(matcher, typed + word, "{filler} paper") { expect typed.starts_with(filler) }
      if are_typos(matcher, word + typed, "paper {filler}") { expect typed.ends_with(filler) }
    }

    expect are_typos(matcher, filler + "papre", "{filler} paper")
  }
}
