// Names and tables for the tests, and a slow search.
import namematch { Candidate, Matcher }
import random

pub const companies: List<Text> = [
  "Northfield Paper Co",
  "Southgate Paper Company",
  "Northfield Steel Company",
  "Acme Paper Company",
  "Zenith Trading Company",
]

pub const common_abbreviations: List<(Text, Text)> = [
  ("Co.", "Company"),
  ("St", "Saint"),
  ("St", "Street"),
  ("Intl", "International"),
  ("Int", "International"),
  ("NYC", "New York"),
  ("&", "and"),
  ("1st", "First"),
  ("12", "dozen"),
]

// These are easily mistaken for each other.
const vocabulary = """
  North Nrth Field Feild Northfield Northfeild Morthfield Southfield NF N F Paper Papre Pager P
  Co Company Compnay Corp PC NPC NFPC of the & and Bank America BA BOA BankAmerica St Saint Street
  NYC New York NewYork et al Etal 1 2 12 012 13 1.2 1st First dozen V VI VII VIII NorthVIII Café cafe
  Nor Northf Comp Amer Theater Doz Fir 123 12345
  """

pub fn random_name(edit rng: random.Rng, most_words: Size = 5) -> Text {
  words = vocabulary.words().list()
  var name = List<Str>(), at = 0
  for _ in 0..rng.between(0, most_words) {
    // Neighbors in the vocabulary often belong together.
    at = if rng.chance(0.4) { at + rng.between(1, 2) } else { rng.below(words.size) }
    name.push(words[at % words.size])
  }

  name.join(" ")
}

pub fn random_names(edit rng: random.Rng, count: Size) -> List<Text> {
  List.filled_by(count, _ => random_name(edit rng))
}

pub fn matcher_with_tables(names: [Text]) -> Matcher {
  abbreviations: List<(Text, Text)> = [
    ("Co", "Company"),
    ("Corp", "Company"),
    ("St", "Saint"),
    ("St", "Street"),
    ("NYC", "New York"),
    ("N F", "North Field"),
    ("&", "and"),
    ("1st", "First"),
    ("12", "dozen"),
    ("13 1.2", "dozen"),
  ]

  Matcher(names, abbreviations, fillers: ["of", "the", "and", "company", "et al"])
}

pub fn plain_search(matcher: Matcher, names: [Text], query: Str) -> List<Candidate> {
  var all = List<Candidate>()
  for index, name in names {
    comparison = matcher.compare(query, name)
    if comparison.score > 0.0 { all.push(Candidate { index, name, comparison }) }
  }

  all.sorted_by(candidate => -candidate.comparison.score)
}

// A different word for each number, with no digits in it.
pub fn word_for(number: Int) -> Text {
  var word = "w"
  for digit in "{number}".bytes { word.push("abcdefghij"[digit - '0']) }
  word
}
