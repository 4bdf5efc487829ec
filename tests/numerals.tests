// A Roman numeral or a number word is never taken for a typo or an initial of another.
import namematch { Matcher }

test "a numeral isn't an acronym or a typo of words that have another numeral" {
  (a, b) =
    each(("II", "III Investors"), ("VI", "V Inc"), ("XI", "X II"), ("Seventeen", "Seven Ten"))

  expect Matcher([]).compare(a, b).pairings == []
}

test "large ordinals, and number words of two parts, aren't typos of each other" {
  (a, b) =
    each(("Millionth", "Billionth"), ("Twentyone", "Twentynine"), ("Twentyfifth", "Twentysixth"))

  expect Matcher([]).compare(a, b).pairings == []
}

test "a Roman numeral's own character isn't a letter of the word before it" {
  name = each("Mark", "ドラゴンクエスト")
  comparison = Matcher([]).compare("{name}Ⅱ", "{name}Ⅲ")
  expect comparison.left_leftovers.map(word => word.text) == ["Ⅱ"]
}

test "a numeral is still an ordinary word beside words that aren't numerals" {
  (a, b, variation) = each(
    ("DC", "District of Columbia", "acronym"),
    ("MC", "Museo di Como", "acronym"),
    ("JMD", "J M Davis", "acronym"),
    ("DC", "D. C", "joined"),
    ("Twentynine", "Twenty Nine", "joined"),
    ("Twentynine", "Twenty Nien", "joined_typo"),
    ("Twentynine", "Twentynien", "typo"),
  )

  pairings = Matcher([], fillers: ["of", "di"]).compare(a, b).pairings
  expect pairings.map(pairing => (pairing.right.text[..], pairing.variation.name))
    == [(b, variation)]
}
