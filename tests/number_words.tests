// Words that the caller's table gives for numbers.
import namematch { Abbreviation, Matcher }

fn rounded_score(matcher: Matcher, a: Str, b: Str) -> Text {
  score = matcher.compare(a, b).score
  expect matcher.compare(b, a).score == score
  score.to_fixed(3)
}

const spelled: List<(Text, Text)> = [
  ("7", "VII"),
  ("7", "Seven"),
  ("60", "Sesenta"),
  ("70", "Setenta"),
  ("100", "One Hundred"),
  ("200", "Two Hundred"),
]

test "two long forms of one number are paired as an abbreviation" {
  matcher = Matcher([], spelled)
  expect rounded_score(matcher, "Fund VII", "Fund Seven") == "0.975"
  expect matcher.compare("Fund VII", "Fund Seven").pairings[1].variation == :abbreviation
  expect Matcher(["Seven"], spelled).search("VII").size == 1
}

test "a table can't give one word for two numbers" {
  (a, b) = each(("12", "13"), ("13", "12"))
  expect Matcher([], [(a, "Dozen"), (b, "Dozen")]) fails :different_numbers(Abbreviation {
    short: b,
    long: "Dozen",
  })
}

test "a table can give a word for two ways to write one number" {
  matcher = Matcher([], [("12", "Dozen"), ("012", "Dozen")])
  expect rounded_score(matcher, "12", "Dozen") == "0.950"
}
