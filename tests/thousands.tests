// Thousands that are set off by spaces or apostrophes.
import namematch { Matcher }

fn score(a: Str, b: Str) -> F64 {
  matcher = Matcher([])
  expect matcher.compare(a, b).score == matcher.compare(b, a).score
  matcher.compare(a, b).score
}

test "a thousand doesn't pass for a million" {
  expect score("Gift Card 1 000", "Gift Card 1 000 000").to_fixed(3) == "0.333"
}

test "thousands are one number, as far as the text can tell" {
  (a, b) = each(
    ("Gift Card 1 000", "Gift Card 1000"),
    ("Prize 1 500 000", "Prize 1,500,000"),
    ("Pump 12'500 L", "Pump 12500 L"),
    ("Tank 10 000 250 bar", "Tank 10000 250 bar"),
    ("Boeing 747 400", "Boeing 747-400"),
    ("Lot 2 500", "Lot 500 2"),
    ("Lot 1234 567 000", "Lot 567000 1234"),
    ("Lot 5 100'000", "Lot 100000 5"),
    ("Lot 1.5 000", "Lot 0 1.5"),
    ("Lot .5 000", "Lot 0 0.5"),
  )

  expect score(a, b) == 1.0
}
