// Examples of which pairings are chosen where words compete.
import namematch { Matcher }
import ./outlines { outline, rounded_score }
import ./samples { companies }

test "a word goes to its equal before its typo" {
  expect outline(Matcher([]), "Pager Paper", "Paper") == "Paper=Paper same; <Pager"
}

test "a word isn't taken from its equal just to use up heavier words" {
  matcher = Matcher(companies)
  expect outline(matcher, "Paper", "Pager Paper") == "Paper=Paper same; >Pager"
  expect outline(matcher, "BP", "BP Plastics") == "BP=BP same; >Plastics"
  expect outline(matcher, "Adams", "A Adams") == "Adams=Adams same; >A"
}

test "the pairings are the best together, and not the best one at a time" {
  matcher = Matcher([])
  expect outline(matcher, "Marten Martin", "Martin Martina")
    == "Marten=Martin typo; Martin=Martina typo"
  expect outline(matcher, "J Jones", "Jones John") == "J=John initial; Jones=Jones same"
}

test "a name of hundreds of different words still gets the best pairings" {
  name = "Marten Martin " + List.filled_by(500, at => "{at}").join(" ")
  pairings = Matcher([]).compare(name, "Martin Martina").pairings
  expect pairings.map(pairing => pairing.right.text) == ["Martin", "Martina"]
}

test "a name of 12 words gets the best pairings against a long, repetitive one" {
  matcher = Matcher([])
  (a, b) = ("Lot ".repeat(120) + "Paper Pager", "Lot ".repeat(10) + "Paper Taper")
  expect rounded_score(matcher, a, b) == "0.173"
  expect outline(matcher, a, b).contains("Paper=Taper typo; Pager=Paper typo")
}

test "a tie in a long, repetitive name goes to the earlier words" {
  pairings = Matcher([]).compare("North Field ".repeat(60), "Northfield ".repeat(12)).pairings
  expect pairings.map(pairing => (Int(pairing.left.from), Int(pairing.right.from)))
    == List.filled_by(12, at => (2 * at, Int(at)))
}

test "a tie in a long name goes to the earlier words, even where the closest pairings aren't the best" {
  matcher = Matcher([], [("Doz", "12"), ("Doz", "Dozen")])
  (a, b) = ("Lot ".repeat(600) + "Doz Paper Pager", "Lot ".repeat(8) + "12 Dozen Paper Taper")
  pairings = matcher.compare(a, b).pairings
  expect pairings.map(pairing => Int(pairing.left.from)) == [0, 1, 2, 3, 4, 5, 6, 7, 600, 601, 602]
  expect pairings.map(pairing => Int(pairing.right.from)) == [0, 1, 2, 3, 4, 5, 6, 7, 8, 11, 10]
}
