import ./tests/outlines { outline, rounded_score, score }
import ./tests/samples { common_abbreviations, companies }

test "words are paired in any order, and the rest are left over" {
  matcher = Matcher(companies)
  expect outline(matcher, "Acme Paper Mill", "PAPER, Acme & Sons")
    == "Acme=Acme same; Paper=PAPER same; <Mill; >&; >Sons"
  expect score(matcher, "Acme Paper", "paper, ACME") == 1.0
  expect score(matcher, "Acme Paper", "Zenith Steel") == 0.0
}

test "a pairing says where its words are" {
  expect Matcher([]).compare("Le Café", "cafe").pairings == [
    Pairing {
      left: Phrase { text: "Café", start: 3, end: 8, from: 1, to: 2 },
      right: Phrase { text: "cafe", start: 0, end: 4, from: 0, to: 1 },
      variation: :same,
      similarity: 1.0,
    },
  ]
}

test "a repeated word needs a partner each time" {
  matcher = Matcher([])
  expect outline(matcher, "Walla Walla", "Walla") == "Walla=Walla same; <Walla"
  expect score(matcher, "Walla Walla", "Walla") == 2.0 / 3.0
}

test "sharing a rare word counts for more than sharing a common one" {
  matcher = Matcher(companies)

  // "Acme" weighs 139 and "Company" 79.
  expect score(matcher, "Acme Company", "Acme") == 278.0 / (278.0 + 79.0)
  expect score(matcher, "Acme Company", "Company") == 158.0 / (158.0 + 139.0)
}

test "a name with no words matches nothing" {
  expect score(Matcher(companies), each("", " -- "), each("", "...", "Acme")) == 0.0
}

test "numbers are paired only if they're equal" {
  matcher = Matcher([])
  expect outline(matcher, "Model 12", "Model 13") == "Model=Model same; <12; >13"
  expect outline(matcher, "1000001", "1000002") == "<1000001; >1000002"
  expect outline(matcher, "v1.5", "v5.1") == "v=v same; <1.5; >5.1"
  expect score(matcher, "Model 012", "model-12") == 1.0
}

test "different numbers halve the score, and a missing one doesn't" {
  matcher = Matcher([])
  expect score(matcher, "Acme Turbo Model 12", "Acme Turbo Model 13") == 0.375
  expect score(matcher, "Acme Turbo Model 12", "Acme Turbo Model") == 6.0 / 7.0
}

test "a word goes to its equal before its typo" {
  expect outline(Matcher([]), "Pager Paper", "Paper") == "Paper=Paper same; <Pager"
}

test "misspelling a common word doesn't make it distinctive" {
  matcher = Matcher(companies)
  expect score(matcher, "Acme Compnay", "Zenith Company")
    < score(matcher, "Acme Company", "Zenith Company")
}

test "a number is never a typo or an initial, however it's written" {
  (a, b) = each(
    ("1", "12"),
    ("12345678", "12345679"),
    ("VII", "VIII"),
    ("V", "VI"),
    ("Sixty", "Sixth"),
    ("Seventh", "Seventy"),
  )

  expect Matcher([]).compare(a, b).pairings.is_empty()
}

test "numbers are never joined or passed over" {
  (a, b) = each(("12", "1 2"), ("12", "10 20"), ("AB", "Acme 2 Bolts"), ("Gobox", "Go 2 Box"))
  expect Matcher([]).compare(a, b).pairings.is_empty()
  expect outline(Matcher([]), "Redbox", "Red 2 Box") == "Redbox=Red cut_short; >2; >Box"
}

test "the example in the spec" {
  matcher = Matcher(companies, common_abbreviations)
  (a, b) = ("Northfield Paper Co", "Paper Company, North Field")
  expect outline(matcher, a, b)
    == "Northfield=North Field joined; Paper=Paper same; Co=Company abbreviation"
  expect 0.93 < score(matcher, a, b) < 1.0
}

test "the pairings are the best together, and not the best one at a time" {
  matcher = Matcher([])
  expect outline(matcher, "Marten Martin", "Martin Martina")
    == "Marten=Martin typo; Martin=Martina typo"
  expect outline(matcher, "J Jones", "Jones John") == "J=John initial; Jones=Jones same"
}

test "a word isn't taken from its equal just to use up heavier words" {
  matcher = Matcher(companies)
  expect outline(matcher, "Paper", "Pager Paper") == "Paper=Paper same; >Pager"
  expect outline(matcher, "BP", "BP Plastics") == "BP=BP same; >Plastics"
  expect outline(matcher, "Adams", "A Adams") == "Adams=Adams same; >A"
}

fn Matcher.found(self, query: Str, limit: Size = 10, min_score: Score = 0.0) -> List<Int> {
  @search(query, limit, min_score).map(candidate => Int(candidate.index))
}

test "a search returns the best names first" {
  matcher = Matcher(companies, common_abbreviations)
  query = "Paper Company, North Field"
  expect matcher.found(query) == [0, 2, 1, 3, 4]
  expect matcher.found(query, limit: 2) == [0, 2] and matcher.found(query, min_score: 0.9) == [0]
  expect matcher.search(query, limit: 1) == [
    Candidate { index: 0, name: companies[0], comparison: matcher.compare(query, companies[0]) },
  ]
}

test "a search may find nothing" {
  expect Matcher(companies).found(each("", "Unrelated")) == []
  expect Matcher(companies).found("Acme", limit: 0) == []
  expect Matcher([]).found("Acme") == []
}

test "equal scores keep the collection's order, and may equal the minimum" {
  matcher = Matcher(["Acme Ltd", "", "ACME", "Acme", "acme"])
  expect matcher.found("Acme", limit: 2) == [2, 3]
  expect matcher.found("Acme", min_score: 1.0) == [2, 3, 4]
}

test "the way that a character is typed doesn't change a name" {
  (a, b) = each(
    ("É.D.F.", "E\u{301}.D.F."),
    ("5ᵗʰ Avenue", "5th Avenue"),
    ("\u{1e62}an\u{2bf}ā\u{2be}", "Sana"),
    ("1\u{2215}2", "1/2"),
    ("1\u{fe52}5", "1.5"),
    ("\u{ffe5}100", "¥100"),
  )

  expect score(Matcher([]), a, b) == 1.0
}

test "another form of a slash, a colon or a point doesn't let a number be reordered" {
  mark = each("\u{2215}", "\u{2236}", "\u{fe52}")
  expect score(Matcher([]), "1{mark}2", "2{mark}1") == 0.0
}

test "a name of hundreds of different words still gets the best pairings" {
  name = "Marten Martin " + List.filled_by(500, at => "{at}").join(" ")
  pairings = Matcher([]).compare(name, "Martin Martina").pairings
  expect pairings.map(pairing => pairing.right.text) == ["Martin", "Martina"]
}

test "a name of 12 words gets the best pairings against a long, repetitive one" {
  matcher = Matcher([])
  (a, b) = ("Lot ".repeat(120) + "Paper Pager", "Lot ".repeat(10) + "Paper Taper")
  expect rounded_score(matcher, a, b) == "0.173"
  expect outline(matcher, a, b).contains("Paper=Taper typo; Pager=Paper typo")
}

test "a tie in a long, repetitive name goes to the earlier words" {
  pairings = Matcher([]).compare("North Field ".repeat(60), "Northfield ".repeat(12)).pairings
  expect pairings.map(pairing => (Int(pairing.left.from), Int(pairing.right.from)))
    == List.filled_by(12, at => (2 * at, Int(at)))
}

test "so does a tie where the closest pairings aren't the best" {
  matcher = Matcher([], [("Doz", "12"), ("Doz", "Dozen")])
  (a, b) = ("Lot ".repeat(600) + "Doz Paper Pager", "Lot ".repeat(8) + "12 Dozen Paper Taper")
  pairings = matcher.compare(a, b).pairings
  expect pairings.map(pairing => Int(pairing.left.from)) == [0, 1, 2, 3, 4, 5, 6, 7, 600, 601, 602]
  expect pairings.map(pairing => Int(pairing.right.from)) == [0, 1, 2, 3, 4, 5, 6, 7, 8, 11, 10]
}
