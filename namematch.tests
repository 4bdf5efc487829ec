// What a comparison returns. Each other subject has a file in tests/.
import ./tests/outlines { outline, score }
import ./tests/samples { common_abbreviations, companies }

test "the two names in SPEC.md have every word paired" {
  matcher = Matcher(companies, common_abbreviations)
  (a, b) = ("Northfield Paper Co", "Paper Company, North Field")
  expect outline(matcher, a, b)
    == "Northfield=North Field joined; Paper=Paper same; Co=Company abbreviation"
  expect 0.93 < score(matcher, a, b) < 1.0
}

test "words are paired in any order, and the rest are left over" {
  matcher = Matcher(companies)
  expect outline(matcher, "Acme Paper Mill", "PAPER, Acme & Sons")
    == "Acme=Acme same; Paper=PAPER same; <Mill; >&; >Sons"
  expect score(matcher, "Acme Paper", "paper, ACME") == 1.0
  expect score(matcher, "Acme Paper", "Zenith Steel") == 0.0
}

test "a pairing says where its words are" {
  expect Matcher([]).compare("Le Café", "cafe").pairings == [
    Pairing {
      left: Phrase { text: "Café", start: 3, end: 8, from: 1, to: 2 },
      right: Phrase { text: "cafe", start: 0, end: 4, from: 0, to: 1 },
      variation: :same,
      similarity: 1.0,
    },
  ]
}

test "a repeated word needs a partner each time" {
  matcher = Matcher([])
  expect outline(matcher, "Walla Walla", "Walla") == "Walla=Walla same; <Walla"
  expect score(matcher, "Walla Walla", "Walla") == 2.0 / 3.0
}

test "a name with no words matches nothing" {
  expect score(Matcher(companies), each("", " -- "), each("", "...", "Acme")) == 0.0
}
