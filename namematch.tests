import ./tests/outlines { outline, rounded_score, score }

const companies: List<Text> = [
  "Northfield Paper Co",
  "Southgate Paper Company",
  "Northfield Steel Company",
  "Acme Paper Company",
  "Zenith Trading Company",
]

test "words are paired in any order, and the rest are left over" {
  matcher = Matcher(companies)
  expect outline(matcher, "Acme Paper Mill", "PAPER, Acme & Sons")
    == "Acme=Acme same; Paper=PAPER same; <Mill; >&; >Sons"
  expect score(matcher, "Acme Paper", "paper, ACME") == 1.0
  expect score(matcher, "Acme Paper", "Zenith Steel") == 0.0
}

test "a pairing says where its words are" {
  expect Matcher([]).compare("Le Café", "cafe").pairings == [
    Pairing {
      left: Phrase { text: "Café", start: 3, end: 8, from: 1, to: 2 },
      right: Phrase { text: "cafe", start: 0, end: 4, from: 0, to: 1 },
      variation: :same,
      similarity: 1.0,
    },
  ]
}

test "a repeated word needs a partner each time" {
  matcher = Matcher([])
  expect outline(matcher, "Walla Walla", "Walla") == "Walla=Walla same; <Walla"
  expect score(matcher, "Walla Walla", "Walla") == 2.0 / 3.0
}

test "sharing a rare word counts for more than sharing a common one" {
  matcher = Matcher(companies)

  // "Acme" weighs 139 and "Company" 79.
  expect score(matcher, "Acme Company", "Acme") == 278.0 / (278.0 + 79.0)
  expect score(matcher, "Acme Company", "Company") == 158.0 / (158.0 + 139.0)
}

test "a name with no words matches nothing" {
  expect score(Matcher(companies), each("", " -- "), each("", "...", "Acme")) == 0.0
}

test "numbers are paired only if they're equal" {
  matcher = Matcher([])
  expect outline(matcher, "Model 12", "Model 13") == "Model=Model same; <12; >13"
  expect outline(matcher, "1000001", "1000002") == "<1000001; >1000002"
  expect outline(matcher, "v1.5", "v5.1") == "v=v same; <1.5; >5.1"
  expect score(matcher, "Model 012", "model-12") == 1.0
}

test "different numbers halve the score, and a missing one doesn't" {
  matcher = Matcher([])
  expect score(matcher, "Acme Turbo Model 12", "Acme Turbo Model 13") == 0.375
  expect score(matcher, "Acme Turbo Model 12", "Acme Turbo Model") == 6.0 / 7.0
}

test "a typo costs less in a longer word" {
  matcher = Matcher([])
  expect outline(matcher, "Nortfield Papre", "Paper Northfield")
    == "Nortfield=Northfield typo; Papre=Paper typo"
  expect score(matcher, "Papre", "Paper") == 0.8
    and score(matcher, "Nortfield", "Northfield") == 0.9
}

test "a word goes to its equal before its typo" {
  expect outline(Matcher([]), "Pager Paper", "Paper") == "Paper=Paper same; <Pager"
}

test "misspelling a common word doesn't make it distinctive" {
  matcher = Matcher(companies)
  expect score(matcher, "Acme Compnay", "Zenith Company")
    < score(matcher, "Acme Company", "Zenith Company")
}

test "a letter is paired with one word that begins with it" {
  matcher = Matcher([])
  expect outline(matcher, "J. Smith", "Smith, John James")
    == "J=John initial; Smith=Smith same; >James"
  expect outline(matcher, "Jo Smith", "John Smith") == "Smith=Smith same; <Jo; >John"
}

test "a number is never a typo or an initial, however it's written" {
  (a, b) = each(
    ("1", "12"),
    ("12345678", "12345679"),
    ("VII", "VIII"),
    ("V", "VI"),
    ("Sixty", "Sixth"),
    ("Seventh", "Seventy"),
  )

  expect Matcher([]).compare(a, b).pairings.is_empty()
}

test "a word is paired with its parts" {
  matcher = Matcher([])
  expect outline(matcher, "Northfield Paper", "Paper, North Field")
    == "Northfield=North Field joined; Paper=Paper same"
  expect outline(matcher, "J P Morgan", "JPMorgan") == "J P Morgan=JPMorgan joined"
  expect outline(matcher, "AT&T", "ATT") == "AT&T=ATT joined"
  expect outline(matcher, "Northfield", "Field North") == "Northfield=North cut_short; >Field"
}

test "one of two joined words may have a typo" {
  matcher = Matcher([])
  word = each("Northfeild", "Nrothfield")
  expect outline(matcher, word, "North Field") == "{word}=North Field joined_typo"
  expect outline(matcher, "Internationals", "International Co")
    == "Internationals=International typo; >Co"
  expect outline(matcher, "HenryVIII", "Henry VII") == "HenryVIII=Henry cut_short; >VII"
}

test "an acronym is paired with neighboring words" {
  matcher = Matcher([])
  expect outline(matcher, "I.B.M. Japan", "International Business Machines Japan")
    == "I.B.M=International Business Machines acronym; Japan=Japan same"
  expect outline(matcher, "Procter & Gamble", "PG") == "Procter & Gamble=PG acronym"
  expect matcher.compare("IBM", "International Big Office Machines").pairings.is_empty()
}

test "numbers are never joined or passed over" {
  (a, b) = each(("12", "1 2"), ("12", "10 20"), ("AB", "Acme 2 Bolts"), ("Gobox", "Go 2 Box"))
  expect Matcher([]).compare(a, b).pairings.is_empty()
  expect outline(Matcher([]), "Redbox", "Red 2 Box") == "Redbox=Red cut_short; >2; >Box"
}

const fillers: List<Text> = ["a", "The", "of", "for", "Inc.", "limited", "doing business as", "-"]

test "a filler counts for very little" {
  matcher = Matcher(companies, fillers: fillers)
  expect 0.93 < score(matcher, "The Acme Paper, Inc.", "Acme Paper") < 1.0
  expect score(matcher, "The Acme, Inc.", "The Zenith, Inc.") < 0.13
  expect score(matcher, "The The", "the the") == 1.0
}

test "the words of a filler phrase are fillers only when they're together" {
  matcher = Matcher([], fillers: fillers)
  expect score(matcher, "doing business as Acme", "Acme") == 138.0 / 168.0
  expect score(matcher, "Acme Business", "Acme") == 2.0 / 3.0
}

test "an acronym or a joined word may use a filler or pass over it" {
  (word, run) = each(
    ("BA", "Bank of America"),
    ("BOA", "Bank of America"),
    ("BankAmerica", "Bank of America"),
    ("DOI", "Department of the Interior"),
    ("TWC", "The Weather Channel"),
  )

  [pairing] = Matcher([], fillers: fillers).compare(word, run).pairings else panic("one pairing")
  expect pairing.right.text == run
}

test "a filler doesn't stand in for a real word" {
  matcher = Matcher([], fillers: fillers)
  (a, b) = each(("for", "Ford"), ("a", "Acme"), ("T", "the"), ("Inc", "Iowa Nail Co"))
  expect matcher.compare(a, b).pairings.is_empty()
  expect outline(matcher, "Limted", "Limited") == "Limted=Limited typo"
}

const abbreviations: List<(Text, Text)> = [
  ("Co.", "Company"),
  ("St", "Saint"),
  ("St", "Street"),
  ("Intl", "International"),
  ("Int", "International"),
  ("NYC", "New York"),
  ("&", "and"),
  ("1st", "First"),
  ("12", "dozen"),
]

test "the example in the spec" {
  matcher = Matcher(companies, abbreviations)
  (a, b) = ("Northfield Paper Co", "Paper Company, North Field")
  expect outline(matcher, a, b)
    == "Northfield=North Field joined; Paper=Paper same; Co=Company abbreviation"
  expect 0.93 < score(matcher, a, b) < 1.0
}

test "an abbreviation is paired with its long form, and with another for the same thing" {
  (a, b) = each(
    ("St", "Saint"),
    ("Street", "St"),
    ("Intl", "Int"),
    ("New York", "NYC"),
    ("&", "and"),
    ("1st", "First"),
  )
  expect outline(Matcher([], abbreviations), a, b) == "{a}={b} abbreviation"
}

test "two meanings of one abbreviation stay apart" {
  expect score(Matcher([], abbreviations), "Saint", "Street") == 0.0
}

test "a table can't make two numbers match" {
  expect score(Matcher([], abbreviations + [("13 pk", "dozen")]), "12", "13 pk") == 0.0
  expect Matcher([], [("M12", "Model 13")]) fails :different_numbers(Abbreviation {
    short: "M12",
    long: "Model 13",
  })

  expect score(Matcher([], [("M12", "Model 12")]), "M12", "Model 12") == 0.95
}

test "an abbreviation needs words on both sides" {
  expect Matcher([], [each(("", "Company"), ("Co", "--"))]) fails :no_words(_)
}

test "the pairings are the best together, and not the best one at a time" {
  matcher = Matcher([])
  expect outline(matcher, "Marten Martin", "Martin Martina")
    == "Marten=Martin typo; Martin=Martina typo"
  expect outline(matcher, "J Jones", "Jones John") == "J=John initial; Jones=Jones same"
}

test "a word isn't taken from its equal just to use up heavier words" {
  matcher = Matcher(companies)
  expect outline(matcher, "Paper", "Pager Paper") == "Paper=Paper same; >Pager"
  expect outline(matcher, "BP", "BP Plastics") == "BP=BP same; >Plastics"
  expect outline(matcher, "Adams", "A Adams") == "Adams=Adams same; >A"
}

test "reordered words score 1 even if that changes which are fillers" {
  matcher = Matcher([], fillers: ["red martin", "blue marten"])
  expect score(matcher, "red martin marten blue", "martin red blue marten") == 1.0
}

fn Matcher.found(self, query: Str, limit: Size = 10, min_score: Score = 0.0) -> List<Int> {
  @search(query, limit, min_score).map(candidate => Int(candidate.index))
}

test "a search returns the best names first" {
  matcher = Matcher(companies, abbreviations)
  query = "Paper Company, North Field"
  expect matcher.found(query) == [0, 2, 1, 3, 4]
  expect matcher.found(query, limit: 2) == [0, 2] and matcher.found(query, min_score: 0.9) == [0]
  expect matcher.search(query, limit: 1) == [
    Candidate { index: 0, name: companies[0], comparison: matcher.compare(query, companies[0]) },
  ]
}

test "a search may find nothing" {
  expect Matcher(companies).found(each("", "Unrelated")) == []
  expect Matcher(companies).found("Acme", limit: 0) == []
  expect Matcher([]).found("Acme") == []
}

test "equal scores keep the collection's order, and may equal the minimum" {
  matcher = Matcher(["Acme Ltd", "", "ACME", "Acme", "acme"])
  expect matcher.found("Acme", limit: 2) == [2, 3]
  expect matcher.found("Acme", min_score: 1.0) == [2, 3, 4]
}

test "an acronym of three letters is better evidence than a short typo, or one of two letters" {
  matcher = Matcher(["Şuşa", "United States of America"], fillers: ["of"])
  expect matcher.found("USA") == [1, 0]
  expect matcher.compare("USA", "United States of America").pairings[0].similarity == 0.9
  expect matcher.compare("US", "United States").pairings[0].similarity == 0.7
}

test "an abbreviation of an abbreviation is as light as it, whichever is listed first" {
  names: List<Text> = [
    "Alpha Corporation", "Beta Corporation", "Gamma Corporation", "Delta Corporation",
  ]
  table: List<(Text, Text)> = [("Co", "Corp"), ("Corp", "Corporation")]
  matcher = Matcher(names, each(table, table.reversed()))
  expect rounded_score(matcher, each("Beta Co", "Beta Corp"), "Beta") == "0.784"
}

test "a tie between two meanings goes to the earlier word, whichever is listed first" {
  table: List<(Text, Text)> = [("Doz", "12"), ("Doz", "Dozen")]
  matcher = Matcher([], each(table, table.reversed()))
  (a, b) = ("Doz Eggs Size 3", "12 Eggs Dozen")
  expect rounded_score(matcher, a, b) == "0.557"
  expect outline(matcher, a, b) == "Doz=12 abbreviation; Eggs=Eggs same; <Size; <3; >Dozen"
}

const ltd: List<(Text, Text)> = [("Ltd", "Limited")]

test "an abbreviation of a filler counts for as little" {
  matcher = Matcher([], ltd, fillers: ["Limited"])
  expect rounded_score(matcher, "Acme Ltd", "Acme") == "0.932"
  expect rounded_score(matcher, "Acme Ltd", "Zenith Ltd") == "0.127"
  expect rounded_score(matcher, "Acme Ltd", "Acme Limited") == "0.994"
  expect outline(matcher, "Acme Ltd", "Acme Limited") == "Acme=Acme same; Ltd=Limited abbreviation"
}

test "sharing an abbreviation of a filler doesn't lift a name in a search" {
  names: List<Text> = ["Acme", "Zenith Ltd", "Orbit Paper Limited", "Acme Steel"]
  found = Matcher(names, ltd, fillers: ["Limited"]).search("Acme Ltd")
  expect found.map(candidate => "{candidate.name} {candidate.comparison.score.to_fixed(3)}")
    == ["Acme 0.951", "Acme Steel 0.592", "Zenith Ltd 0.082", "Orbit Paper Limited 0.052"]
}

test "an abbreviation of a filler phrase weighs what the whole phrase does" {
  matcher = Matcher([], [("dba", "doing business as")], fillers: ["doing business as"])
  name = each("Acme dba Zenith", "Acme doing business as Zenith")
  expect rounded_score(matcher, name, "Acme Zenith") == "0.902"
}

test "an abbreviation weighs what its lightest meaning does, and the others keep their weight" {
  matcher = Matcher([], [("St", "Saint"), ("St", "Street")], fillers: ["Street"])
  expect rounded_score(matcher, "St Paul", "Paul") == "0.932"
  expect rounded_score(matcher, "Saint Paul", "Paul") == "0.667"
}

test "a long form isn't made lighter by a short form that's a filler" {
  matcher = Matcher([], ltd, fillers: ["Ltd"])
  expect rounded_score(matcher, "Acme Ltd", "Acme") == "0.932"
  expect rounded_score(matcher, "Acme Limited", "Acme") == "0.667"
}

test "an abbreviation of a filler is still paired as an ordinary word" {
  matcher = Matcher([], ltd, fillers: ["Limited"])
  (other, variation) = each(("London Tile Depot", "acronym"), ("L", "initial"), ("Ltda", "typo"))
  expect outline(matcher, "Ltd", other) == "Ltd={other} {variation}"
  expect outline(matcher, "AcmeSteel", "Acme Ltd Steel") == "AcmeSteel=Acme cut_short; >Ltd; >Steel"
}

test "the way that a character is typed doesn't change a name" {
  (a, b) = each(
    ("É.D.F.", "E\u{301}.D.F."),
    ("5ᵗʰ Avenue", "5th Avenue"),
    ("\u{1e62}an\u{2bf}ā\u{2be}", "Sana"),
    ("1\u{2215}2", "1/2"),
    ("1\u{fe52}5", "1.5"),
    ("\u{ffe5}100", "¥100"),
  )

  expect score(Matcher([]), a, b) == 1.0
}

test "another form of a slash, a colon or a point doesn't let a number be reordered" {
  mark = each("\u{2215}", "\u{2236}", "\u{fe52}")
  expect score(Matcher([]), "1{mark}2", "2{mark}1") == 0.0
}

test "an acronym passes over up to 8 fillers" {
  count = each(8, 9)
  name = "Bank {"of ".repeat(count)}America"
  variations = Matcher([], fillers: fillers).compare("BA", name).pairings.map(p => p.variation)
  expect variations == if count == 8 { [:acronym] } else { [] }
}

test "a name of hundreds of different words still gets the best pairings" {
  name = "Marten Martin " + List.filled_by(500, at => "{at}").join(" ")
  pairings = Matcher([]).compare(name, "Martin Martina").pairings
  expect pairings.map(pairing => pairing.right.text) == ["Martin", "Martina"]
}

test "a name of 12 words gets the best pairings against a long, repetitive one" {
  matcher = Matcher([])
  (a, b) = ("Lot ".repeat(120) + "Paper Pager", "Lot ".repeat(10) + "Paper Taper")
  expect rounded_score(matcher, a, b) == "0.173"
  expect outline(matcher, a, b).contains("Paper=Taper typo; Pager=Paper typo")
}

test "a tie in a long, repetitive name goes to the earlier words" {
  pairings = Matcher([]).compare("North Field ".repeat(60), "Northfield ".repeat(12)).pairings
  expect pairings.map(pairing => (Int(pairing.left.from), Int(pairing.right.from)))
    == List.filled_by(12, at => (2 * at, Int(at)))
}

test "so does a tie where the closest pairings aren't the best" {
  matcher = Matcher([], [("Doz", "12"), ("Doz", "Dozen")])
  (a, b) = ("Lot ".repeat(600) + "Doz Paper Pager", "Lot ".repeat(8) + "12 Dozen Paper Taper")
  pairings = matcher.compare(a, b).pairings
  expect pairings.map(pairing => Int(pairing.left.from)) == [0, 1, 2, 3, 4, 5, 6, 7, 600, 601, 602]
  expect pairings.map(pairing => Int(pairing.right.from)) == [0, 1, 2, 3, 4, 5, 6, 7, 8, 11, 10]
}

test "a short filler isn't a typo of two words, though it may be them joined" {
  matcher = Matcher([], fillers: ["SARL", "Corp", "Limited"])
  (a, b, expected) = each(
    ("Dupont SARL", "S. Carl Dupont", "0.483"),
    ("Baker Corp", "Baker, Cory P.", "0.483"),
    ("Dupont SARL", "Dupont SA RL", "0.955"),
    ("Acme Limited", "Acme Lim Ted", "0.839"),
  )

  expect rounded_score(matcher, a, b) == expected
  expect rounded_score(Matcher([]), "Dupont SARL", "S. Carl Dupont") == "0.830"
}
