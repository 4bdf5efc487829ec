// Examples of equal words, typos, initials, joined words and acronyms.
import namematch { Matcher }
import ./outlines { outline, score }

test "the way that a character is typed doesn't change a name" {
  (a, b) = each(
    ("É.D.F.", "E\u{301}.D.F."),
    ("5ᵗʰ Avenue", "5th Avenue"),
    ("\u{1e62}an\u{2bf}ā\u{2be}", "Sana"),
    ("1\u{2215}2", "1/2"),
    ("1\u{fe52}5", "1.5"),
    ("\u{ffe5}100", "¥100"),
  )

  expect score(Matcher([]), a, b) == 1.0
}

test "a typo costs less in a longer word" {
  matcher = Matcher([])
  expect outline(matcher, "Nortfield Papre", "Paper Northfield")
    == "Nortfield=Northfield typo; Papre=Paper typo"
  expect score(matcher, "Papre", "Paper") == 0.8
    and score(matcher, "Nortfield", "Northfield") == 0.9
}

test "a letter is paired with one word that begins with it" {
  matcher = Matcher([])
  expect outline(matcher, "J. Smith", "Smith, John James")
    == "J=John initial; Smith=Smith same; >James"
  expect outline(matcher, "Jo Smith", "John Smith") == "Smith=Smith same; <Jo; >John"
}

test "a word is paired with its parts" {
  matcher = Matcher([])
  expect outline(matcher, "Northfield Paper", "Paper, North Field")
    == "Northfield=North Field joined; Paper=Paper same"
  expect outline(matcher, "J P Morgan", "JPMorgan") == "J P Morgan=JPMorgan joined"
  expect outline(matcher, "AT&T", "ATT") == "AT&T=ATT joined"
  expect outline(matcher, "Northfield", "Field North") == "Northfield=North cut_short; >Field"
}

test "one of two joined words may have a typo" {
  matcher = Matcher([])
  word = each("Northfeild", "Nrothfield")
  expect outline(matcher, word, "North Field") == "{word}=North Field joined_typo"
  expect outline(matcher, "Internationals", "International Co")
    == "Internationals=International typo; >Co"
  expect outline(matcher, "HenryVIII", "Henry VII") == "HenryVIII=Henry cut_short; >VII"
}

test "an acronym is paired with neighboring words" {
  matcher = Matcher([])
  expect outline(matcher, "I.B.M. Japan", "International Business Machines Japan")
    == "I.B.M=International Business Machines acronym; Japan=Japan same"
  expect outline(matcher, "Procter & Gamble", "PG") == "Procter & Gamble=PG acronym"
  expect matcher.compare("IBM", "International Big Office Machines").pairings.is_empty()
}

test "an acronym of three letters is better evidence than a short typo, or one of two letters" {
  matcher = Matcher(["Şuşa", "United States of America"], fillers: ["of"])
  expect matcher.search("USA").map(candidate => candidate.index) == [1, 0]
  expect matcher.compare("USA", "United States of America").pairings[0].similarity == 0.9
  expect matcher.compare("US", "United States").pairings[0].similarity == 0.7
}
