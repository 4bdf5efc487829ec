// Examples of what the table of abbreviations pairs, and what its short forms weigh.
import namematch { Abbreviation, Matcher }
import ./outlines { outline, rounded_score, score, scored_outline }
import ./samples { common_abbreviations }

test "an abbreviation is paired with its long form, and with another for the same thing" {
  (a, b) = each(
    ("St", "Saint"),
    ("Street", "St"),
    ("Intl", "Int"),
    ("New York", "NYC"),
    ("&", "and"),
    ("1st", "First"),
  )
  expect outline(Matcher([], common_abbreviations), a, b) == "{a}={b} abbreviation"
}

test "two meanings of one abbreviation stay apart" {
  expect score(Matcher([], common_abbreviations), "Saint", "Street") == 0.0
}

test "a table can't make two numbers match" {
  expect score(Matcher([], common_abbreviations + [("13 pk", "dozen")]), "12", "13 pk") == 0.0
  expect Matcher([], [("M12", "Model 13")]) fails :different_numbers(Abbreviation {
    short: "M12",
    long: "Model 13",
  })

  expect score(Matcher([], [("M12", "Model 12")]), "M12", "Model 12") == 0.95
}

test "an abbreviation needs words on both sides" {
  expect Matcher([], [each(("", "Company"), ("Co", "--"))]) fails :no_words(_)
}

test "the error for a refused entry shows it" {
  (short, long, expected) = each(
    ("Co", "--", `"Co" for "--" has no words on one side`),
    ("M12", "Model 13", `"M12" for "Model 13" changes a number`),
  )

  var message = ""
  _ = Matcher([], [(short, long)]) catch e { message = "{e}" }
  expect message == expected
}

test "a tie between two meanings goes to the earlier word, whichever is listed first" {
  table: List<(Text, Text)> = [("Doz", "12"), ("Doz", "Dozen")]
  matcher = Matcher([], each(table, table.reversed()))
  (a, b) = ("Doz Eggs Size 3", "12 Eggs Dozen")
  expect rounded_score(matcher, a, b) == "0.557"
  expect outline(matcher, a, b) == "Doz=12 abbreviation; Eggs=Eggs same; <Size; <3; >Dozen"
}

test "an abbreviation of an abbreviation is as light as it, whichever is listed first" {
  names: List<Text> = [
    "Alpha Corporation", "Beta Corporation", "Gamma Corporation", "Delta Corporation",
  ]
  table: List<(Text, Text)> = [("Co", "Corp"), ("Corp", "Corporation")]
  matcher = Matcher(names, each(table, table.reversed()))
  expect rounded_score(matcher, each("Beta Co", "Beta Corp"), "Beta") == "0.784"
}

const ltd: List<(Text, Text)> = [("Ltd", "Limited")]

test "an abbreviation of a filler counts for as little" {
  matcher = Matcher([], ltd, fillers: ["Limited"])
  expect rounded_score(matcher, "Acme Ltd", "Acme") == "0.932"
  expect rounded_score(matcher, "Acme Ltd", "Zenith Ltd") == "0.127"
  expect rounded_score(matcher, "Acme Ltd", "Acme Limited") == "0.994"
  expect outline(matcher, "Acme Ltd", "Acme Limited") == "Acme=Acme same; Ltd=Limited abbreviation"
}

test "sharing an abbreviation of a filler doesn't lift a name in a search" {
  names: List<Text> = ["Acme", "Zenith Ltd", "Orbit Paper Limited", "Acme Steel"]
  found = Matcher(names, ltd, fillers: ["Limited"]).search("Acme Ltd")
  expect found.map(candidate => "{candidate.name} {candidate.comparison.score.to_fixed(3)}")
    == ["Acme 0.951", "Acme Steel 0.592", "Zenith Ltd 0.082", "Orbit Paper Limited 0.052"]
}

test "an abbreviation of a filler phrase weighs what the whole phrase does" {
  matcher = Matcher([], [("dba", "doing business as")], fillers: ["doing business as"])
  name = each("Acme dba Zenith", "Acme doing business as Zenith")
  expect rounded_score(matcher, name, "Acme Zenith") == "0.902"
}

test "an abbreviation weighs what its lightest meaning does, and the others keep their weight" {
  matcher = Matcher([], [("St", "Saint"), ("St", "Street")], fillers: ["Street"])
  expect rounded_score(matcher, "St Paul", "Paul") == "0.932"
  expect rounded_score(matcher, "Saint Paul", "Paul") == "0.667"
}

test "a long form isn't made lighter by a short form that's a filler" {
  matcher = Matcher([], ltd, fillers: ["Ltd"])
  expect rounded_score(matcher, "Acme Ltd", "Acme") == "0.932"
  expect rounded_score(matcher, "Acme Limited", "Acme") == "0.667"
}

test "an abbreviation of a filler is still paired as an ordinary word" {
  matcher = Matcher([], ltd, fillers: ["Limited"])
  (other, variation) = each(("London Tile Depot", "acronym"), ("L", "initial"), ("Ltda", "typo"))
  expect outline(matcher, "Ltd", other) == "Ltd={other} {variation}"
  expect outline(matcher, "AcmeSteel", "Acme Ltd Steel") == "AcmeSteel=Acme cut_short; >Ltd; >Steel"
}

test "an abbreviation of a filler can be a cut word, unless it's a filler too" {
  table: List<(Text, Text)> = [("Inc", "Incorporated")]
  (a, b) = ("Acme Inc", "Acme Incinerators")
  expect scored_outline(Matcher([], table, fillers: ["Incorporated"]), a, b)
    == "0.886: Acme=Acme same; Inc=Incinerators cut_short"
  expect scored_outline(Matcher([], table, fillers: ["Incorporated", "Inc"]), a, b)
    == "0.636: Acme=Acme same; <Inc; >Incinerators"
}

test "a short form of several words weighs what they do, even if it stands for a filler" {
  table: List<(Text, Text)> = [("d/b/a", "doing business as")]
  (a, b) = ("Acme d/b/a Zenith", "Acme Zenith")
  expect rounded_score(Matcher([], table, fillers: ["doing business as"]), a, b) == "0.571"
  expect rounded_score(Matcher([], table, fillers: ["doing business as", "d/b/a"]), a, b) == "0.902"
}
