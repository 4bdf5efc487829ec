// A word or phrase for a number that lies inside a longer phrase for a different one.
import namematch { Matcher }
import ./outlines { score_and_leftovers, scored_outline }

const streets: List<(Text, Text)> = [("1st", "First"), ("21st", "Twenty First")]

test "First Street doesn't pass for Twenty First Street" {
  (name, expected) = each(
    ("1st Street Dental Clinic", "0.333 1st Twenty First"),
    ("First Street Dental Clinic", "0.444 Twenty"),
    ("21st Street Dental Clinic", "0.981"),
    ("Street Dental Clinic", "0.750 Twenty First"),
  )

  expect score_and_leftovers(Matcher([], streets), name, "Twenty First Street Dental Clinic")
    == expected
}

test "First Street passes for Twenty First Street if the table lacks the longer phrase" {
  (name, expected) = each(
    ("1st Street Dental Clinic", "0.878 Twenty"),
    ("First Street Dental Clinic", "0.889 Twenty"),
  )

  expect score_and_leftovers(Matcher([], streets[..1]), name, "Twenty First Street Dental Clinic")
    == expected
}

test "a longer phrase's words are paired, and a word for a number outside that phrase counts" {
  (a, b, score) = each(
    ("Twenty First Street", "Street First Twenty", "1.000"),
    ("Twenty First Street", "Twenty Frist Street", "0.933"),
    ("Twenty First Street First Bank", "First Bank", "0.571"),
    ("Twenty First Street First Bank", "1st Bank", "0.557"),
  )

  expect score_and_leftovers(Matcher([], streets), a, b).starts_with(score)
}

test "First Street and Twenty First Street are never duplicates, or a doubt" {
  names = ["1st", "Twenty First", "First", "21st"].map(street => "{street} Street Dental Clinic")
  found = Matcher(names, streets).find_duplicates(each(0.8, 0.2))
  expect found.groups.map(group => group.members.map(member => member.index)) == [[0, 2], [1, 3]]
  expect found.doubts == []
}

const clubs: List<(Text, Text)> = [("1", "One"), ("100", "One Hundred"), ("101", "One Hundred One")]

test "a phrase for a number doesn't count inside a longer phrase for another" {
  (a, b, expected) = each(
    ("Club One Hundred", "Club 1", "0.200 One Hundred 1"),
    ("Club One Hundred", "Club One", "0.400 Hundred"),
    ("Club One Hundred", "Club One Hundred One", "0.429 One"),
    ("Club One Hundred", "Club 100", "0.963"),
    ("Club One Hundred One", "Club 100", "0.167 One Hundred One 100"),
    ("Club One Hundred One", "Club 101", "0.951"),
    ("One Hundred", "1 Hundred", "0.250 One 1"),
  )

  expect score_and_leftovers(Matcher([], clubs), a, b) == expected
}

test "an entry with more words can't pair a number with part of a phrase for another" {
  matcher = Matcher([], streets + [("1st Ave", "First Avenue")])
  expect score_and_leftovers(matcher, "1st Ave Clinic", "First Avenue Clinic") == "0.967"
  expect score_and_leftovers(matcher, "1st Ave Clinic", "Twenty First Avenue Clinic")
    == "0.250 1st Twenty First"
}

test "a filler doesn't count as the number that the other name lacks" {
  matcher = Matcher([], streets, fillers: ["First"])
  expect score_and_leftovers(matcher, "First Street", "Twenty First Street") == "0.696 Twenty"
}

test "names with the same words are alike, even if each lacks a number of the other's" {
  matcher = Matcher(
    ["Twenty First Second Thirty", "First Twenty Thirty Second"],
    streets + [("2nd", "Second"), ("32nd", "Thirty Second")],
  )

  expect matcher.find_duplicates(1.0).groups.size == 1
  expect score_and_leftovers(matcher, "Twenty First Second Thirty", "First Twenty Thirty Second")
    == "1.000"
}

test "a word inside a longer phrase is paired as a part of that, and not as its own number" {
  matcher = Matcher([], [("6", "Setenta"), ("60", "Setenta Mil"), ("60", "S"), ("70", "M")])
  expect score_and_leftovers(matcher, "Setenta", "S") == "0.000 Setenta S"
  expect score_and_leftovers(matcher, "Setenta Mil", "S M") == "0.623 M"
  expect score_and_leftovers(matcher, "Setenta Mil", "S Mil") == "0.800"
}

test "two phrases for numbers that only overlap both count" {
  matcher = Matcher([], clubs + [("21", "Twenty One")])
  expect score_and_leftovers(matcher, "Twenty One Hundred", "21") == "0.623 Hundred"
  expect score_and_leftovers(matcher, "Twenty One Hundred", "100") == "0.623 Twenty"
}

test "two phrases for one number are paired whole, and word by word if the table lacks them" {
  table: List<(Text, Text)> = [
    ("1", "One"),
    ("1st", "First"),
    ("21", "Twenty One"),
    ("21st", "Twenty First"),
  ]
  (a, b) = ("Club Twenty One", "Club Twenty First")
  expect scored_outline(Matcher([], table), a, b)
    == "0.967: Club=Club same; Twenty One=Twenty First abbreviation"
  expect scored_outline(Matcher([], table[..2]), a, b)
    == "0.983: Club=Club same; Twenty=Twenty same; One=First abbreviation"
}
