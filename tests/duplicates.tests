// Examples of finding duplicates.
import namematch { Duplicates, Matcher, NamePair }

// A line for each group and each doubt.
fn outline(found: Duplicates) -> List<Text> {
  groups = found.groups.map(group => {
    indexes = group.members.map(member => member.index)
    "{indexes} main {group.main.index} lowest {group.lowest_score.to_fixed(3)}"
  })

  doubts = found.doubts.map(
    doubt => "{doubt.left_index} ? {doubt.right_index} at {doubt.comparison.score.to_fixed(3)}"
  )
  groups + doubts
}

test "duplicates are grouped, and each is compared with the main name" {
  names: List<Text> = [
    "Paper Company, North Field",
    "Southgate Steel",
    "Northfeild Paper Co",
    "Eastlake Glass",
    "SOUTHGATE STEEL",
    "Northfield Paper Company",
    "---",
    "---",
  ]

  matcher = Matcher(names, [("Co", "Company")])
  found = matcher.find_duplicates(0.8)
  expect outline(found) == ["[0, 2, 5] main 5 lowest 0.897", "[1, 4] main 1 lowest 1.000"]

  members = found.groups[0].members
  expect members.map(member => member.comparison.score.to_fixed(3)) == ["0.970", "0.944", "1.000"]
  expect members[1].name == names[2]
    and members[1].comparison == matcher.compare(names[5], names[2])
  expect found.groups[0].main == members[2]
}

test "an empty collection has no duplicates, and nor have names with no words" {
  min_score = each(0.0, 0.8, 1.0)
  expect outline(Matcher([]).find_duplicates(min_score)) == []
  expect outline(Matcher(["", "", "-", "Acme"]).find_duplicates(min_score)) == []
}

test "the end of a chain is a doubt, and a tie goes by position" {
  listed: List<Text> = ["Kara", "Kars", "Fars"]
  names = each(listed, listed.reversed())
  matcher = Matcher(names)
  found = matcher.find_duplicates(0.7)
  expect outline(found) == ["[0, 1] main 0 lowest 0.750", "1 ? 2 at 0.750"]

  doubt = found.doubts[0]
  expect doubt.left_name == names[1] and doubt.right_name == names[2]
  expect doubt.comparison == matcher.compare(names[1], names[2])
}

test "the closest names are joined first, and two groups have only one doubt" {
  matcher = Matcher(["Eastlake", "Eastlake Glass", "Glass, Eastlake", "Eastlake Glass Works"])
  expect outline(matcher.find_duplicates(0.6))
    == ["[1, 2, 3] main 1 lowest 0.706", "0 ? 1 at 0.630"]
}

test "names with different numbers aren't alike, however low the minimum is" {
  pumps = Matcher(["Acme Pump 12", "Acme Pump", "Acme Pump 13"])
  expect pumps.compare("Acme Pump 12", "Acme Pump 13").score.to_fixed(3) == "0.278"
  expect outline(pumps.find_duplicates(0.1)) == ["[0, 1] main 0 lowest 0.715", "1 ? 2 at 0.715"]

  names = ["First", "Second", "1st", "2nd"].map(rank => "{rank} National Bank")
  banks = Matcher(names, [("1st", "First"), ("2nd", "Second")]).find_duplicates(0.0)
  expect banks.groups.map(group => group.members.map(member => member.index)) == [[0, 2], [1, 3]]
  expect banks.doubts == []
}

test "the commonest spelling is the main name, even if another is closer to the rest" {
  matcher = Matcher(["Acme Paper Mill", "Acme Paper", "Acme Paper Mill Works", "ACME-PAPER"])
  expect matcher.find_duplicates(0.3).groups.map(group => group.main.index) == [1]
}

test "a pair that's kept apart applies to all names with its spellings" {
  matcher = Matcher(["Hebei Sheng", "Hubei Sheng", "HEBEI SHENG", "Hubei Sheng"])
  expect outline(matcher.find_duplicates(0.8)) == ["[0, 1, 2, 3] main 0 lowest 0.883"]
  expect outline(matcher.find_duplicates(0.8, [("hubei sheng", "Hebei-Sheng"), ("Acme", "Zenith")]))
    == ["[0, 2] main 0 lowest 1.000", "[1, 3] main 1 lowest 1.000"]
}

test "the same words in another order can be kept apart" {
  matcher = Matcher(["Baker Miller", "Miller Baker", "Baker Millar"])
  found = matcher.find_duplicates(0.8, keep_apart: [("Baker Miller", "Miller Baker")])
  expect outline(found) == ["[0, 2] main 0 lowest 0.894", "1 ? 2 at 0.894"]
}

test "a pair to keep apart is refused if a side has no words or both are spelled the same" {
  matcher = if each(false, true) { Matcher([]) } else { Matcher(["Acme Co", "Acme"]) }
  expect matcher.find_duplicates(0.8, [
    ("Acme", "Zenith"),
    ("Acme Co", "ACME CO."),
  ]) fails :same_spelling(NamePair { left: "Acme Co", right: "ACME CO." })
  expect matcher.find_duplicates(0.8, [("Pump 012", "Pump 12")]) fails :same_spelling(NamePair {
    left: "Pump 012",
    right: "Pump 12",
  })

  (left, right) = each(("Acme", "--"), ("", "Acme"), ("--", "--"))
  expect matcher.find_duplicates(0.8, [(left, right)]) fails :no_words(NamePair { left, right })
}

test "if several pairs to keep apart are refused, the error holds the first" {
  pairs: List<(Text, Text)> = [("Acme Co", "ACME CO."), ("Acme", "--")]
  expect Matcher([]).find_duplicates(0.8, pairs) fails :same_spelling(NamePair {
    left: "Acme Co",
    right: "ACME CO.",
  })

  expect Matcher([]).find_duplicates(0.8, pairs.reversed()) fails :no_words(NamePair {
    left: "Acme",
    right: "--",
  })
}

test "the error for a refused pair shows it" {
  (left, right, reason) =
    each(("Acme", "--", "one has no words"), ("Acme Co", "ACME CO.", "they have the same spelling"))

  var message = ""
  _ = Matcher([]).find_duplicates(0.8, [(left, right)]) catch e { message = "{e}" }
  expect message == "can't keep \"{left}\" and \"{right}\" apart: {reason}"
}

// "㊀" is a number, and has the key of the letter "一".
test "a number isn't spelled like letters that have its key" {
  found = Matcher(["㊀", "一", "㊀"]).find_duplicates(0.0, [("㊀", "一")])
  expect outline(found) == ["[0, 2] main 0 lowest 1.000"]
}

test "names with one spelling may differ in whether they're alike to another" {
  names: List<Text> = ["dozen 12 dozen", "doz dozen 5", "DOZEN 12 DOZEN", "12 Zenith"]
  matcher = Matcher(names, [("Doz", "12"), ("Doz", "Dozen")])
  expect matcher.compare(names[0], names[1]).score.to_fixed(3) == "0.298"
  expect outline(matcher.find_duplicates(0.5)) == ["[0, 2] main 0 lowest 1.000", "1 ? 2 at 0.596"]
}

test "a doubt is the first alike pair, even if only some names of each spelling are alike" {
  // A name with 12 is alike to just those without it whose punctuation sorts after its own.
  names: List<Text> = ["_dozen 12 dozen", "(doz dozen 5", "?dozen 12 dozen", "[doz dozen 5"]
    + ["!dozen 12 dozen", "¿doz dozen 7", " doz dozen 7"]
    + List.filled(4, "12 Zenith")

  doubts = Matcher(names, [("Doz", "12"), ("Doz", "Dozen")]).find_duplicates(0.5).doubts
  expect doubts.map(doubt => (doubt.left_index, doubt.right_index)) == [(0, 5), (1, 4)]
  expect doubts[0].comparison.score == doubts[1].comparison.score
}

test "a number is found with its equal, though it's a filler in only one of the names" {
  matcher = Matcher(["No 1", "1"], fillers: ["No 1"])
  expect matcher.find_duplicates(0.0).groups.size == 1
}
