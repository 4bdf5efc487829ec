// Large inputs, which would run into a test's time limit if the work grew with their square.
import namematch { Matcher }
import ./samples { word_for }

test "a table can have many long forms that begin with the same word" {
  table = List.filled_by(50_000, at => ("U{word_for(at)}", "University of {word_for(at)}"))
  matcher = Matcher(table.map(((_, long)) => long), table)
  (short, long) = table[123]
  expect matcher.compare(short, long).pairings[0].variation == :abbreviation
}

test "a long text with many fillers can be compared and searched for" {
  matcher = Matcher(["Zenith"], fillers: ["the"])
  text = "the Acme ".repeat(100_000) + "Zenith"
  expect matcher.compare(text, "Zenith").pairings.size == 1
  expect matcher.search(text).size == 1
}

test "a long line of Arabic stretching marks is passed over" {
  expect Matcher([]).compare("\u{640}".repeat(200_000) + " Acme", "Acme").score == 1.0
}

test "a short name that's all fillers doesn't stall a comparison with their acronyms" {
  comparison = Matcher([], fillers: ["a"]).compare("a ".repeat(250), "aaa ".repeat(12))
  expect comparison.right_leftovers == [] and comparison.score.to_fixed(3) == "0.550"
}

test "a short form with many meanings doesn't stall a comparison of short names" {
  table = List.filled_by(1000, at => (word_for(0), word_for(at + 1)))
  name = "{word_for(0)} ".repeat(165)
  expect Matcher([], table).compare(name, name + "x").right_leftovers.size == 1
}

test "50,000 copies of a name are one group, with a misspelling that comes first" {
  names: List<Text> = ["Acme Papre"] + List.filled(49_999, "Acme Paper")
  found = Matcher(names).find_duplicates(0.4)
  expect found.groups is [group] and group.main.index == 1 and group.members.size == 50_000
  expect found.doubts == []
}
