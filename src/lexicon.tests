fn word_weights(lexicon: Lexicon, name: Str) -> List<Int> {
  lexicon.read(name).terms.map(term => Int(term.weight))
}

test "a word weighs more the fewer names it's in" {
  lexicon = Lexicon(["Acme Paper Co", "Zenith Paper Co", "Orbit CO"])
  expect word_weights(lexicon, "unseen acme paper co &") == [161, 110, 85, 69, 10]
}

test "a word that's repeated in one name is counted once" {
  lexicon = Lexicon(["Walla Walla", "Spokane"])
  expect word_weights(lexicon, "walla") == word_weights(lexicon, "spokane")
}

test "with no names, all words weigh the same" {
  expect word_weights(Lexicon([]), "acme paper 12") == [69, 69, 69]
}

test "an abbreviation weighs no more than what it stands for" {
  entries = [
    Abbreviation { short: "Co", long: "Company" },
    Abbreviation { short: "Mt", long: "Mount" },
  ]
  lexicon = Lexicon(["Acme Company", "Zenith Company", "Mt Hood Company"], entries)
  expect word_weights(lexicon, "co company mt mount") == [69, 69, 110, 161]
}

test "an abbreviation of a symbol weighs what the symbol does" {
  expect word_weights(Lexicon([], [Abbreviation { short: "at", long: "@" }]), "at @") == [10, 10]
}
