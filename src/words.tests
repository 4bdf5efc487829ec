// The keys of a name's words, with a space between them.
fn keys(name: Str) -> Text {
  split(name).map(word => word.key.map(char => "{char}").join("")).join(" ")
}

test "spaces and punctuation separate words" {
  expect keys("Paper Company, North-Field (UK)") == "paper company north field uk"
  expect keys("") == "" and keys(" -- ... ") == ""
}

test "case, accents and the way that a letter is encoded are ignored" {
  expect keys("CAFÉ Cafe\u{301} ｃａｆｅ") == "cafe cafe cafe"
  expect keys("Straße İstanbul Łódź Øresund ﬁeld") == "strasse istanbul lodz oresund field"
  expect keys("ΑΘΗΝΑ Αθήνα") == "αθηνα αθηνα"
  expect keys("North\u{ad}field") == "northfield"
}

test "vowel signs stay in their word" { expect keys("नई दिल्ली") == "नई दिल्ली" }

test "an apostrophe inside a word is dropped" {
  expect keys("O'Brien’s 'Best' Hawaiʻi") == "obriens best hawaii"
}

test "letters with dots between them are one word" {
  expect keys("I.B.M. U.S.A") == "ibm usa"
  expect keys("J.P.Morgan St.Louis J. R. Smith") == "jp morgan st louis j r smith"
}

test "digits and symbols are words of their own" {
  expect keys("AT&T A380 C++ Acme™") == "at & t a 380 c + + acme ™"
  expect split("S21+").map(word => word.kind) == [:letters, :number, :symbol]
}

test "a word knows where it was written" {
  name = " Café, O'Brien 12"
  expect split(name).map(word => "{name[word.start..word.end]}") == ["Café", "O'Brien", "12"]
}

test "any text splits into words that are in order and don't overlap" (name: Text) {
  var end = 0
  for word in split(name) {
    expect end <= word.start < word.end and not word.key.is_empty()
    expect name.slice(word.start, word.end) is not none
    end = word.end
  }
}
