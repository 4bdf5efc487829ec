// The keys of a name's words, with a space between them.
fn keys(name: Str) -> Text { split(name).map(word => Text.from_chars(word.key)).join(" ") }

test "spaces and punctuation separate words" {
  expect keys("Paper Company, North-Field (UK)") == "paper company north field uk"
  expect keys("") == "" and keys(" -- ... ") == ""
}

test "case, accents and the way that a letter is encoded are ignored" {
  expect keys("CAFÉ Cafe\u{301} ｃａｆｅ") == "cafe cafe cafe"
  expect keys("Straße İstanbul Łódź Øresund ﬁeld") == "strasse istanbul lodz oresund field"
  expect keys("ΑΘΗΝΑ Αθήνα") == "αθηνα αθηνα"
  expect keys("North\u{ad}field") == "northfield"
}

test "vowel signs stay in their word" { expect keys("नई दिल्ली") == "नई दिल्ली" }

test "an apostrophe inside a word is dropped" {
  expect keys("O'Brien’s 'Best' Hawaiʻi") == "obriens best hawaii"
}

test "letters with dots between them are one word" {
  expect keys("I.B.M. U.S.A") == "ibm usa"
  expect keys("J.P.Morgan St.Louis J. R. Smith") == "jp morgan st louis j r smith"
}

test "digits and symbols are words of their own" {
  expect keys("AT&T A380 C++ Acme™") == "at & t a 380 c + + acme ™"
  expect split("S21+").map(word => word.kind) == [:letters, :number, :symbol]
}

test "a word knows where it was written" {
  name = " Café, O'Brien 12"
  expect split(name).map(word => "{name[word.start..word.end]}") == ["Café", "O'Brien", "12"]
}

test "any text splits into words that are in order and don't overlap" (name: Text) {
  var end = 0
  for word in split(name) {
    expect end <= word.start < word.end and not word.key.is_empty()
    expect name.slice(word.start, word.end) is not none
    end = word.end
  }
}

const tricky_chars = "aZé一ß\u{301}\u{ad}stndh 0127٢²₄½⁻-−.,/:'’\"“($&+"

test "each letter and digit is in a word, and each digit in a number" (picks: List<u8>) {
  chars = tricky_chars.char_list()
  name = Text.from_chars(picks.map(pick => chars[Int(pick) % chars.size]))
  found = split(name)
  for (at, char) in unicode.char_indices(name) {
    kind = found.first_where(word => word.start <= at < word.end)?.kind
    if "0127٢²₄½".contains("{char}") { expect kind == :number }
    if unicode.is_letter(char) { expect kind is not none }
  }
}

test "a letter that is only decoration isn't a word" { expect keys("Acme \u{640} Co") == "acme co" }

test "equal numbers have the same key" {
  expect keys("007 1,000 12,345.60 .5 000") == "7 1000 12345.60 0.5 0"
  expect keys("１．５ ١٢ १२ ½ 1\u{2044}2") == "1.5 12 12 1/2 1/2"
  expect keys("1st 22ND 103rd 11th 5th") == "1 22 103 11 5"
}

test "different numbers keep what tells them apart" {
  expect keys("1.5 5.1 1.05 1.10 1/2 1:24") == "1.5 5.1 1.05 1.10 1/2 1:24"
  expect keys("1,5 0,500 1234,567 1,2/3") == "1,5 0,500 1234,567 1,2/3"
  expect keys("-20 (−5) $.99") == "-20 -5 $ 0.99"
  expect keys("10² 1½") == "10 2 1 1/2"
  expect keys("5st 1stop") == "5 st 1 stop"
}

test "raised and lowered digits keep their sign and their slash, and don't run together" {
  expect keys("10⁻² x₋₁ -½ F-½") == "10 -2 x -1 -1/2 f 1/2"
  expect keys("³\u{2044}₄ ⁴/₃ ¹⁵/₁₆ m²/s") == "3/4 4/3 15/16 m 2 s"
  expect keys("SO₄² ²½ ⑩② 2¹⁰ ⁰⁷") == "so 4 2 2 1/2 10 2 2 10 7"
}

test "punctuation beside a number isn't part of it" {
  expect keys("F-16 747-400 No.5 Route - 9, Unit 2.") == "f 16 747 400 no 5 route 9 unit 2"
}

test "a sign or a point counts after anything that opens a word" {
  expect keys("“-20” '.45' \{-5} ¥.5 T=-3") == "-20 0.45 -5 ¥ 0.5 t = -3"
  expect keys("-20/-80 .25-.5 +.5 \u{2011}20") == "-20 -80 0.25 0.5 + 0.5 -20"
}

test "a dash after a closing quote or currency sign isn't a minus sign" {
  expect keys(`12"-14" 5'-6" "Alpha"-5`) == "12 14 5 6 alpha 5"
  expect keys("5€-10€ 50¢-75¢ US$-5") == "5 € 10 € 50 ¢ 75 ¢ us $ -5"
}

test "a whole number's key is its value" (number: Int) {
  expect keys("{number}") == "{number}" and keys(number.with_commas()) == "{number}"
}

test "Roman numerals and number words are told from other words" {
  expect split("VIII Ⅻ mcmxciv Sixty sixth").all(word => word.kind is :numeral)
  expect split("civil mild vivid sixtyish").all(word => word.kind is :letters)
}

// Each character that Unicode has another way to write, with that way.
fn respellings(respell: fn(Char) -> Text) -> List<(Text, Text)> {
  var found = List<(Text, Text)>()
  for code in 0x80..0x20000 {
    char = Char.of(u32(code)) else continue
    other = respell(char)
    if other != "{char}" { found.push(("{char}", other)) }
  }

  found
}

// The places where one character can decide where a word ends. It goes in place of the _.
const places: List<Text> = ["_", "a_b", "_.b", "a._.b", "1_2", "a_5", "a _5", "a_-5", "4_h", "4t_"]

fn expect_same_keys(pairs: [(Text, Text)], place: Str) {
  expect pairs.size > 20
  for (a, b) in pairs {
    expect keys(place.replace("_", a)) == keys(place.replace("_", b))
  }
}

test "a letter is read the same with its accents as characters of their own" {
  pairs =
    respellings(char => if unicode.is_letter(char) { unicode.nfd("{char}") } else { "{char}" })

  // Korean has 11,172 syllables, which all come apart in the same way.
  expect_same_keys(pairs.first_items(1500), each(places))
}

test "a character is read the same in either case" {
  // A Greek iota that's written under a letter is a mark, and its capital is a letter.
  pairs = respellings(char => "{if char == '\u{345}' { char } else { unicode.upper_char(char) }}")
  expect_same_keys(pairs, each(places))
}

test "a wide, small or raised form of a letter or a sign is read as the plain one" {
  pairs = respellings(char => {
    plain = unicode.nfkc("{char}")
    is_letter = unicode.is_letter(char) and plain.size == 1
    is_sign = unicode.is_punctuation_or_symbol(char)
      and plain.char_count() == 1
      and plain.chars.all(unicode.is_punctuation_or_symbol)

    // A raised or lowered minus has a rule of its own.
    if is_letter or (is_sign and plain != "−") { plain } else { "{char}" }
  })

  expect_same_keys(pairs, each(places))
}

test "each apostrophe that's used to spell a foreign name is dropped" {
  mark = "{Char.of(u32(each(0x2b9..=0x2bf))) else panic("it's a character")}"
  expect keys("{mark}Amman San{mark}a{mark}") == "amman sana"
}
