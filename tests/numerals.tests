// A Roman numeral or a number word is never taken for a typo or an initial of another.
import namematch { Matcher }
import random
import ./drawing { mistyped, random_letters }
import ./outlines { score_and_leftovers, scored_outline }

test "a numeral isn't an acronym or a typo of words that have another numeral" {
  (a, b) =
    each(("II", "III Investors"), ("VI", "V Inc"), ("XI", "X II"), ("Seventeen", "Seven Ten"))

  expect Matcher([]).compare(a, b).pairings == []
}

test "large ordinals, and number words of two parts, aren't typos of each other" {
  (a, b) =
    each(("Millionth", "Billionth"), ("Twentyone", "Twentynine"), ("Twentyfifth", "Twentysixth"))

  expect Matcher([]).compare(a, b).pairings == []
}

test "a Roman numeral's own character isn't a letter of the word before it" {
  name = each("Mark", "ドラゴンクエスト")
  comparison = Matcher([]).compare("{name}Ⅱ", "{name}Ⅲ")
  expect comparison.left_leftovers.map(word => word.text) == ["Ⅱ"]
}

test "a Roman numeral isn't looked for inside a word" {
  expect scored_outline(Matcher([]), "HenryVIII", "HenryVII") == "0.880: HenryVIII=HenryVII typo"
}

test "a numeral is still an ordinary word beside words that aren't numerals" {
  (a, b, variation) = each(
    ("DC", "District of Columbia", "acronym"),
    ("MC", "Museo di Como", "acronym"),
    ("JMD", "J M Davis", "acronym"),
    ("DC", "D. C", "joined"),
    ("Twentynine", "Twenty Nine", "joined"),
    ("Twentynine", "Twenty Nien", "joined_typo"),
    ("Twentynine", "Twentynien", "typo"),
  )

  pairings = Matcher([], fillers: ["of", "di"]).compare(a, b).pairings
  expect pairings.map(pairing => (pairing.right.text[..], pairing.variation.name))
    == [(b, variation)]
}

fn roman(value: Int) -> Text {
  var text = "I".repeat(value)
  for (from, to) in [("IIIII", "V"), ("VV", "X"), ("VIIII", "IX"), ("IIII", "IV")] {
    text = text.replace(from, to)
  }

  text
}

// Each way to write a number as one English word. A tens word and a unit may be run together.
fn number_words() -> List<Text> {
  units = "one two three four five six seven eight nine".words().map(word => "{word}")
    + "first second third fourth fifth sixth seventh eighth ninth".words().map(word => "{word}")
  var all = units + ["zero", "twelve", "twelfth"]
  for word in "ten eleven hundred thousand million billion trillion".words() {
    all.extend(["{word}", "{word}th"])
  }

  for stem in "thir four fif six seven eigh nine".words() {
    all.extend(["{stem}teen", "{stem}teenth"])
  }

  for stem in "twen thir for fif six seven eigh nine".words() {
    all.extend(["{stem}ty", "{stem}tieth"])
    all.extend(units.map(unit => "{stem}ty{unit}"))
  }

  all
}

test "no numeral is paired with another, whatever word is beside it" {
  neighbor = each("", "Investors", "Ventures", "Xchange")
  numerals = List.filled_by(39, at => roman(at + 1))
    + if neighbor == "" { number_words() } else { [] }
  matcher = Matcher([])
  for a in numerals {
    for b in numerals {
      if a == b { continue }
      for name in ["{b} {neighbor}", "{neighbor} {b}"] {
        expect matcher.compare(a, name).pairings.all(pairing => pairing.right.text == neighbor)
      }
    }
  }
}

test "each character for a Roman numeral is a word, whatever letters touch it" {
  numeral = "{Char.of(u32(each(0x2160..0x2180))) else panic("it's a character")}"
  (before, after) = each(("Mark", ""), ("", "Pro"), ("三國志", "完全版"))
  leftovers = Matcher([]).compare("{before}{numeral}{after}", "").left_leftovers
  expect leftovers.map(word => word.text)
    == [before, numeral, after].filter(part => part != "").map(part => "{part}")
}

test "a typo doesn't change a Chinese numeral" {
  (a, b, score) = each(
    ("北京市第一中学", "北京市第二中学", 0.0),
    ("北京 第一中学", "北京第二中学", 0.0),
    ("北京市 第一中学", "北京市第二中学", 0.5),  // Just "北京市" is paired, as a cut word.
    ("北京市第十二中学", "北京市第二十中学", 0.0),
    ("北京市第一中学", "北京市第一中字", 0.85),
  )

  matcher = Matcher([])
  expect matcher.compare(a, b).score == score and matcher.compare(b, a).score == score
}

test "one Chinese numeral is the initial of a longer number, unless the table lists them" {
  (a, b) = ("北京 地铁 十 号线", "北京 地铁 十三 号线")
  expect scored_outline(Matcher([]), a, b)
    == "0.900: 北京=北京 same; 地铁=地铁 same; 十=十三 initial; 号线=号线 same"
  expect score_and_leftovers(Matcher([], [("10", "十"), ("13", "十三")]), a, b) == "0.375 十 十三"
}

const chinese_numerals = "〇零一二三四五六七八九十百千万"
const chinese_letters = "{chinese_numerals}北京市第中学"

fn chinese_numerals_in(name: Str) -> List<Char> {
  name.char_list().filter(char => chinese_numerals.contains("{char}"))
}

// The same name in letters that are never numerals.
fn in_cyrillic(name: Str) -> Text {
  (from, to) = ("{chinese_letters} ".char_list(), "абвгдежзиклмнопрстуфх ".char_list())
  Text.from_chars(
    name.char_list().map(char => to[from.find(char) else panic("it's one of the letters")])
  )
}

test "a Chinese word has the typos of any other, but for those that change its numerals" (
  seed: u32,
) {
  var rng = random.new(seed)
  (matcher, letters) = (Matcher([]), chinese_letters.char_list())
  for _ in 0..40 {
    word = random_letters(edit rng, letters, rng.between(4, 12))
    var other = mistyped(edit rng, word, letters, fewest_edits: 1)
    if rng.chance(0.5) { other.insert(rng.between(1, other.size - 1), ' ') }
    (a, b) = (Text.from_chars(word), Text.from_chars(other))
    comparison = matcher.compare(a, b)
    for pairing in comparison.pairings {
      expect pairing.variation is not :typo | :joined_typo
        or chinese_numerals_in(pairing.left.text) == chinese_numerals_in(pairing.right.text)
    }

    plain = matcher.compare(in_cyrillic(a), in_cyrillic(b))
    if plain.right_leftovers == [] and chinese_numerals_in(a) == chinese_numerals_in(b) {
      expect comparison.score == plain.score
    }
  }
}

// Each run of numerals in the name.
fn chinese_numbers_in(name: [Char]) -> List<Text> {
  Text.from_chars(name.map(char => if chinese_numerals.contains("{char}") { char } else { ' ' }))
    .words()
    .map(number => "{number}")
}

test "a Chinese word has the cuts of any other, but for those that change a number" (seed: u32) {
  var rng = random.new(seed)
  (matcher, letters) = (Matcher([]), chinese_letters.char_list())
  word = random_letters(edit rng, letters, rng.between(4, 12))
  for size in 3..word.size {
    (short, long) = (Text.from_chars(word[..size]), Text.from_chars(word))
    kept = chinese_numbers_in(word[..size])
    are_whole = kept == chinese_numbers_in(word).first_items(kept.size)
    expect matcher.compare(short, long).pairings.size == Int(are_whole)
    expect matcher.compare(long, short).pairings.size == Int(are_whole)
  }
}
