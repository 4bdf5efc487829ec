// Rule 3, on examples and on numbers that are drawn as values and then written in many ways.
import namematch { Comparison, Matcher }
import random
import unicode
import ./drawing { pick }
import ./outlines { outline, score }

test "numbers are paired only if they're equal" {
  matcher = Matcher([])
  expect outline(matcher, "Model 12", "Model 13") == "Model=Model same; <12; >13"
  expect outline(matcher, "1000001", "1000002") == "<1000001; >1000002"
  expect outline(matcher, "v1.5", "v5.1") == "v=v same; <1.5; >5.1"
  expect score(matcher, "Model 012", "model-12") == 1.0
}

test "different numbers halve the score, and a missing one doesn't" {
  matcher = Matcher([])
  expect score(matcher, "Acme Turbo Model 12", "Acme Turbo Model 13") == 0.375
  expect score(matcher, "Acme Turbo Model 12", "Acme Turbo Model") == 6.0 / 7.0
}

test "a number is never a typo or an initial, however it's written" {
  (a, b) = each(
    ("1", "12"),
    ("12345678", "12345679"),
    ("VII", "VIII"),
    ("V", "VI"),
    ("Sixty", "Sixth"),
    ("Seventh", "Seventy"),
  )

  expect Matcher([]).compare(a, b).pairings.is_empty()
}

test "numbers are never joined or passed over" {
  (a, b) = each(("12", "1 2"), ("12", "10 20"), ("AB", "Acme 2 Bolts"), ("Gobox", "Go 2 Box"))
  expect Matcher([]).compare(a, b).pairings.is_empty()
  expect outline(Matcher([]), "Redbox", "Red 2 Box") == "Redbox=Red cut_short; >2; >Box"
}

test "numbers needn't keep their order" {
  expect score(Matcher([]), "Model 12 Rev 13", "Model 13 Rev 12") == 1.0
}

test "a dash isn't a sign if it doesn't touch its number, or follows a letter or a label" {
  (a, b) = each(("-$5", "$5"), ("1e-5", "1e5"), ("Zone:-5", "Zone:5"))
  expect score(Matcher([]), a, b) == 1.0
}

// `places` are the digits after the point, if there is one. Two of these are the same number only
// if they're equal, since 1.10 isn't 1.1.
data Number { is_negative: Bool, whole: Int, places: Text }

fn random_number(edit rng: random.Rng) -> Number {
  // Zeros and ones decide most about commas and ordinals.
  digits =
    List.filled_by(rng.between(1, 8), _ => pick(edit rng, ["0", "0", "1", "1", "2", "3", "9"]))
  whole = digits.first_items(rng.between(1, 8)).join("").to_int() else panic("they're digits")
  Number {
    is_negative: rng.chance(0.3),
    whole: if rng.chance(0.15) { 0 } else { whole },
    places: pick(edit rng, ["", "", "", "", "0", "5", "05", "50", "1", "10", "500", "000"]),
  }
}

// A number that a slip could mistake for this one. Now and then it's the same.
fn Number.lookalike(self, edit rng: random.Rng) -> Number {
  run_together = "{@whole}{@places}".to_int() else panic("they're digits")
  match rng.below(9) {
    0 => Number { ..self, is_negative: not @is_negative }
    1 => Number { ..self, whole: @whole + 1 }
    2 => Number { ..self, whole: @whole * [10, 1000][rng.below(2)] }
    3 => Number { ..self, places: "" }
    4 => Number { ..self, places: "{@places}0" }
    5 => Number { ..self, places: "0{@places}" }
    6 => Number { ..self, whole: run_together, places: "" }
    7 => Number { ..self, whole: "0{@places}".to_int() else panic("digits"), places: "{@whole}" }
    else => Number { ..self, whole: @whole / 1000, places: (@whole % 1000).zero_pad(3) }
  }
}

fn ordinal_ending(whole: Int) -> Text {
  if 11 <= whole % 100 <= 13 or whole % 10 > 3 {
    "th"
  } else {
    ["th", "st", "nd", "rd"][whole % 10]
  }
}

// The characters for 0 to 9, the point and the comma: ASCII, full width, Arabic and Devanagari.
const scripts: List<Text> = [
  "0123456789.,",
  "０１２３４５６７８９．，",
  "٠١٢٣٤٥٦٧٨٩\u{66b}\u{66c}",
  "०१२३४५६७८९.,",
]

const minus_signs: List<Text> = [
  "-",
  "−",
  "–",
  "－",
  "\u{2010}",
  "\u{2011}",
  "\u{2012}",
  "\u{fe63}",
]

fn in_script(plain: Str, script: Str) -> Text {
  chars = script.char_list()
  Text.from_chars(
    plain.bytes.map(byte => chars[scripts[0].find(byte) else panic("a digit or a mark")])
  )
}

fn Number.written(self, edit rng: random.Rng) -> Text {
  whole = match rng.below(4) {
    0 => @whole.with_commas()
    1 => "0".repeat(rng.between(1, 3)) + "{@whole}"
    2 if @whole == 0 and @places != "" => ""
    else => "{@whole}"
  }

  plain = if @places == "" { whole } else { "{whole}.{@places}" }
  script = if rng.chance(0.6) { scripts[0] } else { pick(edit rng, scripts) }
  sign = if @is_negative { pick(edit rng, minus_signs) } else { "" }
  ending = if @places == "" and rng.chance(0.3) { ordinal_ending(@whole) } else { "" }
  sign + in_script(plain, script) + if rng.chance(0.5) { ending.upper_ascii() } else { ending }
}

// What may come before and after any number, without changing it.
const surroundings: List<(Text, Text)> = [
  ("", ""),
  ("Model ", " Pro"),
  ("Model\u{a0}", "."),
  ("Model - ", ", Pro"),
  ("Model (", ")"),
  ("[", "]-Pro"),
  ("Model \"", "\""),
  ("$", "/kg"),
  ("Model €", ": Pro"),
  ("Model “", "” Pro"),
  ("'", "'"),
  ("(‘", "’)"),
  ("Model »", "«"),
  ("Model:\"", "\""),
  ("\{", "}"),
  ("Model「", "」"),
  ("¥", ""),
  ("T=", ""),
  ("T<", ""),
  ("±", ""),
  ("Model,", ""),
  ("AC/", ""),
  ("Model;", ""),
  ("x^", ""),
  ("L*", ""),
  ("Model@", ""),
]

// What may come before a number that begins with a digit, and isn't its sign or its point.
const joiners: List<Text> = [
  "F", "F-", "F–", "F--", "No.", "No:-", "(F)-", "F...", "C++-", "F'-", "\"F\"-", "„F“-",
]

// Returns a name with the number in it, and the number as it was written there.
fn Number.in_a_name(self, edit rng: random.Rng) -> (Text, Text) {
  written = @written(edit rng)
  if not @is_negative and @whole > 0 and rng.chance(0.3) {
    return (pick(edit rng, joiners) + written, written)
  }

  (before, after) = pick(edit rng, surroundings)
  (before + written + after, written)
}

fn is_left_over(comparison: Comparison, left: Str, right: Str) -> Bool {
  comparison.left_leftovers.any(word => word.text == left)
    and comparison.right_leftovers.any(word => word.text == right)
}

test "two numbers are paired just when they're equal, however they're written" (seed: u32) {
  var rng = random.new(seed)
  matcher = Matcher([])
  for _ in 0..40 {
    a = random_number(edit rng)
    b = if rng.chance(0.4) { a } else { a.lookalike(edit rng) }
    ((left, left_number), (right, right_number)) = (a.in_a_name(edit rng), b.in_a_name(edit rng))
    comparison = matcher.compare(left, right)
    if a == b {
      expect comparison.pairings.any(pairing => {
        (pairing.left.text, pairing.right.text) == (left_number, right_number)
          and pairing.variation is :same
      })
    } else {
      expect is_left_over(comparison, left_number, right_number) and comparison.score <= 0.5
    }
  }
}

test "a search tells a number from its lookalikes, however they're written" (seed: u32) {
  var rng = random.new(seed)
  wanted = random_number(edit rng)
  numbers =
    List.filled_by(12, _ => if rng.chance(0.3) { wanted } else { wanted.lookalike(edit rng) })
  matcher = Matcher(numbers.map(number => "Acme Turbo {number.written(edit rng)}"))
  found = matcher.search("Acme Turbo {wanted.written(edit rng)}", limit: numbers.size)
  expect found.size == numbers.size
  for candidate in found {
    score = candidate.comparison.score
    expect if numbers[candidate.index] == wanted { score == 1.0 } else { score <= 0.5 }
  }
}

test "a table may respell a number, but never change it" (seed: u32) {
  var rng = random.new(seed)
  a = random_number(edit rng)
  b = if rng.chance(0.4) { a } else { a.lookalike(edit rng) }
  (short, long) = ("M {a.written(edit rng)}", "Model {b.written(edit rng)}")
  if a == b {
    expect Matcher([], [(short, long)]).compare(short, long).score == 0.95
  } else {
    expect Matcher([], [(short, long)]) fails :different_numbers(_)
  }
}

test "parts that are joined by punctuation are one number, and keep their order" {
  (mark, other_mark) = (each(".", ",", "/", ":"), each(".", ",", "/", ":"))
  (a, b) = each((1, 2), (1, 24), (3, 16))
  matcher = Matcher([])
  expect matcher.compare("{a}{mark}{b}", "{a}{other_mark}{b}").score == F64(Int(mark == other_mark))
  other = each("{b}{other_mark}{a}", "{a} {b}", "{a}-{b}", "{a}{b}")
  expect matcher.compare("{a}{mark}{b}", other).score == 0.0
}

test "another form of a slash, a colon or a point doesn't let a number be reordered" {
  mark = each("\u{2215}", "\u{2236}", "\u{fe52}")
  expect score(Matcher([]), "1{mark}2", "2{mark}1") == 0.0
}

test "a raised or lowered number is paired only with its value" (a: i8, b: i8) {
  small = each("⁰¹²³⁴⁵⁶⁷⁸⁹⁻", "₀₁₂₃₄₅₆₇₈₉₋").char_list()
  written = Text.from_chars("{a}".bytes.map(byte => small[byte.to_digit(10) else 10]))
  other = each(Int(a), -Int(a), Int(b))
  expect Matcher([]).compare("x{written}", "x {other}").pairings.size == 1 + Int(a == other)
}

test "a table can't reorder, repeat or drop the numbers of a phrase" {
  (a, b) = each(("2 x 4", "4 by 2"), ("4 x 4", "4 by"), ("2 x 2 x 4", "2 by 4 by 4"))
  expect Matcher([], [each((a, b), (b, a))]) fails :different_numbers(_)

  // Each agrees with a long form that has no numbers.
  comparison = Matcher([], [(a, "stud"), (b, "stud")]).compare(a, b)
  expect comparison.pairings.all(pairing => pairing.variation is :same)
}

test "commas are dropped only if they set off thousands" {
  first = each("0", "1", "12", "012", "123", "1234")
  groups = each("5", "50", "500", "5000", "500,000", "50,000", "500,00", "500,0000")
  is_thousands = first is "1" | "12" | "123" and groups is "500" | "500,000"
  written = "{first},{groups}"
  expect Matcher([]).compare(written, written.replace(",", "")).score == F64(Int(is_thousands))
}

test "a point or a sign isn't lost after an operator or a label" {
  (a, b) = each(
    ("Screw M3x.5", "Screw M3x5"),
    ("Shim 2×.5", "Shim 2×5"),
    ("Size:.5", "Size:5"),
    ("Filter ≤.5", "Filter ≤5"),
    ("Freezer -20~-80", "Freezer -20~80"),
    ("Buffer 10^-2", "Buffer 10^2"),
  )

  expect Matcher([]).compare(a, b).score <= 0.5
}

test "a dash after any closing quote or currency sign isn't a minus sign" {
  (a, b) = each((`12''-14''`, "12 14"), (`"Acme Inc."-5`, "Acme Inc 5"), ("½€-1€", "½€ 1€"))
  expect Matcher([]).compare(a, b).score == 1.0
}

// The number that a name ends with, as it's written there.
fn last_word(name: Str) -> Text {
  Matcher([]).compare(name, "").left_leftovers.last()?.text else ""
}

// The characters come from Unicode, so that this doesn't share a list with the code.
test "a number keeps its point and its sign after any operator, bracket or currency sign" {
  for code in 0..0x20000 {
    char = Char.of(u32(code)) else continue
    if unicode.category(char) is not :math_symbol | :open_punctuation | :currency_symbol {
      continue
    }

    expect last_word("T{char}.5") == ".5"

    // In "C++-11", "F--16" and "No:-5", the dash isn't a sign.
    if unicode.nfkc("{char}") is not "+" | "−" | "\u{2236}" {
      expect last_word("T{char}-5") == "-5"
    }
  }
}

test "a point after a label, a dash or the x of a size is the number's own" {
  before = each("Size:", "Size—", "Size-", "#", "3x", "M3X", "½x")
  expect last_word("{before}.5") == ".5"
  expect last_word("{each("No", "X", "Max", "N°", "№", "(a)")}.5") == "5"
}

test "any run of quotes opens a word or closes one, as a single quote would" {
  quotes = each("'", "\"", "’", "“", "»") + each("", "'", "\"", "”") + each("", "'")
  number = each("-5", ".5")
  expect last_word(each("", "Model ", "Model:", "Model-", "(", "T=") + quotes + number) == number
  expect last_word(each("12", "½", "F", "Inc.", "Wow!", "(F)", "C++") + quotes + number) == "5"
}
