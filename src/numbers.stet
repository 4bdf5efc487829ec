// The ways that a number can be written.

// Returns one spelling for all the ways to write a number. `written` has ASCII digits, with any
// sign and inner punctuation. Zeros after a point are kept, since 1.10 may be a version.
pub fn canonical(written: Str) -> Text {
  sign = if written.starts_with("-") { "-" } else { "" }
  (whole, fraction) = written.trim_prefix("-").cut('.')
  digits = if has_thousands_commas(whole) { whole.replace(",", "") } else { "{whole}" }
  rest = digits[digits.skip(0, "0")..]
  zero = if rest.get(0) is some(first) and first.is_digit() { "" } else { "0" }
  if fraction is some(places) { "{sign}{zero}{rest}.{places}" } else { "{sign}{zero}{rest}" }
}

fn has_thousands_commas(whole: Str) -> Bool {
  groups = whole.split(',').list()
  1 <= groups[0].size <= 3
    and not whole.starts_with("0")
    and groups[1..].all(group => group.size == 3)
    and whole.bytes.all(byte => byte.is_digit() or byte == ',')
}

// Returns the letters that make an English ordinal of the number, as "nd" does of 2.
pub fn ordinal_suffix(number: Str) -> Str {
  match number.bytes {
    [.., '1', _] => "th"
    [.., '1'] => "st"
    [.., '2'] => "nd"
    [.., '3'] => "rd"
    else => "th"
  }
}

// Whether a lower-case word is a Roman numeral or an English number word.
pub fn is_numeral(key: [Char]) -> Bool { numerals.has(key) }

pub fn is_chinese_numeral(char: Char) -> Bool {
  char is '〇' | '零' | '一' | '二' | '三' | '四' | '五' | '六' | '七' | '八' | '九' | '十' | '百'
    | '千' | '万'
}

const unit_words = """
  one two three four five six seven eight nine
  first second third fourth fifth sixth seventh eighth ninth
  """

const tens_words = "twenty thirty forty fifty sixty seventy eighty ninety"

const other_number_words = """
  zero ten eleven twelve thirteen fourteen fifteen sixteen seventeen eighteen nineteen
  tenth eleventh twelfth thirteenth fourteenth fifteenth sixteenth seventeenth eighteenth nineteenth
  twentieth thirtieth fortieth fiftieth sixtieth seventieth eightieth ninetieth
  hundred thousand million billion trillion hundredth thousandth millionth billionth trillionth
  """

const numerals: Set<List<Char>> = all_numerals()

fn all_numerals() -> Set<List<Char>> {
  var all = Set<List<Char>>()
  for word in "{unit_words} {tens_words} {other_number_words}".words() { all.add(word.char_list()) }

  // As in "Twentynine Palms".
  for tens in tens_words.words() {
    for unit in unit_words.words() { all.add("{tens}{unit}".char_list()) }
  }

  for number in 1..4000 { all.add(roman(number).char_list()) }
  all
}

fn roman(number: Int) -> Text {
  ones = ["", "i", "ii", "iii", "iv", "v", "vi", "vii", "viii", "ix"][number % 10]
  tens = ["", "x", "xx", "xxx", "xl", "l", "lx", "lxx", "lxxx", "xc"][number / 10 % 10]
  hundreds = ["", "c", "cc", "ccc", "cd", "d", "dc", "dcc", "dccc", "cm"][number / 100 % 10]
  "{"m".repeat(number / 1000)}{hundreds}{tens}{ones}"
}
