// Splits a name into words, and gives each a key that ignores how it was typed.

import text_search
import unicode
import ./numbers

// A number is written in digits. A numeral is letters that may be a number, such as "VIII" or
// "six".
pub type WordKind = letters | numeral | number | symbol

// Two words are the same if their keys are. `start` and `end` are byte offsets in the name.
pub data Word { key: List<Char>, kind: WordKind, start: Size, end: Size }

// `roman` is a character such as Ⅷ, which is never a letter of a longer word.
type Class = letter | roman | mark | digit | figure | symbol | apostrophe | separator

// A visible character, and the bytes that it takes up in the name. `leads_to_zeros` is for a space
// that begins a row of groups that ends in 000, as both do in "1 500 000".
type Glyph { char: Char, class: Class, start: Size, end: Size, leads_to_zeros: Bool = false }
  claim if @char is '-' | '.' { @class is :separator }

pub fn split(name: Str) -> List<Word> {
  // The words are in order, and no byte of the name is in two of them.
  claim every word in result { word.start < word.end }
  claim every at in 1..result.size { result[at - 1].end <= result[at].start }

  // No digit is dropped, or ends up among letters, where it could pass as a typo.
  claim every glyph in visible_glyphs(name) { is_in_a_number(glyph, result) }

  glyphs = visible_glyphs(name)
  var words = List<Word>(), at = 0
  while at < glyphs.size {
    decreases glyphs.size - at

    // The digits so far are in numbers.
    invariant at <= glyphs.size and every i in 0..at { is_in_a_number(glyphs[i], words) }

    // The next word can't overlap the last.
    invariant at >= glyphs.size or words.is_empty() or words[words.size - 1].end <= glyphs[at].start

    rest = glyphs[at..]
    if not is_joiner(rest[0].char, glyphs[..at]) and first_word(rest) is some((kind, key, size)) {
      words.push(Word { key, kind, start: rest[0].start, end: rest[size - 1].end })
      at += size
    } else {
      at += 1
    }
  }

  words
}

// `split` for proofs, which then needn't show that it returns. To a proof, a function with an
// optional result gives none if it doesn't.
pub spec fn words_of(text: Str) -> [Word] { try_split(text) else [] }

fn try_split(text: Str) -> List<Word>? { split(text) }

pub fn begins_with(key: [Char], part: [Char]) -> Bool { key.first_items(part.size) == part }

pub fn ends_with(key: [Char], part: [Char]) -> Bool { key.last_items(part.size) == part }

// True of any glyph that isn't a digit.
spec fn is_in_a_number(glyph: Glyph, words: [Word]) -> Bool {
  glyph.class is not :digit | :figure or any word in words {
    word.kind is :number and word.start <= glyph.start and glyph.end <= word.end
  }
}

spec fn has_no_digit(glyphs: [Glyph], size: Int) -> Bool {
  every at, glyph in glyphs { at >= size or glyph.class is not :digit | :figure }
}

// The dash in "F-16" isn't a minus sign, and the dot in "No.5" isn't a decimal point.
fn is_joiner(char: Char, before: [Glyph]) -> Bool {
  match char {
    '-' => not opens_word(before)
    '.' => not opens_word(before) and not leads_to_a_value(before)
    else => false
  }
}

// Whether a new word can be expected after these glyphs. Quotes may open a word or close one, which
// is told from what they follow.
fn opens_word(before: [Glyph]) -> Bool {
  at = before.find_last_where(glyph => not is_quote(glyph.char)) else return true
  unquoted = before[..at + 1]
  ends_with_opener(unquoted) or (unquoted.size < before.size and is_lead_in(before[at].char))
}

fn is_quote(char: Char) -> Bool {
  char is '"' | '\'' or unicode.category(char) is :initial_punctuation | :final_punctuation
}

fn ends_with_opener(before: [Glyph]) -> Bool {
  last = before.last() else return true
  match unicode.category(last.char) {
    :open_punctuation => true
    :math_symbol => last.char != '+'  // as in "C++-11"
    :currency_symbol => not ends_with_digit(before[..before.size - 1])
    else => last.char.is_space() or last.char is ',' | ';' | '/' | '*' | '^' | '@'
  }
}

// A dash after one of these is only more punctuation, as in "No:-5", but a point or a quote isn't.
fn is_lead_in(char: Char) -> Bool { char is ':' | '-' | '—' | '#' }

// A point here is a decimal point, as in "Size:.5" and "M3x.5".
fn leads_to_a_value(before: [Glyph]) -> Bool {
  last = before.last() else return true
  is_times = last.char is 'x' | 'X' and ends_with_digit(before[..before.size - 1])
  is_times or last.char == '+' or is_lead_in(last.char)
}

fn ends_with_digit(glyphs: [Glyph]) -> Bool { glyphs.last()?.class is some(:digit | :figure) }

// Returns the kind, the key and the number of glyphs of the word that `glyphs` begins with, if any.
fn first_word(glyphs: [Glyph]) -> (WordKind, List<Char>, Size)? {
  claim if result is some((_, _, size)) { size >= 1 }
  claim if result is some((kind, _, size)) { kind is :number or has_no_digit(glyphs, size) }
  claim if result is none { has_no_digit(glyphs, 1) }

  if number_at_start(glyphs) is some((key, size)) { return (:number, key, size) }
  if figure_at_start(glyphs) is some((key, size)) { return (:number, key, size) }
  match glyphs[0].class {
    :letter => {
      size = dotted_letters_size(glyphs)
      key = folded(glyphs[..size].filter(glyph => glyph.class is :letter | :mark))
      if key.is_empty() { return none }
      (kind_of_letters(key), key, size)
    }
    :roman => {
      size = glyphs.find_where(glyph => glyph.class is not :roman) else glyphs.size
      key = folded(glyphs[..size])
      (kind_of_letters(key), key, size)
    }
    :symbol => (:symbol, [unicode.fold_char(glyphs[0].char)], 1)
    :mark | :digit | :figure | :apostrophe | :separator => none
  }
}

fn kind_of_letters(key: [Char]) -> WordKind {
  if numbers.is_numeral(key) { :numeral } else { :letters }
}

// An apostrophe between letters doesn't end a word, so "O'Brien" is the same as "OBrien".
fn letters_size(glyphs: [Glyph]) -> Size {
  claim result >= 1
  claim if has_no_digit(glyphs, 1) { has_no_digit(glyphs, result) }

  for at in 1..glyphs.size {
    class = glyphs[at].class
    is_inner_apostrophe = class is :apostrophe and has_class(glyphs, at + 1, :letter)
    if class is not :letter | :mark and not is_inner_apostrophe { return at }
  }

  max(glyphs.size, 1)
}

// The same, but single letters with dots between them are one word, so "I.B.M." is "IBM".
fn dotted_letters_size(glyphs: [Glyph]) -> Size {
  require not glyphs.is_empty()
  claim result >= 1
  claim if has_no_digit(glyphs, 1) { has_no_digit(glyphs, result) }

  var size = letters_size(glyphs)
  if glyphs.get(size)?.char != '.' or not is_one_letter(glyphs[..size]) { return size }
  while size + 1 < glyphs.size and glyphs[size].char == '.' and glyphs[size + 1].class is :letter {
    rest = glyphs[size + 1..]
    next_size = letters_size(rest)
    if not is_one_letter(rest[..next_size]) { break }
    size += 1 + next_size
  }

  size
}

// A letter's accents may be characters of their own.
fn is_one_letter(glyphs: [Glyph]) -> Bool {
  glyphs.size == 1 or unicode.grapheme_count(text_of(glyphs)) == 1
}

fn folded(glyphs: [Glyph]) -> List<Char> {
  if glyphs.all(glyph => Int(glyph.char) < 128) {
    return glyphs.map(glyph => glyph.char.lower_ascii())
  }

  text_search.fold(unicode.fold_full(unicode.nfkc(text_of(glyphs)))).char_list()
}

// Returns the key and the number of glyphs of the number that `glyphs` begins with, if any. The
// punctuation inside a number stays in it, or else reordering would let 1.5 pass for 5.1.
fn number_at_start(glyphs: [Glyph]) -> (List<Char>, Size)? {
  claim if result is some((_, size)) { size >= 1 }

  var size = 0
  if glyphs.get(size)?.char == '-' { size += 1 }
  has_point = glyphs.get(size)?.char == '.'
  if has_point { size += 1 }
  if not has_class(glyphs, size, :digit) { return none }
  size += if has_point { 1 } else { whole_part_size(glyphs[size..]) }
  while size < glyphs.size {
    is_inner_punctuation =
      glyphs[size].char is '.' | ',' | '/' | ':' and has_class(glyphs, size + 1, :digit)
    if glyphs[size].class is not :digit and not is_inner_punctuation { break }
    size += 1
  }

  var written = ""
  for glyph in glyphs[..size] {
    if unicode.digit_value(glyph.char) is some(digit) {
      written.add_int(digit)
    } else if glyph.char.is_space() or is_plain_apostrophe(glyph) {
      written.push(',')
    } else {
      written.push_char(glyph.char)
    }
  }

  key = numbers.canonical(written)
  suffix = glyphs[size..]
  is_ordinal = has_class(suffix, 0, :letter)
    and letters_size(suffix) == 2
    and unicode.nfkc(text_of(suffix[..2])).lower_ascii() == numbers.ordinal_suffix(key)

  (key.char_list(), if is_ordinal { size + 2 } else { size })
}

// The number of digits that `glyphs` begins with, and of any thousands that apostrophes or spaces
// set off after them. Spaces count only up to a group of 000, since "747 400" may be two numbers.
fn whole_part_size(glyphs: [Glyph]) -> Size {
  require has_class(glyphs, 0, :digit)
  claim result >= 1

  var size = glyphs.find_where(glyph => glyph.class is not :digit) else glyphs.size
  if size > 3 or is_zero(glyphs[0]) { return size }
  is_by_spaces = glyphs.get(size)?.leads_to_zeros == true
  while starts_with_group(glyphs[size..]) {
    mark = glyphs[size]
    goes_on = if is_by_spaces { mark.leads_to_zeros } else { is_plain_apostrophe(mark) }
    if not goes_on { break }
    size += 4
  }

  size
}

// Whether the first glyph is followed by exactly three digits.
fn starts_with_group(glyphs: [Glyph]) -> Bool {
  glyphs.size >= 4
    and glyphs[1..4].all(glyph => glyph.class is :digit)
    and not has_class(glyphs, 4, :digit)
}

fn is_zero(glyph: Glyph) -> Bool { unicode.digit_value(glyph.char) == 0 }

fn is_plain_apostrophe(glyph: Glyph) -> Bool { glyph.char is '\'' | '‘' | '’' }

// Like `number_at_start`, for a number such as ² or ½. It's kept apart from the digits before it,
// or else 10² would be 102.
fn figure_at_start(glyphs: [Glyph]) -> (List<Char>, Size)? {
  claim if result is some((_, size)) { size >= 1 }

  var size = Int(glyphs[0].char is '-' | '⁻' | '₋' and has_class(glyphs, 1, :figure))
  if not has_class(glyphs, size, :figure) { return none }
  size += max(small_digits_size(glyphs[size..]), 1)
  if glyphs.get(size)?.char == '/' {
    denominator_size = small_digits_size(glyphs[size + 1..])
    if denominator_size > 0 { size += 1 + denominator_size }
  }

  written = unicode.nfkc(text_of(glyphs[..size])).replace("\u{2044}", "/").replace("−", "-")
  key = if written.starts_with("0") or written.starts_with("-0") {
    numbers.canonical(written)
  } else {
    written
  }

  (key.char_list(), size)
}

// Raised digits in a row are one number, and so are lowered ones. But ₄² isn't 42.
fn small_digits_size(glyphs: [Glyph]) -> Size {
  raised = glyphs.find_where(glyph => glyph.char is not '⁰' | '¹' | '²' | '³' | '⁴'..='⁹')
  lowered = glyphs.find_where(glyph => glyph.char is not '₀'..='₉')
  max(raised else glyphs.size, lowered else glyphs.size)
}

fn has_class(glyphs: [Glyph], at: Int, class: Class) -> Bool { glyphs.get(at)?.class == class }

fn text_of(glyphs: [Glyph]) -> Text {
  var text = ""
  for glyph in glyphs { text.push_char(glyph.char) }
  text
}

fn visible_glyphs(name: Str) -> List<Glyph> {
  claim are_in_order(result)

  var glyphs = List<Glyph>(), start = 0
  for written in name.chars {
    invariant are_in_order(glyphs) and every glyph in glyphs { glyph.end <= start }

    end = start + written.utf8_size()
    if Int(written) < 128 or not unicode.is_default_ignorable(written) {
      char = plain_form(written)
      glyphs.push(Glyph { char, class: class_of(char), start, end })
    }

    start = end
  }

  mark_spaces_before_zeros(edit glyphs)
  glyphs
}

// This goes from the end, or else each group in a long row would have to look at all the rest.
fn mark_spaces_before_zeros(edit glyphs: [Glyph]) {
  claim if are_in_order(old glyphs) { are_in_order(glyphs) }

  for at in reverse 0..glyphs.size {
    if starts_with_group(glyphs[at..]) and glyphs[at].char.is_space() {
      is_last = glyphs[at + 1..at + 4].all(is_zero)
      glyphs[at].leads_to_zeros = is_last or glyphs.get(at + 4)?.leads_to_zeros == true
    }
  }
}

spec fn are_in_order(glyphs: [Glyph]) -> Bool {
  every at, glyph in glyphs {
    glyph.start < glyph.end and every i in 0..at { glyphs[i].end <= glyph.start }
  }
}

// Other forms of a number's punctuation have to be read as such.
fn plain_form(written: Char) -> Char {
  char = full_size_sign(written) else written
  match char {
    '−' | '\u{2010}'..='\u{2013}' => '-'  // the minus sign, hyphens and short dashes
    '\u{2044}' | '\u{2215}' => '/'  // the slashes for fractions and division
    '\u{2236}' => ':'  // the colon for ratios
    '\u{66b}' => '.'  // the Arabic decimal separator
    '\u{66c}' => ','  // the Arabic thousands separator
    '！'..='～' => Char(u8(Int(char) - Int('！') + Int('!')))  // ASCII at full width
    else => char
  }
}

// The sign that this is a wide, small or raised form of. A raised or lowered minus stays as it is,
// since it's a sign even where a dash wouldn't be, as in 10⁻².
fn full_size_sign(char: Char) -> Char? {
  if Int(char) < 128 or char is '⁻' | '₋' or not unicode.is_punctuation_or_symbol(char) {
    return none
  }

  [plain] = unicode.nfkc("{char}").char_list() else return none
  if unicode.is_punctuation_or_symbol(plain) { plain } else { none }
}

fn class_of(char: Char) -> Class {
  match char {
    'a'..='z' | 'A'..='Z' => :letter
    '\u{2160}'..='\u{217f}' => :roman
    '0'..='9' => :digit
    ' ' | '-' | '.' => :separator
    '\'' | '`' | '´' | '‘' | '’' => :apostrophe
    // Unicode calls these letters. They spell names such as Hawaiʻi, and are often left out.
    '\u{2b9}'..='\u{2bf}' | '\u{374}' => :apostrophe
    // Unicode calls these letters too, but they only stretch an Arabic word or show its vowels.
    '\u{640}' | '\u{fcf2}'..='\u{fcf4}' | '\u{fe70}'..='\u{fe7f}' => :mark
    // Unicode calls these punctuation, but they stand for words.
    '&' | '#' | '%' | '@' => :symbol
    else => match unicode.category(char) {
      :uppercase_letter | :lowercase_letter | :titlecase_letter => :letter
      :modifier_letter | :other_letter | :letter_number => :letter
      :nonspacing_mark | :spacing_mark | :enclosing_mark => :mark
      :decimal_number => :digit
      :other_number => :figure
      :math_symbol | :currency_symbol | :other_symbol => :symbol
      else => :separator
    }
  }
}
