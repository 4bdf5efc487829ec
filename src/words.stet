// Splits a name into words, and gives each a key that ignores how it was typed.

import text_search
import unicode

pub type WordKind = letters | number | symbol

// Two words are the same if their keys are. `start` and `end` are byte offsets in the name.
pub data Word { key: List<Char>, kind: WordKind, start: Size, end: Size }

type Class = letter | mark | digit | figure | symbol | apostrophe | separator

// A visible character, and the bytes that it takes up in the name.
type Glyph { char: Char, class: Class, start: Size, end: Size }

pub fn split(name: Str) -> List<Word> {
  glyphs = visible_glyphs(name)
  var words = List<Word>(), at = 0
  while at < glyphs.size {
    decreases glyphs.size - at

    rest = glyphs[at..]
    if first_word(rest) is some((kind, key, size)) {
      words.push(Word { key, kind, start: rest[0].start, end: rest[size - 1].end })
      at += size
    } else {
      at += 1
    }
  }

  words
}

// Returns the kind, the key and the number of glyphs of the word that `glyphs` begins with, if any.
fn first_word(glyphs: [Glyph]) -> (WordKind, List<Char>, Size)? {
  claim if result is some((_, _, size)) { size >= 1 }

  if number_at_start(glyphs) is some((key, size)) { return (:number, key, size) }
  match glyphs[0].class {
    :letter => {
      size = max(dotted_letters_size(glyphs), letters_size(glyphs))
      key = folded(glyphs[..size].filter(glyph => glyph.class is :letter | :mark))
      if key.is_empty() { none } else { (:letters, key, size) }
    }
    :symbol => (:symbol, [glyphs[0].char], 1)
    :mark | :digit | :figure | :apostrophe | :separator => none
  }
}

// An apostrophe between letters doesn't end a word, so "O'Brien" is the same as "OBrien".
fn letters_size(glyphs: [Glyph]) -> Size {
  claim result >= 1

  for at in 1..glyphs.size {
    class = glyphs[at].class
    is_inner_apostrophe = class is :apostrophe and has_class(glyphs, at + 1, :letter)
    if class is not :letter | :mark and not is_inner_apostrophe { return at }
  }

  max(glyphs.size, 1)
}

// Single letters with dots between them are one word, so "I.B.M." is the same as "IBM".
fn dotted_letters_size(glyphs: [Glyph]) -> Size {
  var size = 1
  while size + 1 < glyphs.size and glyphs[size].char == '.' and glyphs[size + 1].class is :letter {
    if letters_size(glyphs[size + 1..]) > 1 { break }
    size += 2
  }

  size
}

fn folded(glyphs: [Glyph]) -> List<Char> {
  if glyphs.all(glyph => Int(glyph.char) < 128) {
    return glyphs.map(glyph => glyph.char.lower_ascii())
  }

  text_search.fold(unicode.fold_full(unicode.nfkc(text_of(glyphs)))).char_list()
}

// Returns the key and the number of glyphs of the number that `glyphs` begins with, if any.
fn number_at_start(glyphs: [Glyph]) -> (List<Char>, Size)? {
  claim if result is some((_, size)) { size >= 1 }

  size = glyphs.find_where(glyph => glyph.class is not :digit) else glyphs.size
  if size == 0 { none } else { (glyphs[..size].map(glyph => glyph.char), size) }
}

fn has_class(glyphs: [Glyph], at: Int, class: Class) -> Bool { glyphs.get(at)?.class == class }

fn text_of(glyphs: [Glyph]) -> Text {
  var text = ""
  for glyph in glyphs { text.push_char(glyph.char) }
  text
}

fn visible_glyphs(name: Str) -> List<Glyph> {
  var glyphs = List<Glyph>(), start = 0
  for char in name.chars {
    end = start + char.utf8_size()
    if Int(char) < 128 or not unicode.is_default_ignorable(char) {
      glyphs.push(Glyph { char, class: class_of(char), start, end })
    }

    start = end
  }

  glyphs
}

fn class_of(char: Char) -> Class {
  match char {
    'a'..='z' | 'A'..='Z' => :letter
    '0'..='9' => :digit
    ' ' => :separator
    '\'' | '`' | '´' | '‘' | '’' | 'ʻ' | 'ʼ' => :apostrophe
    // Unicode calls these punctuation, but they stand for words.
    '&' | '#' | '%' | '@' => :symbol
    else => match unicode.category(char) {
      :uppercase_letter | :lowercase_letter | :titlecase_letter => :letter
      :modifier_letter | :other_letter | :letter_number => :letter
      :nonspacing_mark | :spacing_mark | :enclosing_mark => :mark
      :decimal_number => :digit
      :other_number => :figure
      :math_symbol | :currency_symbol | :other_symbol => :symbol
      else => :separator
    }
  }
}
