// Names whose words are linked in every way, for the tests of the two ways to find close names.
import random
import /tests/drawing { mistyped, pick, random_letters }
import ./abbreviations { Abbreviation }
import ./lexicon { Lexicon }
import ./names { Name }

// With only a few letters, words are often each other's typos, parts and initials by chance.
fn random_word(edit rng: random.Rng, letters: [Char]) -> Text {
  size = pick(edit rng, [1, 1, 2, 2, 3, 4, 4, 5, 8, 9])
  Text.from_chars(random_letters(edit rng, letters, size))
}

fn random_name(edit rng: random.Rng, letters: [Char], most_words: Size) -> Text {
  List.filled_by(rng.between(1, most_words), _ => random_word(edit rng, letters)).join(" ")
}

// A name's words or their initials run together, with up to two edits.
fn shortened(edit rng: random.Rng, name: Str) -> Text {
  is_acronym = rng.chance(0.3)
  var chars = List<Char>()
  for word in name.words() {
    chars.extend(word.char_list().first_items(if is_acronym { 1 } else { 9 }))
  }

  Text.from_chars(mistyped(edit rng, chars, ['y', 'z']))
}

// The start of a name, as a field of a bank statement has it.
fn chopped(edit rng: random.Rng, name: Str) -> Text {
  chars = name.char_list()
  Text.from_chars(chars[..rng.between(1, chars.size)])
}

// With `entries`, they're read with a table of up to that many of their own phrases.
pub fn tangled_names(edit rng: random.Rng, entries: Size = 0) -> List<Name> {
  // "i" and "x" make numerals, and "ш" has the same bit in the index as "h".
  letters = rng.sample("abhixш1&".char_list(), rng.between(2, 4))
  var texts = List.filled_by(5, _ => random_name(edit rng, letters, 3))
  for at in 0..3 { texts.push(shortened(edit rng, texts[at])) }
  texts.push(chopped(edit rng, texts[0]))

  fillers = List.filled_by(2, _ => random_name(edit rng, letters, 2))
  var table = List<Abbreviation>()
  for _ in 0..entries {
    entry = Abbreviation {
      short: random_phrase(edit rng, texts),
      long: random_phrase(edit rng, texts),
    }

    _ = Lexicon([], table + [entry]) catch _ { continue }  // It would change a number.
    table.push(entry)
  }

  known = Lexicon(texts, table, fillers)
  texts.map(text => known.read(text))
}

fn random_phrase(edit rng: random.Rng, texts: [Text]) -> Text {
  words = texts[rng.below(texts.size)].words().list()
  words[rng.below(words.size)..].first_items(rng.between(1, 2)).join(" ")
}
