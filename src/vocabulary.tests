import random
import /tests/drawing { mistyped, pick, random_letters }
import ./lexicon { Lexicon }

fn random_word(edit rng: random.Rng, letters: [Char]) -> List<Char> {
  random_letters(edit rng, letters, pick(edit rng, [1, 1, 2, 3, 4, 4, 5, 6, 7, 8, 9, 12]))
}

// A few words, and then others that are made from them.
fn random_words(edit rng: random.Rng) -> List<Text> {
  letters = rng.sample("abcdefghix".char_list(), rng.between(2, 10))
  var words = List.filled_by(5, _ => random_word(edit rng, letters))
  for _ in 0..10 {
    from = rng.below(5)
    run = words[from..rng.between(from + 1, min(from + 4, 5))].filter(_ => rng.chance(0.8))
    if run.is_empty() { continue }
    is_acronym = rng.chance(0.2)
    joined = if is_acronym { run.map(word => word[0]) } else { run.join([]) }
    words.push(mistyped(edit rng, joined, ['y', 'z']))
  }

  words.map(word => Text.from_chars(word))
}

test "every other that has a link with a other or a run is looked up" (seed: u32) {
  var rng = random.new(seed)
  words = random_words(edit rng)
  terms = Lexicon([], fillers: rng.sample(words, 3)).read(words.join(" ") + " 1 & 1").terms
  vocabulary = Vocabulary(terms)
  for at, term in terms {
    (like_word, like_run) = (vocabulary.like_word(term), vocabulary.like_run(terms[at..]))
    for id, other in terms {
      if run_links.runs_at_start(other, terms[at..]) != [] { expect like_run.has(id) }

      // A cut word is looked up from the longer word's side, and an initial from the letter's.
      (variation, _) = word_links.word_to_word(term, other) else continue
      if variation is :cut_short and term.word.key.size < other.word.key.size {
        expect vocabulary.like_word(other).has(at)
      } else {
        expect like_word.has(id) or (variation is :initial and other.word.key.size == 1)
      }
    }
  }
}

test "a lookup leaves out words that are nothing like it" {
  terms = Lexicon([]).read("North Field Northfeild NF Nort Zenith N").terms
  vocabulary = Vocabulary(terms)
  expect vocabulary.like_word(terms[0]) == [0, 4]
  expect vocabulary.like_word(terms[6]) == [0, 2, 3, 4, 6]
  expect vocabulary.like_run(terms).filter(id => id > 0 and id < 6) == [2, 3]
}

test "a lookup has each start of the word that's long enough to be a cut" {
  terms = Lexicon([]).read("Manufacturing Ma Man Manuf Manual Manufactur").terms
  expect Vocabulary(terms).like_word(terms[0]) == [0, 2, 3, 5]
}

test "an acronym is looked up past as many fillers as it may pass over" {
  terms = Lexicon([], fillers: ["of"]).read("B " + "of ".repeat(8) + "A BA").terms
  expect Vocabulary([terms[10]]).like_run(terms) == [0]
}

test "a lookup leaves out the other words that begin alike, or that end alike" {
  (before, after) = each(("International", ""), ("", "international"))
  text = ["paper", "steel", "glass", "papre"].map(word => before + word + after).join(" ")
  terms = Lexicon([]).read(text).terms
  expect Vocabulary(terms).like_word(terms[0]) == [0, 3]
}

const alphabets: List<(Int, Int)> = [(0x61, 26), (0x430, 32), (0x6000, 3000)]

// An alphabet is its first letter, and how many it has.
fn drawn_text(edit rng: random.Rng, alphabet: (Int, Int), size: Size) -> Text {
  Text.from_chars(List.filled_by(size, _ => {
    Char.of(u32(alphabet.0 + rng.below(alphabet.1))) else panic("it's a letter")
  }))
}

test "a lookup leaves out most words, however much they all share at each end" (seed: u32) {
  var rng = random.new(seed)
  alphabet = pick(edit rng, alphabets)
  (before, after) =
    (drawn_text(edit rng, alphabet, rng.below(20)), drawn_text(edit rng, alphabet, rng.below(20)))
  own_size = if alphabet.1 > 100 { rng.between(4, 6) } else { rng.between(8, 12) }
  words = List.filled_by(200, _ => "{before}{drawn_text(edit rng, alphabet, own_size)}{after}")
  terms = Lexicon([]).read(words.join(" ")).terms
  vocabulary = Vocabulary(terms)
  expect terms[..20].sum(term => vocabulary.like_word(term).size) < 20 * terms.size / 4
}
