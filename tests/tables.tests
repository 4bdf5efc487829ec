// The rules about the caller's tables, on random tables.
import namematch { Abbreviation, Matcher, Phrase }
import random
import /src/lexicon { Lexicon }
import /src/names { Name }
import ./drawing { pick }
import ./samples { plain_search, random_name, word_for }

// With so few words, entries often form chains and circles, and share a short or a long form.
const vocabulary: List<Text> = [
  "Co", "Corp", "Company", "Ltd", "Limited", "Doz", "Dozen", "12", "&",
]

fn random_phrase(edit rng: random.Rng, most_words: Size) -> Text {
  List.filled_by(rng.between(1, most_words), _ => pick(edit rng, vocabulary)).join(" ")
}

// Most entries have one word on a side.
fn random_entry(edit rng: random.Rng) -> Text {
  most_words = if rng.chance(0.3) { 3 } else { 1 }
  random_phrase(edit rng, most_words)
}

data Sample { names: List<Text>, abbreviations: List<(Text, Text)>, fillers: List<Text> }

fn random_sample(edit rng: random.Rng) -> Sample {
  entries = List.filled_by(rng.below(12), _ => (random_entry(edit rng), random_entry(edit rng)))
  Sample {
    names: List.filled_by(rng.below(12), _ => random_phrase(edit rng, 4)),
    abbreviations: entries.filter(((short, long)) => not changes_a_number(short, long)),
    fillers: List.filled_by(rng.below(4), _ => random_entry(edit rng)),
  }
}

// A matcher refuses such an entry.
fn changes_a_number(short: Str, long: Str) -> Bool {
  (a, b) = (short.count("12"), long.count("12"))
  a > 0 and b > 0 and a != b
}

fn Sample.matcher(self) -> Matcher { Matcher(@names, @abbreviations, @fillers) }

test "the order of the entries in the tables never changes a comparison" (seed: u32) {
  var rng = random.new(seed), sample = random_sample(edit rng)
  matcher = sample.matcher()
  rng.shuffle(edit sample.abbreviations)
  rng.shuffle(edit sample.fillers)
  shuffled = sample.matcher()
  for _ in 0..30 {
    // With the 3, it matters whether a 12 is left over.
    (a, b) = ("{random_phrase(edit rng, 4)} 3", random_phrase(edit rng, 4))
    expect shuffled.compare(a, b) == matcher.compare(a, b)
  }
}

// What each word of a phrase should weigh, found by writing out each abbreviation in every way.
// `plain` knows the names and the fillers, but no abbreviations. `expanding` has the short forms
// that led here, since going round a circle can't make one lighter.
fn Sample.model_weights(self, plain: Lexicon, phrase: Str, expanding: [Text] = []) -> List<Int> {
  plain.read(phrase).terms.map(term => {
    word = "{phrase[term.word.start..term.word.end]}"
    var least = Int(term.weight)
    for (short, long) in @abbreviations {
      if short == word and not expanding.has(word) {
        least = min(least, @model_weights(plain, long, expanding + [word]).sum())
      }
    }

    least
  })
}

test "a word weighs the least of its own weight and its long forms'" (seed: u32) {
  var rng = random.new(seed)
  sample = random_sample(edit rng)
  entries = sample.abbreviations.map(((short, long)) => Abbreviation { short, long })
  full = Lexicon(sample.names, entries, sample.fillers)
  plain = Lexicon(sample.names, fillers: sample.fillers)
  for phrase in vocabulary + List.filled_by(10, _ => random_phrase(edit rng, 4)) {
    terms = full.read(phrase).terms
    expect terms.map(term => Int(term.weight)) == sample.model_weights(plain, phrase)
    expect terms.map(term => term.is_filler) == plain.read(phrase).terms.map(term => term.is_filler)
  }
}

test "the score is what README.md's formula makes of the pairings and leftovers" (seed: u32) {
  var rng = random.new(seed)
  sample = random_sample(edit rng)
  entries = sample.abbreviations.map(((short, long)) => Abbreviation { short, long })
  (matcher, known) = (sample.matcher(), Lexicon(sample.names, entries, sample.fillers))
  for _ in 0..10 {
    a = "{random_phrase(edit rng, 3)} {random_name(edit rng)}"
    b = "{random_name(edit rng)} {random_phrase(edit rng, 3)}"
    (left, right, comparison) = (known.read(a), known.read(b), matcher.compare(a, b))
    var agreement = 0.0, disagreement = 0.0
    for pairing in comparison.pairings {
      (x, y) = (weight_in(left, pairing.left), weight_in(right, pairing.right))
      agreement += pairing.similarity * 2.0 * min(x, y)
      disagreement += (x + y) * (1.0 - pairing.similarity)
    }

    for word in comparison.left_leftovers { disagreement += weight_in(left, word) }
    for word in comparison.right_leftovers { disagreement += weight_in(right, word) }
    is_halved =
      has_number(left, comparison.left_leftovers) and has_number(right, comparison.right_leftovers)
    expected = agreement / (agreement + disagreement) * if is_halved { 0.5 } else { 1.0 }
    expect (comparison.score - expected).abs() < 1e-12
  }
}

fn weight_in(name: Name, phrase: Phrase) -> F64 {
  F64(name.terms[phrase.from..phrase.to].sum(term => Int(term.weight)))
}

// number_words.tests checks that the words for numbers are found.
fn has_number(name: Name, words: [Phrase]) -> Bool {
  words.any(word => {
    is_spelled_out = name.numbers.any(number => number.covers(word.from))
    word.text.bytes.any(byte => byte.is_digit())
      or (is_spelled_out and not name.terms[word.from].is_filler)
  })
}

test "with any tables, a search gives what comparing the query with every name does" (seed: u32) {
  var rng = random.new(seed)
  sample = random_sample(edit rng)
  matcher = sample.matcher()
  for _ in 0..5 {
    query = random_phrase(edit rng, 4)
    all = plain_search(matcher, sample.names, query)
    for limit in [1, 3, 100] {
      expect matcher.search(query, limit) == all.first_items(limit)
    }
  }
}

test "a filler's weight reaches all of a long chain or circle of abbreviations" {
  size = 5000
  entry_count = each(size - 1, size)
  table = List.filled_by(entry_count, at => (word_for(at), word_for((at + 1) % size)))
  matcher = Matcher([], each(table, table.reversed()), fillers: [word_for(size - 1)])
  expect matcher.compare("Acme {word_for(0)}", "Acme").score == 138.0 / 148.0
}
