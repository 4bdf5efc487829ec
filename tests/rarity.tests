// Rule 5 as a user sees it, on examples and on drawn collections.
import namematch { Matcher }
import random
import ./drawing { pick }
import ./outlines { score }
import ./samples { companies }

test "sharing a rare word counts for more than sharing a common one" {
  matcher = Matcher(companies)

  // "Acme" weighs 139 and "Company" 79.
  expect score(matcher, "Acme Company", "Acme") == 278.0 / (278.0 + 79.0)
  expect score(matcher, "Acme Company", "Company") == 158.0 / (158.0 + 139.0)
}

test "misspelling a common word doesn't make it distinctive" {
  matcher = Matcher(companies)
  expect score(matcher, "Acme Compnay", "Zenith Company")
    < score(matcher, "Acme Company", "Zenith Company")
}

// Each row is the ways to write one word. No two of the words can be paired.
const spellings: List<List<Text>> = [
  ["Café", "CAFE", "cafe\u{301}"],
  ["IBM", "I.B.M.", "ibm"],
  ["O'Brien", "OBRIEN", "o’brien"],
  ["1000", "1,000", "01000", "1000th"],
  ["VIII", "viii", "Ⅷ"],
  ["Straße", "STRASSE"],
  ["Москва", "МОСКВА"],
  ["Paper", "Pa\u{ad}per"],
]

fn written(edit rng: random.Rng, word: Size) -> Text { pick(edit rng, spellings[word]) }

// Each name is a list of rows of `spellings`. A name may be empty, repeat a word or repeat another
// name, and a word may be in no name or in all.
fn random_collection(edit rng: random.Rng) -> List<List<Size>> {
  chances = spellings.map(_ => [0.0, 0.05, 0.3, 0.5, 0.9, 1.0][rng.below(6)])
  most_names = if rng.chance(0.1) { 300 } else { 15 }
  List.filled_by(rng.between(0, most_names), _ => {
    var name = List<Size>()
    for word, chance in chances {
      if rng.chance(chance) { name.grow_by([1, 1, 2, 4][rng.below(4)], word) }
    }

    rng.shuffle(edit name)
    name
  })
}

fn texts_of(edit rng: random.Rng, collection: [List<Size>]) -> List<Text> {
  collection.map(name => name.map(word => written(edit rng, word)).join(" / "))
}

// The score for sharing only `word`, beside a word that's in no collection or table. It rises with
// the word's weight.
fn evidence(matcher: Matcher, word: Str) -> F64 { matcher.compare("{word} Unseen", word).score }

test "a word in fewer names never counts for less, and equal counts weigh the same" (seed: u32) {
  var rng = random.new(seed)
  collection = random_collection(edit rng)
  matcher = Matcher(texts_of(edit rng, collection))
  counts = List.filled_by(spellings.size, word => collection.count(name => name.has(word)))
  scores = List.filled_by(spellings.size, word => evidence(matcher, written(edit rng, word)))
  for a in 0..spellings.size {
    // Only a word that's in no name weighs as much as "Unseen".
    expect if counts[a] == 0 { scores[a] == 2.0 / 3.0 } else { scores[a] < 2.0 / 3.0 }
    for b in 0..spellings.size {
      if counts[a] <= counts[b] { expect scores[a] >= scores[b] }

      // Rounding can only level counts that are large and close.
      if counts[a] < counts[b] and counts[a] < 15 { expect scores[a] > scores[b] }
    }
  }
}

test "tables only make words lighter, and only fillers and short forms" (seed: u32) {
  var rng = random.new(seed)
  names = texts_of(edit rng, random_collection(edit rng))
  entries =
    List.filled_by(rng.below(4), _ => (rng.below(spellings.size), rng.below(spellings.size)))
  fillers = List.filled_by(rng.below(3), _ => rng.below(spellings.size))
  plain = Matcher(names)
  with_tables = Matcher(
    names,
    entries.map(((short, long)) => (written(edit rng, short), written(edit rng, long))),
    fillers.map(word => written(edit rng, word)),
  )

  for word, ways in spellings {
    (before, after) = (evidence(plain, ways[0]), evidence(with_tables, ways[0]))
    if fillers.has(word) {
      expect after < before
    } else if entries.any(((short, _)) => short == word) {
      expect after <= before
    } else {
      expect after == before
    }
  }
}

test "the order of the collection never changes a weight" (seed: u32) {
  var rng = random.new(seed), names = texts_of(edit rng, random_collection(edit rng))
  matcher = Matcher(names)
  rng.shuffle(edit names)
  shuffled = Matcher(names)
  for ways in spellings {
    expect evidence(shuffled, ways[0]) == evidence(matcher, ways[0])
  }
}
