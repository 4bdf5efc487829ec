// What the caller's collection and tables say about words.

import ./abbreviations { Abbreviation }
import ./phrases { Mention, PhraseTable }
import ./words { WordKind }

pub type Weight = Int where 1 <= it <= 10_000

// Not quite nothing, so that "S21" is closer to "S21" than to "S21+", and "The The" has a weight.
const filler_weight = 10

// A word of a name, with what the lexicon knows about it.
pub data Term {
  key: List<Char>,
  kind: WordKind,
  start: Size,
  end: Size,
  weight: Weight,
  is_filler: Bool,
}

// `meanings` says where the name has a phrase from the table of abbreviations.
pub data Name { text: Text, terms: List<Term>, meanings: List<Mention> }

pub fn weight_of(terms: [Term]) -> Int { terms.sum(term => Int(term.weight)) }

pub type Lexicon {
  weights: Map<List<Char>, Weight>,
  unseen_weight: Weight,
  meanings: PhraseTable,
  fillers: PhraseTable,
}

pub fn Lexicon.new(
  names: [Text],
  abbreviated: [Abbreviation] = [],
  fillers: [Text] = [],
) -> Lexicon {
  // A one-word abbreviation never weighs more than anything that it stands for.
  claim if succeeds {
    every entry in abbreviated {
      if words.split(entry.short).size == 1 {
        weight_of(result.read(entry.short).terms) <= weight_of(result.read(entry.long).terms)
      }
    }
  }

  var lexicon = Lexicon {
    meanings: abbreviations.table_of(abbreviated),
    fillers: filler_table(fillers),
    weights: learn_weights(names),
    unseen_weight: rarity(0, names.size),
  }

  lexicon.limit_weights(abbreviated)
  lexicon
}

fn learn_weights(names: [Text]) -> Map<List<Char>, Weight> {
  var counts = Map<List<Char>, Int>()
  for name in names {
    var keys = words.split(name).map(word => word.key)
    keys.sort()
    keys.dedup()
    for key in keys { counts.increment(key) }
  }

  var weights = Map<List<Char>, Weight>()
  for key, count in counts { weights[key] = rarity(count, names.size) }
  weights
}

// "Co" isn't distinctive just because the collection always spells out "Company".
// A long form may have short forms in it, so an entry is looked at again whenever one of those gets
// lighter. Weights only fall, so this ends even if the entries go round in a circle.
fn Lexicon.limit_weights(edit self, entries: [Abbreviation]) {
  dependents = entries_by_long_word(entries)
  var waiting = List.filled_by(entries.size, at => at)
  while waiting.pop() is some(at) {
    [short] = words.split(entries[at].short) else continue
    long_weight = weight_of(@read(entries[at].long).terms)
    if long_weight >= @weight(short.key) { continue }
    @weights[short.key] = long_weight
    if dependents.get(short.key) is some(affected) { waiting.extend(affected) }
  }
}

// For each word, the positions of the entries that have it in their long form.
fn entries_by_long_word(entries: [Abbreviation]) -> Map<List<Char>, List<Size>> {
  var found = Map<List<Char>, List<Size>>()
  for at, entry in entries {
    for word in words.split(entry.long) { found.get_or_insert(word.key, []).push(at) }
  }

  found
}

fn filler_table(fillers: [Text]) -> PhraseTable {
  var known = PhraseTable()
  for id, filler in fillers {
    // A filler with no words, such as "-", is ignored in names already.
    phrase = words.split(filler)
    if not phrase.is_empty() { known.add(phrase, id) }
  }

  known
}

// The inverse document frequency of a word that's in `count` of `total` names, in hundredths. It's
// smoothed so that a word in every name still counts. Weights are whole numbers so that a score
// doesn't depend on the order in which they're added up.
fn rarity(count: Size, total: Size) -> Weight {
  (100.0 * (1.0 + F64(total + 1) / F64(count + 1)).ln()).round().to_int()
    else panic("the logarithm of a number above 1 is finite")
}

pub fn Lexicon.read(self, text: Str) -> Name {
  name = words.split(text)
  (meanings, fillers) = (@meanings.mentions(name), @fillers.mentions(name))
  var terms = List<Term>()
  for at, word in take name {
    is_filler = word.kind is :symbol or fillers.any(filler => filler.from <= at < filler.to)
    weight = if is_filler { filler_weight } else { @weight(word.key) }
    terms.push(Term {
      key: word.key,
      kind: word.kind,
      start: word.start,
      end: word.end,
      weight,
      is_filler,
    })
  }

  Name { text, terms, meanings }
}

fn Lexicon.weight(self, key: [Char]) -> Weight { @weights.get(key) else @unseen_weight }
