// What the caller's collection and tables say about words.

part short_form_weights

import ./abbreviations { Abbreviation, Meanings }
import ./phrases { Mention, PhraseTable }
import ./weights { Weight, WordWeight, filler_weight, learn_weights, rarity }
import ./words { Word, WordKind, words_of }

// A word of a name, with what the lexicon knows about it.
pub data Term {
  key: List<Char>,
  kind: WordKind,
  start: Size,
  end: Size,
  weight: Weight,
  is_filler: Bool,
} where not key.is_empty()

pub type Name {
  pub readonly text: Text,
  pub readonly terms: List<Term>,
  // Where the name has a phrase from the table of abbreviations.
  pub readonly meanings: List<Mention>,
  // Those of them that are a word for a number, or that number itself, with one id for each number.
  pub readonly numbers: List<Mention>,
  // The words for a number that lie inside a phrase for a different one, as "First" does in "Twenty
  // First". Only the longer phrase counts there, so these are in neither list above.
  inner_numbers: List<Mention>,
} where are_within(meanings, terms.size) and are_within(numbers, terms.size)
  claim every a in @numbers {
    every b in @numbers { not a.is_nested_in(b) }
  }

fn are_within(mentions: [Mention], size: Size) -> Bool {
  mentions.all(mention => mention.from < mention.to <= size)
}

// Whether the word at `at` is a number, or is in a word for one and isn't a filler.
pub spec fn Name.counts_as_number(self, at: Int) -> Bool {
  0 <= at < @terms.size
    and (@terms[at].kind is :number
      or (not @terms[at].is_filler and any number in @numbers { number.covers(at) }))
}

// Whether the name has words for a number that `other` lacks, and `other` has those words inside a
// phrase for a different number. They're paired with their equals, but they don't mean the same.
pub fn Name.has_number_inside(self, other: Name) -> Bool {
  if other.inner_numbers.is_empty() { return false }
  other_ids = Set.of(other.numbers.map(number => number.id))
  @numbers.any(number => {
    not other_ids.has(number.id)
      and other.inner_numbers.any(it => it.id == number.id and @has_words_of(number, other, it))
  })
}

// The two mentions have the same words, and this name's aren't all fillers.
fn Name.has_words_of(self, own: Mention, other: Name, theirs: Mention) -> Bool {
  (a, b) = (@terms[own.from..own.to], other.terms[theirs.from..theirs.to])
  a.map(term => term.key) == b.map(term => term.key) and not a.all(term => term.is_filler)
}

pub fn weight_of(terms: [Term]) -> Int { terms.sum(term => Int(term.weight)) }

pub type Lexicon {
  weights: Map<List<Char>, WordWeight>,
  unseen_weight: WordWeight,
  meanings: Meanings,
  fillers: PhraseTable,
}

pub fn Lexicon.new(
  names: [Text],
  abbreviated: [Abbreviation] = [],
  fillers: [Text] = [],
) -> Lexicon {
  // A one-word abbreviation never weighs more than anything that it stands for.
  claim if succeeds {
    every entry in abbreviated {
      if result.read(entry.short) returns short {
        if result.read(entry.long) returns long {
          if short.terms.size == 1 { weight_of(short.terms) <= weight_of(long.terms) }
        }
      }
    }
  }

  var lexicon = Lexicon {
    meanings: Meanings(abbreviated),
    fillers: filler_table(fillers),
    weights: learn_weights(names),
    unseen_weight: rarity(0, names.size),
  }

  lexicon.limit_weights(abbreviated)
  lexicon
}

fn filler_table(fillers: [Text]) -> PhraseTable {
  var known = PhraseTable()
  for id, filler in fillers {
    // A filler with no words, such as "-", is ignored in names already.
    phrase = words.split(filler)
    if not phrase.is_empty() { known.add(phrase, id) }
  }

  known
}

pub fn Lexicon.read(self, text: Str) -> Name {
  spec written = words.split(text)
  claim result.text == text
  claim result.terms.size == written.size and has_words(result.terms, written)
  claim result.terms.map(term => Int(term.weight))
    == @weights_in(written, @fillers.mentions(written))
  claim weight_of(result.terms) == @weights_in(written, @fillers.mentions(written)).sum()
  claim if written.size == 1 { weight_of(result.terms) <= @weight(written[0].key) }

  name = words.split(text)
  var meanings = @meanings.mentions(name)
  is_listed = phrases.coverage(@fillers.mentions(name), name.size)
  var terms = List<Term>()
  for at, word in take name {
    is_filler = word.kind is :symbol or is_listed[at]
    weight = if is_filler { filler_weight } else { @weight(word.key) }
    terms.push(Term {
      key: word.key,
      kind: word.kind,
      start: word.start,
      end: word.end,
      weight,
      is_filler,
    })
  }

  var numbers = meanings.filter(meaning => @meanings.is_for_a_number(meaning))
  inner = phrases.nested(numbers, terms.size)
  meanings.retain(meaning => not inner.has(meaning))
  numbers.retain(number => not inner.has(number))
  Name { text, terms, meanings, numbers, inner_numbers: inner.into_list() }
}

// The terms are the words, with their keys, kinds and offsets.
pub spec fn has_words(terms: [Term], written: [Word]) -> Bool {
  opaque
  terms.size == written.size and every at, word in written {
    term = terms[at]
    (term.key, term.kind, term.start, term.end) == (word.key, word.kind, word.start, word.end)
  }
}

fn Lexicon.weight(self, key: [Char]) -> WordWeight { @weights.get(key) else @unseen_weight }

// What each word of a name weighs, given where its fillers are.
spec fn Lexicon.weights_in(self, name: [Word], fillers: [Mention]) -> [Int] {
  range_list(0, name.size).map(at => {
    is_filler = name[at].kind is :symbol or fillers.any(filler => filler.from <= at < filler.to)
    if is_filler { filler_weight } else { Int(@weight(name[at].key)) }
  })
}
