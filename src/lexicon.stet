// Reads a name, with what the caller's collection and tables say about its words.

part short_form_weights

import ./abbreviations { Abbreviation, Meanings }
import ./names { Name, Term, weight_of }
import ./phrases { Mention, PhraseTable }
import ./weights { WordWeight, filler_weight, learn_weights, rarity }
import ./words { Word, words_of }

pub type Lexicon {
  weights: Map<List<Char>, WordWeight>,
  unseen_weight: WordWeight,
  meanings: Meanings,
  fillers: PhraseTable,
}

pub fn Lexicon.new(
  names: [Text],
  abbreviated: [Abbreviation] = [],
  fillers: [Text] = [],
) -> Lexicon {
  // A one-word abbreviation never weighs more than anything that it stands for.
  claim if succeeds {
    every entry in abbreviated {
      if result.read(entry.short) returns short {
        if result.read(entry.long) returns long {
          if short.terms.size == 1 { weight_of(short.terms) <= weight_of(long.terms) }
        }
      }
    }
  }

  var lexicon = Lexicon {
    meanings: Meanings(abbreviated),
    fillers: filler_table(fillers),
    weights: learn_weights(names),
    unseen_weight: rarity(0, names.size),
  }

  lexicon.limit_weights(abbreviated)
  lexicon
}

fn filler_table(fillers: [Text]) -> PhraseTable {
  var known = PhraseTable()
  for id, filler in fillers {
    // A filler with no words, such as "-", is ignored in names already.
    phrase = words.split(filler)
    if not phrase.is_empty() { known.add(phrase, id) }
  }

  known
}

pub fn Lexicon.read(self, text: Str) -> Name {
  spec written = words.split(text)
  claim result.text == text
  claim result.terms.size == written.size and has_words(result.terms, written)
  claim result.terms.map(term => Int(term.weight))
    == @weights_in(written, @fillers.mentions(written))
  claim weight_of(result.terms) == @weights_in(written, @fillers.mentions(written)).sum()
  claim if written.size == 1 { weight_of(result.terms) <= @weight(written[0].key) }

  name = words.split(text)
  meanings = @meanings.mentions(name)
  is_listed = phrases.coverage(@fillers.mentions(name), name.size)
  var terms = List<Term>()
  for at, word in take name {
    is_filler = word.kind is :symbol or is_listed[at]
    weight = if is_filler { filler_weight } else { @weight(word.key) }
    terms.push(Term { word, weight, is_filler })
  }

  numbers = meanings.filter(meaning => @meanings.is_for_a_number(meaning))
  Name(text, terms, meanings, numbers)
}

// The terms are the words, with their keys, kinds and offsets.
pub spec fn has_words(terms: [Term], written: [Word]) -> Bool {
  opaque
  terms.size == written.size and every at, word in written { terms[at].word == word }
}

fn Lexicon.weight(self, key: [Char]) -> WordWeight { @weights.get(key) else @unseen_weight }

// What each word of a name weighs, given where its fillers are.
spec fn Lexicon.weights_in(self, name: [Word], fillers: [Mention]) -> [Int] {
  range_list(0, name.size).map(at => {
    is_filler = name[at].kind is :symbol or fillers.any(filler => filler.from <= at < filler.to)
    if is_filler { filler_weight } else { Int(@weight(name[at].key)) }
  })
}
