// Compares names of organizations, products or places word by word. It allows for reordering,
// initials, joined words and typos, and gives rare words the most weight.

pub module

import ./src/abbreviations as short_forms
import ./src/comparing
import ./src/lexicon { Lexicon }
import ./src/links
import ./src/searching { Collection }

pub type Abbreviation = short_forms.Abbreviation
pub type AbbreviationError = short_forms.AbbreviationError
pub type Candidate = searching.Candidate
pub type Comparison = comparing.Comparison
pub type Pairing = comparing.Pairing
pub type Phrase = comparing.Phrase
pub type Variation = links.Variation

pub type Score = F64 where 0.0 <= it <= 1.0

pub type Matcher { lexicon: Lexicon, collection: Collection }

// Learns from `names` which words are distinctive. With no names, all words weigh the same.
// Each of `abbreviations` is a short form and then its long form, as in ("Co", "Company").
// `fillers` are words or phrases that say next to nothing, such as "the" or "doing business as".
pub fn Matcher.new(
  names: [Text],
  abbreviations: [(Text, Text)] = [],
  fillers: [Text] = [],
) -> Matcher fails AbbreviationError {
  entries = abbreviations.map(((short, long)) => Abbreviation { short, long })
  lexicon = Lexicon(names, entries, fillers)
  collection = Collection(names.map(name => lexicon.read(name)))
  Matcher { lexicon, collection }
}

// Pairs up the words of two names, which needn't be in the collection.
pub fn Matcher.compare(self, left: Str, right: Str) -> Comparison {
  claim comparing.accounts_for_each_word(
    result,
    @lexicon.read(left).terms.size,
    @lexicon.read(right).terms.size,
  )

  claim comparing.quotes_its_words(result, @lexicon.read(left), @lexicon.read(right))
  claim comparing.pairs_shared_words(result, @lexicon.read(left), @lexicon.read(right))
  claim every pairing in result.pairings {
    comparing.keeps_numbers(pairing, @lexicon.read(left), @lexicon.read(right))
      and comparing.is_well_labeled(pairing, @lexicon.read(left), @lexicon.read(right))
  }

  claim comparing.has_fair_score(result, @lexicon.read(left), @lexicon.read(right))
  claim (result.score > 0.0) == (result.pairings.size > 0)

  (a, b) = (@lexicon.read(left), @lexicon.read(right))
  comparing.describe(comparing.align(a, b), a, b)
}

// Returns up to `limit` names from the collection that score at least `min_score` against the
// query, with the best first. Ties keep the collection's order, and a name that scores 0 is never
// returned.
pub fn Matcher.search(
  self,
  query: Str,
  limit: Size = 10,
  min_score: Score = 0.0,
) -> List<Candidate> {
  @collection.search(@lexicon.read(query), limit, min_score)
}
