// Compares two names of organizations, products or places, searches a collection for a name, and
// finds the duplicates in one. It goes word by word, allows for reordering, initials, joined words,
// typos and words that are cut short, and gives rare words the most weight.

pub module

import ./src/abbreviations as short_forms
import ./src/comparing
import ./src/duplicates
import ./src/lexicon { Lexicon }
import ./src/links
import ./src/names { weight_of }
import ./src/searching { Collection }
import ./src/spellings

pub type Abbreviation = short_forms.Abbreviation
pub type AbbreviationError = short_forms.AbbreviationError
pub type Candidate = searching.Candidate
pub type Comparison = comparing.Comparison
pub type Doubt = duplicates.Doubt
pub type Duplicates = duplicates.Duplicates
pub type Group = duplicates.Group
pub type KeepApartError = spellings.KeepApartError
pub type Member = duplicates.Member
pub type NamePair = spellings.NamePair
pub type Pairing = comparing.Pairing
pub type Phrase = comparing.Phrase
pub type Variation = links.Variation

pub type Score = F64 where 0.0 <= it <= 1.0

pub type Matcher { lexicon: Lexicon, collection: Collection }
  // The names were read with this lexicon, as a query will be.
  claim every name in @collection.names { identical(name, @lexicon.read(name.text)) }
  claim duplicates.are_read_alike(@collection.names)

// Learns from `names` which words are distinctive. With no names, all words weigh the same.
// Each of `abbreviations` is a short form and then its long form, as in ("Co", "Company").
// `fillers` are words or phrases that say next to nothing, such as "the" or "doing business as".
pub fn Matcher.new(
  names: [Text],
  abbreviations: [(Text, Text)] = [],
  fillers: [Text] = [],
) -> Matcher fails AbbreviationError {
  claim if succeeds { result.collection.names.map(name => name.text) == names }
  claim if succeeds {
    every (short, long) in abbreviations {
      if result.lexicon.read(short) returns a {
        if result.lexicon.read(long) returns b {
          if a.terms.size == 1 { weight_of(a.terms) <= weight_of(b.terms) }
        }
      }
    }
  }

  entries = abbreviations.map(((short, long)) => Abbreviation { short, long })
  lexicon = Lexicon(names, entries, fillers)
  collection = Collection(names.map(name => lexicon.read(name)))
  Matcher { lexicon, collection }
}

// Pairs up the words of two names, which needn't be in the collection.
pub fn Matcher.compare(self, left: Str, right: Str) -> Comparison {
  claim comparing.keeps_the_rules(result, @lexicon.read(left), @lexicon.read(right))

  comparing.compare(@lexicon.read(left), @lexicon.read(right))
}

// Returns up to `limit` names from the collection that score at least `min_score` against the
// query, with the best first. Ties keep the collection's order, and a name that scores 0 is never
// returned.
pub fn Matcher.search(
  self,
  query: Str,
  limit: Size = 10,
  min_score: Score = 0.0,
) -> List<Candidate> {
  claim result.size <= limit and searching.are_best_first(result)
  claim every candidate in result {
    candidate.comparison.score > 0.0 and candidate.comparison.score >= min_score
  }

  claim every candidate in result { @collection.describes(candidate, @lexicon.read(query)) }
  claim every candidate in result {
    if @compare(query, candidate.name) returns comparison {
      identical(candidate.comparison, comparison)
    }
  }

  claim @collection.misses_nothing(result, @lexicon.read(query), limit, min_score)

  @collection.search(@lexicon.read(query), limit, min_score)
}

// Returns the collection's groups of duplicates, and the doubts that a person should look at.
// Every two names in a group are alike: they score above 0 and at least `min_score`, don't each
// have a number left over, and aren't kept apart. Two groups that stay separate have a doubt if a
// name in one is alike to a name in the other.
// Each of `keep_apart` applies, either way round, to all names that are spelled like its two.
pub fn Matcher.find_duplicates(
  self,
  min_score: Score,
  keep_apart: [(Text, Text)] = [],
) -> Duplicates fails KeepApartError {
  claim fails == any (left, right) in keep_apart { spellings.is_refused(left, right) }
  claim if succeeds {
    duplicates.keeps_the_rules(result, @collection.names, min_score, keep_apart)
  }

  duplicates.find(@collection.names, min_score, keep_apart)
}
