// Finds the names that a query could match, and a ceiling on each one's score, without comparing
// the query with them all. Every kind of link in links.stet needs a way to be found here.

import ./lists { once_each }
import ./names { Name, Term, weight_of }
import ./run_links
import ./scoring { Worth }
import ./table_links
import ./typos
import ./word_links
import ./words { WordKind }

// A set of letters. Several letters share each bit, so a set may seem to have a letter that it
// doesn't, which only costs time.
type LetterSet = u32

fn bit_of(letter: Char) -> LetterSet { u32(1) << (Int(letter) % 32) }

fn letter_set(key: [Char]) -> LetterSet {
  var letters: LetterSet = 0
  for letter in key { letters |= bit_of(letter) }
  letters
}

fn initials_of(terms: [Term]) -> LetterSet { letter_set(terms.map(term => term.word.key[0])) }

fn has_all(letters: LetterSet, wanted: LetterSet) -> Bool { (wanted & ~letters) == 0 }

fn count_missing(letters: LetterSet, from: LetterSet) -> Int { (letters & ~from).count_ones() }

// All that decides what a word can be linked with, and what it weighs.
pub type Identity = (List<Char>, WordKind, Bool)

pub fn identity_of(term: Term) -> Identity { (term.word.key, term.word.kind, term.is_filler) }

// A distinct word of the collection, and the names that have it.
type Entry { term: Term, names: List<Size> }

// The same for a phrase from the table of abbreviations.
type Form { terms: List<Term>, names: List<Size> }

// Enough of a word to rule most others out, kept apart from the entries so that it's quick to scan.
type Sketch { letters: LetterSet, first: Char, last: Char, size: Size }

fn sketch_of(key: [Char]) -> Sketch {
  Sketch { letters: letter_set(key), first: key[0], last: key[key.size - 1], size: key.size }
}

pub type Index {
  entries: List<Entry>,
  sketches: List<Sketch>,     // for each entry
  initials: List<LetterSet>,  // for each name
  weights: List<Int>,         // for each name
  forms_by_meaning: Map<Size, List<Form>>,
}

pub fn Index.new(names: [Name]) -> Index {
  var entries = List<Entry>(), positions = Map<Identity, Size>()
  var forms_by_meaning = Map<Size, List<Form>>()
  for index, name in names {
    for term in name.terms {
      at = positions.get_or_insert(identity_of(term), entries.size)
      if at == entries.size { entries.push(Entry { term, names: [] }) }
      add_once(edit entries[at].names, index)
    }

    for meaning in name.meanings {
      add_form(
        edit forms_by_meaning.get_or_insert(meaning.id, []),
        name.terms[meaning.from..meaning.to],
        index,
      )
    }
  }

  Index {
    sketches: entries.map(entry => sketch_of(entry.term.word.key)),
    entries,
    initials: names.map(name => initials_of(name.terms)),
    weights: names.map(name => weight_of(name.terms)),
    forms_by_meaning,
  }
}

fn add_form(edit forms: List<Form>, terms: [Term], index: Size) {
  identity = terms.map(identity_of)
  match forms.find_where(form => form.terms.map(identity_of) == identity) {
    some(at) => add_once(edit forms[at].names, index)
    none => forms.push(Form { terms, names: [index] })
  }
}

// A word of the query ends up in only one link, so a name that has something twice is listed once.
fn add_once(edit names: List<Size>, index: Size) {
  if names.last() != index { names.push(index) }
}

// A score, or a ceiling on it, for the name at `index`.
pub data Rank { score: F64, index: Size } where 0.0 <= score <= 1.0

// Returns a ceiling for each name that has a link with the query. It's what the name would score if
// its links didn't compete. `names` are the ones that the index was made from.
pub fn Index.ceilings(self, query: Name, names: [Name]) -> List<Rank> {
  claim result.all_distinct(rank => rank.index)

  var totals = List.filled(names.size, Worth {}), available: LetterSet = 0
  for at, term in reverse query.terms {
    available |= letter_set(term.word.key)
    @add_links_to_words(query.terms[at..], available, edit totals)
    @add_links_to_runs(term, names, edit totals)
  }

  @add_abbreviations(query, edit totals)

  query_weight = weight_of(query.terms)
  var ranks = List<Rank>()
  for index, total in totals {
    invariant ranks.all_distinct(rank => rank.index) and every rank in ranks { rank.index < index }

    if total.agreement == 0 { continue }
    ranks.push(Rank { score: total.ceiling(query_weight + @weights[index]), index })
  }

  ranks
}

// Adds the links between the first one or more of `terms` and a single word of a name.
// `available` has the letters of all the terms.
fn Index.add_links_to_words(self, terms: [Term], available: LetterSet, edit totals: [Worth]) {
  first = terms[0]
  (own, next) = (sketch_of(first.word.key), sketch_of(terms[min(1, terms.size - 1)].word.key))
  for at, other in @sketches {
    // The other word may begin with `first`, or have the next term as its last part. Or it may be
    // made of pieces of the terms, as an acronym or a cut word is.
    could_begin_with_word = (other.first == own.first) & has_all(other.letters, own.letters)
    could_end_with_next = (other.last == next.last) & has_all(other.letters, next.letters)
    could_be_spelled = (other.first == own.first) & has_all(available, other.letters)
    could_have_parts = could_begin_with_word | could_end_with_next | could_be_spelled
    if not could_have_parts and not could_be_typo(own, other) { continue }

    entry = @entries[at]
    if word_links.word_to_word(first, entry.term) is some((_, similarity)) {
      add(Worth(similarity, first.weight, entry.term.weight), entry.names, edit totals)
    }

    for run in run_links.runs_at_start(entry.term, terms) {
      worth = Worth(run.similarity, weight_of(terms[..run.size]), entry.term.weight)
      add(worth, entry.names, edit totals)
    }
  }
}

// Each edit changes the size by at most one, and takes at most one letter away.
fn could_be_typo(a: Sketch, b: Sketch) -> Bool {
  edits = typos.allowed_edits(max(a.size, b.size))
  (count_missing(a.letters, b.letters) <= edits)
    & (count_missing(b.letters, a.letters) <= edits)
    & ((a.size - b.size).abs() <= edits)
}

// Adds the links between `single` and several words of a name.
fn Index.add_links_to_runs(self, single: Term, names: [Name], edit totals: [Worth]) {
  if single.word.key.size < 2 or not single.is_letters() { return }
  alone = [single]
  for index in @names_with_parts_of(single) {
    terms = names[index].terms
    for link in run_links.find(alone, terms) {
      totals[index] = totals[index].plus(scoring.worth_of(link, alone, terms))
    }
  }
}

// The names that have the start or the end of `single` as a word, or all of its letters as
// initials.
fn Index.names_with_parts_of(self, single: Term) -> List<Size> {
  own = sketch_of(single.word.key)
  var found = List<Size>()
  for at, other in @sketches {
    if not has_all(own.letters, other.letters) or other.size >= own.size { continue }
    part = @entries[at].term.word.key
    if words.begins_with(single.word.key, part) or words.ends_with(single.word.key, part) {
      found.extend(@entries[at].names)
    }
  }

  for index, initials in @initials {
    if has_all(initials, own.letters) { found.push(index) }
  }

  once_each(found)
}

fn Index.add_abbreviations(self, query: Name, edit totals: [Worth]) {
  for meaning in query.meanings {
    terms = query.terms[meaning.from..meaning.to]
    forms = @forms_by_meaning.get(meaning.id) else continue
    for form in forms {
      if not table_links.can_abbreviate(terms, form.terms) { continue }
      worth = Worth(table_links.abbreviation_similarity, weight_of(terms), weight_of(form.terms))
      add(worth, form.names, edit totals)
    }
  }
}

fn add(worth: Worth, names: [Size], edit totals: [Worth]) {
  for index in names { totals[index] = totals[index].plus(worth) }
}
