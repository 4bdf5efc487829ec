// Works out which words and runs of words of a collection can be linked, and which names have them.

part of close_pairs

// A word or a run of words that can be one side of a link, and the names that have it.
// `partners` are the parts that can be the other side, each with the closest such link.
type Part {
  weight: Int,
  names: List<Size> = [],
  partners: Map<Size, Percent> = Map(),
  reach: Int = 0,  // how many names its partners have in all
}

type Place { part: Size, span: Span }

type Network {
  // The first are the distinct words.
  parts: List<Part> = [],
  runs: Map<List<Size>, Size> = Map(),  // from the ids of a run's words to its own
  places: List<List<Place>> = [],       // for each name
  parts_of: List<List<Size>> = [],      // for each name
  weights: List<Int> = [],              // for each name
  is_done: List<Bool> = [],             // for each name, whether all its pairs have been found
  // For each part, what its links with one name are worth. Only `for_close_names` uses this, and
  // leaves it all 0. It's kept so that each name needn't make a list as long as `parts`.
  worths: List<Worth> = [],
}

fn Network.new(names: [read Name]) -> Network {
  (words, word_ids) = distinct_words(names)
  known = Vocabulary(words)
  var network = Network { parts: words.map(word => Part { weight: word.weight }) }
  network.connect_words(words, known)

  var parts_by_meaning = Map<Size, Set<Size>>()
  for index, name in names {
    own = word_ids[index]
    var places = Set<Place>()
    for at, id in own { places.add(Place { part: id, span: links.one_word(at) }) }
    network.connect_runs(name, own, words, known, edit places)
    network.place_meanings(name, own, edit places, edit parts_by_meaning)
    network.add_name(places.into_list(), weight_of(name.terms))
  }

  for _, parts in parts_by_meaning { network.connect_abbreviations(parts) }
  network.worths = List.filled(network.parts.size, Worth {})
  network
}

// Returns each different word once, and each name's words as positions in that list.
fn distinct_words(names: [read Name]) -> (List<Term>, List<List<Size>>) {
  var words = List<Term>(), ids = Map<Identity, Size>()
  var word_ids = List<List<Size>>()
  for name in names {
    word_ids.push(name.terms.map(term => {
      id = ids.get_or_insert(identity_of(term), words.size)
      if id == words.size { words.push(term) }
      id
    }))
  }

  (words, word_ids)
}

fn Network.connect_words(edit self, words: [Term], known: Vocabulary) {
  for id, word in words {
    for other in known.like_word(word) {
      if word_links.word_to_word(word, words[other]) is some((_, similarity)) {
        @connect(id, other, similarity)
      }
    }
  }
}

// Connects each run of the name's words with the words that stand for it, and adds it to `places`.
fn Network.connect_runs(
  edit self,
  name: Name,
  word_ids: [Size],
  words: [Term],
  known: Vocabulary,
  edit places: Set<Place>,
) {
  for from in 0..name.terms.size {
    for other in known.like_run(name.terms[from..]) {
      for run in run_links.runs_at_start(words[other], name.terms[from..]) {
        place = @place_of(word_ids, Span { from, to: from + run.size })
        @connect(place.part, other, run.similarity)
        places.add(place)
      }
    }
  }
}

// Adds each of the name's phrases from the table to `places`, and notes its part under its meaning.
fn Network.place_meanings(
  edit self,
  name: Name,
  word_ids: [Size],
  edit places: Set<Place>,
  edit parts_by_meaning: Map<Size, Set<Size>>,
) {
  for meaning in name.meanings {
    place = @place_of(word_ids, Span { from: meaning.from, to: meaning.to })
    parts_by_meaning.get_or_insert(meaning.id, Set()).add(place.part)
    places.add(place)
  }
}

// Connects every two of the parts, which have one meaning.
fn Network.connect_abbreviations(edit self, parts: Set<Size>) {
  for a in parts {
    for b in parts {
      if a < b { @connect(a, b, table_links.abbreviation_similarity) }
    }
  }
}

// The place of these words of a name, which become a part if they aren't one yet.
fn Network.place_of(edit self, word_ids: [Size], span: Span) -> Place {
  run = word_ids[span.from..span.to]
  if run is [word] { return Place { part: word, span } }
  part = @runs.get_or_insert(run, @parts.size)
  if part == @parts.size {
    @parts.push(Part { weight: run.sum(word => @parts[word].weight) })
  }

  Place { part, span }
}

fn Network.connect(edit self, a: Size, b: Size, similarity: Percent) {
  for (own, other) in [(a, b), (b, a)] {
    edit closest = @parts[own].partners.get_or_insert(other, similarity)
    closest = max(closest, similarity)
  }
}

fn Network.add_name(edit self, take places: List<Place>, weight: Int) {
  parts = once_each(places.map(place => place.part))
  for part in parts { @parts[part].names.push(@places.size) }
  @parts_of.push(parts)
  @places.push(places)
  @weights.push(weight)
  @is_done.push(false)
}
