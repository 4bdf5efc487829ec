// Keeps each one-word abbreviation from weighing more than anything that it stands for.

part of lexicon

// "Co" isn't distinctive just because the collection always spells out "Company".
// A long form may have short forms in it, so an entry is looked at again whenever one of those gets
// lighter. Weights only fall, so this ends even if the entries go round in a circle.
fn Lexicon.limit_weights(edit self, entries: [Abbreviation]) {
  claim every entry in entries { @is_limited(words_of(entry.short), words_of(entry.long)) }

  dependents = entries_by_long_word(entries)
  var waiting = List.filled_by(entries.size, at => at)
  while waiting.pop() is some(at) {
    invariant every i, entry in entries {
      waiting.has(i) or @is_limited(words_of(entry.short), words_of(entry.long))
    }

    [short] = words.split(entries[at].short) else continue
    long_weight = weight_of(@read(entries[at].long).terms)
    if long_weight >= @weight(short.key) { continue }
    spec before = self
    @weights[short.key] = long_weight
    if dependents.get(short.key) is some(affected) { waiting.extend(affected) }

    // An entry that isn't waiting doesn't have this word in its long form.
    prove every i, entry in entries { waiting.has(i) or @weighs_as(before, words_of(entry.long)) }

    prove every i, entry in entries {
      waiting.has(i) or @is_limited(words_of(entry.short), words_of(entry.long))
    } by {
      long = words_of(entry.long)
      same_weights(self, before, long, @fillers.mentions(long))
    }
  }
}

// For each word, the positions of the entries that have it in their long form.
fn entries_by_long_word(entries: [Abbreviation]) -> Map<List<Char>, List<Size>> {
  claim every at, entry in entries {
    every word in words_of(entry.long) { result.get(word.key) is some(found) and found.has(at) }
  }

  var found = Map<List<Char>, List<Size>>()
  for at, entry in entries {
    for word in words.split(entry.long) { found.get_or_insert(word.key, []).push(at) }
  }

  found
}

spec fn Lexicon.is_limited(self, short: [Word], long: [Word]) -> Bool {
  short.size != 1 or @weight(short[0].key) <= @weights_in(long, @fillers.mentions(long)).sum()
}

spec fn Lexicon.weighs_as(self, other: Lexicon, name: [Word]) -> Bool {
  every word in name { @weight(word.key) == other.weight(word.key) }
}

proof fn same_weights(a: Lexicon, b: Lexicon, name: [Word], fillers: [Mention]) {
  claim if a.weighs_as(b, name) { a.weights_in(name, fillers) == b.weights_in(name, fillers) }
}
