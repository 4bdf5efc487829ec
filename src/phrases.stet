// Finds the phrases of a caller's table in a name.

import ./words { Word }

type Entry { keys: List<List<Char>>, id: Size }

// The entries are listed under their first word.
pub type PhraseTable { entries: Map<List<Char>, List<Entry>> }

// The words `from..to` of a name are a phrase that was added with this id.
pub data Mention { from: Size, to: Size, id: Size }

pub fn PhraseTable.new() -> PhraseTable { PhraseTable { entries: Map() } }

pub fn PhraseTable.add(edit self, phrase: [Word], id: Size) {
  require not phrase.is_empty()

  entry = Entry { keys: phrase.map(word => word.key), id }
  @entries.get_or_insert(phrase[0].key, []).push_unique(entry)
}

pub fn PhraseTable.mentions(self, name: [Word]) -> List<Mention> {
  var found = List<Mention>()
  for from, word in name {
    entries = @entries.get(word.key) else continue
    for entry in entries {
      if begins_with(name[from..], entry.keys) {
        found.push(Mention { from, to: from + entry.keys.size, id: entry.id })
      }
    }
  }

  found
}

fn begins_with(name: [Word], keys: [List<Char>]) -> Bool {
  if keys.size > name.size { return false }
  for at, key in keys {
    if name[at].key != key { return false }
  }

  true
}
