// Finds the phrases of a caller's table in a name.

import ./words { Word }

// The ids of the phrases that end here, and the node that each next word leads to.
type Node { ids: List<Size> = [], next: Map<List<Char>, Size> = Map() }

// A tree of words, so that a lookup doesn't depend on how many phrases begin alike. The first node
// is the root.
pub type PhraseTable { nodes: List<Node> }

// The words `from..to` of a name are a phrase that was added with this id.
pub data Mention { from: Size, to: Size, id: Size }

pub fn Mention.covers(self, at: Int) -> Bool { @from <= at < @to }

pub fn PhraseTable.new() -> PhraseTable { PhraseTable { nodes: [Node {}] } }

pub fn PhraseTable.add(edit self, phrase: [Word], id: Size) {
  require not phrase.is_empty()

  var node: Size = 0
  for word in phrase {
    unused = @nodes.size
    node = @nodes[node].next.get_or_insert(word.key, unused)
    if node == unused { @nodes.push(Node {}) }
  }

  @nodes[node].ids.push_unique(id)
}

// They're in order of where they start, and then of where they end.
pub fn PhraseTable.mentions(self, name: [Word]) -> List<Mention> {
  var found = List<Mention>()
  for from in 0..name.size {
    var node: Size = 0
    for at in from..name.size {
      node = @nodes[node].next.get(name[at].key) else break
      for id in @nodes[node].ids { found.push(Mention { from, to: at + 1, id }) }
    }
  }

  found
}

// For each of a name's words, whether it's in one of the mentions.
pub fn coverage(mentions: [Mention], word_count: Size) -> List<Bool> {
  claim result.size == word_count
  claim every at, is_covered in result {
    is_covered == mentions.any(mention => mention.from <= at < mention.to)
  }

  var covered = List.filled(word_count, false)
  for mention in mentions { covered[mention.from..mention.to].fill(true) }
  covered
}

// For each of a name's words, the mentions that it's in.
pub fn by_word(mentions: [Mention], word_count: Size) -> List<List<Mention>> {
  claim result.size == word_count and are_by_word(result, mentions)

  var found = List.filled(word_count, List<Mention>())
  for mention in mentions {
    for at in mention.from..mention.to { found[at].push(mention) }
  }

  found
}

pub spec fn are_by_word(found: [List<Mention>], mentions: [Mention]) -> Bool {
  every at, here in found {
    (every mention in here { mentions.has(mention) and mention.covers(at) })
      and every mention in mentions { not mention.covers(at) or here.has(mention) }
  }
}

// The mentions that lie inside one with a different id.
pub fn nested(mentions: [Mention], word_count: Size) -> Set<Mention> {
  claim every a in mentions {
    a.from >= a.to or result.has(a) or every b in mentions { not a.is_nested_in(b) }
  }

  if mentions.size < 2 { return Set() }
  around = by_word(mentions, word_count)
  Set.of(mentions.filter(a => around[a.from].any(b => a.is_nested_in(b))))
}

pub fn Mention.is_nested_in(self, other: Mention) -> Bool {
  other.from <= @from and @to <= other.to and @id != other.id
}
