import random
import ./drawn_names { tangled_names }

test "has_link finds just the links that the table gives two names" (seed: u32) {
  var rng = random.new(seed)
  names = tangled_names(edit rng, entries: 8)
  for left in names {
    for right in names {
      listed = find(left, right)
      for a in spans_of(left) {
        for b in spans_of(right) {
          expect has_link(listed, a, b) == listed.any(link => (link.left, link.right) == (a, b))
        }
      }
    }
  }
}

// Each word of the name, and each of its phrases from the table.
fn spans_of(name: Name) -> List<Span> {
  List.filled_by(name.terms.size, links.one_word)
    + name.meanings.map(meaning => Span { from: meaning.from, to: meaning.to })
}
