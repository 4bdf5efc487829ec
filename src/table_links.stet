// Links phrases that the caller's table gives the same meaning.

import ./abbreviations
import ./link_rules { is_sound, keeps_numbers }
import ./links { Link, Span }
import ./names { Name, Term, keys_match }
import ./phrases { Mention }

pub const abbreviation_similarity = 95

// Two phrases get one link, however many
// meanings they have, and the links are in the order of the names and not of the table.
pub fn find(left: Name, right: Name) -> List<Link> {
  claim every link in result { is_sound(link, left.terms, right.terms) }

  var links = List<Link>()
  if left.meanings.is_empty() or right.meanings.is_empty() { return links }
  others = by_phrase(right.meanings)
  for own in by_phrase(left.meanings) {
    ids = Set.of(own.map(meaning => meaning.id))
    for other in others {
      if not other.any(meaning => ids.has(meaning.id)) { continue }
      (a, b) = (own[0], other[0])
      if can_abbreviate(left.terms[a.from..a.to], right.terms[b.from..b.to]) {
        links.push(Link {
          left: Span { from: a.from, to: a.to },
          right: Span { from: b.from, to: b.to },
          variation: :abbreviation,
          similarity: abbreviation_similarity,
        })
      }
    }
  }

  links
}

// Whether `listed`, which came from `find`, has a link between these words. A long name may have a
// million, so this relies on their order.
pub fn has_link(listed: [Link], left: Span, right: Span) -> Bool {
  wanted = position(left, right)
  at = listed.partition_point(link => position(link.left, link.right) < wanted)
  listed.get(at) is some(link) and position(link.left, link.right) == wanted
}

fn position(left: Span, right: Span) -> (Size, Size, Size, Size) {
  (left.from, left.to, right.from, right.to)
}

fn by_phrase(meanings: [Mention]) -> List<[Mention]> {
  meanings.chunks_by(meaning => (meaning.from, meaning.to))
}

// Two short forms can differ in a number, even though each agrees with their long form.
pub fn can_abbreviate(a: [Term], b: [Term]) -> Bool {
  claim if result { keeps_numbers(a, b, :abbreviation) }

  not keys_match(a, b)
    and abbreviations.numbers_agree(a.map(term => term.word), b.map(term => term.word))
}
