// Finds every way that words of one name could be paired with words of another.

import ./lexicon { Term }

// Why words were paired.
pub type Variation = same

pub type Percent = Int where 0 <= it <= 100

// The words of a name at the positions `from..to`.
pub data Span { from: Size, to: Size }

pub fn Span.covers(self, at: Int) -> Bool { @from <= at < @to }

pub fn one_word(at: Size) -> Span { Span { from: at, to: at + 1 } }

// A pairing that could be made. Links may compete for a word.
pub data Link { left: Span, right: Span, variation: Variation, similarity: Percent }

pub fn Link.mirrored(self) -> Link { Link { ..self, left: @right, right: @left } }

pub fn find(left: [Term], right: [Term]) -> List<Link> {
  var links = List<Link>()
  for i, a in left {
    for j, b in right {
      if a.key == b.key {
        links.push(Link {
          left: one_word(i),
          right: one_word(j),
          variation: :same,
          similarity: 100,
        })
      }
    }
  }

  links
}
