// Keeps a word that the caller's table gives for a number from being linked with another number.

import ./links { Link, Span, Variation }
import ./names { Name }
import ./phrases { Mention }

// If one side is a word for a number, or has just part of one, the other side has no other number
// in it. But two forms of one number may, since a phrase for another may overlap one of them. And a
// word can always be linked with its equal, as "Hundred" is in "One Hundred" and "Two Hundred".
pub spec fn keeps_numbers_apart(
  left: Name,
  a: Span,
  right: Name,
  b: Span,
  variation: Variation,
) -> Bool {
  variation is :same
    or are_one_number(left, a, right, b)
    or not (meets_other_number(left, a, right, b) or meets_other_number(right, b, left, a))
}

spec fn are_one_number(left: Name, a: Span, right: Name, b: Span) -> Bool {
  any x in left.numbers {
    (x.from, x.to) == (a.from, a.to)
      and any y in right.numbers { (y.from, y.to) == (b.from, b.to) and x.id == y.id }
  }
}

spec fn meets_other_number(name: Name, span: Span, other: Name, other_span: Span) -> Bool {
  any word in name.numbers {
    (is_whole(span, word) or has_part(span, word))
      and any at in other_span.from..other_span.to { is_other_number(other, at, word.id) }
  }
}

spec fn is_whole(span: Span, word: Mention) -> Bool { (span.from, span.to) == (word.from, word.to) }

// The span has some of the phrase's words, but not all.
spec fn has_part(span: Span, word: Mention) -> Bool {
  max(span.from, word.from) < min(span.to, word.to) and (word.from < span.from or span.to < word.to)
}

// The word at `at` is in another of the table's numbers, or is one that the table doesn't have.
spec fn is_other_number(name: Name, at: Int, id: Size) -> Bool {
  is_digits = 0 <= at < name.terms.size and name.terms[at].word.kind is :number
  (any number in name.numbers { number.covers(at) and number.id != id })
    or (is_digits and every number in name.numbers { not number.covers(at) })
}

// Returns the links that keep numbers apart.
pub fn without_mixed_numbers(take links: List<Link>, left: Name, right: Name) -> List<Link> {
  claim every link in result {
    (old links).has(link)
      and keeps_numbers_apart(left, link.left, right, link.right, link.variation)
  }

  claim every link in old links { link.variation is not :same or result.has(link) }

  if left.numbers.is_empty() and right.numbers.is_empty() { return links }
  (a, b) = (Layout(left), Layout(right))
  links.retain(link => {
    link.variation is :same
      or a.has_number_of(link.left, b, link.right)
      or not (a.mixes_numbers(link.left, b, link.right)
        or b.mixes_numbers(link.right, a, link.left))
  })

  links
}

// A name, and the table's numbers that each of its words is in. With those, the time to check a
// link doesn't grow with the name.
type Layout { name: read Name, numbers: List<List<Mention>> }
  claim @numbers.size == @name.terms.size and phrases.are_by_word(@numbers, @name.numbers)

fn Layout.new(name: Name) -> Layout {
  claim identical(result.name, name)

  Layout { name, numbers: phrases.by_word(name.numbers, name.terms.size) }
}

fn Layout.has_number_of(self, span: Span, other: Layout, other_span: Span) -> Bool {
  claim if result { are_one_number(@name, span, other.name, other_span) }

  @numbers[span.from].any(word => {
    twin = Mention { from: other_span.from, to: other_span.to, id: word.id }
    (word.from, word.to) == (span.from, span.to) and other.numbers[twin.from].has(twin)
  })
}

// Whether `span` is a phrase for a number, or has just part of one, and `other_span` has a
// different number. Such a phrase reaches an end of the span, so only the first and last words are
// looked at. One that lies wholly inside a longer span doesn't count, or else a word for 1 would
// keep "Twenty First Century" from "21C".
fn Layout.mixes_numbers(self, span: Span, other: Layout, other_span: Span) -> Bool {
  claim result or not meets_other_number(@name, span, other.name, other_span)

  at_start = @numbers[span.from].any(phrase => {
    (begins_earlier, fills_span) = (phrase.from < span.from, span.to <= phrase.to)
    (begins_earlier or fills_span) and other.has_other_number(other_span, phrase.id)
  })

  at_start or @numbers[span.to - 1].any(phrase => {
    ends_later = span.to < phrase.to
    ends_later and other.has_other_number(other_span, phrase.id)
  })
}

fn Layout.has_other_number(self, span: Span, id: Size) -> Bool {
  claim result == any at in span.from..span.to { is_other_number(@name, at, id) }

  for at in span.from..span.to {
    is_unlisted = @name.terms[at].word.kind is :number and @numbers[at].is_empty()
    if is_unlisted or @numbers[at].any(number => number.id != id) { return true }
  }

  false
}
