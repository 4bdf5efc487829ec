// The counting that shows why names with the same words score 1. None of this is built.

import ./choosing { closest_win, compete, share_no_word }
import ./link_rules { are_same_word, has_same_links, is_same_link, is_sound, links_shared_words }
import ./links { Link }
import ./names { Term }

// The names have the same words, each as many times, in any order.
pub spec fn have_same_words(left: [Term], right: [Term]) -> Bool {
  opaque
  left.size == right.size
    and (every word in left + right { times_in(left, word) == times_in(right, word) })
}

spec fn times_in(terms: [Term], word: Term) -> Int {
  terms.count(term => are_same_word(term, word))
}

// The links pair words with their equals, and use no word twice.
pub spec fn are_exact(chosen: [Link], left: [Term], right: [Term]) -> Bool {
  share_no_word(chosen) and every link in chosen {
    (i, j) = (link.left.from, link.right.from)
    is_same_link(link, i, j)
      and link.similarity == 100
      and i < left.size
      and j < right.size
      and are_same_word(left[i], right[j])
  }
}

// The names have the same words, and `links` is what `links.find` gives for them.
pub spec fn could_be_exact(links: [Link], left: [Term], right: [Term]) -> Bool {
  have_same_words(left, right)
    and has_same_links(links, left, right)
    and every link in links { is_sound(link, left, right) }
}

// If the closest links are taken first, each word goes to its equal.
pub proof fn exact_links_win(chosen: [Link], links: [Link], left: [Term], right: [Term]) {
  require share_no_word(chosen) and closest_win(chosen, links)
  require every link in chosen { links.has(link) }
  require left.size <= Size.max_items() and right.size <= Size.max_items()
  claim if could_be_exact(links, left, right) {
    are_exact(chosen, left, right)
      and chosen.size == left.size
      and chosen.count(link => link.variation is :same) == left.size
  }

  if could_be_exact(links, left, right) {
    exact = chosen.filter(link => link.variation is :same)
    prove every link in chosen { is_sound(link, left, right) }
    prove every link in links {
      link.variation is not :same or any other in exact { compete(link, other) }
    }

    prove links_shared_words(exact, left, right)
    none_is_left(exact, left, right)
    all_is_linked(exact, left, right)
    prove every link in chosen { link.variation is :same } by {
      at = link.left.from
      prove any other in exact { other.left.covers(at) }
      two_links_cover(chosen, link, at)
    }
  }
}

proof fn two_links_cover(chosen: [Link], link: Link, at: Size) {
  require chosen.has(link) and link.left.covers(at)
  claim if link.variation is not :same
      and any other in chosen { other.variation is :same and other.left.covers(at) } {
    chosen.count(other => other.left.covers(at)) >= 2
  }
}

// Equal words are never both left free, so with the same words none is left at all.
proof fn none_is_left(chosen: [Link], left: [Term], right: [Term]) {
  require have_same_words(left, right) and are_exact(chosen, left, right)
  require links_shared_words(chosen, left, right)
  claim chosen.size == left.size

  prove every at in 0..left.size { lefts(chosen).has(at) } by { is_linked(chosen, left, right, at) }

  positions_differ(chosen, left, right)
  covers_all(lefts(chosen), left)
}

// If a word were free on the left, the right name would have one of it to spare too.
proof fn is_linked(chosen: [Link], left: [Term], right: [Term], at: Int) {
  require have_same_words(left, right) and are_exact(chosen, left, right)
  require links_shared_words(chosen, left, right) and 0 <= at < left.size
  claim lefts(chosen).has(at)

  word = left[at]
  a = left.map(term => Int(are_same_word(term, word)))
  b = right.map(term => Int(are_same_word(term, word)))
  positions_differ(chosen, left, right)
  sum_at_positions(lefts(chosen), a)
  sum_at_positions(rights(chosen), b)
  prove a.sum() == times_in(left, word) and b.sum() == times_in(right, word)
  sum_same(chosen, link => a.get(link.left.from) else 0, link => b.get(link.right.from) else 0)

  // With the word free on the left, all of it is linked on the right, so the two counts differ.
  prove if not lefts(chosen).has(at) {
    every j, value in b { value == 0 or rights(chosen).has(j) }
  }
}

// With as many links as words, each word is in one. So together they weigh what the names do.
pub proof fn all_is_linked(chosen: [Link], left: [Term], right: [Term]) {
  require are_exact(chosen, left, right) and chosen.size == left.size == right.size
  claim every at in 0..left.size {
    any link in chosen { link.left.covers(at) }
  }

  claim chosen.sum(link => weight_at(left, link.left.from)) == left.sum(term => Int(term.weight))
  claim chosen.sum(link => weight_at(right, link.right.from)) == right.sum(term => Int(term.weight))

  positions_differ(chosen, left, right)
  covers_all(lefts(chosen), left)
  covers_all(rights(chosen), right)
  (a, b) = (left.map(term => Int(term.weight)), right.map(term => Int(term.weight)))
  sum_at_positions(lefts(chosen), a)
  sum_at_positions(rights(chosen), b)
  sum_same(chosen, link => a.get(link.left.from) else 0, link => weight_at(left, link.left.from))
  sum_same(chosen, link => b.get(link.right.from) else 0, link => weight_at(right, link.right.from))
}

pub spec fn weight_at(terms: [Term], at: Int) -> Int {
  if 0 <= at < terms.size { Int(terms[at].weight) } else { 0 }
}

spec fn lefts(chosen: [Link]) -> [Int] { chosen.map(link => Int(link.left.from)) }

spec fn rights(chosen: [Link]) -> [Int] { chosen.map(link => Int(link.right.from)) }

spec fn are_positions(positions: [Int], size: Int) -> Bool {
  positions.all_distinct(at => at) and every at in positions { 0 <= at < size }
}

proof fn positions_differ(chosen: [Link], left: [Term], right: [Term]) {
  require are_exact(chosen, left, right)
  claim are_positions(lefts(chosen), left.size) and are_positions(rights(chosen), right.size)

  prove every at in 0..left.size { lefts(chosen).count(other => other == at) <= 1 } by {
    count_same(chosen, link => link.left.from == at, link => link.left.covers(at))
  }

  prove every at in 0..right.size { rights(chosen).count(other => other == at) <= 1 } by {
    count_same(chosen, link => link.right.from == at, link => link.right.covers(at))
  }

  are_positions_by_count(lefts(chosen), left.size)

  // The same goes for the right.
  are_positions_by_count(rights(chosen), right.size)
}

proof fn are_positions_by_count(positions: [Int], size: Int) {
  require every at in positions { 0 <= at < size }
  require every at in 0..size { positions.count(other => other == at) <= 1 }
  claim are_positions(positions, size)

  if positions.last() is some(last) {
    rest = positions[..positions.size - 1]
    are_positions_by_count(rest, size)
    prove rest.count(other => other == last) == 0
  }
}

proof fn covers_all(positions: [Int], terms: [Term]) {
  require are_positions(positions, terms.size)
  claim (positions.size == terms.size) == every at in 0..terms.size { positions.has(at) }

  ones = terms.map(_ => 1)
  sum_at_positions(positions, ones)
}

spec fn sum_at(positions: [Int], values: [Int]) -> Int {
  positions.sum(at => values.get(at) else 0)
}

// The values at some positions add up to the whole only if all that's left out is zero.
proof fn sum_at_positions(positions: [Int], values: [Int]) {
  require are_positions(positions, values.size) and every value in values { value >= 0 }
  claim sum_at(positions, values) <= values.sum()
  claim (sum_at(positions, values) == values.sum())
    == every at, value in values { value == 0 or positions.has(at) }

  if positions.last() is some(last) {
    (rest, others) = (positions[..positions.size - 1], values.with_item_at(last, 0))
    sum_at_positions(rest, others)
  }
}
