import random
import ./links { one_word }
import ./words { Word }

fn term(weight: Int) -> Term {
  Term { word: Word { key: ['a'], kind: :letters, start: 0, end: 1 }, weight, is_filler: false }
}

fn random_span(edit rng: random.Rng, word_count: Size) -> Span {
  from = rng.below(word_count)
  Span { from, to: min(from + [1, 1, 1, 2, 3][rng.below(5)], word_count) }
}

// Returns the agreement and the explained weight of some links, or none if they use a word twice.
fn plain_worth(links: [Link], left: [Term], right: [Term]) -> (Int, Int)? {
  var used = Set<(Bool, Int)>(), agreement = 0, explained = 0
  for link in links {
    var a = 0, b = 0
    for at in link.left.from..link.left.to {
      if not used.add((true, at)) { return none }
      a += left[at].weight
    }

    for at in link.right.from..link.right.to {
      if not used.add((false, at)) { return none }
      b += right[at].weight
    }

    agreement += 2 * min(a, b) * link.similarity
    explained += (a + b) * link.similarity
  }

  (agreement, explained)
}

fn random_terms(edit rng: random.Rng, size: Size) -> List<Term> {
  List.filled_by(size, _ => term(1 + rng.below(4)))
}

fn random_links(edit rng: random.Rng, left: [Term], right: [Term]) -> List<Link> {
  List.filled_by(rng.below(10), _ => Link {
    left: random_span(edit rng, left.size),
    right: random_span(edit rng, right.size),
    variation: :typo,
    similarity: [60, 75, 100][rng.below(3)],
  })
}

fn plain_best(links: [Link], left: [Term], right: [Term]) -> (Int, Int) {
  var best = (0, 0)
  for subset in 0..1 << links.size {
    var tried = List<Link>()
    for at, link in links {
      if ((subset >> at) & 1) == 1 { tried.push(link) }
    }

    if plain_worth(tried, left, right) is some(worth) and worth > best { best = worth }
  }

  best
}

test "no other subset of the links is worth more" (seed: u32) {
  var rng = random.new(seed)
  left = random_terms(edit rng, 1 + rng.below(6))
  right = random_terms(edit rng, 1 + rng.below(6))
  links = random_links(edit rng, left, right)
  best = plain_best(links, left, right)
  chosen = choose(links, left, right)
  expect chosen.all(link => links.has(link))
  expect plain_worth(chosen, left, right) == best
  expect plans.search(links, left, right) is some(found) and plain_worth(found, left, right) == best
  expect plain_worth(subsets.search(links, left, right), left, right) == best
}

fn every_pair(size: Size) -> List<Link> {
  List.filled_by(size * size, n => Link {
    left: Span { from: n / size, to: n / size + 1 },
    right: Span { from: n % size, to: n % size + 1 },
    variation: :same,
    similarity: 100,
  })
}

test "the search by plans never gives up on 12 words, and longer names are still paired" {
  size = each(12, 13, 64, 65)
  terms = List.filled(size, term(1))
  expect (plans.search(every_pair(size), terms, terms) is none) == (size > 12)
  expect plain_worth(choose(every_pair(size), terms, terms), terms, terms)
    == (200 * size, 200 * size)
}

test "with 12 words on the right, the links are the best however costly the rest is" (seed: u32) {
  var rng = random.new(seed)
  (left, right) = (random_terms(edit rng, 6), random_terms(edit rng, 4))
  var links = random_links(edit rng, left, right)
  (agreement, explained) = plain_best(links, left, right)

  // The other 8 right words can each have any of the other left words. The last of those has so
  // many links that `plans.search` gives up there, which is quicker than a name of 600 words.
  more = rng.between(9, 80)
  for at in List.filled_by(more, at => 6 + at) + List.filled(520, 5 + more) {
    for other in 4..12 {
      links.push(Link {
        left: one_word(at),
        right: one_word(other),
        variation: :same,
        similarity: 100,
      })
    }
  }

  (long, short) = (left + List.filled(more, term(1)), right + List.filled(8, term(1)))
  expect plans.search(links, long, short) is none
  expect plain_worth(choose(links, long, short), long, short)
    == (agreement + 1600, explained + 1600)
}
