import random

fn term(weight: Int) -> Term {
  Term { key: ['a'], kind: :letters, start: 0, end: 1, weight, is_filler: false }
}

fn random_span(edit rng: random.Rng, word_count: Size) -> Span {
  from = rng.below(word_count)
  Span { from, to: min(from + [1, 1, 1, 2, 3][rng.below(5)], word_count) }
}

// Returns the agreement and the explained weight of some links, or none if they use a word twice.
fn plain_worth(links: [Link], left: [Term], right: [Term]) -> (Int, Int)? {
  var used = Set<(Bool, Int)>(), agreement = 0, explained = 0
  for link in links {
    var a = 0, b = 0
    for at in link.left.from..link.left.to {
      if not used.add((true, at)) { return none }
      a += left[at].weight
    }

    for at in link.right.from..link.right.to {
      if not used.add((false, at)) { return none }
      b += right[at].weight
    }

    agreement += 2 * min(a, b) * link.similarity
    explained += (a + b) * link.similarity
  }

  (agreement, explained)
}

test "no other subset of the links is worth more" (seed: u32) {
  var rng = random.new(seed)
  left = List.filled_by(1 + rng.below(6), _ => term(1 + rng.below(4)))
  right = List.filled_by(1 + rng.below(6), _ => term(1 + rng.below(4)))
  links = List.filled_by(rng.below(10), _ => Link {
    left: random_span(edit rng, left.size),
    right: random_span(edit rng, right.size),
    variation: :typo,
    similarity: [60, 75, 100][rng.below(3)],
  })

  var best = (0, 0)
  for subset in 0..1 << links.size {
    var tried = List<Link>()
    for at, link in links {
      if ((subset >> at) & 1) == 1 { tried.push(link) }
    }

    if plain_worth(tried, left, right) is some(worth) and worth > best { best = worth }
  }

  chosen = choose(links, left, right)
  expect chosen.all(link => links.has(link))
  expect plain_worth(chosen, left, right) == best
  expect best_links(links, left, right) is some(found) and plain_worth(found, left, right) == best
}

fn every_pair(size: Size) -> List<Link> {
  List.filled_by(size * size, n => Link {
    left: Span { from: n / size, to: n / size + 1 },
    right: Span { from: n % size, to: n % size + 1 },
    variation: :same,
    similarity: 100,
  })
}

test "the search never gives up on 12 words, and longer names are still paired" {
  size = each(12, 13, 64, 65)
  terms = List.filled(size, term(1))
  expect (best_links(every_pair(size), terms, terms) is none) == (size > 12)
  expect plain_worth(choose(every_pair(size), terms, terms), terms, terms)
    == (200 * size, 200 * size)
}
