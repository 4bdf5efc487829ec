// Chooses among links that compete for the same words. Finding the best is NP-hard, so there are
// three ways, and `choose` says which is used when.

import ./links { Link, Span, clash }
import ./names { Term }
import ./plans
import ./same_words { are_exact, could_be_exact }
import ./scoring { Worth, worth_of }
import ./subsets

// If the right name, which is the shorter, has at most this many words, its links are always the
// best possible. That's rule 9 in NOTES.md.
pub const always_best_size = 12

// Returns links that share no word. They're the ones that are worth most together, unless the right
// name has over `always_best_size` words and the names are too long or repetitive to find those.
pub fn choose(links: [Link], left: [Term], right: [Term]) -> List<Link> {
  claim share_no_word(result)
  claim every link in result { links.has(link) }
  claim leaves_no_room(result, links)
  claim if could_be_exact(links, left, right) {
    are_exact(result, left, right) and result.size == left.size
  }

  // Taking the closest links first is enough if none compete, or if the names have the same words.
  closest = closest_first(links, left, right)
  proof same_words.exact_links_win(closest, links, left, right)
  is_all_equal = closest.count(link => link.variation is :same) == max(left.size, right.size)
  if is_all_equal or closest.size == links.size { return closest }

  // Plans are much the quickest for ordinary names, and a tie has to be settled their way.
  if plans.search(links, left, right) is some(best) { return filled_up(best, links) }

  // Subsets never give up, but need a short name. Here a tie goes to the closest links.
  if right.size <= always_best_size {
    best = subsets.search(links, left, right)
    is_better = total_worth(best, left, right).beats(total_worth(closest, left, right))
    if is_better { return filled_up(best, links) }
  }

  // Either nothing is better, or it's too costly to find out.
  closest
}

// No link can be added to the best ones, but only this cheap pass is proved to leave none out.
fn filled_up(best: [Link], links: [Link]) -> List<Link> { without_clashes(best + links) }

fn total_worth(links: [Link], left: [Term], right: [Term]) -> Worth {
  var total = Worth {}
  for link in links { total = total.plus(worth_of(link, left, right)) }
  total
}

pub spec fn share_no_word(links: [Link]) -> Bool {
  every at: Int {
    links.count(link => link.left.covers(at)) <= 1
      and links.count(link => link.right.covers(at)) <= 1
  }
}

// Each of `links` was chosen, or else needs a word that's taken.
pub spec fn leaves_no_room(chosen: [Link], links: [Link]) -> Bool {
  every link in links {
    any other in chosen { compete(link, other) }
  }
}

pub spec fn compete(a: Link, b: Link) -> Bool {
  share_a_word(a.left, b.left) or share_a_word(a.right, b.right)
}

spec fn share_a_word(a: Span, b: Span) -> Bool { max(a.from, b.from) < min(a.to, b.to) }

// Each of `links` was chosen, or else needs a word that a link at least as close has taken.
pub spec fn closest_win(chosen: [Link], links: [Link]) -> Bool {
  every link in links {
    any other in chosen { other.similarity >= link.similarity and compete(link, other) }
  }
}

fn closest_first(links: [Link], left: [Term], right: [Term]) -> List<Link> {
  claim share_no_word(result) and closest_win(result, links)
  claim every link in result { links.has(link) }

  without_clashes(
    links.sorted_by(link => (-link.similarity, -worth_of(link, left, right).agreement))
  )
}

// Keeps each link that shares no word with one that was kept before it.
fn without_clashes(links: [Link]) -> List<Link> {
  claim share_no_word(result)
  claim every link in result { links.has(link) }
  claim leaves_no_room(result, links)
  spec is_sorted = every at, link in links {
    every i in 0..at { links[i].similarity >= link.similarity }
  }

  claim if is_sorted { closest_win(result, links) }

  var kept = List<Link>()
  for at, link in links {
    invariant if is_sorted {
      every other in kept {
        every i in at..links.size { other.similarity >= links[i].similarity }
      }
    }

    if not kept.any(other => clash(link, other)) { kept.push(link) }
  }

  kept
}
