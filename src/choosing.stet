// Chooses among links that compete for the same words.

import ./lexicon { Term }
import ./links { Link, Span }
import ./scoring { worth_of }

// Returns links that share no word.
pub fn choose(links: [Link], left: [Term], right: [Term]) -> List<Link> {
  closest_first(links, left, right)
}

fn closest_first(links: [Link], left: [Term], right: [Term]) -> List<Link> {
  without_clashes(
    links.sorted_by(link => (-link.similarity, -worth_of(link, left, right).explained))
  )
}

// Keeps each link that shares no word with one that was kept before it.
fn without_clashes(links: [Link]) -> List<Link> {
  var kept = List<Link>()
  for link in links {
    if not kept.any(other => clash(link, other)) { kept.push(link) }
  }

  kept
}

fn clash(a: Link, b: Link) -> Bool { overlap(a.left, b.left) or overlap(a.right, b.right) }

fn overlap(a: Span, b: Span) -> Bool { a.from < b.to and b.from < a.to }
