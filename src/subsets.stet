// Finds the best links with a short name, however many of them compete. It fills in a table with a
// row for every set of the short name's words, so each link costs a few microseconds.

import ./choosing { always_best_size }
import ./links { Link }
import ./names { Term }
import ./scoring { Worth, worth_of }

// The link at this position made the best choice for these right words better.
type Gain { words: u64, link: Size }

// Returns the links that share no word and are worth most together. A tie goes to the earlier
// words.
pub fn search(links: [Link], left: [Term], right: [Term]) -> List<Link> {
  require right.size <= always_best_size
  claim every link in result { links.has(link) }

  ordered = closest_by_end(links)
  longest = ordered.map(link => link.left.to - link.left.from).max() else return []
  all_words = (u64(1) << right.size) - 1

  // For each set of right words, the most that the links so far are worth with only those.
  var best = List.filled(1 << right.size, Worth {}), gains = List<Gain>()

  // What that was before each of the last few left words, which is where a link may begin.
  var before = List.filled(longest, best), words_seen = 0
  for at, link in ordered {
    while words_seen < link.left.to {
      before[words_seen % longest].copy_from(best)
      words_seen += 1
    }

    (own, worth) = (link.right.bits(), worth_of(link, left, right))
    earlier = before[link.left.from % longest]
    var words = own
    while words <= all_words {
      total = earlier[Int(words - own)].plus(worth)
      if total.beats(best[Int(words)]) {
        best[Int(words)] = total
        gains.push(Gain { words, link: at })
      }

      words = (words + 1) | own  // the next set that has the link's own words
    }
  }

  // The last gain for a set is the last link of its best choice.
  first_best = best.find(best[Int(all_words)]) else panic("it's in the table")
  var chosen = List<Link>(), free = u64(first_best), end = left.size
  for _, gain in reverse gains {
    link = ordered[gain.link]
    if gain.words != free or link.left.to > end { continue }
    chosen.push(link)
    free -= link.right.bits()
    end = link.left.from
  }

  chosen
}

// Sorts the links by where they end on the left. Of those between the same words, it keeps the
// closest. Later right words go first, which leaves the earlier ones to the earlier left words.
fn closest_by_end(links: [Link]) -> List<Link> {
  claim every link in result { links.has(link) }

  var ordered = links.sorted_by(
    link => (link.left.to, link.left.from, -link.right.from, link.right.to, -link.similarity)
  )
  ordered.dedup_by(link => (link.left, link.right))
  ordered
}
