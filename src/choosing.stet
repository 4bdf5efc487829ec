// Chooses among links that compete for the same words.

import ./links { Link, Span }
import ./names { Term }
import ./same_words { are_exact, could_be_exact }
import ./scoring { Worth, worth_of }
import ./subsets

// Finding the best links is NP-hard, so the search may give up if a name has more words than this.
const always_best_size = 12

// It then gives up if it has too many sets of words to keep track of, or too many links to try.
const max_open_choices = 1 << always_best_size
const max_tries = 1 << 20

// Returns links that share no word. They're the ones that are worth most together, unless the right
// name has over 12 words and the names are too repetitive to find those. Then the closest links are
// taken first.
pub fn choose(links: [Link], left: [Term], right: [Term]) -> List<Link> {
  claim share_no_word(result)
  claim every link in result { links.has(link) }
  claim leaves_no_room(result, links)
  claim if could_be_exact(links, left, right) {
    are_exact(result, left, right) and result.size == left.size
  }

  closest = closest_first(links, left, right)
  proof same_words.exact_links_win(closest, links, left, right)
  has_same_words = closest.count(link => link.variation is :same) == max(left.size, right.size)
  if has_same_words or closest.size == links.size { return closest }
  best = best_links(links, left, right)
    else better_by_subsets(closest, links, left, right)
    else return closest

  // No link can be added to the best ones, but only this cheap pass is proved to leave none out.
  without_clashes(best + links)
}

// For names that `best_links` gives up on. It's tried first because it's much quicker for ordinary
// names, and a tie has to be settled its way. Here a tie goes to the closest links.
fn better_by_subsets(closest: [Link], links: [Link], left: [Term], right: [Term]) -> List<Link>? {
  claim if result is some(best) {
    every link in best { links.has(link) }
  }

  if right.size > subsets.max_words { return none }
  best = subsets.best_links(links, left, right)
  if total_worth(best, left, right).beats(total_worth(closest, left, right)) { best } else { none }
}

fn total_worth(links: [Link], left: [Term], right: [Term]) -> Worth {
  var total = Worth {}
  for link in links { total = total.plus(worth_of(link, left, right)) }
  total
}

pub spec fn share_no_word(links: [Link]) -> Bool {
  every at: Int {
    links.count(link => link.left.covers(at)) <= 1
      and links.count(link => link.right.covers(at)) <= 1
  }
}

// Each of `links` was chosen, or else needs a word that's taken.
pub spec fn leaves_no_room(chosen: [Link], links: [Link]) -> Bool {
  every link in links {
    any other in chosen { compete(link, other) }
  }
}

pub spec fn compete(a: Link, b: Link) -> Bool {
  share_a_word(a.left, b.left) or share_a_word(a.right, b.right)
}

spec fn share_a_word(a: Span, b: Span) -> Bool { max(a.from, b.from) < min(a.to, b.to) }

// Each of `links` was chosen, or else needs a word that a link at least as close has taken.
pub spec fn closest_win(chosen: [Link], links: [Link]) -> Bool {
  every link in links {
    any other in chosen { other.similarity >= link.similarity and compete(link, other) }
  }
}

fn closest_first(links: [Link], left: [Term], right: [Term]) -> List<Link> {
  claim share_no_word(result) and closest_win(result, links)
  claim every link in result { links.has(link) }

  without_clashes(
    links.sorted_by(link => (-link.similarity, -worth_of(link, left, right).agreement))
  )
}

// Keeps each link that shares no word with one that was kept before it.
fn without_clashes(links: [Link]) -> List<Link> {
  claim share_no_word(result)
  claim every link in result { links.has(link) }
  claim leaves_no_room(result, links)
  spec is_sorted = every at, link in links {
    every i in 0..at { links[i].similarity >= link.similarity }
  }

  claim if is_sorted { closest_win(result, links) }

  var kept = List<Link>()
  for at, link in links {
    invariant if is_sorted {
      every other in kept {
        every i in at..links.size { other.similarity >= links[i].similarity }
      }
    }

    if not kept.any(other => clash(link, other)) { kept.push(link) }
  }

  kept
}

fn clash(a: Link, b: Link) -> Bool { overlap(a.left, b.left) or overlap(a.right, b.right) }

fn overlap(a: Span, b: Span) -> Bool { a.from < b.to and b.from < a.to }

// Links for the left words up to some position.
type Plan { worth: Worth = Worth {}, links: List<Link> = [] }
  claim share_no_word(@links)

// The best plan for each set of right words that it uses up, with a bit for each word.
type Plans = Map<u64, Plan>

// Goes through the left words in order. Two plans that leave the same right words free can be
// finished in the same ways, so only the better one is kept.
fn best_links(links: [Link], left: [Term], right: [Term]) -> List<Link>? {
  claim if result is some(best) {
    share_no_word(best) and every link in best { links.has(link) }
  }

  if right.size > 64 { return none }
  var starting_at = List.filled(left.size, List<Link>())
  for link in links {
    invariant every group in starting_at {
      every other in group { links.has(other) }
    }

    starting_at[link.left.from].push(link)
  }

  // It no longer matters whether a right word is free once no later link could use it.
  var wanted = List.filled(left.size + 1, u64(0))
  for at in reverse 0..left.size {
    wanted[at] = wanted[at + 1]
    for link in starting_at[at] { wanted[at] |= link.right.bits() }
  }

  var plans = List.filled(left.size + 1, Plans()), tries = 0
  plans[0][0] = Plan {}
  for at in 0..left.size {
    invariant every layer in plans { only_use(layer, links) }

    open = replace(edit plans[at], Plans())
    tries += open.size * starting_at[at].size
    is_too_costly = open.size > max_open_choices or tries > max_tries
    if is_too_costly and max(left.size, right.size) > always_best_size { return none }
    prove only_use(open, links)
    for used, plan in open {
      invariant every layer in plans { only_use(layer, links) }

      for link in starting_at[at] {
        invariant every layer in plans { only_use(layer, links) }

        if plan.links.any(other => clash(link, other)) { continue }
        next = link.left.to
        longer = Plan {
          worth: plan.worth.plus(worth_of(link, left, right)),
          links: plan.links + [link],
        }

        prove every other in longer.links { links.has(other) }
        offer(edit plans[next], (used | link.right.bits()) & wanted[next], longer)
      }

      offer(edit plans[at + 1], used & wanted[at + 1], plan)
    }
  }

  best = plans[left.size].get(0) else panic("skipping every word is always a plan")
  best.links
}

spec fn only_use(plans: Plans, links: [Link]) -> Bool {
  every _, plan in plans {
    every link in plan.links { links.has(link) }
  }
}

fn offer(edit plans: Plans, used: u64, take plan: Plan) {
  if plans.get(used) is some(rival) and not plan.worth.beats(rival.worth) { return }
  plans[used] = plan
}
