// Finds the best links by going through the left words in order. Two plans that leave the same
// right words free can be finished in the same ways, so only the better one is kept. That's quick
// unless many links compete.

import ./choosing { always_best_size, share_no_word }
import ./links { Link, clash, max_words_in_bits }
import ./names { Term }
import ./scoring { Worth, worth_of }

// With a longer name than `always_best_size`, the search gives up if it has more sets of words to
// keep track of than a name of that size could need, or too many links to try.
const max_open_choices = 1 << always_best_size
const max_tries = 1 << 20

// Links for the left words up to some position.
type Plan { worth: Worth = Worth {}, links: List<Link> = [] }
  claim share_no_word(@links)

// The best plan for each set of right words that it uses up, with a bit for each word.
type Plans = Map<u64, Plan>

// Returns the links that share no word and are worth most together, or none if it gives up.
pub fn search(links: [Link], left: [Term], right: [Term]) -> List<Link>? {
  claim if result is some(best) {
    share_no_word(best) and every link in best { links.has(link) }
  }

  if right.size > max_words_in_bits { return none }
  var starting_at = List.filled(left.size, List<Link>())
  for link in links {
    invariant every group in starting_at {
      every other in group { links.has(other) }
    }

    starting_at[link.left.from].push(link)
  }

  // It no longer matters whether a right word is free once no later link could use it.
  var wanted = List.filled(left.size + 1, u64(0))
  for at in reverse 0..left.size {
    wanted[at] = wanted[at + 1]
    for link in starting_at[at] { wanted[at] |= link.right.bits() }
  }

  var plans = List.filled(left.size + 1, Plans()), tries = 0
  plans[0][0] = Plan {}
  for at in 0..left.size {
    invariant every layer in plans { only_use(layer, links) }

    open = replace(edit plans[at], Plans())
    tries += open.size * starting_at[at].size
    is_too_costly = open.size > max_open_choices or tries > max_tries
    if is_too_costly and max(left.size, right.size) > always_best_size { return none }
    prove only_use(open, links)
    for used, plan in open {
      invariant every layer in plans { only_use(layer, links) }

      for link in starting_at[at] {
        invariant every layer in plans { only_use(layer, links) }

        if plan.links.any(other => clash(link, other)) { continue }
        next = link.left.to
        longer = Plan {
          worth: plan.worth.plus(worth_of(link, left, right)),
          links: plan.links + [link],
        }

        prove every other in longer.links { links.has(other) }
        offer(edit plans[next], (used | link.right.bits()) & wanted[next], longer)
      }

      offer(edit plans[at + 1], used & wanted[at + 1], plan)
    }
  }

  best = plans[left.size].get(0) else panic("skipping every word is always a plan")
  best.links
}

spec fn only_use(plans: Plans, links: [Link]) -> Bool {
  every _, plan in plans {
    every link in plan.links { links.has(link) }
  }
}

fn offer(edit plans: Plans, used: u64, take plan: Plan) {
  if plans.get(used) is some(rival) and not plan.worth.beats(rival.worth) { return }
  plans[used] = plan
}
