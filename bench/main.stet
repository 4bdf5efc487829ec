// Times a matcher on made-up company names. The argument is how many, and is 100,000 by default.
import namematch { Matcher }
import random
import ./made_up

const query_count = 200

// Moves the first word to the end, and drops its last letter.
fn garbled(name: Str) -> Text {
  (first, rest) = name.cut(' ')
  "{rest else ""}, {first[..first.size - 1]}"
}

fn main() -> u8 {
  size = (Env.args().first() else "100000").to_int() else 0
  if size < 1 {
    Log.line("usage: bench [NUMBER OF NAMES]")
    return 2
  }

  var rng = random.new(1)
  names = made_up.names(edit rng, size)
  wanted = List.filled_by(query_count, _ => names[rng.below(size)])

  start = Clock.monotonic()
  matcher = Matcher(names, abbreviations: [("Co", "Company")], fillers: ["Inc"])
  Console.print("learned {size} names in {Clock.monotonic() - start}")

  compare_start = Clock.monotonic()
  close = wanted.count(name => matcher.compare(garbled(name), name).score > 0.8)
  Console.print(
    "compare: {(Clock.monotonic() - compare_start) / query_count}, {close} of {query_count} above 0.8"
  )

  for limit in [1, 10] {
    search_start = Clock.monotonic()
    found = wanted.count(
      name => matcher.search(garbled(name), limit).any(candidate => candidate.name == name)
    )
    each_took = (Clock.monotonic() - search_start) / query_count
    Console.print("search for the best {limit}: {each_took}, {found} of {query_count} found")
  }

  duplicates_start = Clock.monotonic()
  duplicates = matcher.find_duplicates(0.8)
  took = Clock.monotonic() - duplicates_start
  Console.print(
    "duplicates at 0.8: {took}, {duplicates.groups.size} groups, {duplicates.doubts.size} doubts"
  )

  0
}
