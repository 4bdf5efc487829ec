// Times a matcher on made-up company names. The argument is how many, and is 100,000 by default.
import namematch { Matcher }
import random

const query_count = 200

fn made_up_word(edit rng: random.Rng) -> Text {
  var word = ""
  for _ in 0..rng.between(2, 4) {
    word.push("bcdfghjklmnprstvwz"[rng.below(18)])
    word.push("aeiou"[rng.below(5)])
    if rng.chance(0.3) { word.push("lnrst"[rng.below(5)]) }
  }

  word
}

// As in real names, a few words are very common and most are rare.
fn made_up_name(edit rng: random.Rng, vocabulary: [Text]) -> Text {
  words = List.filled_by(rng.between(2, 4), _ => {
    rank = F64(vocabulary.size).pow(rng.float().sqrt()).to_int() else panic("a rank is finite")
    vocabulary[rank - 1]
  })

  words.join(" ") + ["", " Co", " Company", " Inc", " Group"][rng.below(5)]
}

// Moves the first word to the end, and drops its last letter.
fn garbled(name: Str) -> Text {
  (first, rest) = name.cut(' ')
  "{rest else ""}, {first[..first.size - 1]}"
}

fn main() -> u8 {
  size = (Env.args().first() else "100000").to_int() else 0
  if size < 1 {
    Log.line("usage: bench [NUMBER OF NAMES]")
    return 2
  }

  var rng = random.new(1)
  vocabulary = List.filled_by(size, _ => made_up_word(edit rng))
  names = List.filled_by(size, _ => made_up_name(edit rng, vocabulary))
  wanted = List.filled_by(query_count, _ => names[rng.below(size)])

  start = Clock.monotonic()
  matcher = Matcher(names, abbreviations: [("Co", "Company")], fillers: ["Inc"])
  Console.print("learned {size} names in {Clock.monotonic() - start}")

  compare_start = Clock.monotonic()
  close = wanted.count(name => matcher.compare(garbled(name), name).score > 0.8)
  Console.print(
    "compare: {(Clock.monotonic() - compare_start) / query_count}, {close} of {query_count} above 0.8"
  )

  for limit in [1, 10] {
    search_start = Clock.monotonic()
    found = wanted.count(
      name => matcher.search(garbled(name), limit).any(candidate => candidate.name == name)
    )
    each_took = (Clock.monotonic() - search_start) / query_count
    Console.print("search for the best {limit}: {each_took}, {found} of {query_count} found")
  }

  0
}
