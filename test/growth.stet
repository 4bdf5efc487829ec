// Checks that the time to read, learn or search for something grows in step with its size, and that
// no short name is slow.
import namematch { Matcher }
import random
import ./tries { passes_in_three_tries }

// One of each kind of character, a filler and an abbreviation.
const pieces: List<Text> = [
  "a",
  " ",
  "1",
  ".",
  ",",
  "'",
  "-",
  "&",
  "²",
  "Ⅷ",
  "\u{301}",
  "\u{640}",
  "the ",
  "Co ",
]

// Eight times the size should take 8 times as long, and would take 64 times with quadratic work.
fn grows_in_step<E>(size: Size, work: fn(Size) fails E) -> Bool {
  passes_in_three_tries(() => {
    start = Clock.monotonic()
    work(size / 8)
    middle = Clock.monotonic()
    work(size)
    Clock.monotonic() - middle < (middle - start) * 24 + 20ms
  })
}

fn use_long_name(name: Text) {
  matcher =
    Matcher([name, "Zenith"], [("Co", "Company"), ("1", "a"), ("2", "tea")], fillers: ["the"])
  _ = matcher.compare(name, "Zenith tea")
  _ = matcher.search("Zenith")
  _ = Matcher(["Zenith"]).search(name)
}

// Each "a" but the last is inside a phrase for another number.
fn use_nested_numbers(size: Size) {
  matcher = Matcher([], [("1", "a"), ("2", "the a")])
  _ = matcher.compare("the a ".repeat(size) + "a", "a")
  _ = matcher.compare("a ".repeat(size), "the a")
}

// `shape` is a phrase with a _ where the entries differ.
fn use_large_tables(shape: Str, size: Size) {
  phrases = List.filled_by(size, at => shape.replace("_", "{at}"))
  _ = Matcher(phrases, phrases.map(phrase => ("{phrase} Co", phrase)), fillers: phrases)
}

// A name of up to 500 bytes, whose few words are each other's initials, acronyms, parts and typos.
fn tangled_name(edit rng: random.Rng) -> Text {
  words = List.filled_by(rng.between(1, 3), _ => "a".repeat([1, 1, 2, 3, 5, 40, 200][rng.below(7)]))
  name = List.filled_by([11, 12, 13, 64, 250][rng.below(5)], _ => words[rng.below(words.size)])
  name.join(" ").first_bytes(500)
}

// The slowest take about a fifth of this, which leaves room for a busy machine.
const patience = 3s

type Table = List<(Text, Text)>

// Tables for those words: a small one, short forms that share many meanings, and words for numbers.
fn tangled_tables() -> List<Table> {
  var many_meanings = Table()
  for at in 0..500 { many_meanings.extend([("a", "x {at}"), ("aaa", "x {at}")]) }
  [[("aa", "a a a")], many_meanings, [("1", "a"), ("1", "aaa"), ("1", "a a"), ("2", "aaaaa")]]
}

fn find_slow_pair(table: Table) -> (Text, Text)? {
  var rng = random.new(1)
  matcher = Matcher([], table, fillers: ["a", "aa"])
  for _ in 0..200 {
    (left, right) = (tangled_name(edit rng), tangled_name(edit rng))
    start = Clock.monotonic()
    _ = matcher.compare(left, right)
    if Clock.monotonic() - start > patience { return (left, right) }
  }

  none
}

fn main() -> u8 {
  var slow = List<Text>()
  for at, first in pieces {
    for second in pieces[at..] {
      unit = first + second
      if not grows_in_step(8000, size => use_long_name(unit.repeat(size))) {
        slow.push("a name that repeats \"{unit}\"")
      }
    }
  }

  // Each group could begin a number, which depends on all the groups after it.
  for unit in ["111 ", "111'", "111 000 "] {
    if not grows_in_step(16000, size => use_long_name(unit.repeat(size))) {
      slow.push("a name that repeats \"{unit}\"")
    }
  }

  if not grows_in_step(16000, use_nested_numbers) { slow.push("phrases for numbers that nest") }

  for shape in ["_", "Bank of _", "_ Bank", "Bank of _ Trust"] {
    if not grows_in_step(4000, size => use_large_tables(shape, size)) {
      slow.push("tables of \"{shape}\"")
    }
  }

  for at, table in tangled_tables() {
    if find_slow_pair(table) is some((left, right)) {
      slow.push("table {at}, with \"{left}\" against \"{right}\"")
    }
  }

  for input in slow { Log.line("time grows too fast for {input}") }
  if slow.is_empty() { 0 } else { 1 }
}
