// Checks that the time to read, learn or search for something grows in step with its size.
import namematch { Matcher }

// One of each kind of character, a filler and an abbreviation.
const pieces: List<Text> = [
  "a",
  " ",
  "1",
  ".",
  ",",
  "'",
  "-",
  "&",
  "²",
  "Ⅷ",
  "\u{301}",
  "\u{640}",
  "the ",
  "Co ",
]

// Eight times the size should take 8 times as long, and would take 64 times with quadratic work.
// A busy machine can spoil a timing, so it gets three tries.
fn grows_in_step<E>(size: Size, work: fn(Size) fails E) -> Bool {
  for _ in 0..3 {
    start = Clock.monotonic()
    work(size / 8)
    middle = Clock.monotonic()
    work(size)
    if Clock.monotonic() - middle < (middle - start) * 24 + 20ms { return true }
  }

  false
}

fn use_long_name(name: Text) {
  matcher = Matcher([name, "Zenith"], [("Co", "Company")], fillers: ["the"])
  _ = matcher.compare(name, "Zenith")
  _ = matcher.search("Zenith")
  _ = Matcher(["Zenith"]).search(name)
}

// `shape` is a phrase with a _ where the entries differ.
fn use_large_tables(shape: Str, size: Size) {
  phrases = List.filled_by(size, at => shape.replace("_", "{at}"))
  _ = Matcher(phrases, phrases.map(phrase => ("{phrase} Co", phrase)), fillers: phrases)
}

fn main() -> u8 {
  var slow = List<Text>()
  for at, first in pieces {
    for second in pieces[at..] {
      unit = first + second
      if not grows_in_step(8000, size => use_long_name(unit.repeat(size))) {
        slow.push("a name that repeats \"{unit}\"")
      }
    }
  }

  for shape in ["_", "Bank of _", "_ Bank", "Bank of _ Trust"] {
    if not grows_in_step(4000, size => use_large_tables(shape, size)) {
      slow.push("tables of \"{shape}\"")
    }
  }

  for input in slow { Log.line("time grows too fast for {input}") }
  if slow.is_empty() { 0 } else { 1 }
}
