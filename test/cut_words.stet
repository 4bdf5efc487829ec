// Checks that cut words don't slow the search for duplicates, in bank statements of drawn shapes.
import namematch { Matcher }
import random
import ../bench/made_up { letters }
import ./tries { passes_in_three_tries }

const name_count = 20_000

// Each name has a few common words, one of a few brands, a payee of its own, and then a word from
// each of `columns`, such as a town and a country.
type Shape { opening: List<Text>, brands: List<Text>, columns: List<List<Text>> }

fn words(edit rng: random.Rng, count: Size) -> List<Text> {
  List.filled_by(count, _ => letters(edit rng, rng.between(4, 8)))
}

fn random_shape(edit rng: random.Rng) -> Shape {
  Shape {
    opening: words(edit rng, rng.below(6)),
    brands: words(edit rng, rng.between(1, 3)),
    columns: List.filled_by(rng.below(3), _ => words(edit rng, [3, 20, 100][rng.below(3)])),
  }
}

// In half of the names the brand and the payee are one word. That can be cut to the brand only if
// the brand is first.
fn Shape.names(self, seed: u32, is_brand_first: Bool) -> List<Text> {
  var rng = random.new(seed)
  List.filled_by(name_count, _ => {
    (brand, payee) = (@brands[rng.below(@brands.size)], letters(edit rng, 10))
    parts = if is_brand_first { [brand, payee] } else { [payee, brand] }
    middle = parts.join(["", " "][rng.below(2)])
    (copy @opening + [middle] + @columns.map(column => column[rng.below(column.size)])).join(" ")
  })
}

// The time for each name or doubt. At a low minimum a cut makes many pairs alike, and those do have
// to be compared.
fn pace(names: [Text], min_score: F64) -> Duration {
  start = Clock.monotonic()
  doubts = Matcher(names).find_duplicates(min_score).doubts
  (Clock.monotonic() - start) / (names.size + doubts.size)
}

fn is_about_as_fast(names: [Text], others: [Text], min_score: F64) -> Bool {
  passes_in_three_tries(() => pace(names, min_score) < pace(others, min_score) * 2)
}

fn main() -> u8 {
  var failures = 0
  for seed in u32(0)..12 {
    var rng = random.new(seed)
    (shape, min_score) = (random_shape(edit rng), [0.6, 0.7, 0.8, 0.9][seed % 4])
    names = shape.names(seed + 100, is_brand_first: true)
    if not is_about_as_fast(names, shape.names(seed + 100, is_brand_first: false), min_score) {
      Log.line("cut words are slow at {min_score}, in names like {names[0]}")
      failures += 1
    }
  }

  if failures == 0 { 0 } else { 1 }
}
