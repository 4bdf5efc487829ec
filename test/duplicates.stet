// Checks that duplicates are found in time in large collections.
import namematch { Matcher }
import random
import ../bench/made_up { letters }
import ./tries { passes_in_three_tries }

const copy_count = 50_000

// The times include learning the names. `wanted` is how many groups and doubts there should be.
fn is_in_time(
  what: Str,
  names: [Text],
  min_score: F64,
  wanted: (Size, Size),
  limit: Duration,
) -> Bool {
  var are_counts_right = true
  is_fast = passes_in_three_tries(() => {
    start = Clock.monotonic()
    matcher = Matcher(names, abbreviations: [("Co", "Company")], fillers: ["Inc"])
    found = matcher.find_duplicates(min_score)
    took = Clock.monotonic() - start
    counts = (found.groups.size, found.doubts.size)
    Console.print("{what}: {counts} of {wanted} groups and doubts in {took}, with {limit} allowed")
    if counts != wanted { are_counts_right = false }
    took < limit
  })

  is_fast and are_counts_right
}

// The name after punctuation that's different for each `at`, and sorts in that order.
fn retyped(name: Str, at: Size) -> Text {
  at.to_radix(2, 16).replace("0", "(").replace("1", "[") + name
}

// "San" and one or two rare words. In half of these there's no space after it, so it could be any
// of thousands of words cut short.
fn branch(edit rng: random.Rng) -> Text {
  var name: Text = ["San", "San "][rng.below(2)]
  for _ in 0..rng.between(1, 2) {
    for _ in 0..10 { name.push("abcdefghijklmnopqrstuvwxyz"[rng.below(26)]) }
    name.push(' ')
  }

  name
}

fn payee(edit rng: random.Rng) -> Text { "PAYPAL{["", " "][rng.below(2)]}{letters(edit rng, 10)}" }

fn are_statements_in_time() -> Bool {
  var rng = random.new(1)
  towns = List.filled_by(100, _ => letters(edit rng, 7))
  with_towns = List.filled_by(100_000, _ => {
    "{payee(edit rng)} {towns[rng.below(100)]} {["GB", "US", "DE"][rng.below(3)]}"
  })

  by_card = List.filled_by(100_000, _ => "DEBIT CARD PAYMENT TO {payee(edit rng)} LUXEMBOURG")
  is_in_time("payees and towns", with_towns, 0.8, (0, 0), 10s)
    & is_in_time("card payments", by_card, 0.7, (1, 0), 10s)
}

// Each has four characters of its own, between the place and "Trading Co., Ltd.".
fn companies_in(place: Str) -> List<Text> {
  var rng = random.new(1)
  List.filled_by(50_000, _ => {
    var name = "{place}"
    for _ in 0..4 {
      name.push_char(Char.of(u32(0x6000 + rng.below(3000))) else panic("a letter"))
    }

    name + "贸易有限公司"
  })
}

fn main() -> u8 {
  var rng = random.new(1)
  benchmark = made_up.names(edit rng, 100_000)
  copies: List<Text> = ["Acme Papre"] + List.filled(copy_count - 1, "Acme Paper")
  typings = List.filled_by(copy_count, at => retyped(["Acme Paper", "Acme Papre"][at % 2], at))
  tangled = List.filled(copy_count, "a aa ".repeat(6)) + ["aa a aaa ".repeat(4)]
  payments = List.filled_by(copy_count, at => "Acme Paper Invoice {at / 2}")

  // The last two are duplicates, and two of the drawn ones are a typo apart by chance.
  branches = List.filled_by(100_000, _ => branch(edit rng)) + ["San Fran", "San Francisco"]
  results = [
    is_in_time("the benchmark", benchmark, 0.8, (302, 20), 1m),
    is_in_time("copies", copies, 0.4, (1, 0), 10s),
    is_in_time("copies that are all typed differently", typings, 0.4, (1, 0), 10s),
    is_in_time("copies that are slow to compare", tangled, 0.1, (1, 0), 10s),
    is_in_time("numbered payments", payments, 0.8, (copy_count / 2, 0), 10s),
    is_in_time("words that begin with a common word", branches, 0.75, (2, 0), 30s),
    are_statements_in_time(),
    is_in_time("one district", companies_in("苏州工业园区"), 0.8, (806, 21), 10s),
    is_in_time(
      "a long one",
      companies_in("新疆维吾尔自治区乌鲁木齐经济技术开发区"),
      0.8,
      (806, 21),
      10s,
    ),
  ]

  if results.has(false) { 1 } else { 0 }
}
