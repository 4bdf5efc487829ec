// Words that the caller's table gives for numbers.
import namematch { Abbreviation, Comparison, Matcher, Phrase }
import random
import ./drawing { pick }
import ./outlines { rounded_score }
import ./samples { plain_search }

const spelled: List<(Text, Text)> = [
  ("7", "VII"),
  ("7", "Seven"),
  ("60", "Sesenta"),
  ("70", "Setenta"),
  ("100", "One Hundred"),
  ("200", "Two Hundred"),
]

test "two long forms of one number are paired as an abbreviation" {
  matcher = Matcher([], spelled)
  expect rounded_score(matcher, "Fund VII", "Fund Seven") == "0.975"
  expect matcher.compare("Fund VII", "Fund Seven").pairings[1].variation == :abbreviation
  expect Matcher(["Seven"], spelled).search("VII").size == 1
}

test "a table can't give one word for two numbers" {
  (a, b) = each(("12", "13"), ("13", "12"))
  expect Matcher([], [(a, "Dozen"), (b, "Dozen")]) fails :different_numbers(Abbreviation {
    short: b,
    long: "Dozen",
  })
}

test "a table can give a word for two ways to write one number" {
  matcher = Matcher([], [("12", "Dozen"), ("012", "Dozen")])
  expect rounded_score(matcher, "12", "Dozen") == "0.950"
}

const ordinals: List<(Text, Text)> = [("1st", "First"), ("2nd", "Second")]

test "a word for a number that's left over halves the score, as the number would" {
  (a, b, score) = each(
    ("1st National Bank", "Second National Bank", "0.333"),
    ("First National Bank", "Second National Bank", "0.333"),
    ("First Bank Branch 1", "1st Bank Branch 2", "0.375"),
    ("First National Bank", "National Bank", "0.800"),
  )

  expect rounded_score(Matcher([], ordinals), a, b) == score
}

test "a leftover counts as a number if its name has it in a phrase for one" {
  matcher = Matcher([], spelled)
  comparison = matcher.compare("Club One Hundred", "Club Two Hundred")
  leftovers = comparison.left_leftovers + comparison.right_leftovers
  expect leftovers.map(word => word.text) == ["One", "Two"]
  expect rounded_score(matcher, "Club One Hundred", "Club Two Hundred") == "0.333"
  expect rounded_score(matcher, "Club Hundred One", "Club Hundred Two") == "0.667"
}

test "a filler never counts as a word for a number, but digits always count" {
  matcher = Matcher([], [("2", "to"), ("4", "for")], fillers: ["to", "for", "2", "4"])
  expect rounded_score(matcher, "Toys for Kids", "Toys to Kids") == "0.932"
  expect rounded_score(matcher, "Toys 4 Kids", "Toys 2 Kids") == "0.466"
}

test "an entry with more than a number on each side makes no word for it" {
  matcher = Matcher([], [("3M", "Minnesota Mining")])
  expect rounded_score(matcher, "3M", "Minnesota Mining") == "0.950"
  expect rounded_score(matcher, "Minnesota Mining Tape", "Tape 5") == "0.400"
}

test "words for different numbers aren't typos of each other" {
  expect rounded_score(Matcher([], spelled), "Calle Sesenta", "Calle Setenta") == "0.250"
}

test "words for different numbers aren't initials or acronyms of each other, or joined, even in part" {
  (a, b) = each(
    ("V", "Vingt"),
    ("Cd", "Cent Dix"),
    ("Quatrevingt", "Quatre Vingt"),
    ("Quatrevingts", "Quatre Vingt"),
    ("Sesenta Mil", "Mil Setenta"),
  )

  pairings = Matcher([], [("1", a), ("2", b)]).compare(a, b).pairings
  expect pairings.all(pairing => pairing.variation is :same)
}

test "the table itself can't pair a word for a number with a different one" {
  (short, long) = each(("First", "Second"), ("3M", "First"))
  matcher = Matcher([], [("1st", "First"), ("Second", "2nd"), (short, long)])
  expect rounded_score(matcher, short, long) == "0.000"
}

test "a word for a number is still paired with words that have no other number" {
  (a, b, variation) = each(
    ("Sesenta", "Sesanta", "typo"),
    ("One Hundred", "OneHundred", "joined"),
    ("One Hundred", "100", "abbreviation"),
    ("21C", "Twenty First Century", "abbreviation"),
  )

  matcher = Matcher([], spelled + ordinals + [("1", "One"), ("21C", "Twenty First Century")])
  expect matcher.compare(a, b).pairings.map(pairing => pairing.variation.name) == [variation]
}

// The rest are drawn tables, and a model that works on their text.
type Entry = (Text, Text)

const numbers: List<Text> = ["6", "60", "70"]

// These are each other's typos, initials, acronyms and parts, and some are inside others.
const phrases: List<Text> = [
  "sesenta", "setenta", "sesanta", "mil", "sesenta mil", "setenta mil", "sesentamil", "setentamil",
  "s", "sm", "s m", "mil 6", "s 60",
]

fn random_phrase(edit rng: random.Rng, chance_of_number: F64) -> Text {
  choices = if rng.chance(chance_of_number) { numbers } else { phrases }
  pick(edit rng, choices)
}

fn random_table(edit rng: random.Rng) -> List<Entry> {
  List.filled_by(
    rng.between(1, 6),
    _ => (random_phrase(edit rng, 0.5), random_phrase(edit rng, 0.2)),
  )
}

// Each entry is kept if the table is still allowed with it.
fn allowed_table(edit rng: random.Rng) -> List<Entry> {
  var table = List<Entry>()
  for entry in random_table(edit rng) + random_table(edit rng) {
    if not is_faulty(table + [entry]) { table.push(entry) }
  }

  table
}

fn digits_in(phrase: Str) -> List<Text> { numbers.filter(number => phrase.words().has(number)) }

fn have_different_digits(a: Str, b: Str) -> Bool {
  digits_in(a) != [] and digits_in(b) != [] and digits_in(a) != digits_in(b)
}

// An entry's two sides are paired, and so are two short forms of one long form.
fn would_pair(table: [Entry], a: Text, b: Text) -> Bool {
  is_listed = table.has((a, b))
    or table.has((b, a))
    or table.any(((short, long)) => short == a and table.has((b, long)))

  is_listed and a != b and not have_different_digits(a, b)
}

// The numbers that a phrase is, or is a word for.
fn values_of(table: [Entry], phrase: Text) -> List<Text> {
  numbers.filter(number => number == phrase or would_pair(table, phrase, number))
}

fn is_faulty(table: [Entry]) -> Bool {
  table.any(((short, long)) => {
    have_different_digits(short, long) or [short, long].any(side => values_of(table, side).size > 1)
  })
}

// Some of the other entries are allowed without this one, and not with it.
fn is_at_fault(table: [Entry], entry: Entry) -> Bool {
  for subset in 0..1 << table.size {
    var others = List<Entry>()
    for at, other in table {
      if ((subset >> at) & 1) == 1 { others.push(other) }
    }

    if not is_faulty(others) and is_faulty(others + [entry]) { return true }
  }

  false
}

test "a table is refused just when it mixes numbers up, with an entry at fault" (seed: u32) {
  var rng = random.new(seed)
  for _ in 0..10 {
    table = random_table(edit rng)
    _ = Matcher([], table) catch :different_numbers(entry) {
      expect table.has((entry.short, entry.long)) and is_at_fault(table, (entry.short, entry.long))
      continue
    }

    expect not is_faulty(table)
  }
}

test "a number and all its words are each other's abbreviations" (seed: u32) {
  var rng = random.new(seed)
  table = allowed_table(edit rng)
  matcher = Matcher([], table)
  for number in numbers {
    forms = (numbers + phrases).filter(phrase => values_of(table, phrase) == [number])
    for a in forms {
      for b in forms {
        // A word that both have may be better paired with itself.
        if a.words().any(word => b.words().has(word)) { continue }
        comparison = matcher.compare(a, b)
        expect comparison.left_leftovers == [] and comparison.right_leftovers == []
        expect comparison.pairings.all(pairing => pairing.similarity == 0.95)
        if comparison.pairings is [pairing] { expect pairing.variation == :abbreviation }
      }
    }
  }
}

fn random_name(edit rng: random.Rng) -> Text {
  List.filled_by(rng.between(1, 3), _ => random_phrase(edit rng, 0.2)).join(" ")
}

test "only what the table pairs, or gives for one number, is an abbreviation" (seed: u32) {
  var rng = random.new(seed)
  table = allowed_table(edit rng)
  matcher = Matcher([], table)
  for _ in 0..20 {
    for pairing in matcher.compare(random_name(edit rng), random_name(edit rng)).pairings {
      if pairing.variation is not :abbreviation { continue }
      (a, b) = (pairing.left.text, pairing.right.text)
      expect would_pair(table, a, b)
        or values_of(table, a).any(number => values_of(table, b).has(number))
    }
  }
}

const nested_words: List<Text> = ["setenta", "sesenta", "mil"]

// With so few words, the phrases of a table often lie inside each other, or overlap.
fn few_words(edit rng: random.Rng, most: Size, chance_of_number: F64 = 0.0) -> Text {
  List
    .filled_by(rng.between(1, most), _ => {
      choices: [Text] = if rng.chance(chance_of_number) { numbers } else { nested_words }
      pick(edit rng, choices)
    })
    .join(" ")
}

fn nested_table(edit rng: random.Rng) -> List<Entry> {
  var table = List<Entry>()
  for at in 0..10 {
    number = pick(edit rng, numbers)
    entry =
      (if at < 6 { number } else { "{number} {few_words(edit rng, 1)}" }, few_words(edit rng, 3))
    if not is_faulty(table + [entry]) { table.push(entry) }
  }

  table
}

// A table, and names to try with it.
fn random_sample(edit rng: random.Rng, count: Size) -> (List<Entry>, List<Text>) {
  if rng.chance(0.5) {
    (allowed_table(edit rng), List.filled_by(count, _ => random_name(edit rng)))
  } else {
    (nested_table(edit rng), List.filled_by(count, _ => few_words(edit rng, 4, 0.15)))
  }
}

// The words `from..to` of a name are a number, or a word or phrase for one.
type Use { from: Int, to: Int, text: Text, value: Text }

// The uses that count, and those that lie inside a longer one of a different number.
fn uses_in(table: [Entry], name: Str) -> (List<Use>, List<Use>) {
  words = name.words().list()
  var all = List<Use>()
  for from in 0..words.size {
    for to in from + 1..=min(from + 3, words.size) {
      text = words[from..to].join(" ")
      for value in values_of(table, text) { all.push(Use { from, to, text, value }) }
    }
  }

  inner = all.filter(a => all.any(b => b.from <= a.from and a.to <= b.to and a.value != b.value))
  (all.filter(use => not inner.has(use)), inner)
}

fn has_number_left_over(
  table: [Entry],
  filler: Str,
  name: Str,
  leftovers: [Phrase],
  other: Str,
) -> Bool {
  ((own, _), (others, inner)) = (uses_in(table, name), uses_in(table, other))
  own.any(use => {
    is_unpaired = leftovers.any(word => word.text != filler and use.from <= word.from < use.to)
    is_only_inside =
      others.all(it => it.value != use.value) and inner.any(it => it.text == use.text)
    is_unpaired or (is_only_inside and use.text.words().any(word => word != filler))
  })
}

fn are_set_apart(table: [Entry], filler: Str, a: Str, b: Str, comparison: Comparison) -> Bool {
  has_number_left_over(table, filler, a, comparison.left_leftovers, b)
    and has_number_left_over(table, filler, b, comparison.right_leftovers, a)
    and a.words().list().sorted() != b.words().list().sorted()
}

test "a score is halved, and names aren't alike, just when each has a number left over" (
  seed: u32,
) {
  var rng = random.new(seed)
  (table, names) = random_sample(edit rng, 20)
  filler = ["s", "mil", "setenta", "of"][rng.below(4)]
  matcher = Matcher([], table, fillers: ["{filler}"])

  // With so much in common, the names score over 0.5 unless it's halved.
  common = " 1 2 3 4 5 7 8 9 10 11"
  for pair in names.chunks(2) {
    (a, b) = (pair[0], pair[1])
    comparison = matcher.compare(a + common, b + common)
    expect (comparison.score <= 0.5) == are_set_apart(table, filler, a, b, comparison)

    both = Matcher([a + common, b + common], table, fillers: ["{filler}"])
    expect both.find_duplicates(0.0).groups.is_empty()
      == are_set_apart(table, filler, a, b, both.compare(a + common, b + common))
  }
}

// One side of the pairing has a number, and the other has just part of a phrase for a different
// one.
fn takes_a_part(own: [Use], side: Phrase, others: [Use], other_side: Phrase) -> Bool {
  is_side = own.any(use => (use.from, use.to) == (side.from, side.to))
  is_other_side = others.any(use => (use.from, use.to) == (other_side.from, other_side.to))
  own.any(
    use => side.from <= use.from and use.to <= side.to and others.any(phrase => {
      shared = min(phrase.to, other_side.to) - max(phrase.from, other_side.from)

      // Two whole phrases for one number are paired, even if another overlaps one of them.
      is_overlap = is_side and is_other_side and shared < other_side.to - other_side.from
      phrase.value != use.value and 0 < shared < phrase.to - phrase.from and not is_overlap
    })
  )
}

test "a number is never paired with part of a phrase for another, but for a word's equal" (
  seed: u32,
) {
  var rng = random.new(seed)
  (table, names) = random_sample(edit rng, 10)
  matcher = Matcher([], table)
  uses = names.map(name => uses_in(table, name).0)
  for i, a in names {
    for j, b in names {
      for pairing in matcher.compare(a, b).pairings {
        expect pairing.variation is :same
          or not takes_a_part(uses[i], pairing.left, uses[j], pairing.right)
      }
    }
  }
}

// The numbers that a side is, or is a part of, are all that the other side touches. Two forms of
// one number are paired whatever else they touch.
fn agrees(own: [Use], side: Phrase, others: [Use], other_side: Phrase) -> Bool {
  whole = own.first_where(use => (use.from, use.to) == (side.from, side.to))
  other_whole = others.first_where(use => (use.from, use.to) == (other_side.from, other_side.to))
  if whole is some(a) and other_whole is some(b) { return a.value == b.value }
  touched = others.filter(use => use.from < other_side.to and other_side.from < use.to)
  own
    .filter(use => use.from <= side.from and side.to <= use.to)
    .all(use => touched.all(other => other.value == use.value))
}

test "a word for a number is never paired with another number, or a word for one" (seed: u32) {
  var rng = random.new(seed)
  table = allowed_table(edit rng)
  matcher = Matcher([], table)
  for _ in 0..40 {
    (a, b) = (random_name(edit rng), random_name(edit rng))
    (lefts, rights) = (uses_in(table, a).0, uses_in(table, b).0)
    for pairing in matcher.compare(a, b).pairings {
      if pairing.variation is :same { continue }
      expect agrees(lefts, pairing.left, rights, pairing.right)
      expect agrees(rights, pairing.right, lefts, pairing.left)
    }
  }
}

test "a word for a number changes nothing against a name that has no number" (seed: u32) {
  var rng = random.new(seed)
  words = phrases.filter(phrase => digits_in(phrase) == [])
  word = pick(edit rng, words)
  (plain, matcher) = (Matcher([]), Matcher([], [("7", word)]))
  for _ in 0..20 {
    (a, b) = ("{word} {random_name(edit rng)}", random_name(edit rng))
    if digits_in(b) == [] and not " {b} ".contains(" {word} ") {
      expect matcher.compare(a, b) == plain.compare(a, b)
    }
  }
}

test "a search with words for numbers gives what comparing with every name does" (seed: u32) {
  var rng = random.new(seed)
  (table, drawn) = random_sample(edit rng, 13)
  (query, names) = (drawn[0], drawn[1..])
  matcher = Matcher(names, table)
  for limit in [1, 3, 100] {
    expect matcher.search(query, limit) == plain_search(matcher, names, query).first_items(limit)
  }
}
