// Decides whether one word could be a typo of another.

import ./numbers

// Returns the number of edits between two different words, if that's few enough for their length.
// An edit adds, drops or changes a letter, or swaps two neighbors. The edits have to leave any
// Chinese numerals as they were, since those are written inside words.
pub fn count(a: [Char], b: [Char]) -> Int? {
  // At least three quarters of the letters are right.
  claim if result is some(edits) { edits >= 1 and 4 * edits <= max(a.size, b.size) }

  allowed = allowed_edits(max(a.size, b.size))
  if (a.size - b.size).abs() > allowed or not is_within(a, b, allowed) or a == b { return none }
  if a.filter(numbers.is_chinese_numeral) != b.filter(numbers.is_chinese_numeral) { return none }
  if is_within(a, b, 1) { 1 } else { 2 }
}

// Most short words are one edit from some other word.
pub table allowed_edits(longer_size: Size) -> Int {
  0..=3 => 0
  4..=7 => 1
  else  => 2
}

// With so few edits, trying each of them at the first difference is faster than filling a table.
// allow(deep-input): each call has one edit fewer, and there are at most two.
fn is_within(a: [Char], b: [Char], edits: Size) -> Bool {
  decreases edits
  claim if result and edits == 0 { a == b }

  var at = 0
  while at < a.size and at < b.size and a[at] == b[at] { at += 1 }
  (x, y) = (a[at..], b[at..])
  if x.is_empty() or y.is_empty() { return x.size + y.size <= edits }
  if edits == 0 { return false }

  is_swap = x.size > 1 and y.size > 1 and x[0] == y[1] and x[1] == y[0]
  is_within(x[1..], y[1..], edits - 1)
    or is_within(x[1..], y, edits - 1)
    or is_within(x, y[1..], edits - 1)
    or (is_swap and is_within(x[2..], y[2..], edits - 1))
}
