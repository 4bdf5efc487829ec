fn edits(a: Str, b: Str) -> Int? { count(a.char_list(), b.char_list()) }

expect edits("paper", "papr") == 1
expect edits("paper", "papre") == 1
expect edits("bank", "bnk") == 1
expect edits("northfield", "nrothfeild") == 2
expect edits("москва", "моска") == 1
expect edits("paper", "paper") is none
expect edits("bmw", "bmi") is none
expect edits("eastern", "western") is none

// The textbook table for the optimal string alignment distance.
fn plain_distance(a: [Char], b: [Char]) -> Int {
  var d = List.filled_by(a.size + 1, i => List.filled_by(b.size + 1, j => i + j))
  for i in 1..=a.size {
    for j in 1..=b.size {
      changed = d[i - 1][j - 1] + Int(a[i - 1] != b[j - 1])
      d[i][j] = min(changed, min(d[i - 1][j], d[i][j - 1]) + 1)
      if i > 1 and j > 1 and a[i - 1] == b[j - 2] and a[i - 2] == b[j - 1] {
        d[i][j] = min(d[i][j], d[i - 2][j - 2] + 1)
      }
    }
  }

  d[a.size][b.size]
}

fn words_of_abc(longest: Size) -> List<Text> {
  if longest == 0 { return [""] }
  var all: List<Text> = [""]
  for rest in words_of_abc(longest - 1) {
    for first in ["a", "b", "c"] { all.push("{first}{rest}") }
  }

  all
}

test "every short difference, in a word of any size, is counted as the textbook counts it" {
  padding = each("", "ab", "abcab")
  middles = words_of_abc(4)
  for x in middles {
    for y in middles {
      (a, b) = ("{x}{padding}".char_list(), "{y}{padding}".char_list())
      (distance, longer) = (plain_distance(a, b), max(a.size, b.size))
      is_typo = (distance == 1 and longer >= 4) or (distance == 2 and longer >= 8)
      expect count(a, b) == if is_typo { some(distance) } else { none }
    }
  }
}
