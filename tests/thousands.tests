// Thousands that are set off by spaces or apostrophes.
import namematch { Matcher }
import random
import /src/words
import ./drawing { pick }
import ./outlines { rounded_score, score }

test "a thousand doesn't pass for a million" {
  expect rounded_score(Matcher([]), "Gift Card 1 000", "Gift Card 1 000 000") == "0.333"
}

test "thousands are one number, as far as the text can tell" {
  (a, b) = each(
    ("Gift Card 1 000", "Gift Card 1000"),
    ("Prize 1 500 000", "Prize 1,500,000"),
    ("Pump 12'500 L", "Pump 12500 L"),
    ("Tank 10 000 250 bar", "Tank 10000 250 bar"),
    ("Boeing 747 400", "Boeing 747-400"),
    ("Lot 2 500", "Lot 500 2"),
    ("Lot 1234 567 000", "Lot 567000 1234"),
    ("Lot 5 100'000", "Lot 100000 5"),
    ("Lot 1.5 000", "Lot 0 1.5"),
    ("Lot .5 000", "Lot 0 0.5"),
  )

  expect score(Matcher([]), a, b) == 1.0
}

test "thousands are set off only in a number's first digits, and in one way" {
  (a, b) = each(
    ("Map 1:50 000", "Map 1:50 0"),
    ("Lot 1,000 000", "Lot 1000 0"),
    ("Lot 1'000 000", "Lot 1000 0"),
    ("Lot 1'000'25", "Lot 1000 25"),
  )

  expect score(Matcher([]), a, b) == 1.0
}

// Writes groups of digits with commas where the rule makes them one number, and dashes elsewhere.
// Each number takes as many groups as it can.
fn with_commas(groups: [Text], is_by_spaces: Bool) -> Text {
  var numbers = List<Text>(), at = 0
  while at < groups.size {
    var end = at + 1
    for last in at + 1..groups.size {
      is_thousands = groups[at].size <= 3
        and not groups[at].starts_with("0")
        and groups[at + 1..last + 1].all(group => group.size == 3)
      if is_thousands and (not is_by_spaces or groups[last] == "000") { end = last + 1 }
    }

    numbers.push(groups[at..end].join(","))
    at = end
  }

  numbers.join("-")
}

fn keys(name: Str) -> List<List<Char>> { words.split(name).map(word => word.key) }

fn in_arabic_digits(text: Str) -> Text {
  digits = "٠١٢٣٤٥٦٧٨٩".char_list()
  Text.from_chars(text.char_list()
    .map(char => if char.to_digit(10) is some(at) { digits[at] } else { char }))
}

test "any groups of digits are read as the rule's commas would be" (seed: u32) {
  var rng = random.new(seed)
  for _ in 0..40 {
    groups: List<Text> = List.filled_by(rng.between(1, 6), _ => {
      pick(edit rng, [
        "000", "000", "000", "500", "747", "012", "1", "25", "0", "00", "0000", "1000",
      ])
    })

    mark = pick(edit rng, [" ", " ", "\u{a0}", "'", "’", "‘"])
    before = pick(edit rng, ["", "Lot ", "A", "-", "$", "No."])
    after = pick(edit rng, ["", " bar", "L", "th", ".50", ",5", "/2", "²", " ", "'"])
    written = before + groups.join(mark) + after
    name = if rng.chance(0.2) { in_arabic_digits(written) } else { written }
    expect keys(name) == keys(before + with_commas(groups, mark is " " | "\u{a0}") + after)
  }
}

test "just one space of any kind, or one apostrophe, sets off thousands" {
  for code in 0..0x3001 {
    char = Char.of(u32(code)) else continue
    is_mark = char.is_space() or char is '\'' | '‘' | '’'
    if is_mark {
      expect keys("1{char}000") == keys("1000") and keys("1{char}{char}000") == keys("1-0")
    } else if keys("1{char}000") == keys("1000") {
      // It's a form of the comma, or it's invisible.
      expect keys("1{char}5") == keys("1,5") or keys("1{char}5") == keys("15")
    }
  }
}
