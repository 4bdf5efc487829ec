// Compares `find_duplicates` with a plain version that compares every pair of names.
import namematch { Comparison, Doubt, Duplicates, Group, Matcher, Member, Phrase }
import random
import ./drawing { pick }
import ./samples { matcher_with_tables, random_name }

// `number_words` are the words for numbers in the matcher's table.
type Sample { names: List<Text>, matcher: Matcher, number_words: List<Text> }

fn is_same_spelling(comparison: Comparison) -> Bool {
  comparison.score == 1.0
    and comparison.pairings.all(pairing => pairing.left.from == pairing.right.from)
}

fn Sample.has_number(self, leftovers: [Phrase]) -> Bool {
  leftovers.any(word => word.text[0].is_digit() or @number_words.has(word.text.lower_ascii()))
}

// Whether each two names are alike.
fn Sample.plain_alike(
  self,
  compared: [List<Comparison>],
  min_score: F64,
  keep_apart: [(Text, Text)],
) -> List<List<Bool>> {
  var alike = compared.map(row => row.map(comparison => {
    has_two_numbers =
      @has_number(comparison.left_leftovers) and @has_number(comparison.right_leftovers)
    comparison.score > 0.0 and comparison.score >= min_score and not has_two_numbers
  }))

  for (left, right) in keep_apart {
    is_left = @names.map(name => is_same_spelling(@matcher.compare(name, left)))
    is_right = @names.map(name => is_same_spelling(@matcher.compare(name, right)))
    for a in 0..@names.size {
      for b in 0..@names.size {
        if (is_left[a] and is_right[b]) or (is_right[a] and is_left[b]) { alike[a][b] = false }
      }
    }
  }

  alike
}

fn Sample.plain_group(self, indexes: [Size], compared: [List<Comparison>]) -> Group {
  counts = indexes.map(a => indexes.count(b => is_same_spelling(compared[a][b])))
  lowest = indexes.map(
    a => indexes.filter(b => b != a).map(b => compared[a][b].score).min() else panic("it's alone")
  )

  var main = 0
  for at in 1..indexes.size {
    if counts[at] > counts[main] or (counts[at] == counts[main] and lowest[at] > lowest[main]) {
      main = at
    }
  }

  members = indexes.map(index => Member {
    index,
    name: @names[index],
    comparison: compared[indexes[main]][index],
  })

  Group { main: members[main], members, lowest_score: lowest.min() else panic("it's empty") }
}

fn Sample.plain_duplicates(self, compared: [List<Comparison>], alike: [List<Bool>]) -> Duplicates {
  all: List<Size> = List.filled_by(@names.size, index => index)
  pairs = all
    .flat_map(a => all.filter(b => a < b and alike[a][b]).map(b => (a, b)))
    .sorted_by(((a, b)) => (-compared[a][b].score, a, b))

  // The names in each name's group.
  var groups: List<List<Size>> = all.map(index => [index])
  for (a, b) in pairs {
    if groups[a] != groups[b] and groups[a].all(x => groups[b].all(y => alike[x][y])) {
      joined = (groups[a] + groups[b]).sorted()
      for index in joined { groups[index] = joined }
    }
  }

  var doubts = List<Doubt>()
  for (a, b) in pairs {
    both = groups[a] + groups[b]
    if groups[a] == groups[b] { continue }
    if doubts.any(doubt => both.has(doubt.left_index) and both.has(doubt.right_index)) { continue }
    doubts.push(Doubt {
      left_index: a,
      left_name: @names[a],
      right_index: b,
      right_name: @names[b],
      comparison: compared[a][b],
    })
  }

  firsts = all.filter(index => groups[index].size > 1 and groups[index][0] == index)
  Duplicates { groups: firsts.map(index => @plain_group(groups[index], compared)), doubts }
}

// The same spelling, typed in one of several ways.
fn retyped(edit rng: random.Rng, name: Str) -> Text {
  cased = if rng.chance(0.5) { name.upper_ascii() } else { name.lower_ascii() }
  ["", "", "(", "¿ "][rng.below(4)] + cased + ["", "."][rng.below(2)]
}

fn draw_from(edit rng: random.Rng, pool: [Text], count: Size) -> List<Text> {
  List.filled_by(count, _ => retyped(edit rng, pick(edit rng, pool)))
}

fn Sample.check(self, edit rng: random.Rng, rounds: Size = 6) {
  compared = @names.map(a => @names.map(b => @matcher.compare(a, b)))
  for round in 0..rounds {
    // A pair's own score is the minimum that's likeliest to lose it.
    scores = compared[rng.below(@names.size)].map(it => it.score).filter(score => score > 0.0)
    min_score = if round == 0 { 0.0 } else { rng.choice(scores) else 1.0 }

    var keep_apart = List<(Text, Text)>()
    for _ in 0..rng.below(4) {
      (a, b) = (rng.below(@names.size), rng.below(@names.size))
      if compared[a][b].score > 0.0 and not is_same_spelling(compared[a][b]) {
        keep_apart.push((@names[a].lower_ascii(), @names[b].upper_ascii()))
      }
    }

    expect @matcher.find_duplicates(min_score, keep_apart)
      == @plain_duplicates(compared, @plain_alike(compared, min_score, keep_apart))
  }
}

// The name with its words in another order, and perhaps with one more or one fewer.
fn varied(edit rng: random.Rng, name: Str) -> Text {
  var words = "{name} {random_name(edit rng, 1)}".words().map(word => "{word}")
  rng.shuffle(edit words)
  words[min(rng.below(2), words.size)..].join(" ")
}

test "the duplicates are what comparing every pair gives" (seed: u32) {
  var rng = random.new(seed)
  var pool = List.filled_by(rng.between(1, 8), _ => random_name(edit rng, 4))
  for _ in 0..rng.below(10) { pool.push(varied(edit rng, pick(edit rng, pool))) }
  names = draw_from(edit rng, pool, rng.between(1, 20))
  Sample { matcher: matcher_with_tables(names), names, number_words: ["first", "dozen"] }.check(
    edit rng
  )
}

// "Doz" is worth as much with "12" as with "Dozen" if those are in as many names. Which it gets
// depends on how the two names are typed, and decides whether each has a number left over.
test "the duplicates are what every pair gives, where a tie decides whether names are alike" (
  seed: u32,
) {
  var rng = random.new(seed)
  var pool: List<Text> = ["doz dozen 5", "dozen 12 dozen"]
  for _ in 0..rng.below(4) { pool.push(varied(edit rng, pick(edit rng, pool))) }
  var names = draw_from(edit rng, pool, rng.between(2, 8))
  lowered = names.map(name => name.lower_ascii())
  more = lowered.count(name => name.contains("dozen")) - lowered.count(name => name.contains("12"))
  names.extend(List.filled(max(more, 0), "12 Zenith"))
  Sample {
    matcher: Matcher(names, [("Doz", "12"), ("Doz", "Dozen")]),
    names,
    number_words: ["doz"],
  }.check(edit rng)
}

// With over 64 words the closest pairings are taken first, and a tie between those changes a score.
test "the duplicates are what every pair gives, where a tie decides how alike names are" (
  seed: u32,
) {
  var rng = random.new(seed)
  rest = List.filled_by(62, at => " {at}").join("")
  pool = ["north field northfieldmill", "northfield mill northfield"].map(name => name + rest)
  var names = List<Text>()
  for _ in 0..rng.between(1, 2) { names.extend(pool.map(name => retyped(edit rng, name))) }
  rng.shuffle(edit names)
  Sample { matcher: Matcher(names), names, number_words: [] }.check(edit rng, rounds: 2)
}
