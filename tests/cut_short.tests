// A word is paired with a longer one that begins with it.
import namematch { Matcher }
import random
import ./drawing { word_of_a_and_b }
import ./outlines { scored_outline }

test "either name may have the cut word, in any position and however it's typed" {
  matcher = Matcher([])
  expect scored_outline(matcher, "Southgate Manuf.", "Southgate Manufacturing")
    == "0.875: Southgate=Southgate same; Manuf=Manufacturing cut_short"
  expect scored_outline(matcher, "Southgate Manufacturing", "MANUFACTU SOUTHGATE")
    == "0.875: Southgate=SOUTHGATE same; Manufacturing=MANUFACTU cut_short"
  expect scored_outline(matcher, "Soc Gén", "Societe Generale")
    == "0.750: Soc=Societe cut_short; Gén=Generale cut_short"
}

test "a cut word has at least three characters" {
  matcher = Matcher([])
  expect scored_outline(matcher, "Gen Mills", "General Mills")
    == "0.875: Gen=General cut_short; Mills=Mills same"
  expect scored_outline(matcher, "Ge Mills", "General Mills")
    == "0.500: Mills=Mills same; <Ge; >General"
  expect scored_outline(matcher, "G Mills", "General Mills")
    == "0.800: G=General initial; Mills=Mills same"
}

test "a cut word's characters are counted without their accents, and not in bytes" {
  (short, long, score) = each(
    ("Ge\u{301}", "Générale", 0.0),
    ("Мо", "Москва", 0.0),
    ("北京", "北京市第一中学", 0.0),
    ("北京市", "北京市第一中学", 0.75),
    ("Æg", "Aegean", 0.75),
  )

  expect Matcher([]).compare(short, long).score == score
}

test "a typo or an entry in the table comes before a cut" {
  matcher = Matcher([])
  expect scored_outline(matcher, "Pump", "Pumps") == "0.800: Pump=Pumps typo"
  expect scored_outline(matcher, "Ban", "Bank") == "0.750: Ban=Bank typo"
  expect scored_outline(matcher, "Corp", "Corporation") == "0.750: Corp=Corporation cut_short"
  expect scored_outline(Matcher([], [("Corp", "Corporation")]), "Corp", "Corporation")
    == "0.950: Corp=Corporation abbreviation"
}

test "the table comes before a cut in each way of choosing pairings" {
  (left_count, right_count) = each((3, 2), (600, 12), (70, 66))
  matcher = Matcher([], [("Corp", "Corporation")])
  pairings =
    matcher.compare("Corp ".repeat(left_count), "Corporation ".repeat(right_count)).pairings
  expect pairings.size == right_count
    and pairings.all(pairing => pairing.variation is :abbreviation)
}

test "a short form doesn't win a tie by also being its long form cut short" {
  matcher = Matcher([], [("Doz", "12"), ("Doz", "Dozen")])
  expect matcher.compare("doz dozen 5", "dozen 12 dozen").score == 0.325
  expect matcher.compare("doz dozen 5", "DOZEN 12 DOZEN").score == 0.65
}

test "a filler may be the longer word, but never the cut one" {
  matcher = Matcher([], fillers: ["the", "Company"])
  expect scored_outline(matcher, "The Works", "Theater Works")
    == "0.636: Works=Works same; <The; >Theater"
  expect scored_outline(matcher, "Acme Comp", "Acme Company")
    == "0.886: Acme=Acme same; Comp=Company cut_short"
}

test "a filler that's too short to have typos can still be cut" {
  expect Matcher([], fillers: ["GmbH"]).compare("Gmb", "GmbH").pairings is [pairing]
    and pairing.variation is :cut_short
}

test "a cut word is exactly how one longer word begins" {
  (a, b) = each(
    ("Mnauf", "Manufacturing"),
    ("Mfg", "Manufacturing"),
    ("Field", "Northfield"),
    ("Ma Nuf", "Manufacturing"),
    ("Elsalv", "El Salvador"),
  )

  expect Matcher([]).compare(a, b).score == 0.0
  expect Matcher([], [("Mfg", "Manufacturing")]).compare("Manuf", "Mfg").score == 0.0
}

test "a cut competes for words as any pairing does" {
  matcher = Matcher([])
  expect scored_outline(matcher, "Elec Electric", "Electric")
    == "0.667: Electric=Electric same; <Elec"
  expect scored_outline(matcher, "Northfield", "North Field")
    == "0.927: Northfield=North Field joined"
}

test "a whole word can pass for a cut one" {
  expect scored_outline(Matcher([]), "Clare", "Clarendon") == "0.750: Clare=Clarendon cut_short"
}

test "a cut never falls inside a Chinese number, but may at either end of one" {
  (short, long, score) = each(
    ("北京 第二十 中学", "北京 第二十一 中学", "0.667"),
    ("第二十", "第二十一", "0.000"),
    ("北京地铁十", "北京地铁十三", "0.000"),
    ("北京地铁十", "北京地铁十三号线", "0.000"),
    ("北京地铁十", "北京地铁十号线", "0.750"),
    ("北京地铁", "北京地铁十三", "0.750"),
    ("中国石油", "中国石油天然气集团", "0.750"),
  )

  (a, b) = each((short, long), (long, short))
  comparison = Matcher([]).compare(a, b)
  expect comparison.score.to_fixed(3) == score
  expect comparison.pairings.any(pairing => pairing.variation is :cut_short) == (score == "0.750")
}

test "a number is never another one cut short" {
  (short, long) = each(
    ("123", "12345"),
    ("1.2", "1.25"),
    ("VII", "VIII"),
    ("Six", "Sixteen"),
    ("Drei", "Dreizehn"),
  )

  (a, b) = each((short, long), (long, short))
  expect Matcher([], [("3", "Drei"), ("13", "Dreizehn")]).compare(a, b).pairings == []
}

test "a numeral is cut like any word, if the other word isn't one" {
  (short, long) = each(("Div", "Division"), ("Ten", "Tennessee"), ("Thous", "Thousand"))
  expect scored_outline(Matcher([]), short, long) == "0.750: {short}={long} cut_short"
}

// The variation for a word and a longer one that begins with it, in README.md's words.
fn plain_variation(short: Str, long: Str, fillers: [Text]) -> Text? {
  (is_short_filler, is_long_filler) = (fillers.has(short), fillers.has(long))
  has_no_typos = (is_short_filler and short.size < 5) or (is_long_filler and long.size < 5)
  edits = if long.size >= 8 { 2 } else if long.size >= 4 { 1 } else { 0 }
  if long.size - short.size <= edits and not has_no_typos { return "typo" }
  if is_short_filler { return none }
  if short.size == 1 and not is_long_filler { return "initial" }
  if short.size >= 3 { "cut_short" } else { none }
}

test "two words are paired as a cut just where they should be" (seed: u32) {
  var rng = random.new(seed)
  words = List.filled_by(12, _ => word_of_a_and_b(edit rng, 10, 0.85))
  fillers = rng.sample(words, 3)
  matcher = Matcher([], fillers: fillers)
  for a in words {
    for b in words {
      (short, long) = if a.size < b.size { (a, b) } else { (b, a) }
      variation = matcher.compare(a, b).pairings.first().map(it => "{it.variation.name}")
      if short != long and long.starts_with(short) {
        expect variation == plain_variation(short, long, fillers)
      } else {
        expect variation != "cut_short"
      }
    }
  }
}

fn found(matcher: Matcher, query: Str) -> List<Text> {
  matcher.search(query).map(it => "{it.index} at {it.comparison.score.to_fixed(3)}")
}

test "a search finds names by a cut word" {
  matcher = Matcher(["Eastlake Glass", "Eastlake University", "Southgate University"])
  expect found(matcher, "Univ. Eastlake") == ["1 at 0.829", "0 at 0.385", "2 at 0.332"]
  expect found(matcher, "Univ") == ["1 at 0.465", "2 at 0.426"]
}

test "names that are cut in different places are duplicates" {
  names: List<Text> = [
    "Miller Construction Services",
    "Baker Glass",
    "MILLER CONSTRUCTION SERV",
    "Miller Constr. Services",
  ]

  duplicates = Matcher(names).find_duplicates(0.8)
  [group] = duplicates.groups else panic("one group")
  expect group.members.map(member => member.index) == [0, 2, 3] and group.main.index == 0
  expect group.lowest_score.to_fixed(3) == "0.804" and duplicates.doubts == []
}
