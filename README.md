# namematch
Compares names of organizations, products or places word by word. It allows for reordering, initials,
joined words and typos, and learns from your own names which words are distinctive.

Add it to a project with `stet add PATH/TO/THIS/FOLDER vendor/namematch`, and then:

```stet
import vendor/namematch { Matcher }

fn main() {
  names: List<Text> = ["Northfield Paper Co", "Northfield Steel Company", "Southgate Paper Company"]
  matcher = Matcher(names, abbreviations: [("Co", "Company")], fillers: ["the", "of"])

  comparison = matcher.compare("Northfield Paper Co", "Paper Company, North Field")
  Console.print(comparison.score.to_fixed(2))
  for pairing in comparison.pairings {
    Console.print("{pairing.left.text} = {pairing.right.text} ({pairing.variation.name})")
  }

  for candidate in matcher.search("Sothgate Paper", limit: 5, min_score: 0.6) {
    Console.print("{candidate.name}: {candidate.comparison.score.to_fixed(2)}")
  }
}
```
```text
0.94
Northfield = North Field (joined)
Paper = Paper (same)
Co = Company (abbreviation)
Southgate Paper Company: 0.76
```
demo/main.stet is a longer example. Build it with `stet build demo/main.stet -o tmp/demo`, and try
`tmp/demo "Nortfield Steel"`.

## Calls
| Call | What it does |
|-|-|
| `Matcher(names, abbreviations, fillers)` | Learns from the names. Both tables are optional, and none is built in. An abbreviation is `(short, long)`, and any entry may have several words. It fails with an `AbbreviationError` if a side has no words, or the sides have different numbers. |
| `compare(left, right)` | Returns a `Comparison`, with a `score` from 0 to 1, `pairings`, `left_leftovers` and `right_leftovers`. Each phrase in those has its text, byte offsets and word positions. The names needn't be in the collection. |
| `search(query, limit, min_score)` | Returns the best `Candidate`s first, each with its `index`, `name` and `comparison`. By default that's up to 10 that score above 0. Ties keep the collection's order. |

## How words are paired
Case, accents and punctuation are ignored, and so is the order of the words.

| Variation | Example | Similarity |
|-|-|-|
| `same` | Café and CAFE, I.B.M. and IBM, 012 and 12 | 1 |
| `abbreviation` | Co and Company, if your table says so | 0.95 |
| `joined` | Northfield and North Field | 0.95 |
| `acronym` | IBM and International Business Machines | 0.9, or 0.7 for two letters |
| `typo` | Papre and Paper: one edit if the longer word has 4 letters, or two if it has 8 | 0.75 to 0.9 |
| `joined_typo` | Northfeild and North Field: two words, one of them intact | 0.73 to 0.85 |
| `initial` | J and John | 0.6 |

Other variations don't combine, so "Co" isn't paired with "Compnay". Text that's written without
spaces, such as Chinese, is one long word.

## The score
A word weighs more the fewer of your names it's in, and a filler weighs almost nothing. A one-word
abbreviation weighs the least of its own weight and what each of its long forms weighs as a name. So
if "Limited" is a filler, its abbreviation "Ltd" weighs as little.

The score is `agreement / (agreement + disagreement)`:
- Each pairing adds to the agreement its similarity, times twice the weight of its lighter side.
- The disagreement is the weight of the leftovers, plus each pairing's weight times what its
  similarity lacks of 1.
- If both names have a number left over, as Model 12 and Model 13 do, the score is halved.

Where words compete, the pairings with the most agreement in all are chosen. If both names have over
12 words, that may be too costly to work out, and then the closest pairings are taken first.

Scores depend on the collection, so choose a `min_score` by trying it on your own names.

## Speed
On bench/main.stet's made-up names, a comparison takes about 5 µs.

| Names | Learning | A search | Memory |
|-|-|-|-|
| 100,000 | 0.3 s | 4 ms | 80 MB |
| 1,000,000 | 3 s | 45 ms | 770 MB |

A name's length isn't limited, and comparing two takes time and memory that grow at least with the
product of their word counts. Two names that repeat one word 1,000 times take 0.3 s and over 500 MB,
so limit the length of names that come from strangers.

## What's proved, and what's tested
These are proved of every call to `compare` that returns:
- Each word of each name is in exactly one pairing or leftover.
- Swapping the two names gives the same score.
- A number on one side of a pairing is on its other side too. The one exception is an abbreviation
  whose other side has no number, such as "1st" for "First".
- The score is from 0 to 1, and is at most 0.5 if both names have a number that wasn't paired.

It's also proved that a one-word abbreviation, read as a name, weighs no more than any long form that
your table lists for it.

Those proofs start from the words that a name was split into. The splitting, which also decides what
is a number and which numbers are equal, is only tested. So are these:
- The exact weights and the score's formula, and that each variation in the table is found.
- Names with the same words in any order score 1.
- The order of the entries in your tables never changes a score.
- Typos are counted as the textbook algorithm counts them.
- The pairings are the best possible, compared with trying every combination.
- `search` gives exactly what calling `compare` on every name would.

Indexes and arithmetic that the compiler can't prove safe are checked at run time.
