# namematch
This package matches names of organizations, products or places that were written in different ways,
such as "Northfield Paper Co" and "Paper Company, North Field". It does three jobs:
- It **compares** two names, and gives a score from 0 to 1 with the words that it paired.
- It **searches** your collection of names for those that are closest to a query.
- It **finds the duplicates** in your collection, and points out the doubtful ones for a person to check.

It goes word by word, and allows for reordering, initials, joined words, typos and words that are cut
short. It learns from your own names which words are distinctive, and gives those the most weight.

## Getting started
In your own Stet project, run `stet add PATH/TO/THIS/FOLDER vendor/namematch`. Then put this program in
src/main.stet, and run it with `stet run src/main.stet`. It compares two names, and then searches for one.

```stet
import vendor/namematch { Matcher }

fn main() {
  names: List<Text> = ["Northfield Paper Co", "Northfield Steel Company", "Southgate Paper Company"]
  matcher = Matcher(names, abbreviations: [("Co", "Company")], fillers: ["the", "of"])

  comparison = matcher.compare("Northfield Paper Co", "Paper Company, North Field")
  Console.print(comparison.score.to_fixed(2))
  for pairing in comparison.pairings {
    Console.print("{pairing.left.text} = {pairing.right.text} ({pairing.variation.name})")
  }

  for candidate in matcher.search("Sothgate Paper", limit: 5, min_score: 0.6) {
    Console.print("{candidate.name}: {candidate.comparison.score.to_fixed(2)}")
  }
}
```
```text
0.94
Northfield = North Field (joined)
Paper = Paper (same)
Co = Company (abbreviation)
Southgate Paper Company: 0.76
```
demo/main.stet is a longer example. In this folder, build it with `stet build demo/main.stet -o tmp/demo`, and try
`tmp/demo "Nortfield Steel"`.

## Calls
| Call | What it does |
|-|-|
| `Matcher(names, abbreviations, fillers)` | Learns from the names. Both tables are optional, and none is built in. An abbreviation is `(short, long)`, and any entry may have several words. It fails with an `AbbreviationError` if a side has no words, the sides have different numbers, or the table makes one word or phrase a word for two numbers. |
| `compare(left, right)` | Returns a `Comparison`, with a `score` from 0 to 1, `pairings`, `left_leftovers` and `right_leftovers`. Each phrase in those has its text, byte offsets and word positions. The names needn't be in the collection. |
| `search(query, limit, min_score)` | Returns the best `Candidate`s first, each with its `index`, `name` and `comparison`. By default that's up to 10 that score above 0. Ties keep the collection's order. |
| `find_duplicates(min_score, keep_apart)` | Returns the collection's `groups` of duplicates, and the `doubts` that a person should look at. `min_score` is from 0 to 1, and has no default. `keep_apart` is optional. |

## Duplicates
This program sorts a list into groups of duplicates, and prints the name to keep from each.

```stet
import vendor/namematch { Matcher }

fn main() {
  names: List<Text> = [
    "Acme Papre", "Acme Paper", "ACME PAPER", "Kara Mill", "Kars Mill", "Fars Mill",
    "Hebei Steel", "Hubei Steel",
  ]

  found = Matcher(names).find_duplicates(0.8, keep_apart: [("Hebei Steel", "Hubei Steel")])
  for group in found.groups {
    Console.print("Keep {group.main.name}: {group.members.map(member => member.index)}")
  }

  for doubt in found.doubts {
    score = doubt.comparison.score.to_fixed(2)
    Console.print("Check {doubt.left_name} and {doubt.right_name}: {score}")
  }
}
```
```text
Keep Acme Paper: [0, 1, 2]
Keep Kara Mill: [3, 4]
Check Kars Mill and Fars Mill: 0.85
```
Two names are *alike* if they score above 0 and at least `min_score`, don't each have a number left
over, in digits or in your table's words, and aren't kept apart. Two names have the same *spelling* if
they have the same words in the same order.

**Groups.** Each name starts on its own. The alike pairs are taken with the highest score first, then
by the position of their earlier name, and then of their later one. A pair joins its two groups if
every name in one is alike to every name in the other, so a chain of close names can't pull different
ones together. The groups of two or more are returned, in the order of their first names. Each has:
- `members`, in the collection's order. Each has its `index`, its `name`, and its `comparison` with the
  main name, which is on the left.
- `main`, the member to keep. It has the spelling that most members have. A tie goes to the one whose
  lowest score against the others is highest, and then to the earliest.
- `lowest_score`, between any two members.

**Doubts.** If two groups stay separate though a name in one is alike to a name in the other, the first
such pair is a doubt. A name on its own counts as a group here. A doubt has `left_index`, `left_name`,
`right_index`, `right_name` and their `comparison`, with the earlier name on the left. Doubts come in
the order that pairs are taken.

**Keeping names apart.** A pair applies, either way round, to all names with its two spellings. It
needn't be in the collection, and changes no score. The call fails with a `KeepApartError` that holds
the pair if a side has no words (`no_words`), or both have the same spelling (`same_spelling`).

## How words are paired
Case, accents and punctuation are ignored, and so is the order of the words.

| Variation | Example | Similarity |
|-|-|-|
| `same` | Café and CAFE, I.B.M. and IBM, 012 and 12 | 1 |
| `abbreviation` | Co and Company, if your table says so | 0.95 |
| `joined` | Northfield and North Field | 0.95 |
| `acronym` | IBM and International Business Machines | 0.9, or 0.7 for two letters |
| `typo` | Papre and Paper: one edit if the longer word has 4 letters, or two if it has 8 | 0.75 to 0.9 |
| `joined_typo` | Northfeild and North Field: two words, one of them intact | 0.73 to 0.85 |
| `cut_short` | Manuf and Manufacturing: a word of at least 3 characters, and a longer one that begins with it | 0.75 |
| `initial` | J and John | 0.6 |

Two words that are a typo, or are paired by your table, keep that variation and aren't `cut_short`. A
filler is never the word that's cut short, though it may be the longer one. A number is never cut.

A filler of under 5 letters has no typos, joined or not. So "SARL" is "SA RL", but isn't "S. Carl".

Other variations don't combine, so "Co" isn't paired with "Compnay". Text that's written without
spaces, such as Chinese, is one long word. A typo, joined or not, has to leave the characters
〇零一二三四五六七八九十百千万 as they were, in the same order, and a cut can't fall between two of them.
They're otherwise letters.

## Numbers
Thousands may be set off by commas, apostrophes or single spaces, as in "12,500", "12'500" and
"1 500 000". With spaces, it's one number only as far as its last group of 000, so "747 400" and
"2 500" are two numbers each.

A Roman numeral or an English number word is never taken for a typo, an initial or a cut of another, so
"VII" and "VIII" stay apart. Nor is it an acronym of words that include one, fillers aside, so "II" isn't
"III Investors".

A word or phrase that your table pairs with a number alone is a *word for* that number, as "First" is
with `("1st", "First")`. An entry such as `("3M", "Minnesota Mining")` doesn't make one.
- Words for different numbers are never paired, by any variation. A word that two such phrases share,
  as "One Hundred" and "Two Hundred" do, is still paired with itself.
- Words for the same number are paired as an abbreviation, even if both are its long forms.
- A leftover counts as a number if it's a word for one, or is in such a phrase in its name. A filler
  doesn't, unless it's digits.
- Where a word or phrase for a number lies inside a longer phrase for a different number, only the
  longer one counts there. So with `("21st", "Twenty First")` too, its "First" isn't paired with "1st".
- Equal words are still paired. But a word or phrase for a number counts as a number left over if the
  other name lacks that number, and has those words inside such a longer phrase. So "First Street" and
  "Twenty First Street" each have one. A filler never counts, and names with the same words still
  score 1 and are alike.

## The score
A word weighs more the fewer of your names it's in, and a filler weighs almost nothing. A one-word
abbreviation weighs the least of its own weight and what each of its long forms weighs as a name. So
if "Limited" is a filler, its abbreviation "Ltd" weighs as little.

The score is `agreement / (agreement + disagreement)`:
- Each pairing adds to the agreement its similarity, times twice the weight of its lighter side.
- The disagreement is the weight of the leftovers, plus each pairing's weight times what its
  similarity lacks of 1.
- If both names have a number left over, as Model 12 and Model 13 do, the score is halved.

Where words compete, the pairings with the most agreement in all are chosen, except that names with
the same words have each paired with its equal. That's always so if either name has at most 12 words.
If both have more and many of them compete, it may be too costly to work out, and then the closest
pairings are taken first.

Scores depend on the collection, so choose a `min_score` by trying it on your own names.

## Limits
- "-$5" is the same as "$5", since a sign has to touch its number.
- A dash or a point after a letter or a label is only punctuation, as in "F-16" and "No.5". So "1e-5" is
  the same as "1e5", "Ø.5" as "Ø5" and "Zone:-5" as "Zone:5". But "5 €-10 €" has minus 10.
- Numbers needn't keep their order, so "Model 12 Rev 13" scores 1 against "Model 13 Rev 12".
- A Roman numeral isn't looked for inside a word, so "HenryVIII" is a typo of "HenryVII".
- A whole word can pass for a cut one, as "Clare" does for "Clarendon".
- A Chinese name without spaces is one word, so two companies that differ by a character or two can pass
  as a typo.
- One Chinese numeral can be the initial of a longer number, so "北京 地铁 十 号线" (line 10) scores 0.9
  against "北京 地铁 十三 号线" (line 13). To keep them apart, list ("10", "十") and ("13", "十三") in your
  table. Then both numerals are left over, and the score is 0.375.
- Roman numerals and number words halve a score only if your table lists them. If it lists words for both
  1 and 100, "1 Hundred" isn't "One Hundred".
- A symbol weighs little, so "S21+" is close to "S21".
- A filler's short form, such as "Inc", can be a cut or an acronym of other words, unless it's listed as a
  filler too.
- A tie between two choices of pairings usually goes to the earlier word, and not to the higher score.
  Which name's words count as earlier can depend on case and punctuation. So in rare cases, two names
  with one spelling score differently against a third, and only one of them is alike to it.

## Speed
On bench/main.stet's made-up names, a comparison takes about 5 µs.

| Names | Learning | A search | Memory |
|-|-|-|-|
| 100,000 | 0.3 s | 4 ms | 80 MB |
| 1,000,000 | 3 s | 45 ms | 790 MB |

A name's length isn't limited, and comparing two takes time and memory that grow at least with the
product of their word counts. Two names that repeat one word 1,000 times take 0.3 s and over 500 MB,
so limit the length of names that come from strangers. A name of 12 words can take 6 s against one
that repeats them 100,000 times. A search may make such a comparison with each name in the collection.

No two names of up to 500 bytes should take over 3 s. The slowest that a random search found took
0.6 s, and 1.5 s for 1,000 bytes. The one known exception is a table that gives one meaning to a dozen
or more phrases that overlap, such as "a", "a a" and "a a a".

Finding the duplicates among those 100,000 names takes 3 s at a minimum of 0.8, with 350 MB in all, and
7 s at 0.4. For 1,000,000 it takes 80 s and 2.9 GB at 0.8. Copies cost little, and 50,000 of a short
name take 0.1 s. These make it slow:
- **A low minimum.** Time and memory grow with the number of pairs of spellings that come near it. At 0
  that's every two that share a word, so just 5,000 of those names take 7 s.
- **Many spellings that are all close.** 2,000 in one group take 3 s, and twice as many take four times
  as long. Names that differ only in a number cost the same, if the rest of them reaches the minimum.
- **Words that can be paired with very many others,** as an initial can. With one in each of the 100,000
  names, it takes a minute.
- **Long words that have little of their own.** 50,000 Chinese names with one place and one ending take
  1 to 3 s if each has four characters of its own, however long the place is. With three they take 7 s,
  and with two they're all close. Latin words that begin and end alike take 6 s with six letters of their
  own, and 20 s with five. Thousands that differ only in the order of their middle letters are slow too.
- **Very long names.** Each different text in a group is compared with the main name, and that includes
  the main name itself.

The tests hold the package to these times, at a minimum of 0.8. The duplicates among the benchmark's
100,000 names are found in under a minute. Those among 100,000 lines of a bank statement, whose words may
begin with a common one, take under 10 s, and so do those among 50,000 companies of one Chinese district.
50,000 copies of a name take under 10 s even at 0.4.

## What's proved, and what's tested
**You can rely on these, which are proved for any names and tables:**
- A comparison uses each word exactly once, in a pairing or as a leftover.
- Its score is from 0 to 1, and is the same with the names swapped. Names that have words score 1 if
  they have the same ones, each as often, in any order.
- A number in digits is never paired with a different one. If each name has one left over, the score is
  at most 0.5.
- A search returns the best of its candidates first, each with the comparison that `compare` gives.
- No name is in two groups of duplicates, and two names that you keep apart are never in one.

**These are only tested,** on examples and on drawn names:
- A name is split into the right words, and each variation is found where it should be.
- The pairings are the best possible, and the score follows its formula.
- A search misses no better name, and no duplicate is missed.
- The calls are fast enough.

Each proof is about the calls that return, and it isn't proved that a call never panics. The proofs start
from a name's words as they were read. So where a word ends, which words are the same, and which are
fillers, numerals or words for a number is only tested. The rest of this part gives the details.

### Comparisons
These are proved of every comparison, whether it comes from `compare` or from `search`.

**Its words**
- Each word of each name is in exactly one pairing or leftover, and a leftover is one word.
- No word is left over in both names.
- A phrase's offsets are where its first word starts and its last word ends, and its text is that part
  of the name. Pairings are in the order of the left name.

**Its variations**
- Only two of the same word are paired as `same`, and only those have a similarity of 1.
- A pairing that's `cut_short` has one word on each side. The shorter has at least three characters,
  isn't a filler, and is exactly how the longer begins, once case and accents are ignored. The cut
  isn't between two Chinese numerals.
- A filler of under 5 letters is never paired as a typo, joined or not, except as the intact one of two
  joined words.

**Its numbers**
- The two sides of a pairing have the same numbers, as often and in the same order. The one exception
  is an abbreviation with no number on one side, such as "1st" for "First".
- A word for a number is never paired with words that have a different number among them, in digits or
  in your table's words. The exceptions are the same word, and another form of its own number.
- A number or a word for one is never paired with words that lie inside a phrase for a different number,
  except that a word is paired with its equal. That's of the words and phrases that count where they lie.
- A Roman numeral or number word is never paired with another as a typo, an initial or a cut, nor as
  an acronym of words that include one, fillers aside.

**Its score**
- The score is from 0 to 1, and is 0 just when nothing was paired. Swapping the names doesn't change it.
- It's 1 if the names have the same words, each as often, in any order, and have at least one.
- It's at most 0.5 if both names have a number left over. So if each has a number in digits that the
  other lacks, it's above 0.5 only if some pairing is an `abbreviation`. Finding a number whose words the
  other name has only inside a longer phrase is only tested.

The rest is only tested:
- Each variation other than `same` is found where it should be, and nowhere else. Typos are compared
  with the textbook algorithm, and cuts with a plain version. Both are drawn in Chinese too.
- A typo or your table comes before a cut.
- The pairings are as good as trying every combination finds, even beside a long and repetitive name.
- The score follows its formula, and names with different words score under 1.

### Searches
These are proved:
- A search returns at most `limit` names, each once, and each scores above 0 and at least `min_score`.
- The best come first, and ties keep the collection's order.
- Each candidate's `index` and `name` are from your collection, and its comparison is the one that
  `compare` gives.

A name that scores enough is left out only if the list is full of names that are ahead of it. That's
proved only in part. A search first looks up the names that could match and the most that each could
score, and it's only tested that this lookup never misses or underrates one. The tests also check that
`search` gives exactly what calling `compare` on every name would.

### Groups and doubts
These are proved:
- No name is in two groups. A group has two or more of your names, in order, with the main one among
  them.
- Two names that you keep apart, or any with their spellings, are never in one group.
- Any two members of a group have the same spelling, or are spelled like two of your names that are
  alike.
- Each member's and each doubt's indexes and names are from your collection, and its comparison is the
  one that `compare` gives.
- The call fails just when a pair to keep apart has a side with no words, or one spelling on both.
- The step that picks the doubts gives one to every two groups that have a pair between them, among the
  pairs that it's given.

It's only tested that the members themselves are alike, that a doubt's two names are, and that no
duplicate is missed. The groups, main names, lowest scores and doubts are compared on drawn collections
with those of a plain version, which compares every pair.

### Reading names and tables
These are proved:
- A name's words are in order and don't overlap, and each character that's taken for a digit is in a
  number.
- The names that have each word are counted correctly.
- A one-word abbreviation, read as a name, weighs no more than any long form that your table lists
  for it.

The rest is only tested:
- Letters, digits, fillers and numerals are recognized, words end where they should, case and accents
  are ignored, and equal numbers are the same. Numbers are drawn at random in many forms and four
  scripts, and other ways to type a character are taken from Unicode's tables.
- A count becomes the right weight, so a word in fewer names never weighs less. Your tables only make
  fillers and short forms lighter, and the order of their entries never changes a score.
- The words for a number are found in a table and in a name, and so are those that lie inside a longer
  phrase. They're compared with a model, on drawn tables.
- A table is refused just when an entry has no words, changes a number or gives a word a second number.

### Time and panics
Speed is only tested. Besides the times for duplicates above, the tests check that cut words at most
double the time for each name or doubt, on bank statements of drawn shapes. They also check that the time
grows in step with one long name or a large table, and that made-up short names are never slow.

Indexes and arithmetic that the compiler can't prove safe are checked at run time, and so is the rule
that no word or phrase is empty.

To check all this yourself, run `stet prove --thorough` and then `stet test --thorough --scripts`.
