# Reviews

## 2027-01-06, at 7af312a
One bug was found, in speed, and no wrong answer. "Before" means 3b23158, which has no `cut_short`.

### Bug: duplicates take minutes on bank statements that took seconds before
**Input.** Payments such as "PAYPALWXJSUMEMZE PANMTJV US" and "PAYPAL WECHGTTUEU FQMICEG GB". Each has
"PAYPAL" with or without a space after it, a payee, one of 100 towns and one of three countries.

```stet
import namematch { Matcher }
import random

fn word(edit rng: random.Rng, size: Size) -> Text {
  var text = ""
  for _ in 0..size { text.push("ABCDEFGHIJKLMNOPQRSTUVWXYZ"[rng.below(26)]) }
  text
}

fn main() {
  var rng = random.new(1)
  towns = List.filled_by(100, _ => word(edit rng, 7))
  names = List.filled_by(200_000, _ => {
    payee = "PAYPAL{["", " "][rng.below(2)]}{word(edit rng, 10)}"
    "{payee} {towns[rng.below(100)]} {["GB", "US", "DE"][rng.below(3)]}"
  })

  Console.print("{Matcher(names).find_duplicates(0.8).groups.size} groups")
}
```

**The right answer** is no groups and no doubts, in seconds. The ticket for `cut_short` says that
comparing, searching and finding duplicates "stay about as fast", and names bank statements as a use.
README.md warns of words that can be paired with very many others, but the ticket makes no exception.

**What it did.** The answer is right, but twice the names take three or four times as long:

| Names | `find_duplicates(0.8)` before | Now |
|-|-|-|
| 50,000 | 1.3 s | 14 s |
| 100,000 | 2.9 s | 46 s |
| 200,000 | 7.8 s | 201 s |

Likewise, 100,000 names of the form "DEBIT CARD PAYMENT TO {payee} LUXEMBOURG" take 72 s at 0.7, and
took 3.2 s before. They're still fast at 0.8, and so are the payees alone.

### For the owner to decide
These follow from the ticket or from a gap that README.md or NOTES.md names, but could hurt a user.
In 1 to 6, a collection of just the two names gives one group of duplicates, with no doubt.

1. **Should a cut leave Chinese numerals whole?** "北京 第二十 中学" and "北京 第二十一 中学" (Beijing's
   20th and 21st schools) score 0.9, and scored 0.6 before. SPEC.md says that numbers match only when
   they're equal.
2. **Should a short form in your table be a cut of other words too?** With ("Inc", "Incorporated") and
   the filler "Incorporated", "Acme Inc" and "Acme Incinerators" score 0.857, and scored 0.575 before.
3. **Should a whole word that passes for a cut one be enough for a group, or only for a doubt?** "Bank of
   India" and "Bank of Indianapolis" score 0.9. Among 4,963 real regions at 0.75, the groups go from 262
   to 304, and include Kent with Kentucky, and Napo with Napoli. At 0.8 only four groups are new or
   changed.
4. **Should a Roman numeral count when letters are joined to it?** "Paris XVI" and "Paris XVIIIe" score
   0.857 by a cut, and scored 0.429 before. "HenryVII" and "HenryVIII" score 0.88 by a typo.
5. **Should numbers keep their order?** "Block 2 Flat 14" and "Block 14 Flat 2" score 1, so no minimum
   separates them. So do "Fund 1 250 500" and "Fund 1 500 250".
6. **Should these signs and points count?** "Refund -$5" and "Refund $5" score 1, as do "Drill Ø.5" and
   "Drill Ø5", and "Filter 1e-5" and "Filter 1e5". Each pair has one spelling, so `keep_apart` can't
   separate it.
7. **Should one number word be a cut of another?** "Church of the Seven", chopped from "Church of the
   Seventh", leaves both last words over, though the ticket makes no exception. The same rule is what
   keeps "Henry VII" from "Henry VIII".
8. **Should case ever change a score?** With ("Doz", "12") and ("Doz", "Dozen"), "doz dozen 5" scores
   0.325 or 0.65 against "dozen 12 dozen", by which is in capitals.
9. **Should a name's length be limited?** Comparing two names of 6 KB, each "ab " 2,000 times, takes
   2.6 s and about 370 MB.

### What else was tried
- About 110 pairs by hand: the edges of a cut, cuts that meet typos, joined words, fillers, tables and
  numbers, and Greek, Turkish, Russian, Hindi, Thai, Korean, Japanese and Chinese words.
- Every character from U+0001 to U+1FFFF, alone and at the end of a cut word. Nothing panicked.
- 12,000 drawn collections of chopped, mistyped, joined and shuffled names, with drawn tables. Each search
  gave what comparing every name does, and names with no cut word compared exactly as before. Those
  collections that had no table word for a number also gave the groups, main names, lowest scores and
  doubts of a separate model, at eight minimums and with pairs kept apart.
- The longest word of 400 of those real regions (ISO 3166-2), cut to four letters. A search puts 389
  first, and put 196 first before.
- Repetitive names of up to 500 bytes that are full of cuts took at most 0.2 s to compare, and so did
  words of a million letters.
- 100,000 names like the benchmark's, half of them chopped at 18 bytes or cut to three or four letters
  a word. Searches and duplicates took less than twice as long as before.

## 2027-01-07, at 79bfc4e
This looked where the review above didn't: fillers, words for numbers in duplicates, large tables, and
other kinds of names. Two bugs were found. The code hasn't changed, so the bug above is still open.

### Bug 1: a filler of four letters is paired as a typo of two words
**Input.** `Matcher([], fillers: ["SARL"]).compare("Dupont SARL", "S. Carl Dupont")`.

**The right answer** is 0.483, with "SARL", "S" and "Carl" left over, as for "S. Paul Dupont". NOTES.md
says that a filler "of under 5 letters has no typos", and "SARL" is rightly not paired with "Carl" alone.

**What it did.** It paired "SARL" with "S. Carl" as a `joined_typo`, and scored 0.812 with nothing left
over. At 0.75, a collection of the two names is one group of duplicates, with no doubt. The same goes for
"Baker Corp" and "Baker, Cory P." with the filler "Corp".

### Bug 2: duplicates take minutes on Chinese company names from one district
**Input.** Names such as "苏州工业园区…贸易有限公司" (Suzhou Industrial Park … Trading Co., Ltd.), each with
four characters of its own in the middle.

```stet
import namematch { Matcher }
import random

fn main() {
  var rng = random.new(1)
  names = List.filled_by(50_000, _ => {
    var name = "苏州工业园区"
    for _ in 0..4 { name.push_char(Char.of(u32(0x6000 + rng.below(3000))) else panic("a letter")) }
    name + "贸易有限公司"
  })

  found = Matcher(names).find_duplicates(0.8)
  Console.print("{found.groups.size} groups, {found.doubts.size} doubts")
}
```

**The right answer** is 806 groups and 21 doubts, in seconds. With "苏州市" in place of "苏州工业园区",
there are just as many, and it takes 1.4 s. README.md warns of words that "both begin and end with the
same 8 letters", but these share only 6 at each end, and few of them are close to any other.

**What it did.** It gave those counts in 198 s. 25,000 names took 46 s, and 12,500 took 11 s.

### For the owner to decide
These follow from rules that README.md or NOTES.md gives, but could hurt a user. In each, a collection of
just the two names gives one group of duplicates at 0.8, with no doubt. The scores are with no collection.

1. **Should two characters be a typo in a Chinese name?** The whole name is one word, so the part that
   tells companies apart gets no more weight than "Co., Ltd.". "上海华为贸易有限公司" and
   "上海中兴贸易有限公司" (Huawei and ZTE) score 0.8. "中国工商银行" and "中国招商银行", two banks that
   differ by one character, score 0.83.
2. **Should part of a number's phrase be paired with another number?** With ("1st", "First") and
   ("21st", "Twenty First"), "1st Street Dental Clinic" scores 0.878 against "Twenty First Street Dental
   Clinic", where "1st" is paired with "First". Against "21st Street Dental Clinic" it scores 0.375.
   SPEC.md says that numbers match only when they're equal.
3. **Should different Roman numerals set two names apart, as digits do?** "Blackstone Real Estate Partners
   Europe Fund VI" scores 0.857 against the same with "VII". With "6" and "7" it's 0.429.
4. **Should a sign that changes the product count for more than a filler?** "Samsung Galaxy S21" and
   "Samsung Galaxy S21+" score 0.982, "Gift Card $50" and "Gift Card £50" 0.954, and "C++ Primer" and
   "C# Primer" 0.902. No table can make a symbol heavier.
5. **Should a filler's short form be an acronym of other words?** With ("Ltd", "Limited") and the filler
   "Limited", "Acme Ltd" and "Acme London Transport Depot" score 0.878. The last review asks this of cuts.

### What else was tried
- About 200 pairs by hand: fillers beside initials and joined words, phrases for numbers that overlap,
  fractions, units, circled and raised digits, apostrophes, dotted letters, and accents in several scripts.
- 10,000 drawn collections with drawn fillers, tables and pairs kept apart. 8,285 of them had words for
  numbers, which the last review's model skipped. A separate model gave the same score for each comparison's
  pairings, from its own weights. From those scores it gave the same searches, and the same groups, main
  names, lowest scores and doubts at eight minimums. Shuffling the tables changed nothing. Nothing
  panicked, and a filler was never an initial or an acronym. Bug 1 was the only typo of a short one.
- 20,000 to 100,000 made-up addresses, postcodes, people, product titles of up to 30 words, part numbers,
  account numbers, dated payments and numbered stores, and 33,025 real names of Unicode characters. A
  search took under 0.1 s, and duplicates at 0.8 under 5 s.
- Tables of 50,000 acronyms, of 10,000 words for numbers, of 4,000 short forms of one word, and of 20,000
  entries in a chain, and 100,000 pairs kept apart. Learning and duplicates each took under 5 s.
- 100,000 names with their 5,000 commonest words as fillers. Duplicates were stopped after 140 s. Thousands
  of those names then differ only in fillers, and README.md warns of many spellings that are all close.
- README.md's two programs, in a new project after `stet add`. They print what it shows.
