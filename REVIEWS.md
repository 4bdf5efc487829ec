# Reviews

## 2027-01-06, at 7af312a
One bug was found, in speed, and no wrong answer. "Before" means 3b23158, which has no `cut_short`.

### Bug: duplicates take minutes on bank statements that took seconds before
**Input.** Payments such as "PAYPALWXJSUMEMZE PANMTJV US" and "PAYPAL WECHGTTUEU FQMICEG GB". Each has
"PAYPAL" with or without a space after it, a payee, one of 100 towns and one of three countries.

```stet
import namematch { Matcher }
import random

fn word(edit rng: random.Rng, size: Size) -> Text {
  var text = ""
  for _ in 0..size { text.push("ABCDEFGHIJKLMNOPQRSTUVWXYZ"[rng.below(26)]) }
  text
}

fn main() {
  var rng = random.new(1)
  towns = List.filled_by(100, _ => word(edit rng, 7))
  names = List.filled_by(200_000, _ => {
    payee = "PAYPAL{["", " "][rng.below(2)]}{word(edit rng, 10)}"
    "{payee} {towns[rng.below(100)]} {["GB", "US", "DE"][rng.below(3)]}"
  })

  Console.print("{Matcher(names).find_duplicates(0.8).groups.size} groups")
}
```

**The right answer** is no groups and no doubts, in seconds. The ticket for `cut_short` says that
comparing, searching and finding duplicates "stay about as fast", and names bank statements as a use.
README.md warns of words that can be paired with very many others, but the ticket makes no exception.

**What it did.** The answer is right, but twice the names take three or four times as long:

| Names | `find_duplicates(0.8)` before | Now |
|-|-|-|
| 50,000 | 1.3 s | 14 s |
| 100,000 | 2.9 s | 46 s |
| 200,000 | 7.8 s | 201 s |

Likewise, 100,000 names of the form "DEBIT CARD PAYMENT TO {payee} LUXEMBOURG" take 72 s at 0.7, and
took 3.2 s before. They're still fast at 0.8, and so are the payees alone.

### For the owner to decide
These follow from the ticket or from a gap that README.md or NOTES.md names, but could hurt a user.
In 1 to 6, a collection of just the two names gives one group of duplicates, with no doubt.

1. **Should a cut leave Chinese numerals whole?** "北京 第二十 中学" and "北京 第二十一 中学" (Beijing's
   20th and 21st schools) score 0.9, and scored 0.6 before. SPEC.md says that numbers match only when
   they're equal.
2. **Should a short form in your table be a cut of other words too?** With ("Inc", "Incorporated") and
   the filler "Incorporated", "Acme Inc" and "Acme Incinerators" score 0.857, and scored 0.575 before.
3. **Should a whole word that passes for a cut one be enough for a group, or only for a doubt?** "Bank of
   India" and "Bank of Indianapolis" score 0.9. Among 4,963 real regions at 0.75, the groups go from 262
   to 304, and include Kent with Kentucky, and Napo with Napoli. At 0.8 only four groups are new or
   changed.
4. **Should a Roman numeral count when letters are joined to it?** "Paris XVI" and "Paris XVIIIe" score
   0.857 by a cut, and scored 0.429 before. "HenryVII" and "HenryVIII" score 0.88 by a typo.
5. **Should numbers keep their order?** "Block 2 Flat 14" and "Block 14 Flat 2" score 1, so no minimum
   separates them. So do "Fund 1 250 500" and "Fund 1 500 250".
6. **Should these signs and points count?** "Refund -$5" and "Refund $5" score 1, as do "Drill Ø.5" and
   "Drill Ø5", and "Filter 1e-5" and "Filter 1e5". Each pair has one spelling, so `keep_apart` can't
   separate it.
7. **Should one number word be a cut of another?** "Church of the Seven", chopped from "Church of the
   Seventh", leaves both last words over, though the ticket makes no exception. The same rule is what
   keeps "Henry VII" from "Henry VIII".
8. **Should case ever change a score?** With ("Doz", "12") and ("Doz", "Dozen"), "doz dozen 5" scores
   0.325 or 0.65 against "dozen 12 dozen", by which is in capitals.
9. **Should a name's length be limited?** Comparing two names of 6 KB, each "ab " 2,000 times, takes
   2.6 s and about 370 MB.

### What else was tried
- About 110 pairs by hand: the edges of a cut, cuts that meet typos, joined words, fillers, tables and
  numbers, and Greek, Turkish, Russian, Hindi, Thai, Korean, Japanese and Chinese words.
- Every character from U+0001 to U+1FFFF, alone and at the end of a cut word. Nothing panicked.
- 12,000 drawn collections of chopped, mistyped, joined and shuffled names, with drawn tables. Each search
  gave what comparing every name does, and names with no cut word compared exactly as before. Those
  collections that had no table word for a number also gave the groups, main names, lowest scores and
  doubts of a separate model, at eight minimums and with pairs kept apart.
- The longest word of 400 of those real regions (ISO 3166-2), cut to four letters. A search puts 389
  first, and put 196 first before.
- Repetitive names of up to 500 bytes that are full of cuts took at most 0.2 s to compare, and so did
  words of a million letters.
- 100,000 names like the benchmark's, half of them chopped at 18 bytes or cut to three or four letters
  a word. Searches and duplicates took less than twice as long as before.
