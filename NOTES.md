# Notes

## Rules that must always hold
1. No word is used twice or lost: each is in one pairing, or else is a leftover. No word is left over
   in both names.
2. Swapping the two names gives the same score.
3. A number, or the table's word for one, is never paired with a different number or a word for one.
   Two names that each have a number left over, in digits or in those words, never score above 0.5.
   Nor is a number or a word for one paired with part of a phrase for a different number, except that
   a word is paired with its equal.
4. A score is from 0 to 1, and names with the same words in any order score 1.
5. A rarer word never weighs less than a commoner one, unless the caller's tables make it lighter.
6. A search never misses a better name: it gives what comparing the query with every name would.
7. The order of the entries in the caller's tables never changes a score.
8. A one-word abbreviation never weighs more than anything that it stands for.
9. If either name has at most 12 words, the pairings are the best possible. Rule 4 comes first: names
   with the same words have each paired with its equal, even if other pairings would weigh more.
10. Every two names in a group of duplicates are alike, and no name is in two groups. Names are alike
    if they score above 0 and at least the minimum, don't each have a number left over, and aren't
    kept apart.
11. No duplicate is missed: the groups and doubts are exactly what comparing every pair of names would
    give. So two alike names are in one group, or their two groups have a doubt.
12. In a pairing that's `cut_short`, the shorter word has at least three characters, isn't a filler, and
    is exactly how the longer one begins. Rule 3 comes first, so "123" isn't "1234" cut short.
    A cut never splits a Chinese number.
13. A filler of under 5 letters has no typos, joined or not.

## Other rules that a user would notice
These are the ones that neither SPEC.md nor README.md gives.

**Reading a name**
- Letters and digits are separate words, so "A380" is the same as "A 380". A character such as Ⅷ is
  never part of a longer word.
- An apostrophe inside a word is dropped, and so are invisible characters. That includes the marks
  like it that spell foreign names, as in "Ṣanʿāʾ".
- A wide, small or raised form of a letter or a sign is read as the plain one, so "5ᵗʰ" is "5th".
- A symbol such as `&`, `+` or `™` is a word, and always a filler. A table can abbreviate with one.
- A filler of several words applies only where they're together. One with no words is ignored.

**Reading a number**
- A number is anything written in digits. Roman numerals and English number words are ordinary words
  but for README.md's rule about two of them. So "DC" is "D C" joined, and "Div" is "Division" cut short.
- 5th equals 5. But 1.10 isn't 1.1, since it may be a version, and 1,500 is never one and a half.
- Thousands are set off only in a number's first digits, and in one way. So "1:50 000", "1,000 000" and
  "1'000 000" are two numbers each. A tab or a line break is a space there too. Digits after the last
  full group are a number of their own, as in "1'000'25".
- A `.`, `,`, `/` or `:` between digits is part of the number, and a hyphen isn't. A minus sign or a
  point counts only at the start of a word: "-20" isn't 20, but "F-16" has 16. A word starts
  after a space, an opening bracket or quote, a currency sign that doesn't follow a digit, any
  mathematical sign but `+`, or one of `, ; / * ^ @`. A point also counts after `: - — + #`, as in
  ".25-.5", and after an x that follows a digit, as in "M3x.5".
- Quotes open a word where one could start anyway, or after `: - — #`. Elsewhere they close one, so
  12''-14'' has no minus.
- A raised digit or a fraction is a number of its own, so "10²" isn't 102. It keeps its sign and its
  slash, so "10⁻²" has -2 and "³/₄" is 3/4. Raised and lowered digits don't run together.

**Words for numbers**
- If "12" and "Doz" are both short for "Dozen", "Doz" is a word for 12 too. A phrase for a number may
  have the number in it, as with ("66", "Route 66").
- A word for a number, or a part of such a phrase, isn't paired with words that have another number
  among them, even if the table lists the two. So with words for 6, 5 and 1, "VI" isn't "V I" joined,
  and with words for 21, ("1st Ave", "First Avenue") isn't used in "Twenty First Avenue". But a word is
  always paired with its equal, and a phrase with any form of its own number.
- Two phrases for numbers that overlap both count, if neither lies inside the other. So "Twenty One
  Hundred" can be paired with 21 or with 100.
- A name lacks a number if it has no form of it that counts there, in digits or in the table's words.
  A form that's a filler is enough to have it.

**Pairing words**
- Joined words and acronyms cover neighboring words in order. They may pass over a filler, but never
  a number. A word stands for at most 8 more words than it has letters.
- A filler is never an acronym or an initial, and has no initial. An abbreviation of a filler is light,
  but isn't a filler for pairing.
- A cut word's characters are counted once case and accents are ignored, as a typo's are. So "ß" and
  "Æ" are two each.
- Two short forms of one long form are paired. Two long forms of one short form aren't, unless it's a
  number.

**Weights and scores**
- A word that isn't in the collection weighs the most. With no collection, all words but fillers weigh
  the same.
- A long form is never made lighter by its short form. A short form of several words, such as "d/b/a"
  or "M12", weighs what its words do.
- A name with no words scores 0, even against itself.

**Duplicates**
- If several pairs to keep apart would be refused, the error shows the first.
