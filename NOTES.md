# Notes

## Open questions about the spec
- **What is a number?** Taken to be anything written in digits. Roman numerals and English number
  words are ordinary words too ("Mix", "DC"), so they get a weaker rule: one is never taken for a
  typo or an initial of another.
- **When are two numbers equal?** 007 equals 7, 1,000 equals 1000 and 5th equals 5. But 1.10 isn't
  1.1, since it may be a version, and 1,500 is never one and a half.
- **Is it enough to leave 12 and 13 unpaired?** In a long name, that would cost little more than a
  typo. So the score is also halved when each name has a number left over.
- **May the caller's table pair a number with words,** as in "1st" and "First"? Taken to be yes. It
  can never pair two different numbers.

## Rules that must always hold
1. No word is used twice or lost: each is in one pairing, or else is a leftover.
2. Swapping the two names gives the same score.
3. A number is never paired with a different number, and names that disagree on a number never score
   above 0.5.
4. A score is from 0 to 1, and names with the same words in any order score 1.
5. A rarer word never weighs less than a commoner one, unless the caller's tables make it lighter.
6. A search never misses a better name: it gives what comparing the query with every name would.
