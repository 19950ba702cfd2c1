# Notes

## Open questions about the spec
None.

## Rules that must always hold
1. A number's category is the one that my rules give for its written digits, however many there are,
   so 1 and 1.0 can differ and nothing is rounded.
2. No part of my rules is silently skipped, apart from well-formed lists of samples, and no category
   has two rules.
3. I never get a wording whose keys don't fit my numbers. Among those that fit, an exact number beats a
   category, which beats `*`, and earlier arguments decide first. The order in which I list the variants
   doesn't matter.
4. A message without a catch-all is refused, so one that's accepted has a wording for any numbers.
5. The number that a reader sees is the one that chose the wording, digit for digit, however long it
   is and whatever the style, for exact keys too. It has my count's value and every digit that I wrote,
   and filling adds only the zeros that I ask for. Asking for 0 decimals is the same as not asking.
6. Every sample really is in its category, and no category is left out that has a number which the
   search covers (from 0 up, within `max_decimals`).
7. Every variant that's listed as missing has an example among the counts that I asked about, which
   really is uncovered or, if the entry has a `copy_from`, really would lose an exact key. If any of
   those counts are uncovered, their keys are in the list. Once I add the whole list, none of them is
   uncovered or has lost an exact key, and the same search finds nothing, unless it runs out of steps.
8. Every hidden number that's listed has an example that really shows it, and none is left out among
   the counts that I asked about. Those are the counts that the search for missing variants covers.
9. Negative numbers and ranges are searched only if I ask for them, apart from a number that a key
   names. Samples never include them.
10. `max_steps` bounds a search's time and memory, however long its numbers are.

## Other rules
- A number has ASCII digits on both sides of any point, and no spaces, grouping or exponent.
- A "+", leading zeros and the sign of zero are dropped, so "007" is 7 and "-0" is 0.
- The ends of a range that I pass as a count may be equal, negative or in either order.
- Rules are refused for a repeated range, a condition on `other`, `% 0`, a backward span, or a constant
  above 2^63 - 1.
- A list of samples may have any of Unicode's spaces, or none, before and after each sample, comma and
  "~". There are none inside a sample.
- CLDR's retired words (`is`, `in`, `within`, `mod`, `not`) aren't read.
- An exact key may leave out its "=".
- A key for a category that the language lacks is accepted, and never fits.
- A bad placeholder, a hidden number or a `copy_from` gives its variant's keys in their standard
  spelling, so the keys "01  few" are given as "=1 few".
- A missing variant stays in the list even if a later entry takes its example from it.
- Counts from several variants may need the same entry to keep an exact key. Its `copy_from` names only
  the variant that its example gets.
- A style with several faults is refused for just one of them.
- Filling reports the wrong number of counts first, then a list of the wrong size, and then the first
  entry above 20.
