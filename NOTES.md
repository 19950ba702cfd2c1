# Notes

## Open questions about the spec
None.

## Rules that must always hold
1. A number's category is the one that my rules give for its written digits, however many there are,
   so 1 and 1.0 can differ and nothing is rounded.
2. I never get a wording whose keys don't fit my numbers.
3. A variant for an exact number beats one for its category, which beats `*`, and earlier arguments
   decide first. The order in which I list the variants doesn't matter.
4. A message without a catch-all is refused, so one that's accepted has a wording for any numbers.
5. Every sample really is in its category, and no category is left out that has a number which the
   search covers (from 0 up, within `max_decimals`).
6. Every variant that's listed as missing has an example among the counts that I asked about, which
   really is uncovered or, if the entry has a `copy_from`, really would lose an exact key. If any of
   those counts are uncovered, their keys are in the list, and once I add the whole list, the same
   search finds nothing, unless it runs out of steps.
7. No part of my rules is silently skipped, apart from well-formed lists of samples, and no category
   has two rules.
8. `max_steps` bounds a search's time and memory, however long its numbers are.
9. Negative numbers and ranges are searched only if I ask for them, apart from a number that a key
   names. Asking never changes my samples, or the wording that's chosen.
10. The number that a reader sees is the one that chose the wording, digit for digit, however long it
    is and whatever the style. That includes any zeros that filling adds, for exact keys too. So with two
    decimals, 1 gives "1.00 dollars", and 0 gets a variant for `=0.00` but not one for `=0`.
11. Every hidden number that's listed has an example that really shows it, and none is left out among
    the counts that I asked about. Those are the counts that the search for missing variants covers.
12. Adding zeros never changes a count's value, and never drops a digit that I wrote.
13. Without a list of the fewest decimals, or with 0 for every argument, filling shows each count with
    just the decimals that I wrote, and the two give the same text.
14. Adding the whole list of missing variants never makes counts that I asked about lose an exact key,
    and leaves none of them uncovered.

## Other rules
- An exact key takes only its written digits: `=1` takes "1", and `=1.0` takes "1.0".
- The catch-all is the variant with `*` for every argument. `other` is an ordinary category, so a
  message with only `one` and `other` is refused.
- A `*` is worded for `other`. Counts are uncovered when their variant has `*` for one in another
  category.
- Rules are written in the syntax of Unicode's CLDR.
- A key that names a number beyond `max_decimals` brings only that number into a search, and not its
  negative or a range that ends in it.
- A "+", leading zeros and the sign of zero are dropped, so "007" is 7 and "-0" is 0.
- A number has ASCII digits on both sides of any point, and no spaces, grouping or exponent.
- A range's ends may be equal, negative or in either order.
- An exact key may leave out its "=". Two variants whose keys mean the same are refused.
- A key for a category that the language lacks is accepted, and never fits.
- Rules are refused for a repeated category or range, a condition on `other`, `% 0`, a backward span,
  a constant above 2^63 - 1, or a range that's given a category with no rule, apart from `other`.
- A list of samples may have any of Unicode's spaces, or none, before and after each sample, comma and
  "~". There are none inside a sample.
- CLDR's retired words (`is`, `in`, `within`, `mod`, `not`) aren't read.
- A missing variant's keys never have `*`, since a new one could take numbers from another variant.
- A missing variant stays in the list even if a later entry takes its example from it.
- Counts from several variants may need the same entry to keep an exact key. Its `copy_from` names only
  the variant that its example gets.
- A message is accepted whatever its wordings hold. Placeholders are only read when it's prepared.
- A bad placeholder, a hidden number or a `copy_from` gives its variant's keys in their standard
  spelling, so the keys "01  few" are given as "=1 few".
- A style with several faults is refused for just one of them.
- A style's minus sign may be the same as its group mark or its range mark.
- A style is accepted even if its decimal or group mark is its range mark followed by its minus sign.
- An empty list of the fewest decimals is still a list, so it only suits a message with no arguments.
- An entry above 20 is refused even if the wording doesn't show that argument, or its count already
  has that many decimals.
- Filling reports the wrong number of counts first, then a list of the wrong size, and then the first
  entry above 20.
