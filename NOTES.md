# Notes

## Open questions about the spec
- **Does a variant for exactly 1 also take 1.0?** Here it doesn't, since "numbers are judged by their
  written digits": `=1` takes "1", and `=1.0` takes "1.0". ICU compares by value instead.
- **Which variant is the catch-all?** Here it's the one with `*` for every argument, as in
  MessageFormat 2. `other` is an ordinary category, so a message with only `one` and `other` is refused.
- **When is a variant "missing", if the catch-all takes every number?** Here `*` is taken to be worded
  for `other`. Numbers are uncovered when the variant that they get has `*` for one in another category.
- **Should negative numbers and ranges count as uncovered?** Here they don't, unless a key names the
  number. So in English, `=1` and `*` have nothing missing, though -1 is `one` and gets the `*`. Nor
  do `=1` to `=4`, `many` and `*` in Czech, though 2–3 is `few` and gets the `*`. Searching them would
  catch these, but would also ask for those variants where counts are never negative or ranges.
- **How are rules written?** The spec gives no syntax, so this uses that of Unicode's CLDR.

## Rules that must always hold
1. A number's category is the one that my rules give for its written digits, however many there are,
   so 1 and 1.0 can differ and nothing is rounded.
2. I never get a wording whose keys don't fit my numbers.
3. A variant for an exact number beats one for its category, which beats `*`, and earlier arguments
   decide first. The order in which I list the variants doesn't matter.
4. A message without a catch-all is refused, so one that's accepted has a wording for any numbers.
5. Every sample really is in its category, and no category is left out that has a number which the
   search covers (from 0 up, within `max_decimals`).
6. Every variant that's listed as missing has an example that really isn't covered, and once I add
   them all, none is missing for the numbers that the search covers.
7. No part of my rules is silently skipped, apart from CLDR's lists of samples.
8. `max_steps` bounds a search's time and memory, however long its numbers are.

## Other rules
- A "+", leading zeros and the sign of zero are dropped, so "007" is 7 and "-0" is 0.
- A number has ASCII digits on both sides of any point, and no spaces, grouping or exponent.
- A range's ends may be equal, negative or in either order.
- An exact key may leave out its "=". Two variants whose keys mean the same are refused.
- A key for a category that the language lacks is accepted, and never fits.
- Rules are refused for a repeated category or range, a condition on `other`, `% 0`, a backward span,
  a constant above 2^63 - 1, or a range that's given a category with no rule.
- CLDR's retired words (`is`, `in`, `within`, `mod`, `not`) aren't read.
- A missing variant's keys never have `*`, since a new one could take numbers from another variant.
