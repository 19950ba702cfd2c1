# Reviews

## 2027-01-06, at fd4e41c
One small bug was found. No number got a wrong category, wording or text, and no search gave a wrong list.

### What was tried
Everything went through a separate program that added the package with `stet add`. README.md's examples
pass there.
- Categories, samples and both other searches were compared with a new model in Python, on 30 languages'
  rules in CLDR's style, 400 random sets of rules and 1,720 random messages, with and without negative
  numbers and ranges. Each list of missing variants was added, and the search was run again.
- 30,000 random fills were compared too, mixing styles, ranges, exact keys, long numbers and `min_decimals`.
- Odd text: stray marks and unusual line breaks in rules, dates and other look-alikes as counts, and
  HTML entities, emoji and colors in wordings.
- Size: a count of 10 million digits, 500,000 variants, a million relations, a key of a million digits,
  large unrelated divisors, and the largest `count` and `max_decimals`. The worst took 6 s, and the
  largest 700 MB.

### Bugs
1. **Rules that repeat `other` are accepted.** This is minor, and changes no number's category.
   - Input: `Rules("other: @integer 0\none: i = 1 and v = 0\nother: @integer 2")`, or just
     `Rules("other:; other:")`. Pasting one language's rules after those of Japanese, which has only
     `other`, gives such a text.
   - Right answer: `InvalidRules`, at the second `other`. NOTES.md says "Rules are refused for a repeated
     category", with no exception, and `one: n = 1; one: n = 2` does get "one has two rules".
   - What it did: accepted both. The first then put 1 in `one`, and 0 and 2 in `other`.

### For the owner to decide
None of these is counted as a bug, but each could hurt a user.
1. **A price of 0 loses its "free" wording, and no search says so.** In English, with `=0` "free", `one`
   "# dollar" and `*` "# dollars", filling 0 gives "free", but "0.00 dollars" with `min_decimals: [2]`.
   Both `missing_variants` and `hidden_numbers` find nothing. This is the open question in NOTES.md.
2. **A search of whole counts passes a message that's wrong once zeros are added.** In Czech, with `one`,
   `few` and `*`, `missing_variants` with `max_decimals: 0` finds nothing. Filling 2 with
   `min_decimals: [2]` shows 2.00, which is `many`, in the `*` wording. README.md warns of it, and the
   default search does list `many`.
3. **A negative entry in `min_decimals` panics in the caller, where 21 fails with a reason.** Passing
   `min_decimals: [d]`, for an Int d that is -1 at run time, compiles, and stops with "not a valid Size".
   The ticket names no failure for it, but some tables of currencies use -1 for "has no minor unit".
4. **Adding the missing variants can make the same search fail.** In Arabic, `* * * * *` lacks 7,775
   variants. Once they're added, the search fails with `TooComplex` at the default `max_steps`, where
   rule 6 in NOTES.md says that it finds nothing. With four arguments it does.
5. **A `#` in ordinary text is silently replaced, in a message with one argument.** With the count 7,
   "it&#x27;s" becomes "it&7x27;s", "C#" becomes "C7", and the emoji #️⃣ becomes 7️⃣. That's the stated
   rule, and `##` avoids it, but preparing gives no warning.
6. **A minus sign that's the same as the decimal mark makes a count read as another.** With
   `Style(minus_sign: ".")`, -5 is shown as ".5". NOTES.md allows that style.
