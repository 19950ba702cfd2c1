# Reviews

## 2027-01-06, at fd4e41c
One small bug was found. No number got a wrong category, wording or text, and no search gave a wrong list.

### What was tried
Everything went through a separate program that added the package with `stet add`. README.md's examples
pass there.
- Categories, samples and both other searches were compared with a new model in Python, on 30 languages'
  rules in CLDR's style, 400 random sets of rules and 1,720 random messages, with and without negative
  numbers and ranges. Each list of missing variants was added, and the search was run again.
- 30,000 random fills were compared too, mixing styles, ranges, exact keys, long numbers and `min_decimals`.
- Odd text: stray marks and unusual line breaks in rules, dates and other look-alikes as counts, and
  HTML entities, emoji and colors in wordings.
- Size: a count of 10 million digits, 500,000 variants, a million relations, a key of a million digits,
  large unrelated divisors, and the largest `count` and `max_decimals`. The worst took 6 s, and the
  largest 700 MB.

### Bugs
1. **Rules that repeat `other` are accepted.** This is minor, and changes no number's category.
   - Input: `Rules("other: @integer 0\none: i = 1 and v = 0\nother: @integer 2")`, or just
     `Rules("other:; other:")`. Pasting one language's rules after those of Japanese, which has only
     `other`, gives such a text.
   - Right answer: `InvalidRules`, at the second `other`. NOTES.md says "Rules are refused for a repeated
     category", with no exception, and `one: n = 1; one: n = 2` does get "one has two rules".
   - What it did: accepted both. The first then put 1 in `one`, and 0 and 2 in `other`.

### For the owner to decide
None of these is counted as a bug, but each could hurt a user.
1. **A price of 0 loses its "free" wording, and no search says so.** In English, with `=0` "free", `one`
   "# dollar" and `*` "# dollars", filling 0 gives "free", but "0.00 dollars" with `min_decimals: [2]`.
   Both `missing_variants` and `hidden_numbers` find nothing. This is the open question in NOTES.md.
2. **A search of whole counts passes a message that's wrong once zeros are added.** In Czech, with `one`,
   `few` and `*`, `missing_variants` with `max_decimals: 0` finds nothing. Filling 2 with
   `min_decimals: [2]` shows 2.00, which is `many`, in the `*` wording. README.md warns of it, and the
   default search does list `many`.
3. **A negative entry in `min_decimals` panics in the caller, where 21 fails with a reason.** Passing
   `min_decimals: [d]`, for an Int d that is -1 at run time, compiles, and stops with "not a valid Size".
   The ticket names no failure for it, but some tables of currencies use -1 for "has no minor unit".
4. **Adding the missing variants can make the same search fail.** In Arabic, `* * * * *` lacks 7,775
   variants. Once they're added, the search fails with `TooComplex` at the default `max_steps`, where
   rule 6 in NOTES.md says that it finds nothing. With four arguments it does.
5. **A `#` in ordinary text is silently replaced, in a message with one argument.** With the count 7,
   "it&#x27;s" becomes "it&7x27;s", "C#" becomes "C7", and the emoji #️⃣ becomes 7️⃣. That's the stated
   rule, and `##` avoids it, but preparing gives no warning.
6. **A minus sign that's the same as the decimal mark makes a count read as another.** With
   `Style(minus_sign: ".")`, -5 is shown as ".5". NOTES.md allows that style.

## 2027-01-06, at 8974c9e
No new bug was found. The code hasn't changed since the review above, so its bug and its questions stand.

### What was tried
This review looked where that one didn't, again through a separate program that added the package.
- CLDR's own text, as ICU 72 has it, with its samples and range rules: the cardinals of 219 locales and
  the ordinals of 104, which make 85 different sets. All were accepted. 420,750 categories matched ICU's,
  and each range rule and 4,935 of CLDR's samples got their own category. The integer samples begin as
  CLDR's do, and every search of three arguments, with both options, fitted in `max_steps`.
- 21,900 fills, in the 219 locales' styles and with `min_decimals`, matched ICU's text and category.
- 1,500 rules were built around a known number, with up to 18 digits on each side of the point. `samples`
  always found the category, and found just that number where the rule allowed no other.
- README.md's limit on rising ranges held for 1,942 ranges in examples. Shuffling the variants never
  changed which keys were missing, and none was listed twice.
- Builds for JavaScript and WebAssembly matched the native one on 1,290 calls, with numbers beyond 2^53.
- Rules and messages as constants that tasks share, counts in a Set, a message with no arguments, a
  caller's release, and a caller's claims that rely on those of `choose` and `samples`.
- 30 searches meant to outrun `max_steps`, with 1,000 decimals, 1,000 arguments, or five million values
  of `t` in a rule. The worst took 6 s, and the largest 1.3 GB.

### For the owner to decide
None of these is counted as a bug. The first matters most.
1. **Adding a missing variant can silently turn off an exact one.** With `one: i = 0,1`, as in French,
   take the keys `one =0`, `* =0`, `one one`, `one *` and `* *`. The counts 2 and 0 get `* =0`,
   "2 billets gratuits". `missing_variants` lists only `other one`, with the example 2 and 1. Once that's
   added, 2 and 0 get it too, "2 billets pour 0 euro", and no counts get `* =0` any more. Both searches
   then find nothing. Adding `other =0` as well keeps the wording, but nothing says so. This follows
   from rules 3 and 6, though NOTES.md spells out `other` just so that a new variant won't "take numbers
   from another variant".
2. **A wording that can never be chosen gets no warning.** In English, with `zero` "no files", `one`
   "# file" and `*` "# files", 0 gives "0 files", and both searches find nothing. NOTES.md allows the
   key, but it's an easy slip for `=0`.
3. **A grouped number in a rule is read as a list.** `many: n = 1,000,000` is accepted, and puts 0 and 1
   in `many`. That's CLDR's syntax, but nobody means "000" as an item.
4. **A published release can't spare its users the proofs.** `stet publish` passes, but reports
   `malformed-claim` for the `proved require` lines at hidden.stet:82 and 123 and sampling.stet:241 and
   242, and says that programs will have to prove the claims that they rely on. A small caller did, in 11 s.
