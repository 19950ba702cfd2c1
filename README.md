# plurals
This package turns a language's plural rules, a message and some counts into the text that a reader sees,
such as "1 file" or "1,200 files". You supply the rules, so it works for any language. Numbers are judged
by their written digits, however many there are, so 1 and 1.0 can get different wordings and nothing is
rounded.

It also helps translators. It finds sample numbers for each category, the variants that a message lacks,
and the wordings that hide a number.

## Getting started
Make a program, and add this folder to it as a package:

    stet new app tool empty
    cd app
    stet add PATH/TO/THIS/FOLDER you/plurals

Put this in src/main.stet, and then run `stet run`.

```stet
import you/plurals { Count, Message, PreparedMessage, Rules, Style }

fn main() {
  english = Rules("one: i = 1 and v = 0")
  files = PreparedMessage(Message([("=0", "no files"), ("one", "# file"), ("*", "# files")]))
  style = Style(group_mark: ",")

  for written in ["0", "1", "1.0", "1200", "2..5"] {
    Console.print(files.fill(english, [Count(written)], style))
  }
}
```

It prints:

    no files
    1 file
    1.0 files
    1,200 files
    2–5 files

A *count* is a number or a range. The *rules* put each count in a *category*, which is `zero`, `one`,
`two`, `few`, `many` or `other`. A *message* has one or more *arguments*, and takes a count for each. It
lists *variants*, each of which has *keys* that say which counts it's for, and a *wording*. `fill` chooses
the best variant, and puts the counts into its wording in your *style*.

A longer program, which also runs the translator's checks, is in demo/main.stet. Run it from this folder
with `stet run demo/main.stet`.

## Rules
Rules are written as in Unicode's CLDR, and separated by semicolons or line breaks. The first that a
number meets gives its category, and one that meets none is `other`. No category may have two rules, not
even `other`.

    one: v = 0 and i % 10 = 1 and i % 100 != 11
    few: v = 0 and i % 10 = 2..4 and i % 100 != 12..14 or n = 1000,2000
    other..one: few

| Operand | Meaning | For -12.50 |
|-|-|-|
| `n` | The value, without its sign. With a nonzero fraction, it equals nothing in a list or a span. | 12.5 |
| `i` | The whole part | 12 |
| `v`, `w` | How many fraction digits are shown, with and without trailing zeros | 2, 1 |
| `f`, `t` | Those digits as a number, with and without trailing zeros | 50, 5 |
| `e`, `c` | The compact exponent. It's always 0, since numbers like `1.2c6` aren't read. | 0 |

The last line above is for ranges: one that starts in `other` and ends in `one` is `few`. A range with
no such rule takes the category of its end.

A comma always separates a list's items, so write numbers without grouping. In a condition, a number that
comes right after a comma is refused if it has several digits and starts with 0, as in `1,000,000`. That
doesn't catch every grouped number: `1,500` is still a list of two, 1 and 500.

CLDR's lists of samples, such as `@integer 0, 2~16, 1c6, …` or `@decimal 0.0~1.5`, may end a rule, and are
skipped. A list has one or more items with commas between them, and may end with a comma and `…` or `...`.
An item is a sample, or two joined by `~`. A sample is digits, with an optional sign, an optional point
and digits, and an optional `c` or `e` and digits. A list may span lines, and its values aren't checked.
Any other text after an `@` is refused.

## Messages
A variant has one key for each argument. A key is an exact number such as `=1`, a category, or `*`, which
takes any count. An exact number beats a category, which beats `*`, and the first argument where two
variants differ decides. An exact key takes only its written digits, so `=1` doesn't take 1.0, -1 or a range.

A message is refused unless it has a *catch-all*, which is a variant whose keys are all `*`. `other` is an
ordinary category, so it can't take the catch-all's place. A message is also refused if two variants' keys
mean the same. Its wordings may hold anything, and `choose` returns one just as you gave it.

```stet
import you/plurals { Count, Message, Rules }

test "choosing a wording" {
  english = Rules("one: i = 1 and v = 0; other..one: other")
  expect english.category(Count("1")) == :one
  expect english.category(Count("1.0")) == :other
  expect english.category(Count("0–1")) == :other

  found = Message([
    ("one one", "a file in a folder"),
    ("=2 one", "a pair of files in a folder"),
    ("* one", "files in a folder"),
    ("* *", "files in folders"),
  ])

  expect found.choose(english, [Count("2"), Count.of_int(1)]) == "a pair of files in a folder"
}
```

## Putting the numbers in
`PreparedMessage` reads the placeholders in a message's wordings once, and you can then fill it as often as
you like.

```stet
import you/plurals { Count, Message, PreparedMessage, Rules, Style }

test "filling a wording" {
  english = Rules("one: i = 1 and v = 0")
  files = PreparedMessage(Message([("one", "# file"), ("*", "# files")]))
  expect files.fill(english, [Count("1")]) == "1 file"
  expect files.fill(english, [Count("1..3")]) == "1–3 files"

  style = Style(decimal_mark: ",", group_mark: ".")
  expect files.fill(english, [Count("1234.50")], style) == "1.234,50 files"
}
```

A wording is read from left to right. `##` is a plain `#`. A `#` with all the ASCII digits after it is
a placeholder for that argument, counting from 1, without leading zeros. `#` alone means `#1`, but only
in a message with exactly one argument. Preparing fails on any other placeholder, even in a variant
that no counts get, and gives the first one and its variant's keys. A wording may show an argument
several times or never, and what's put in is never read for placeholders. `prepared.message` is the
message that was prepared.

A style says how a count is written, and each of its parts is optional.

| Part of a style | Default | Meaning |
|-|-|-|
| `decimal_mark` | `.` | Goes before the fraction, which is never grouped. |
| `minus_sign` | `-` | Goes before a negative number. |
| `range_mark` | `–` | Goes between a range's ends, each written as a single number is. |
| `group_mark` | empty | Goes between the groups of a whole part. |
| `first_group_size` | 3 | The size of the group nearest the point. |
| `later_group_size` | 3 | The size of each group further left. |
| `min_digits_to_group` | 0 | The fewest digits that a whole part needs to be grouped at all. |
| `digits` | `0123456789` | One Unicode code point for each of 0 to 9. |

A style is refused if it lacks exactly ten different digits, if a group size is 0, if the decimal mark,
minus sign or range mark is empty, if any two of the decimal, group and range marks are equal, if the
minus sign is the decimal mark, or if a mark or the minus sign holds an ASCII digit or one of the style's.
Any other style is accepted, so the minus sign may be the same as the group mark or the range mark.

## Showing prices with their cents
`min_decimals` lists the fewest decimals to show, with one whole number from 0 to 20 for each argument.
Filling fails if the list has another size, or an entry above 20.

```stet
import you/plurals { Count, Message, PreparedMessage, Rules, Style }

test "filling in a price" {
  english = Rules("one: i = 1 and v = 0")
  bill = PreparedMessage(Message([
    ("one *", "#1 ticket for #2 dollars"),
    ("* *", "#1 tickets for #2 dollars"),
  ]))

  counts = [Count("3"), Count("4.5")]
  expect bill.fill(english, counts, min_decimals: [0, 2]) == "3 tickets for 4.50 dollars"
  expect bill.fill(english, counts, Style(decimal_mark: ","), [0, 2]) == "3 tickets for 4,50 dollars"

  price = PreparedMessage(Message([("one", "# dollar"), ("*", "# dollars")]))
  expect price.fill(english, [Count("1")], min_decimals: [2]) == "1.00 dollars"
}
```

A count with fewer decimals gets zeros at its end, and so does each end of a range. One with as many or
more is shown as it is, so 2.999 is never rounded.

The zeros are added before the wording is chosen, so the wording suits the number that a reader sees.
With two decimals, 1 is in the category of 1.00, and 0 gets a variant for `=0.00` but not one for `=0`.
`choose` and the searches take no such list. To have a search cover your prices, leave `max_decimals` at
least as high as the decimals that they show.

## Checks for translators
Three searches help a translator to finish a message. Each takes an optional `Search`, which says which
counts it covers and how long it may take.

### Samples
`samples` shows which numbers each category's wording has to suit. It lists the first five integers and the
first five decimals of each category, or as many as you ask for with `count`.

```stet
import you/plurals { Count, Rules }

test "listing sample numbers" {
  english = Rules("one: i = 1 and v = 0")
  found = plurals.samples(english, 2)
  expect found[0].category == :one and found[0].integers == [Count("1")]
  expect found[1].category == :other and found[1].integers == [Count("0"), Count("2")]
  expect found[1].decimals == [Count("0.0"), Count("0.1")]
}
```

### Missing variants
A `*` is taken to be worded for `other`. So counts are *uncovered* if their variant has a `*` for one that's
in any other category. `missing_variants` lists the variants to add, each with its keys and with example
counts that need it. The keys are those of the variant that the example gets, with a category in place of
each `*`. They spell out `other` too, since a new `*` could take counts from another variant.

```stet
import you/plurals { Count, Message, Rules }

test "finding a missing variant" {
  english = Rules("one: i = 1 and v = 0")
  found = Message([
    ("one one", "a file in a folder"),
    ("* one", "files in a folder"),
    ("* *", "files in folders"),
  ])

  missing = plurals.missing_variants(found, english)
  expect missing.size == 1 and missing[0].keys == "one other"
  expect missing[0].example == [Count("1"), Count("0")]
}
```

### Keeping exact keys
Earlier arguments decide first, so a variant that you add can take counts from one that has an exact key
for a later argument. In the message below, adding `other one` would take the counts 2 and 0 from `* =0`,
since 0 is in `one` in French. `missing_variants` therefore ends its list with the entries that prevent
that. Only these have a `copy_from`, which names the variant whose wording you can copy. It's the one that
their example gets before you add anything.

```stet
import you/plurals { Count, Message, Rules }

test "keeping the wording for free tickets" {
  french = Rules("one: i = 0,1")
  tickets = Message([
    ("one =0", "#1 billet gratuit"),
    ("* =0", "#1 billets gratuits"),
    ("one one", "#1 billet pour #2 euro"),
    ("one *", "#1 billet pour #2 euros"),
    ("* *", "#1 billets pour #2 euros"),
  ])

  missing = plurals.missing_variants(tickets, french)
  expect missing.size == 2
  expect missing[0].keys == "other one" and missing[0].copy_from is none
  expect missing[1].keys == "other =0" and missing[1].copy_from == "* =0"
  expect missing[1].example == [Count("2"), Count("0")]
}
```

Counts *lose an exact key* if their variant has one for an argument, and the variant that they'd get once
the list is added has none for it. For all such counts that it covers, the search also lists the keys of
the variant that they'd get, with the lost exact keys put back. It repeats that with the longer list until
no counts lose one. Each entry is listed once, with such counts as its example, even if those counts aren't
uncovered.

### Hidden numbers
A wording such as "one file" is wrong in Russian, where 21 gets the same variant as 1. `hidden_numbers`
lists such variants, each with the argument that it hides and two lists of counts that show it.

A variant hides an argument if its wording has no placeholder for it, and two lists of counts that both
get that variant differ in that argument's value. 1 and 1.0 have the same value, and 1 and -1 don't. A
range differs from every single number, and from a range with another value at either end.

```stet
import you/plurals { Count, Message, PreparedMessage, Rules }

test "finding a wording that hides its number" {
  russian = Rules("one: v = 0 and i % 10 = 1 and i % 100 != 11")
  files = PreparedMessage(Message([("one", "один файл"), ("*", "# файлов")]))

  hidden = plurals.hidden_numbers(files, russian)
  expect hidden.size == 1 and hidden[0].keys == "one" and hidden[0].argument == 1
  expect hidden[0].example == ([Count("1")], [Count("21")])
}
```

Each variant and argument is listed once, in the order of the variants and then of the arguments.

### What a search covers
All three searches cover single numbers from 0 up, of any size, with up to 20 decimals. If your counts
are shown whole, pass `search: Search { max_decimals: 0 }`. `missing_variants` and `hidden_numbers` also try
each number that an argument's keys name. A named number beyond `max_decimals` brings only itself into the
search, and not its negative or a range that ends in it. If your counts can be negative or ranges, ask those
two searches for either or both:

```stet
import you/plurals { Count, Message, Rules, Search }

test "asking for negative numbers and ranges" {
  english = Rules("one: i = 1 and v = 0")
  degrees = Message([("=1", "one degree"), ("*", "# degrees")])
  expect plurals.missing_variants(degrees, english).is_empty()

  below_zero = plurals.missing_variants(degrees, english, Search { include_negatives: true })
  expect below_zero[0].keys == "one" and below_zero[0].example == [Count("-1")]

  spans = plurals.missing_variants(degrees, english, Search { include_ranges: true })
  expect spans[0].keys == "one" and spans[0].example == [Count("0–1")]
}
```

| Option | What `missing_variants` and `hidden_numbers` then cover too |
|-|-|
| `include_negatives` | The negative of every number within `max_decimals`. Zero has none, though 0.5 has. |
| `include_ranges` | Every range whose two ends are numbers from 0 up within `max_decimals`, equal or in either order. With both options, an end still isn't negative. |

Each applies to every argument, so one may be a range while another is a single number. `samples`
ignores both.

A missing variant's example prefers a rising range (0–1) to a level or falling one (1–1, 2–0), as far
as these ranges go: those that start at a category's first integer or first decimal, and end at one of a
category's first ten integers or first ten decimals, as `samples` lists them. More ends are tried if an
argument's keys name ten or more numbers. So where a range rule's ends only rise further out, the
example may not: `one: n = 10; few: v = 1; one..other: few` with whole counts gives 10–0, and not 10–11.

A search that needs more than `max_steps` fails with `TooComplex`, and never returns part of a list. The
default allows some seconds of work, and up to about a gigabyte of memory. Looking for lost exact keys takes
steps too, but only if a variant is missing, and some variant has an exact key after a category or a `*`.

## All the calls
| Call | What it does | Fails with |
|-|-|-|
| `Count(text)` | Reads a number such as `-1.50`, or a range such as `1..3`, `1–3` or `1-3`. | `InvalidNumber` |
| `Count.of_int(n)` | Makes a count with no decimals. | |
| `Rules(text)` | Reads a language's rules. | `InvalidRules`, with a line and a column |
| `rules.category(count)` | Returns `zero`, `one`, `two`, `few`, `many` or `other`. | |
| `Message(variants)` | Makes a message from pairs of keys and a wording. | `InvalidMessage` |
| `message.choose(rules, counts)` | Returns a wording as you gave it. | `WrongArgumentCount` |
| `PreparedMessage(message)` | Reads the placeholders in a message's wordings. | `InvalidPlaceholder` |
| `prepared.fill(rules, counts, style, min_decimals)` | Returns the chosen wording with the counts in it. The last two are optional. | `WrongArgumentCount`, or `InvalidMinDecimals` with the reason |
| `Style(…)` | Says how counts are written. | `InvalidStyle`, with the reason |
| `samples(rules, count, search)` | Lists each category's first `count` (5) integers and decimals. | `TooComplex` |
| `missing_variants(message, rules, search)` | Lists keys to add, each with example counts. | `TooComplex` |
| `hidden_numbers(prepared, rules, search)` | Lists the variants that need a placeholder, each with two lists of counts. | `TooComplex` |

## What's proved
`stet prove` checks the statements below for every input. Reading the text of your rules and wordings is only
tested, so they're about the rules and wordings as the package read them.

- **Numbers.** Every text with the form of a number is accepted, and keeps its sign, the value of its
  whole part and each of its fraction digits. Any other text that's accepted is a range, with the two
  ends that were written. `Count.of_int` keeps its value, and a number or a range prints as itself.
- **Categories.** A number's category is that of the first rule that it meets, in exact arithmetic on
  any number of digits. A range's is that of the rule for its two ends, or else that of its end.
  Rules that are accepted never give a range a category that has no rule, apart from `other`.
- **Messages.** A message is accepted exactly when its keys are valid, each variant has as many as the
  others, one is a catch-all and no two mean the same. Each variant has the keys and wording you gave.
- **Choosing.** `choose` fails only for the wrong number of counts. Otherwise its variant fits them, and
  beats every other that fits, so a variant for exactly those numbers is never passed over.
- **Filling.** `fill` fails exactly when the number of counts is wrong, or `min_decimals` has the wrong
  size or an entry above 20. Otherwise it gives the chosen wording, with each placeholder replaced by
  its count.
- **Styles.** A count is shown with the style's digits, sign, marks and groups, and no digit is lost,
  added, changed or moved. A style that's accepted has the parts that you gave, and its digits all
  differ and are in none of its marks. Its decimal mark isn't its minus sign, or another of its marks.
- **Adding zeros.** With `min_decimals`, each number and each end of a range keeps its value, its sign
  and all of its digits, and gets just the zeros that it lacks. The counts with those zeros are the ones
  that choose the wording and are shown in it, so `fill` may pick another variant than `choose` does for
  the counts that you passed. A list with 0 for every argument gives the same text as no list.
- **Samples.** Every sample is in its category and within `max_decimals`, and a list has no repeats and
  no more than `count`. Every number that the search covers is among its category's samples, unless
  that list is full. So no category that has such a number is left out.
- **Missing variants.** Each example holds only counts that you asked about or that the argument's keys
  name. Without a `copy_from`, it really is uncovered, and its keys are those of the variant that it gets,
  with a category in place of each `*`. Any such counts that are uncovered, including negative numbers and
  ranges if you asked for them, have their keys in the list. Once you add the list, none of them is
  uncovered, and the same search finds nothing, unless it runs out of steps.
- **Keeping exact keys.** Once you add the whole list, none of those counts has lost an exact key. An
  entry with a `copy_from` has an example that really would lose one to entries that come before it. Its
  keys are those that the example would then get, with the lost ones put back, and `copy_from` names the
  variant that the example gets before you add anything.
- **Hidden numbers.** Each listed variant has no placeholder for the listed argument. Both lists in its
  example get that variant, differ in that argument's value, and hold only counts that
  `missing_variants` covers. Among those counts, no hidden number is left out.
- Reading rules or a wording, and all three searches, never loop forever.

It isn't proved that a search returns a list, since it may fail with `TooComplex`. Adding the missing
variants makes a message larger, so a search that fitted in `max_steps` may then fail. The proofs rely
on the claims of Stet's own libraries, and say nothing of a call that panics at one of the package's
eight checks of its own assumptions.

## What's checked on every call
- The searches use a greatest common divisor from a library that doesn't prove it. One that was wrong
  in a way that could lose numbers would cause a panic, and not a short list.

## What's only tested
`stet test` checks these on chosen and generated inputs, and none of them is proved.

- Valid rules are accepted and read correctly, including those for ranges. Generated conditions of any
  shape are written out and read back, and stray marks in them have to be refused. So do a repeated rule,
  and a leading zero after a comma. Lists of samples, whole and damaged, are compared with a slow model.
- A wording is read correctly: its placeholders are found, each is for the right argument, bad ones are
  refused, and the rest of its text is kept. Generated wordings are compared with a slow model.
- A style is refused for the other reasons above, a valid one is accepted, and the default one writes a
  count as it prints.
- Every valid range is accepted, and each refusal gives the right error.
- Samples are the smallest and in order, with one entry for each category, and no missing variant is listed
  twice. These tests run on generated rules and messages, and compare those two searches with a slow model
  that tries every small number.
- The missing variants come in the expected order with the expected examples, whose ranges rise where they
  can.
- Each round of keeping exact keys starts from the whole list so far, and lists an entry for all the counts
  that lose one, and `copy_from` has the standard spelling. The rounds are compared with really adding the
  list, again and again.
- The hidden numbers come in order with the expected examples, and none is listed twice. The list is
  compared with a slow model that tries every small number.
- Asking for negative numbers or ranges doesn't change the samples.
- Real languages' searches fit in `max_steps`, and it bounds the time and memory of others.
- `count`, `max_decimals` and `max_steps` have their defaults, and both options are off unless you ask.

## Checking a change's speed
`stet test` doesn't time anything. `slow/speed.py REVISION` compares this folder with an earlier revision on
choosing, filling, making a message and all three searches. It takes a few minutes, and fails if any of them
takes over 5% longer.
