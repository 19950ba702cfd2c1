import ./budget { TooComplex }
import ./helpers { both_options, gaps, message_of, negatives, whole_counts, with_ranges }
import ./languages { arabic, czech, english, french, long_english, russian }
import ./model {
  Form, Key, Language, ModelRule, Seen, Written, drawn_variants, keys_text, model_choice, seen_as,
}
import ./plurals

test "a category with no variant is missing, apart from other" {
  expect gaps(english, "one, *") == ""
  expect gaps(english, "other, *") == "one (1)"
  expect gaps(russian, "one, *") == "few (2), many (0)"
  expect gaps(french, "one, *") == "many (1000000)"
  expect gaps(english, "") == ""
}

test "exact numbers cover a category only if they're all that it has" {
  expect gaps(english, "=1, *") == ""
  expect gaps(russian, "=1, few, many, *") == "one (21)"
  expect gaps(french, "=0, =1, many, *") == "one (0.0)"
  expect gaps(french, "=0, =1, many, *", whole_counts) == ""
}

test "a category is still missing after its first numbers have been named" {
  expect gaps(russian, "=1, =21, =31, =41, few, many, *") == "one (51)"

  named = List.filled_by(1001, at => "={at}").join(", ")
  expect gaps(russian, "{named}, *") == "one (1001), few (1002), many (1005)"
}

test "a named number is tried even if it's negative, or has more decimals than the search" {
  expect gaps(english, "=-1 *, one one, one *, * one, * *") == "=-1 one (-1 1)"
  expect gaps(english, "* =-2, * one, one one, * *") == "one other (1 0), one =-2 (1 -2)"
  expect gaps(english, "=0.50 *, one one, one *, * one, * *", whole_counts) == "=0.50 one (0.50 1)"
}

test "each combination of categories needs a variant" {
  expect gaps(english, "one one, one *, * one, * *") == ""
  expect gaps(english, "one *, * one, * *") == "one one (1 1)"
  expect gaps(english, "one one, * *") == "one other (1 0), other one (0 1)"
  expect gaps(english, "=1 one, * *") == "other one (0 1), one other (1 0)"
}

test "a variant that hides a better one is caught" {
  expect gaps(english, "=0 *, one one, one *, * one, * *") == "=0 one (0 1)"
}

test "a negative number is uncovered only if those are asked for" {
  expect gaps(english, "=1, *") == ""
  expect gaps(english, "=1, *", negatives) == "one (-1)"
  expect gaps(english, "=1, =-1, *", negatives) == ""
  expect gaps(czech, "=1, =-1, =2, =3, =4, =-2, =-3, many, *", negatives) == "few (-4)"
  expect gaps(english, "=-1, *", negatives) == "one (1)"
}

test "zero has no negative, though 0.5 has" {
  expect gaps("zero: n = 0", "=0, *", Search { ..negatives, max_decimals: 0 }) == ""
  expect gaps("zero: n = 0", "=0, =0.0, *", Search { ..negatives, max_decimals: 1 }) == ""
  expect gaps("few: i = 0 and v = 1 and f = 5", "=0.5, *", negatives) == "few (-0.5)"
}

test "a named number beyond max_decimals doesn't bring its negative" {
  expect gaps("few: v = 1", "=0.5, *", Search { ..negatives, max_decimals: 0 }) == ""
}

test "each argument may be negative, whatever the others' keys name" {
  keys = "=1 =1, =1 *, * =1, * *"
  expect gaps(english, keys) == ""
  expect gaps(english, keys, negatives)
    == "other one (0 -1), =1 one (1 -1), one other (-1 0), one =1 (-1 1), one one (-1 -1)"
      + ", other =1 (0 1) from * =1"

  expect gaps(english, "=1 one, =-1 one, =1 *, =-1 *, * =1, * *", negatives)
    == "other one (0 -1), other =1 (0 1) from * =1"
}

test "a range is uncovered only if those are asked for, and no exact key takes it" {
  expect gaps(english, "=1, *", with_ranges) == "one (0–1)"
  expect gaps(english, "=1, =-1, *", both_options) == "one (0–1)"

  keys = "=1, =2, =3, =4, many, *"
  expect gaps(czech, keys) == ""
  expect gaps(czech, keys, with_ranges) == "one (0–1), few (0–2)"
  expect gaps(czech, "{keys}, one, few", both_options) == ""
}

test "a range that can't rise is still an example" {
  expect gaps("zero: n = 0", "=0, *", Search { ..with_ranges, max_decimals: 0 }) == "zero (0–0)"

  expect gaps("zero: n = 0; few: v = 1; other..zero: few", "zero, *", Search {
    ..with_ranges,
    max_decimals: 0,
  }) == "few (1–0)"
}

test "range rules can leave a category with no ranges" {
  rules = "{english}; one..one: other; other..one: other"
  expect gaps(rules, "=1, *", with_ranges) == ""
  expect gaps(rules, "=1, *", both_options) == "one (-1)"
}

test "a category that only a range reaches is missing, if covered numbers can be its ends" {
  whole = Search { ..with_ranges, max_decimals: 0 }
  expect gaps("few: v = 1; other..other: few", "*", whole) == "few (0–1)"

  rules = "one: v = 1; few: v = 2; one..other: few"
  expect gaps(rules, "*", whole) == ""
  expect gaps(rules, "*", Search { ..whole, max_decimals: 1 }) == "one (0.0), few (0.0–1)"

  // Naming a number doesn't make it an end.
  expect gaps(rules, "=0.5, *", whole) == ""
}

test "a range rises by the values of its ends, and not by how they're written" {
  rules = "few: v = 3; many..one: few"
  search = Search { ..with_ranges, max_decimals: 2 }
  keys = "one, many, *"
  expect gaps("many: n = 9; one: n = 8..10; {rules}", keys, search) == "few (9–10)"
  expect gaps("many: n = 1 and v = 0; one: i = 1; {rules}", keys, search) == "few (1–1.1)"
  expect gaps("many: v = 1 and f = 5; one: v = 2 and f = 6,50,51; {rules}", keys, search)
    == "few (0.5–0.51)"
}

test "only a category's first ten numbers are tried as a range's end, unless more are named" {
  search = Search { ..with_ranges, max_decimals: 0 }
  rules = "few: v = 1; one..other: few"
  expect gaps("one: n = 9; {rules}", "one, *", search) == "few (9–10)"
  expect gaps("one: n = 10; {rules}", "one, *", search) == "few (10–0)"
}

test "one argument may be a range while another is a single number" {
  keys = "=1 =1, =1 *, * =1, * *"
  expect gaps(english, keys, with_ranges)
    == "other one (0 0–1), =1 one (1 0–1), one other (0–1 0), one =1 (0–1 1), one one (0–1 0–1)"
      + ", other =1 (0 1) from * =1"

  expect gaps(english, keys, both_options) == gaps(english, keys, negatives)
  expect gaps(english, "=1 =1, =-1 one, =1 one, * =1, other one, one other, * *", both_options)
    == "one =1 (0–1 1), one one (0–1 -1)"
}

test "an example has a rising range where it could have had a level one for another argument" {
  keys = "=1 =0, one other, other zero, one one, other one, zero zero, zero one, zero other, * *"
  expect gaps("zero: n = 0; one: n = 1", keys, Search { ..with_ranges, max_decimals: 0 })
    == "one zero (0–1 0)"
}

test "the counts that are asked for count against max_steps" {
  keys = "{"=1 ".repeat(10)}, {"* ".repeat(10)}"
  search = each(negatives, with_ranges, both_options)
  _ = gaps(english, keys, Search { max_steps: 1_000_000 })
  expect gaps(english, keys, Search { ..search, max_steps: 1_000_000 }) fails TooComplex { .. }
}

test "finding the category of each range that's tried counts against max_steps" {
  search = Search { ..whole_counts, max_steps: 30_000 }
  expect gaps(long_english, "*", search) == "one (1)"

  ranges = Search { ..search, include_ranges: true }
  expect gaps(long_english, "*", ranges) fails TooComplex { max_steps: 30_000 }
  expect gaps(long_english, "*", Search { ..ranges, max_steps: 100_000 }) == "one (1)"
}

test "a catch-all for six arguments lacks every combination but the one with only other" {
  found = plurals.missing_variants(message_of(["* * * * * *"]), Rules(arabic), both_options)
  expect found.size == 46_655 and found[0].keys == "zero zero zero zero zero zero"
}

test "too many combinations fail, and don't give a part of the list" {
  expect gaps(arabic, "* ".repeat(30), Search { max_steps: 1_000_000 }) fails TooComplex { .. }
}

test "every number of an example counts against max_steps, so that memory is bounded too" {
  expect gaps(english, "* ".repeat(10), Search { max_steps: 400_000 }) fails TooComplex { .. }
  expect gaps(english, "* ".repeat(10), Search { max_steps: 800_000 }).count("(") == 1023
}

test "every variant that's looked at counts against max_steps" {
  keys = List.filled_by(1000, at => "={at}, ").join("") + "*"
  expect gaps("", keys, Search { max_decimals: 0, max_steps: 500_000 }) fails TooComplex { .. }
  expect gaps("", keys, Search { max_decimals: 0, max_steps: 1_500_000 }) == ""
}

test "a long exact key counts against max_steps each time that it's tried or kept" {
  search = Search { max_decimals: 0, max_steps: 1_000_000 }
  long = "9".repeat(10_000)

  kept = "{"* ".repeat(7)}, {"* ".repeat(8)}"
  expect gaps(english, "=9 {kept}", search).count("=9") == 127
  expect gaps(english, "={long} {kept}", search) fails TooComplex { .. }

  tried = "{"other ".repeat(9)}, {"* ".repeat(10)}"
  expect gaps(english, "=9 {tried}", search).count("9") == 0
  expect gaps(english, "={long} {tried}", search) fails TooComplex { .. }
}

// Returns a number for each way that the search's numbers can look to one argument's keys.
fn kinds_of_number(rules: [ModelRule], keys: [Key]) -> Map<Seen, Count> {
  var kinds = Map<Seen, Count>()
  for number in model.all_numbers(81, 1) {
    kinds[seen_as(number.show(), model.form_of(rules, number), keys)] = Count(number.show())
  }

  // These two are only searched if they're named.
  if keys.has(:minus_1) {
    form = model.form_of(rules, Written { whole: 1, decimals: 0, fraction: 0 })
    kinds[Seen { exact: "=-1", form }] = Count("-1")
  }

  if keys.has(:exactly_0_50) {
    form = model.form_of(rules, Written { whole: 0, decimals: 2, fraction: 50 })
    kinds[Seen { exact: "=0.50", form }] = Count("0.50")
  }

  kinds
}

fn key_to_add(key: Key, seen: Seen) -> Key {
  if key == :anything { Key.from_name(seen.form.name) else panic("a form has a key") } else { key }
}

// Returns a count for each way that those in a search can look to one argument's keys. It's a
// level or falling range only if it has to be.
fn kinds_of_count(language: Language, keys: [Key], search: Search) -> Map<Seen, Count> {
  rules = language.rules
  var kinds = kinds_of_number(rules, keys), numbers = Map<Form, List<Written>>()
  for number in model.all_numbers(81, 1) {
    numbers.get_or_insert(model.form_of(rules, number), []).push(number)
    if search.include_negatives and (number.whole != 0 or number.fraction != 0) {
      text = "-{number.show()}"
      kinds[seen_as(text, model.form_of(rules, number), keys)] = Count(text)
    }
  }

  if search.include_ranges {
    for first, starts in numbers {
      for last, ends in numbers {
        // If any range between two forms rises, the widest does.
        start = starts.min_by(tenths) else panic("a form is listed with a number")
        end = ends.max_by(tenths) else panic("a form is listed with a number")
        seen = Seen { exact: "", form: language.range_rules.get((first, last)) else last }
        if not kinds.has(seen) or is_level_or_falling(kinds[seen]) {
          kinds[seen] = Count("{start.show()}..{end.show()}")
        }
      }
    }
  }

  kinds
}

fn tenths(number: Written) -> Int { number.whole * 10 + number.fraction }

// Returns the keys to add for two counts that look like this, or none if they're covered.
fn model_gap(pairs: [List<Key>], first: Seen, second: Seen) -> List<Key>? {
  (a, b) = model_choice(pairs, first, second)
  if (a == :anything and first.form != :other) or (b == :anything and second.form != :other) {
    return [key_to_add(a, first), key_to_add(b, second)]
  }

  none
}

// Returns the keys that two counts get from `longer`, with their lost exact keys put back, or none
// if they lose none.
fn model_loss(pairs: [List<Key>], longer: [List<Key>], first: Seen, second: Seen) -> List<Key>? {
  (a, b) = model_choice(pairs, first, second)
  if a.rank < 2 and b.rank < 2 { return none }
  (c, d) = model_choice(longer, first, second)
  (loses_a, loses_b) = (a.rank == 2 and c.rank < 2, b.rank == 2 and d.rank < 2)
  if not loses_a and not loses_b { return none }
  [if loses_a { a } else { c }, if loses_b { b } else { d }]
}

// Returns all the keys to add, each with the fewest level or falling ranges that its example needs.
fn model_list(
  pairs: [List<Key>],
  first_kinds: Map<Seen, Count>,
  second_kinds: Map<Seen, Count>,
) -> Map<Text, Int> {
  var fewest = Map<List<Key>, Int>()
  loop {
    listed = fewest.keys()
    longer = pairs + listed
    for first, first_count in first_kinds {
      for second, second_count in second_kinds {
        needed = if listed.is_empty() {
          model_gap(pairs, first, second)
        } else {
          model_loss(pairs, longer, first, second)
        }

        keys = needed else continue
        flaws = [first_count, second_count].count(is_level_or_falling)
        fewest[keys] = min(flaws, fewest.get(keys) else flaws)
      }
    }

    if fewest.size == listed.size {
      return Map.of(listed, keys => (keys_text(keys), fewest[keys]))
    }
  }
}

test "choices and gaps are those that trying every count finds" (seed: u64) {
  language = model.drawn_language(seed, is_narrow: each(false, true))
  search = Search {
    max_decimals: 1,
    include_negatives: each(false, true),
    include_ranges: each(false, true),
  }

  pairs = drawn_variants(seed, 2)
  translation = message_of(pairs.map(keys => keys_text(keys)))
  parsed = Rules(language.text())

  first_kinds = kinds_of_count(language, pairs.map(keys => keys[0]), search)
  second_kinds = kinds_of_count(language, pairs.map(keys => keys[1]), search)
  for first, first_count in first_kinds {
    for second, second_count in second_kinds {
      (a, b) = model_choice(pairs, first, second)
      expect translation.choose(parsed, [first_count, second_count]) == "{a.text} {b.text}"
    }
  }

  found = plurals.missing_variants(translation, parsed, search)
  expected = model_list(pairs, first_kinds, second_kinds)
  expect found.map(gap => gap.keys).sorted() == expected.keys().sorted()
}

fn as_float(number: Number) -> F64 { "{number}".to_float() else panic("a number prints as one") }

fn is_level_or_falling(count: Count) -> Bool {
  count is :range(start, end) and as_float(start) >= as_float(end)
}

// These rules' categories all start below 5, so the limit on a range's ends plays no part.
test "no example has a level or falling range that it could do without" (seed: u64) {
  language = model.drawn_language(seed, is_narrow: true)
  pairs = drawn_variants(seed, 2)
  search = Search { max_decimals: 1, include_negatives: each(false, true), include_ranges: true }

  first_kinds = kinds_of_count(language, pairs.map(keys => keys[0]), search)
  second_kinds = kinds_of_count(language, pairs.map(keys => keys[1]), search)
  fewest = model_list(pairs, first_kinds, second_kinds)

  parsed = Rules(language.text())
  found = plurals.missing_variants(message_of(pairs.map(keys => keys_text(keys))), parsed, search)
  expect Map.of(found, gap => (gap.keys, Int(gap.example.count(is_level_or_falling)))) == fewest
}

type NamedCount = Size where it <= 120

// Each 30 numbers from 21 on hold another of every category that has any more, so the model looks
// far enough.
test "a missing category's example is its first number that no key names" (
  seed: u64,
  named_count: NamedCount,
) {
  rules = model.drawn_rules(seed)
  numbers = model.all_numbers(named_count + 51, 0)

  var expected = List<Text>()
  for form in Form.all {
    if form == :other { continue }
    first = numbers[named_count..].first_where(number => model.form_of(rules, number) == form)
    if first is some(number) { expected.push("{form.name} ({number.show()})") }
  }

  keys = numbers[..named_count].map(number => "={number.show()}") + ["*"]
  expect gaps(model.rules_text(rules), keys.join(", "), whole_counts) == expected.join(", ")
}

type ArgumentCount = Size where 1 <= it <= 4

test "once the missing variants are added, their examples get them and none is missing" (
  seed: u64,
  argument_count: ArgumentCount,
) {
  keys = drawn_variants(seed, argument_count).map(each_keys => keys_text(each_keys))
  language = model.drawn_language(seed, is_narrow: each(false, true))
  parsed = Rules(language.text())
  search = Search {
    max_decimals: 2,
    include_negatives: each(false, true),
    include_ranges: each(false, true),
  }

  found = plurals.missing_variants(message_of(keys), parsed, search)

  mended = message_of(keys + found.map(gap => gap.keys))
  for gap in found { expect mended.choose(parsed, gap.example) == gap.keys }
  expect plurals.missing_variants(mended, parsed, search).is_empty()
}
