import ./budget { TooComplex }
import ./helpers { counts_text }
import ./languages { arabic, english, french, latvian, russian }
import ./model { Form }
import ./plurals

fn shown(rules: Str, count: SampleCount, search: Search = Search {}) -> Text {
  lines = plurals.samples(Rules(rules), count, search).map(found => {
    "{found.category.name}: {counts_text(found.integers + found.decimals)}"
  })

  lines.join("; ")
}

test "each category shows its first integers and its first decimals" {
  expect shown("", 2) == "other: 0 1 0.0 0.1"
  expect shown(english, 3) == "one: 1; other: 0 2 3 0.0 0.1 0.2"
  expect shown(russian, 3) == "one: 1 21 31; few: 2 3 4; many: 0 5 6; other: 0.0 0.1 0.2"
  expect shown(french, 2) == "one: 0 1 0.0 0.1; many: 1000000 2000000; other: 2 3 2.0 2.1"
  expect shown(latvian, 2) == "zero: 0 10 0.0 10.0; one: 1 21 0.1 1.0; other: 2 3 0.2 0.3"
  expect shown(arabic, 2)
    .starts_with("zero: 0 0.0 0.00; one: 1 1.0 1.00; two: 2 2.0 2.00; few: 3 4")
}

test "a category that no number has is left out" {
  expect shown("one: n = 0..9; two: n = 2; few: i % 10 = 1 and i % 100 = 22", 1)
    == "one: 0 0.0; other: 10 0.1"

  expect shown("one: t % 10 = 0 and t != 0; few: w = 2 and v = 1", 1) == "other: 0 0.0"
  expect shown(russian, 1, Search { max_decimals: 0 }) == "one: 1; few: 2; many: 0"
}

test "a rare category is found, even beyond the range of an Int" {
  expect shown("one: i % 1009 = 5 and i % 1013 = 7 and v = 0", 1).starts_with("one: 510559;")
  expect shown("one: t = 123 and f = 12300 and v = 7 and i = 5", 9).starts_with("one: 5.0012300;")
  expect shown("one: i != 0..9223372036854775807 and i % 10 = 3", 1)
    .starts_with("one: 9223372036854775813 9223372036854775813.0;")
}

test "max_decimals says how far fractions are searched" {
  expect shown("one: w = 21", 1) == "other: 0 0.0"
  expect shown("one: w = 21", 1, Search { max_decimals: 21 })
    == "one: 0.000000000000000000001; other: 0 0.0"
}

test "a search that's too long fails, and doesn't return a part of the list" {
  search = Search { max_steps: 10_000 }
  expect shown("one: i % 999983 = 5 and i % 1000003 = 7", 1, search) fails TooComplex { .. }
  expect shown(english, Int.max_value(), search) fails TooComplex { .. }
  expect shown(english, 1, Search { ..search, max_decimals: 1 << 50 }) fails TooComplex { .. }
}

// Whether `max_steps` is too few, though three times as many are enough.
fn runs_out(rules: Str, count: SampleCount, max_decimals: Size, max_steps: Size) -> Bool {
  _ = shown(rules, count, Search { max_decimals, max_steps: 3 * max_steps })
  _ = shown(rules, count, Search { max_decimals, max_steps }) catch TooComplex { .. } {
    return true
  }

  false
}

test "whatever makes a search slow or large counts against max_steps" {
  // These keep many numbers, try long ones, and keep long ones.
  expect runs_out("", 1000, 0, 80_000)
  expect runs_out("", 1, 200, 2_000_000)
  expect runs_out("one: v = 100 and f = 0", 3000, 100, 1_800_000)

  // A long rule is paid for by each number that's kept, and by each class that's tried.
  long_rule = "one: v = " + List.filled(1000, "1").join(",")
  expect runs_out(long_rule, 1000, 0, 500_000)
  expect runs_out(long_rule, 1, 50, 1_000_000)
}

test "a long number counts against max_steps for each relation that reads its digits" {
  expect runs_out("one: " + List.filled(100, "f % 1 = 1").join(" or "), 1, 100, 2_000_000)
}

type FewSamples = Int where 1 <= it <= 6
type FewDecimals = Size where it <= 2

// The model's spans end at 20 and its remainders repeat every 30, so each 30 numbers after those
// hold another sample of each kind, if there are any more.
test "the samples are those that trying every number finds" (
  seed: u64,
  count: FewSamples,
  max_decimals: FewDecimals,
) {
  rules = model.drawn_rules(seed)
  var found = Map<(Form, Bool), List<Text>>()
  for number in model.all_numbers(21 + 30 * count, max_decimals) {
    edit first = found.get_or_insert((model.form_of(rules, number), number.decimals > 0), [])
    if first.size < count { first.push(number.show()) }
  }

  var lines = List<Text>()
  for form in Form.all {
    both = (found.get((form, false)) else []) + (found.get((form, true)) else [])
    if not both.is_empty() { lines.push("{form.name}: {both.join(" ")}") }
  }

  expect shown(model.rules_text(rules), count, Search { max_decimals }) == lines.join("; ")
}
