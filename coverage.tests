import ./budget { TooComplex }
import ./languages { arabic, english, french, russian }
import ./model { Form, ModelRule, Written }
import ./plurals

fn message_of(keys: [Text]) -> Message {
  Message(keys.map(each_keys => (each_keys[..], each_keys[..])))
}

// The variants' keys are separated by commas.
fn gaps(rules: Str, keys: Str, search: Search = Search {}) -> Text {
  translation = message_of(keys.split_text(", ").map(each_keys => "{each_keys}"))
  found = plurals.missing_variants(translation, Rules(rules), search)
  found.map(gap => "{gap.keys} ({gap.example.map(count => "{count}").join(" ")})").join(", ")
}

test "a category with no variant is missing, apart from other" {
  expect gaps(english, "one, *") == ""
  expect gaps(english, "other, *") == "one (1)"
  expect gaps(russian, "one, *") == "few (2), many (0)"
  expect gaps(french, "one, *") == "many (1000000)"
  expect gaps(english, "") == ""
}

test "exact numbers cover a category only if they're all that it has" {
  expect gaps(english, "=1, *") == ""
  expect gaps(russian, "=1, few, many, *") == "one (21)"
  expect gaps(french, "=0, =1, many, *") == "one (0.0)"
  expect gaps(french, "=0, =1, many, *", Search { max_decimals: 0 }) == ""
}

test "each combination of categories needs a variant" {
  expect gaps(english, "one one, one *, * one, * *") == ""
  expect gaps(english, "one *, * one, * *") == "one one (1 1)"
  expect gaps(english, "one one, * *") == "one other (1 0), other one (0 1)"
  expect gaps(english, "=1 one, * *") == "other one (0 1), one other (1 0)"
}

test "a variant that hides a better one is caught" {
  expect gaps(english, "=0 *, one one, one *, * one, * *") == "=0 one (0 1)"
}

test "too many combinations fail, and don't give a part of the list" {
  expect gaps(arabic, "* ".repeat(30), Search { max_steps: 1_000_000 }) fails TooComplex { .. }
}

test "every number of an example counts against max_steps, so that memory is bounded too" {
  expect gaps(english, "* ".repeat(10), Search { max_steps: 400_000 }) fails TooComplex { .. }
  expect gaps(english, "* ".repeat(10), Search { max_steps: 800_000 }).count("(") == 1023
}

table Key     | text: Str | rank: Int {
  anything    | "*"       | 0
  zero        | "zero"    | 1
  one         | "one"     | 1
  other       | "other"   | 1
  exactly_0   | "=0"      | 2
  exactly_1   | "=1"      | 2
  exactly_1_0 | "=1.0"    | 2
}

type Pairs = List<(Key, Key)> where it.size <= 8

// What a key can see of a number: its exact key if there's one, and its category.
data Seen { exact: Text, form: Form }

fn seen_as(rules: [ModelRule], number: Written) -> Seen {
  exact = "={number.show()}"
  is_named = Key.all.any(key => key.text == exact)
  Seen { exact: if is_named { exact } else { "" }, form: model.form_of(rules, number) }
}

fn takes(key: Key, seen: Seen) -> Bool {
  key.text == "*" or key.text == seen.exact or key.text == seen.form.name
}

fn key_to_add(key: Key, seen: Seen) -> Str {
  if key == :anything { seen.form.name } else { key.text }
}

test "choices and gaps are those that trying every number finds" (seed: u64, drawn: Pairs) {
  rules = model.drawn_rules(seed)
  pairs = Set.of(drawn + [(Key.anything, Key.anything)]).keys()
  keys = pairs.map(((a, b)) => "{a.text} {b.text}")
  translation = message_of(keys)
  parsed = Rules(model.rules_text(rules))

  var kinds = Map<Seen, Count>()
  for number in model.all_numbers(81, 1) { kinds[seen_as(rules, number)] = Count(number.show()) }

  var expected = Set<Text>()
  for first, first_count in kinds {
    for second, second_count in kinds {
      fitting = pairs.filter(((a, b)) => takes(a, first) and takes(b, second))
      (a, b) = fitting.max_by(((x, y)) => (x.rank, y.rank)) else panic("there's a catch-all")
      expect translation.choose(parsed, [first_count, second_count]) == "{a.text} {b.text}"
      if (a == :anything and first.form != :other) or (b == :anything and second.form != :other) {
        expected.add("{key_to_add(a, first)} {key_to_add(b, second)}")
      }
    }
  }

  found = plurals.missing_variants(translation, parsed, Search { max_decimals: 1 })
  expect found.map(gap => gap.keys).sorted() == expected.keys().sorted()
}

type Triples = List<(Key, Key, Key)> where it.size <= 8

test "once the missing variants are added, their examples get them and none is missing" (
  seed: u64,
  drawn: Triples,
) {
  rules = model.drawn_rules(seed)
  keys = Set.of(drawn.map(((a, b, c)) => "{a.text} {b.text} {c.text}") + ["* * *"]).keys()
  parsed = Rules(model.rules_text(rules))
  search = Search { max_decimals: 2 }
  found = plurals.missing_variants(message_of(keys), parsed, search)

  mended = message_of(keys + found.map(gap => gap.keys))
  for gap in found { expect mended.choose(parsed, gap.example) == gap.keys }
  expect plurals.missing_variants(mended, parsed, search).is_empty()
}
