import random
import ./budget { TooComplex }
import ./helpers { both_options, counts_text, negatives, whole_counts, with_ranges }
import ./languages { arabic, czech, english, french, icelandic, latvian, long_english, russian }
import ./message { Message }
import ./model { Form, Key, Language, Seen, Written, keys_text, model_choice, seen_as }
import ./plurals

fn hiding(rules: Str, variants: [(Str, Str)], search: Search = Search {}) -> Text {
  list = plurals.hidden_numbers(PreparedMessage(Message(variants)), Rules(rules), search)
  list.map(hidden_text).join(", ")
}

fn hidden_text(found: HiddenNumber) -> Text {
  (first, second) = found.example
  "{found.keys} #{found.argument} ({counts_text(first)} / {counts_text(second)})"
}

test "a Russian wording for one hides its number, since 21 gets it too" {
  rules = "one: v = 0 and i % 10 = 1 and i % 100 != 11; "
    + "few: v = 0 and i % 10 = 2..4 and i % 100 != 12..14; many: v = 0"

  rest: List<(Str, Str)> = [("few", "# файла"), ("many", "# файлов"), ("*", "# файла")]
  expect hiding(rules, [("one", "один файл")] + rest) == "one #1 (1 / 21)"
  expect hiding(rules, [("one", "один файл"), ("=1", "один файл")] + rest) == "one #1 (21 / 31)"
  expect hiding(rules, [("one", "# файл"), ("=1", "один файл")] + rest) == ""
}

const a_file: [(Str, Str); 2] = [("one", "a file"), ("*", "# files")]

test "a negative number or a range is hidden only if those are asked for" {
  expect hiding(english, a_file) == ""
  expect hiding(english, a_file, negatives) == "one #1 (1 / -1)"
  expect hiding(english, a_file, with_ranges) == "one #1 (1 / 0–1)"
}

test "one value isn't hidden, however many ways it's written" {
  expect hiding("one: n = 1", a_file) == ""
  expect hiding("one: n = 1 and v = 0; two: n = 1", [("other", "#"), ("*", "one")]) == ""

  five: List<(Str, Str)> = [("one", "#"), ("*", "five")]
  expect hiding("one: n != 5", five) == ""
  expect hiding("one: n != 5", five, negatives) == "* #1 (5 / -5)"
}

test "a second value counts only if it's within max_decimals" {
  rules = "one: n = 1 or n = 5 and v = 3"
  expect hiding(rules, a_file, Search { max_decimals: 2 }) == ""
  expect hiding(rules, a_file, Search { max_decimals: 3 }) == "one #1 (1 / 5.000)"
}

test "a second value is found however far out it is" {
  expect hiding("one: n = 1,9000000000000000000", a_file) == "one #1 (1 / 9000000000000000000)"
  expect hiding("one: n = 1 or n = 5 and v = 20", a_file) == "one #1 (1 / 5.{"0".repeat(20)})"
}

test "a variant's two values may be in different categories" {
  expect hiding("one: n = 1; two: n = 2", [("other", "#"), ("*", "a few")]) == "* #1 (1 / 2)"
}

test "zero has no negative, and a level range isn't a single number" {
  nothing: List<(Str, Str)> = [("zero", "nothing"), ("*", "#")]
  expect hiding("zero: n = 0", nothing, negatives) == ""
  expect hiding("zero: n = 0; other..zero: other", nothing, with_ranges) == "zero #1 (0 / 0–0)"
}

test "a category that only ranges reach hides a number if their ends can vary" {
  rules = "one: n = 1; two: n = 2; few: v = 30; one..two: few"
  spans: List<(Str, Str)> = [("few", "one or two"), ("*", "#")]
  expect hiding(rules, spans, with_ranges) == ""
  expect hiding("{rules}; two..one: few", spans, with_ranges) == "few #1 (1–2 / 2–1)"
  expect hiding(rules.replace("n = 2", "n = 2 or n = 3 and v = 2"), spans, with_ranges)
    == "few #1 (1–2 / 1–3.00)"
}

test "a number that a key names is covered, for that argument alone" {
  expect hiding(english, [("=-1 =0", "a"), ("one *", "#2"), ("* *", "#1 #2")], whole_counts)
    == "one * #1 (1 2 / -1 2)"

  expect hiding(english, [("=0 =-1", "a"), ("one *", "#2"), ("* *", "#1 #2")], whole_counts) == ""
  expect hiding(english, [("=0.5 *", "a half"), ("* *", "#1 #2")], whole_counts)
    == "=0.5 * #2 (0.5 0 / 0.5 2)"
}

const folders: [(Str, Str); 5] = [
  ("* *", "#1 files, ##2"),
  ("=0 *", "no files"),
  ("one one", "a file in a folder"),
  ("one *", "a file in #2 folders"),
  ("few few", "some"),
]

test "the list is in the order of the variants, and then of the arguments" {
  expect hiding(english, folders) == "* * #2 (2 0 / 2 2), =0 * #2 (0 0 / 0 2)"
  expect hiding(english, [("one *", ""), ("* *", "")], negatives)
    == "one * #1 (1 0 / -1 0), one * #2 (1 0 / 1 2), * * #1 (0 0 / 2 0), * * #2 (0 0 / 0 2)"

  expect hiding(english, [("", "no arguments")]) == ""
}

test "a variant's keys are given in their standard spelling" {
  expect hiding(english, [("01  other", "a"), ("* *", "#1 #2")]) == "=1 other #2 (1 0 / 1 2)"
}

test "too many combinations fail, and don't give a part of the list" {
  expect hiding(english, folders, Search { max_steps: 1 }) fails TooComplex { max_steps: 1 }
  expect hiding(arabic, [("* ".repeat(30), "")], Search { max_steps: 1_000_000 }) fails TooComplex {
    ..,
  }
}

test "real languages need few steps" {
  rules = each(arabic, czech, english, french, icelandic, latvian, long_english, russian)
  search = Search { ..both_options, max_steps: 2_000_000 }
  expect hiding(rules, [("* * *", "")], search).count("#") == 3
}

test "every example that's kept counts against max_steps" {
  search = Search { max_decimals: 0, max_steps: 1_000_000 }
  expect hiding("", [("* ".repeat(50), "")], search).count("#") == 50
  expect hiding("", [("* ".repeat(200), "")], search) fails TooComplex { .. }
}

test "finding the categories of each combination counts against max_steps" {
  catch_all = "* ".repeat(8)
  search = Search { ..whole_counts, max_steps: 1_000_000 }
  expect hiding(long_english, [(catch_all, "")], search) fails TooComplex { max_steps: 1_000_000 }

  prepared = PreparedMessage(Message([(catch_all, "")]))
  enough = Search { ..search, max_steps: 3_000_000 }
  list = plurals.hidden_numbers(prepared, Rules(long_english), enough)
  expect list.map(found => found.argument) == [1, 2, 3, 4, 5, 6, 7, 8]
}

fn hundredths(number: Written) -> Int {
  number.whole * 100 + number.fraction * Int(10).pow(2 - number.decimals)
}

// A number's value in hundredths, or those of a range's ends.
type Value = List<Int>

// Returns the values that a search covers, by how they look to one argument's keys.
fn values_by_look(language: Language, keys: [Key], search: Search) -> Map<Seen, Set<Value>> {
  var values = Map<Seen, Set<Value>>(), ends = Map<Form, Set<Int>>()
  for number in model.all_numbers(81, search.max_decimals) {
    (form, value) = (model.form_of(language.rules, number), hundredths(number))
    ends.get_or_insert(form, Set()).add(value)
    values.get_or_insert(seen_as(number.show(), form, keys), Set()).add([value])
    if search.include_negatives and value != 0 {
      values.get_or_insert(seen_as("-{number.show()}", form, keys), Set()).add([-value])
    }
  }

  for key in keys {
    (form, value) = judge(language, Count(key.text.strip_prefix("=") else continue))
    values.get_or_insert(Seen { exact: key.text, form }, Set()).add(value)
  }

  if not search.include_ranges { return values }
  for first, starts in ends {
    for last, stops in ends {
      seen = Seen { exact: "", form: language.range_rules.get((first, last)) else last }
      for start in starts.keys().last_items(3) {
        for stop in stops.keys().last_items(3) {
          values.get_or_insert(seen, Set()).add([start, stop])
        }
      }
    }
  }

  values
}

// Returns the form and the value that the model gives a count, going by how it prints.
fn judge(language: Language, count: Count) -> (Form, Value) {
  var forms = List<Form>(), value = Value()
  for end in "{count}".split_text("–") {
    (whole, fraction) = end.trim_prefix("-").cut('.')
    number = Written {
      whole: whole.parse_int(),
      decimals: (fraction else "").size,
      fraction: (fraction else "0").parse_int(),
    }

    forms.push(model.form_of(language.rules, number))
    value.push(if end.starts_with("-") { -hundredths(number) } else { hundredths(number) })
  }

  [first, last] = forms else return (forms[0], value)
  (language.range_rules.get((first, last)) else last, value)
}

test "the hidden numbers are those that trying every count finds" (seed: u64) {
  var rng = random.stream(seed, 3)
  language = model.drawn_language(seed, is_narrow: each(false, true))
  search = Search {
    max_decimals: rng.between(0, 1),
    include_negatives: rng.chance(0.5),
    include_ranges: rng.chance(0.5),
  }

  var pairs = model.drawn_variants(seed, 2)
  rng.shuffle(edit pairs)
  wordings = pairs.map(_ => model.any_of(edit rng, ["", "##1 ##2", "#1", "#2 #2", "#2 #1"]))
  keys = [pairs.map(pair => pair[0]), pairs.map(pair => pair[1])]
  looks = keys.map(column => values_by_look(language, column, search))

  // The values that each variant is used for, by its keys and the argument's position.
  var used_for = Map<(Key, Key, Int), Set<Value>>()
  for first, first_values in looks[0] {
    for second, second_values in looks[1] {
      (a, b) = model_choice(pairs, first, second)
      used_for.get_or_insert((a, b, 0), Set()).extend(first_values.keys().first_items(2))
      used_for.get_or_insert((a, b, 1), Set()).extend(second_values.keys().first_items(2))
    }
  }

  var expected = List<(Text, Size)>()
  for position, pair in pairs {
    for at in 0..2 {
      is_shown = wordings[position].words().has("#{at + 1}")
      varies = used_for.get((pair[0], pair[1], at)) is some(values) and values.size > 1
      if varies and not is_shown { expected.push((keys_text(pair), at + 1)) }
    }
  }

  texts = pairs.map(pair => keys_text(pair))
  message = Message(List.filled_by(pairs.size, at => (texts[at][..], wordings[at])))
  parsed = Rules(language.text())
  list = plurals.hidden_numbers(PreparedMessage(message), parsed, search)
  expect list.map(found => (found.keys, found.argument)) == expected

  for found in list {
    var values = Set<Value>()
    for counts in [found.example.0, found.example.1] {
      judged = counts.map(count => judge(language, count))
      seen = List.filled_by(2, at => seen_as("{counts[at]}", judged[at].0, keys[at]))
      (a, b) = model_choice(pairs, seen[0], seen[1])
      expect keys_text([a, b]) == found.keys and looks[0].has(seen[0]) and looks[1].has(seen[1])
      values.add(judged[found.argument - 1].1)
    }

    expect values.size == 2
  }
}
