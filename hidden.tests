import ./budget { TooComplex }
import ./languages { arabic, czech, english, french, icelandic, latvian, russian }
import ./message { Message }
import ./plurals

fn written(counts: [Count]) -> Text { counts.map(count => "{count}").join(" ") }

fn hiding(rules: Str, variants: [(Str, Str)], search: Search = Search {}) -> Text {
  plurals.hidden_numbers(PreparedMessage(Message(variants)), Rules(rules), search)
    .map(
      found => "{found.keys} #{found.argument} ({written(found.example.0)} / {written(found.example.1)})"
    )
    .join(", ")
}

const negatives = Search { include_negatives: true }
const with_ranges = Search { include_ranges: true }

test "a Russian wording for one hides its number, since 21 gets it too" {
  rules = "one: v = 0 and i % 10 = 1 and i % 100 != 11; "
    + "few: v = 0 and i % 10 = 2..4 and i % 100 != 12..14; many: v = 0"

  rest: List<(Str, Str)> = [("few", "# файла"), ("many", "# файлов"), ("*", "# файла")]
  expect hiding(rules, [("one", "один файл")] + rest) == "one #1 (1 / 21)"
  expect hiding(rules, [("one", "один файл"), ("=1", "один файл")] + rest) == "one #1 (21 / 31)"
  expect hiding(rules, [("one", "# файл"), ("=1", "один файл")] + rest) == ""
}

const a_file: [(Str, Str); 2] = [("one", "a file"), ("*", "# files")]

test "a negative number or a range is hidden only if those are asked for" {
  expect hiding(english, a_file) == ""
  expect hiding(english, a_file, negatives) == "one #1 (1 / -1)"
  expect hiding(english, a_file, with_ranges) == "one #1 (1 / 0–1)"
}

test "one value isn't hidden, however many ways it's written" {
  expect hiding("one: n = 1", a_file) == ""
  expect hiding("one: n = 1 and v = 0; two: n = 1", [("other", "#"), ("*", "one")]) == ""

  five: List<(Str, Str)> = [("one", "#"), ("*", "five")]
  expect hiding("one: n != 5", five) == ""
  expect hiding("one: n != 5", five, negatives) == "* #1 (5 / -5)"
}

test "a second value counts only if it's within max_decimals" {
  rules = "one: n = 1 or n = 5 and v = 3"
  expect hiding(rules, a_file, Search { max_decimals: 2 }) == ""
  expect hiding(rules, a_file, Search { max_decimals: 3 }) == "one #1 (1 / 5.000)"
}

test "a second value is found however far out it is" {
  expect hiding("one: n = 1,9000000000000000000", a_file) == "one #1 (1 / 9000000000000000000)"
  expect hiding("one: n = 1 or n = 5 and v = 20", a_file) == "one #1 (1 / 5.{"0".repeat(20)})"
}

test "a variant's two values may be in different categories" {
  expect hiding("one: n = 1; two: n = 2", [("other", "#"), ("*", "a few")]) == "* #1 (1 / 2)"
}

test "zero has no negative, and a level range isn't a single number" {
  nothing: List<(Str, Str)> = [("zero", "nothing"), ("*", "#")]
  expect hiding("zero: n = 0", nothing, negatives) == ""
  expect hiding("zero: n = 0; other..zero: other", nothing, with_ranges) == "zero #1 (0 / 0–0)"
}

test "a category that only ranges reach hides a number if their ends can vary" {
  rules = "one: n = 1; two: n = 2; few: v = 30; one..two: few"
  spans: List<(Str, Str)> = [("few", "one or two"), ("*", "#")]
  expect hiding(rules, spans, with_ranges) == ""
  expect hiding("{rules}; two..one: few", spans, with_ranges) == "few #1 (1–2 / 2–1)"
  expect hiding(rules.replace("n = 2", "n = 2 or n = 3 and v = 2"), spans, with_ranges)
    == "few #1 (1–2 / 1–3.00)"
}

test "a number that a key names is covered, for that argument alone" {
  whole = Search { max_decimals: 0 }
  expect hiding(english, [("=-1 =0", "a"), ("one *", "#2"), ("* *", "#1 #2")], whole)
    == "one * #1 (1 2 / -1 2)"

  expect hiding(english, [("=0 =-1", "a"), ("one *", "#2"), ("* *", "#1 #2")], whole) == ""
  expect hiding(english, [("=0.5 *", "a half"), ("* *", "#1 #2")], whole)
    == "=0.5 * #2 (0.5 0 / 0.5 2)"
}

const folders: [(Str, Str); 5] = [
  ("* *", "#1 files, ##2"),
  ("=0 *", "no files"),
  ("one one", "a file in a folder"),
  ("one *", "a file in #2 folders"),
  ("few few", "some"),
]

test "the list is in the order of the variants, and then of the arguments" {
  expect hiding(english, folders) == "* * #2 (2 0 / 2 2), =0 * #2 (0 0 / 0 2)"
  expect hiding(english, [("one *", ""), ("* *", "")], negatives)
    == "one * #1 (1 0 / -1 0), one * #2 (1 0 / 1 2), * * #1 (0 0 / 2 0), * * #2 (0 0 / 0 2)"

  expect hiding(english, [("", "no arguments")]) == ""
}

test "too many combinations fail, and don't give a part of the list" {
  expect hiding(english, folders, Search { max_steps: 1 }) fails TooComplex { max_steps: 1 }
  expect hiding(arabic, [("* ".repeat(30), "")], Search { max_steps: 1_000_000 }) fails TooComplex {
    ..,
  }
}

test "real languages need few steps" {
  rules = each(arabic, czech, english, french, icelandic, latvian, russian)
  search = Search { max_steps: 2_000_000, include_negatives: true, include_ranges: true }
  expect hiding(rules, [("* * *", "")], search).count("#") == 3
}

test "every example that's kept counts against max_steps" {
  search = Search { max_decimals: 0, max_steps: 1_000_000 }
  expect hiding("", [("* ".repeat(50), "")], search).count("#") == 50
  expect hiding("", [("* ".repeat(200), "")], search) fails TooComplex { .. }
}
