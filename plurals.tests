import random { Rng }
import tasks
import ./helpers { counts_text }
import ./languages { english }
import ./model { any_of }

fn outcome(rules: Str, keys: [Str], count: Str, max_steps: Size = 1_000_000) -> Text {
  {
    language = Rules(rules)
    message = Message(keys.map(each_keys => (each_keys, "wording")))
    _ = missing_variants(message, language, Search { max_steps })
    "{message.choose(language, [Count(count)])}"
  } catch e {
    "{e}"
  }
}

test "each failure says what's wrong" {
  expect outcome("", ["*"], "1") == "wording"
  expect outcome("", ["*"], "1,5") == `"1,5" isn't a number like 3 or -1.50, or a range like 1..3`
  expect outcome("one: n < 2", ["*"], "1") == "expected = or !=, on line 1, column 8"
  expect outcome("", ["un", "*"], "1") == `"un" isn't a category, an exact number like =1, or *`
  expect outcome("", ["*", "* *"], "1") == `"* *" doesn't have as many keys as the first variant`
  expect outcome("", ["*", "*"], "1") == `there's more than one variant for "*"`
  expect outcome("", ["other"], "1")
    == "the message needs a catch-all variant, with * for every key"
  expect outcome("", ["* *"], "1") == "the message takes 2 numbers, but was given 1"
  expect outcome("", ["*"], "1", 10) == "the search needs more than max_steps, which is 10"
}

test "a bad placeholder or style says what's wrong" {
  expect (PreparedMessage(Message([("* *", "#")])).fill(Rules(""), []) catch e { "{e}" })
    == `"#" in the variant for "* *" doesn't name one of the message's numbers`

  expect ({
    _ = Style(group_mark: ".")
    ""
  } catch e {
    "{e}"
  }) == `"." is more than one of the decimal, group and range marks`
}

test "a bad list of the fewest decimals says what's wrong" {
  price = PreparedMessage(Message([("*", "#")]))
  expect (price.fill(Rules(""), [Count("1")], min_decimals: [2, 2]) catch e { "{e}" })
    == "min_decimals needs 1 entry, but has 2"
  expect (price.fill(Rules(""), [Count("1")], min_decimals: [21]) catch e { "{e}" })
    == "min_decimals can't hold 21, which is above 20"
}

test "samples gives five of each kind unless it's told otherwise" {
  other = samples(Rules(english))[1]
  expect counts_text(other.integers) == "0 2 3 4 5"
  expect counts_text(other.decimals) == "0.0 0.1 0.2 0.3 0.4"
}

test "asking for negative numbers or ranges doesn't change the samples" {
  rules = Rules("{english}; few: v = 30; other..other: few")
  search = Search { include_negatives: each(false, true), include_ranges: each(false, true) }
  expect samples(rules, search: search) == samples(rules)
}

test "all three searches go to 20 decimals unless they're told otherwise" {
  rules = Rules("one: v = 20; two: v = 21")
  catch_all = Message([("*", "wording")])
  silent = PreparedMessage(Message([("one", "wording"), ("two", "wording"), ("*", "#")]))
  expect samples(rules).map(found => found.category) == [:one, :other]
  expect missing_variants(catch_all, rules).map(missing => missing.keys) == ["one"]
  expect hidden_numbers(silent, rules).map(hidden => hidden.keys) == ["one"]

  shorter = Search { max_decimals: 19 }
  expect samples(rules, search: shorter).map(found => found.category) == [:other]
  expect missing_variants(catch_all, rules, shorter).is_empty()
  expect hidden_numbers(silent, rules, shorter).is_empty()

  longer = Search { max_decimals: 21 }
  expect samples(rules, search: longer).map(found => found.category) == [:one, :two, :other]
  expect missing_variants(catch_all, rules, longer).map(missing => missing.keys) == ["one", "two"]
  expect hidden_numbers(silent, rules, longer).map(hidden => hidden.keys) == ["one", "two"]
}

test "all three searches have a limit on their steps unless they're given another" {
  // Every number that's tried is charged for the whole list, so the steps soon run out.
  rules = Rules("one: n = " + List.filled(100_000, "1").join(","))
  catch_all = Message([("* * * * * * * * * * * *", "wording")])
  expect samples(rules, 1000) fails TooComplex { max_steps: 100_000_000 }
  expect missing_variants(catch_all, rules) fails TooComplex { max_steps: 100_000_000 }

  prepared = PreparedMessage(catch_all)
  expect hidden_numbers(prepared, rules) fails TooComplex { max_steps: 100_000_000 }
}

fn rules_of_any_size(edit rng: Rng) -> Rules {
  relation = any_of(edit rng, ["i % 7 = 1", "f % 1 = 1", "t = 1", "w = 1"])
  Rules("one: n = 1" + " or {relation}".repeat(any_of(edit rng, [0, 100])))
}

// A catch-all, and a variant with an exact number for one of its arguments.
fn message_of_any_size(edit rng: Rng) -> Message {
  var keys = List<Text>.filled(any_of(edit rng, [1, 5, 10]), any_of(edit rng, ["*", "one"]))
  digits = any_of(edit rng, ["0", "9"]).repeat(any_of(edit rng, [1, 1000, 100_000]))
  at = rng.below(keys.size)
  keys[at] = any_of(edit rng, ["=1", "=1."]) + digits
  variants = [keys.join(" "), "* ".repeat(keys.size)]
  Message(variants.map(each_keys => (each_keys[..], "wording")))
}

// Each size is drawn by itself, since the costs that are easy to miss are those that multiply.
test "max_steps bounds a search's time and memory, whichever of its inputs are large" (seed: u64) {
  var rng = random.new(seed)
  rules = rules_of_any_size(edit rng)
  message = message_of_any_size(edit rng)
  count = any_of(edit rng, [1, 1000, 1_000_000])
  search = Search {
    max_decimals: any_of(edit rng, [0, 2, 1000]),
    max_steps: 1_000_000,
    include_negatives: each(false, true),
    include_ranges: each(false, true),
  }

  limits = tasks.Limits { cpu: :total(5s), memory: 16 * search.max_steps }
  expect tasks.isolated(limits, () => {
    _ = samples(rules, count, search) catch TooComplex { .. } {}
    _ = missing_variants(message, rules, search) catch TooComplex { .. } {}
    _ = hidden_numbers(PreparedMessage(message), rules, search) catch TooComplex { .. } {}
  }) succeeds
}
