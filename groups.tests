import ./helpers { both_options, negatives }
import ./languages { english, russian }

// The groups for a message with one argument. Its keys are separated by spaces.
fn groups_for(rules: Str, keys: Str, search: Search = Search {}) -> Text {
  message = Message(keys.words().map(key => (key, "")))
  var budget = Budget(search.max_steps)
  groups_to_try(message, Rules(rules), search, edit budget)[0]
    .map(group => "{group.first}{group.second.map(count => " {count}") else ""}")
    .join(", ")
}

test "each category has two values if it can, and each named number has one" {
  expect groups_for(english, "*") == "0 2, 1"
  expect groups_for(english, "=1 =2 =-0.5 *") == "0 3, 1, 2, -0.5"
  expect groups_for(russian, "=1 *") == "0 5, 21 31, 2 3, 0.0 0.1, 1"
}

test "a second value is found after every way of writing the first" {
  expect groups_for("one: n = 1", "*") == "0 2, 1"
  expect groups_for("one: v != 0 and n = 1 or v = 20 and n = 2", "*")
    == "0 1, 1.0 2.{"0".repeat(20)}"

  expect groups_for("one: v != 0 and n = 1 or v = 2 and n = 2,3", "=2.00 *", Search {
    max_decimals: 2,
  }) == "0 1, 1.0 3.00, 2.00"
}

test "a negative number or a range is used where there's no other" {
  both = Search { ..both_options, max_decimals: 0 }
  expect groups_for(english, "*", both) == "0 2, 1 -1"
  expect groups_for(english, "=1 *", both) == "0 2, -1 0–1, 1"
  expect groups_for(english, "=1 =-1 *", both) == "0 2, 0–1 2–1, 1, -1"
  expect groups_for("zero: n = 0", "*", negatives) == "0, 1 2"
}
