import ./helpers { counts_of, counts_text, message_of }
import ./languages { english }

// Lists each combination's counts, with their positions and the keys of their variant.
fn walked(choices: [Str], keys: [Text]) -> List<Text> {
  (lists, message, rules) = (choices.map(counts_of), message_of(keys), Rules(english))
  var walk = Walk(lists), budget = Budget(1000), seen = List<Text>()
  while walk.next(message, rules, edit budget) is some(combination) {
    wording = message.variants[combination.chosen].wording
    seen.push("{counts_text(combination.counts)} at {walk.positions}: {wording}")
  }

  seen
}

test "each combination comes once with its variant, and the last argument changes fastest" {
  expect walked(["0 1", "7", "1 2"], ["one * *", "* * =2", "* * *"]) == [
    "0 7 1 at [0, 0, 0]: * * *",
    "0 7 2 at [0, 0, 1]: * * =2",
    "1 7 1 at [1, 0, 0]: one * *",
    "1 7 2 at [1, 0, 1]: one * *",
  ]
}

test "a message with no arguments has one combination" { expect walked([], [""]) == [" at []: "] }
