import ./helpers { both_options, counts_of, message_of }
import ./languages { english }
import ./plurals { PreparedMessage, Search }

fn Budget.spent(self) -> Int { @max_steps - @left }

// A number costs a step, and another for each ten of its digits. A range costs both of its ends. So
// these cost five times what one short number does.
const mixed = "1 1234567890 2..3"

test "keeping counts costs steps for each number, by its length" {
  var budget = Budget(1000)
  budget.spend_to_keep(counts_of(mixed))
  expect budget.spent() == 5 * steps_to_keep
}

test "finding a category costs steps for each number, and again for each relation" {
  var budget = Budget(1000)
  expect budget.category(Rules(english), Count("0..1")) == :one
  expect budget.spent() == 2 * 3

  budget = Budget(1000)
  expect budget.categories(Rules(english), counts_of(mixed)) == [:one, :other, :other]
  expect budget.spent() == 5 * 3
}

test "choosing a variant costs steps for each number and each variant" {
  var budget = Budget(1000)
  message = message_of(["* * *", "one * *", "=2 * *", "* one *"])
  expect budget.find_best(message, counts_of(mixed), [:one, :other, :other]) == 1
  expect budget.spent() == 5 * 4

  budget = Budget(1000)
  selectors = message.variants.map(variant => variant.selectors)
  expect budget.find_best_among(selectors, counts_of(mixed), [:one, :other, :other]) == 1
  expect budget.spent() == 5 * 4
}

// Returns the smallest max_steps that's enough for a search.
fn fewest_steps(run: fn(Search) -> Int fails TooComplex) -> Size {
  var low = 0, high = 1_000_000
  while low < high {
    middle = (low + high) / 2
    _ = run(Search { ..both_options, max_decimals: 1, max_steps: middle }) catch _ {
      low = middle + 1
      continue
    }

    high = middle
  }

  low
}

// A change here makes some caller's search fail, or drops a charge that bounds its time or memory.
test "a search that uses every kind of charge takes an exact number of steps" {
  rules = Rules(english)
  message = message_of(["=1 * =1234567890", "* =1 *", "one * =0", "* * *"])
  prepared = PreparedMessage(message)
  expect fewest_steps(search => plurals.samples(rules, 5, search).size) == 3103
  expect fewest_steps(search => plurals.missing_variants(message, rules, search).size) == 10_242
  expect fewest_steps(search => plurals.hidden_numbers(prepared, rules, search).size) == 9840
}
