import ./helpers { counts_of, message_of }
import ./languages { english }

fn Budget.spent(self) -> Int { @max_steps - @left }

// A number costs a step, and another for each ten of its digits. A range costs both of its ends. So
// these cost five times what one short number does.
const mixed = "1 1234567890 2..3"

test "keeping counts costs steps for each number, by its length" {
  var budget = Budget(1000)
  budget.spend_to_keep(counts_of(mixed))
  expect budget.spent() == 5 * steps_to_keep
}

test "finding a category costs steps for each number, and again for each relation" {
  var budget = Budget(1000)
  expect budget.category(Rules(english), Count("0..1")) == :one
  expect budget.spent() == 2 * 3

  budget = Budget(1000)
  expect budget.categories(Rules(english), counts_of(mixed)) == [:one, :other, :other]
  expect budget.spent() == 5 * 3
}

test "choosing a variant costs steps for each number and each variant" {
  var budget = Budget(1000)
  message = message_of(["* * *", "one * *", "=2 * *", "* one *"])
  expect budget.find_best(message, counts_of(mixed), [:one, :other, :other]) == 1
  expect budget.spent() == 5 * 4

  budget = Budget(1000)
  selectors = message.variants.map(variant => variant.selectors)
  expect budget.find_best_among(selectors, counts_of(mixed), [:one, :other, :other]) == 1
  expect budget.spent() == 5 * 4
}
