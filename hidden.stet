// Finds the wordings that don't show a number, though they're used for more than one.
//
// Counts from the same groups get the same variant, so it's enough to try each combination of
// groups. An argument varies if its group has two values, or if its value isn't the one that it had
// when the variant was first chosen.

import ./budget { Budget, steps_to_keep }
import ./coverage { advance }
import ./groups { groups_to_try, values_differ }
import ./message { write_keys }
import ./number { Count }
import ./prepared { PreparedMessage }
import ./rules { Rules }
import ./sampling { Search }

// Two lists of counts that get the same variant.
internal type Example = (List<Count>, List<Count>)

// A variant's keys, and an argument that its wording hides, which counts from 1. Both lists in the
// example get that variant, and they differ in that argument's value.
pub data HiddenNumber { keys: Text, argument: Size, example: Example }

// What's known of a variant that some counts have got.
type Reached {
  first_counts: List<Count>,

  // These are listed by the position of the argument that they show to be hidden.
  examples: Map<Size, Example>,
}

internal fn hidden_numbers(
  prepared: PreparedMessage,
  rules: Rules,
  search: Search,
) -> List<HiddenNumber> {
  message = prepared.message
  var budget = Budget(search.max_steps)
  groups = groups_to_try(message, rules, search, edit budget)
  choices = groups.map(list => list.map(group => group.first))

  var reached = Map<Size, Reached>(), positions = List.filled(choices.size, Size(0))
  loop {
    decreases budget.left

    picked = List.filled_by(message.argument_count, at => {
      groups[at].get(positions[at]) else panic("0 is named, or its category has a group")
    })

    counts = picked.map(group => group.first)
    for count in counts {
      budget.spend_on_category(rules, count)
      budget.spend_on_count(count, message.variants.size)
    }

    chosen = message.find_best(counts, counts.map(count => rules.category(count)))
    if not reached.has(chosen) { spend_to_keep(counts, edit budget) }
    edit known =
      reached.get_or_insert_by(chosen, () => Reached { first_counts: counts, examples: Map() })
    for at, group in picked {
      if prepared.shows(chosen, at) or known.examples.has(at) { continue }
      budget.spend_on_count(known.first_counts[at], 1)
      example = find_example(counts, at, group.second, known.first_counts) else continue
      spend_to_keep(example.0, edit budget)
      spend_to_keep(example.1, edit budget)
      known.examples[at] = example
    }

    if not advance(edit positions, choices) { return in_order(prepared, reached) }
  }
}

// Returns two lists that get the same variant as `counts` does, with different values at `at`.
fn find_example(counts: [Count], at: Size, second: Count?, first_counts: [Count]) -> Example? {
  if second is some(other) {
    var changed = copy counts
    changed[at] = other
    return (counts, changed)
  }

  if values_differ(first_counts[at], counts[at]) { (first_counts, counts) } else { none }
}

fn spend_to_keep(counts: [Count], edit budget: Budget) {
  for count in counts { budget.spend_on_count(count, steps_to_keep) }
}

fn in_order(prepared: PreparedMessage, reached: Map<Size, Reached>) -> List<HiddenNumber> {
  var list = List<HiddenNumber>()
  for position, variant in prepared.message.variants {
    known = reached.get(position) else continue
    for at in 0..prepared.message.argument_count {
      example = known.examples.get(at) else continue
      list.push(HiddenNumber { keys: write_keys(variant.selectors), argument: at + 1, example })
    }
  }

  list
}
