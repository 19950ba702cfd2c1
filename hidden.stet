// Finds the wordings that don't show a number, though they're used for more than one.
//
// Counts from the same groups get the same variant, so it's enough to try each combination of
// groups. An argument varies if its group has two values, or if its value isn't the one that it had
// when the variant was first chosen.

part proofs/hidden

import ./budget { Budget }
import ./combinations { Combination, Picks, Walk, picks_at }
import ./groups { Group, groups_stand_for_all, groups_to_try }
import ./message { Message, fits, spells_keys, write_keys }
import ./number { Count }
import ./prepared { PreparedMessage, has_placeholder }
import ./rules { Rules }
import ./sampling { Search }
import ./tried { are_tried, look_alike }
import ./values { value, values_differ }

// Two lists of counts that get the same variant.
internal type Example = (List<Count>, List<Count>)

// A variant's keys, and an argument that its wording hides, which counts from 1. Both lists in the
// example get that variant, and they differ in that argument's value.
pub data HiddenNumber { keys: Text, argument: Size, example: Example }

// What's known of a variant that some counts have got.
type Reached {
  first_counts: List<Count>,

  // These are listed by the position of the argument that they show to be hidden.
  examples: Map<Size, Example>,
}

internal fn hidden_numbers(
  prepared: PreparedMessage,
  rules: Rules,
  search: Search,
) -> List<HiddenNumber> {
  claim if succeeds { are_all_hidden(result, prepared, rules, search) }
  claim if succeeds { leave_none_hidden(result, prepared, rules, search) }

  message = prepared.message
  var budget = Budget(search.max_steps)
  groups = groups_to_try(message, rules, search, edit budget)
  choices = groups.map(list => list.map(group => group.first))

  var reached = Map<Size, Reached>(), walk = Walk(choices)
  while walk.next(message, rules, edit budget) is some(combination) {
    decreases walk.most_left(budget)
    invariant every picks: Picks {
      if walk.has_passed(picks) { are_done(picks, groups, reached, prepared, rules) }
    }

    picked = List.filled_by(groups.size, at => groups[at][walk.positions[at]])
    spec before = reached
    try_groups(edit reached, picked, combination, prepared, rules, search, edit budget)
    proof one_more_is_done(
      picks_at(walk.positions),
      picked,
      groups,
      before,
      reached,
      prepared,
      rules,
    )
  }

  list = in_order(prepared, reached)
  proof picks_stand_for_all(groups, choices, reached, prepared, rules, search)
  proof the_list_is_right(list, reached, prepared, rules, search)
  list
}

// Adds what one group for each argument shows about the variant that they get. The combination has
// the first count of each.
fn try_groups(
  edit reached: Map<Size, Reached>,
  picked: [Group],
  combination: Combination,
  prepared: PreparedMessage,
  rules: Rules,
  search: Search,
  edit budget: Budget,
) {
  require picked.size == prepared.message.argument_count
  proved require are_right(reached, prepared, rules, search)
  proved require every at, group in picked { group.is_right(prepared.message, at, rules, search) }
  proved require combination.counts == picked.map(group => group.first)
  proved require combination.is_right(prepared.message, rules)
  claim budget.left <= old budget.left
  claim if succeeds {
    are_right(reached, prepared, rules, search) and adds_to(reached, old reached)
  }

  claim if succeeds { are_dealt_with(picked, reached, prepared, rules) }

  counts = combination.counts
  chosen = combination.chosen
  if not reached.has(chosen) {
    budget.spend_to_keep(counts)
    reached[chosen] = Reached { first_counts: counts, examples: Map() }
  }

  reached[chosen].add_examples(picked, counts, chosen, prepared, rules, search, edit budget)
  proof groups_are_dealt_with(picked, counts, chosen, reached, prepared, rules)
}

// `counts` has the first of each of the picked groups, and gets the chosen variant.
fn Reached.add_examples(
  edit self,
  picked: [Group],
  counts: [Count],
  chosen: Size,
  prepared: PreparedMessage,
  rules: Rules,
  search: Search,
  edit budget: Budget,
) {
  proved require counts == picked.map(group => group.first)
  proved require are_tried(counts, prepared.message, search)
  proved require get_variant(counts, chosen, prepared.message, rules)
  proved require every at, group in picked { group.is_right(prepared.message, at, rules, search) }
  proved require @is_right(chosen, prepared, rules, search)
  claim budget.left <= old budget.left
  claim if succeeds {
    @is_right(chosen, prepared, rules, search) and @adds_to(old self)
  }

  claim if succeeds {
    every at, group in picked { @has_settled(group, at, chosen, prepared) }
  }

  for at, group in picked {
    if prepared.shows(chosen, at) or @examples.has(at) { continue }
    budget.spend_on_count(@first_counts[at], 1)
    example = find_example(counts, at, group.second, @first_counts) else continue
    proof an_example_shows_it(
      example, counts, group, @first_counts, at, chosen, prepared, rules, search,
    )
    budget.spend_to_keep(example.0)
    budget.spend_to_keep(example.1)
    @examples[at] = example
  }
}

// Returns two lists that get the same variant as `counts` does, with different values at `at`.
fn find_example(counts: [Count], at: Size, second: Count?, first_counts: [Count]) -> Example? {
  require at < counts.size, at < first_counts.size
  claim (result is none) == (second is none and value(first_counts[at]) == value(counts[at]))
  claim if result is some(example) { is_made_from(example, counts, at, second, first_counts) }

  if second is some(other) {
    var changed = copy counts
    changed[at] = other
    return (counts, changed)
  }

  if values_differ(first_counts[at], counts[at]) { (first_counts, counts) } else { none }
}

fn in_order(prepared: PreparedMessage, reached: Map<Size, Reached>) -> List<HiddenNumber> {
  claim lists_up_to(result, reached, prepared.message, prepared.message.variants.size, 0)

  var list = List<HiddenNumber>()
  for position, variant in prepared.message.variants {
    invariant lists_up_to(list, reached, prepared.message, position, 0)

    known = reached.get(position) else continue
    for at in 0..prepared.message.argument_count {
      invariant lists_up_to(list, reached, prepared.message, position, at)

      example = known.examples.get(at) else continue
      list.push(HiddenNumber { keys: write_keys(variant.selectors), argument: at + 1, example })
    }
  }

  list
}

// What has to be listed. Only claims use these.

internal spec fn are_all_hidden(
  list: [HiddenNumber],
  prepared: PreparedMessage,
  rules: Rules,
  search: Search,
) -> Bool {
  every found in list {
    any position, variant in prepared.message.variants {
      spells_keys(found.keys, variant.selectors)
        and show_hiding(
          found.example.0,
          found.example.1,
          position,
          found.argument - 1,
          prepared,
          rules,
          search,
        )
    }
  }
}

internal spec fn leave_none_hidden(
  list: [HiddenNumber],
  prepared: PreparedMessage,
  rules: Rules,
  search: Search,
) -> Bool {
  every a: List<Count> {
    every b: List<Count> {
      every position, variant in prepared.message.variants {
        every at in 0..prepared.message.argument_count {
          if show_hiding(a, b, position, at, prepared, rules, search) {
            any found in list {
              spells_keys(found.keys, variant.selectors) and found.argument == at + 1
            }
          }
        }
      }
    }
  }
}

// Both lists are among those that missing_variants covers, and both get the variant at this
// position. They differ in the value of an argument that it has no placeholder for.
spec fn show_hiding(
  a: [Count],
  b: [Count],
  position: Int,
  at: Int,
  prepared: PreparedMessage,
  rules: Rules,
  search: Search,
) -> Bool {
  are_tried(a, prepared.message, search)
    and are_tried(b, prepared.message, search)
    and get_variant(a, position, prepared.message, rules)
    and get_variant(b, position, prepared.message, rules)
    and 0 <= at < prepared.message.argument_count
    and value(a[at]) != value(b[at])
    and not has_placeholder(prepared.wordings, position, at)
}

spec fn get_variant(counts: [Count], position: Int, message: Message, rules: Rules) -> Bool {
  0 <= position < message.variants.size
    and message.is_best(
      message.variants[position],
      counts,
      counts.map(count => rules.category(count)),
    )
}
