// Sorts the counts that a search covers into groups that an argument's keys can't tell apart, and
// finds two different values in each group that has them.
//
// Each number that a key names is a group by itself, and the other counts are grouped by category.

import ./budget { Budget, steps_to_keep }
import ./condition { without_trailing_zeros }
import ./coverage { exact_numbers }
import ./message { Message }
import ./number { Count, Number }
import ./ranges { fails_to_rise }
import ./rules { Category, Rules }
import ./sampling { Search }

// `second` has another value than `first`, and is none if all of the group's counts have the same.
internal data Group { first: Count, second: Count? }

// 1 and 1.0 have the same value. A range never has that of a single number.
internal fn values_differ(a: Count, b: Count) -> Bool {
  match (a, b) {
    (:number(x), :number(y)) => numbers_differ(x, y)
    (:range(a_start, a_end), :range(b_start, b_end)) => {
      numbers_differ(a_start, b_start) or numbers_differ(a_end, b_end)
    }
    else => true
  }
}

fn numbers_differ(a: Number, b: Number) -> Bool {
  a.is_negative != b.is_negative
    or a.whole != b.whole
    or without_trailing_zeros(a.fraction) != without_trailing_zeros(b.fraction)
}

// Returns each argument's groups: one for each category, and then one for each number that's named.
internal fn groups_to_try(
  message: Message,
  rules: Rules,
  search: Search,
  edit budget: Budget,
) -> List<List<Group>> {
  named = List.filled_by(message.argument_count, at => exact_numbers(message, at))
  most_named = named.map(numbers => numbers.size).max() else return []
  counts = enough_counts(most_named, rules, search, edit budget)

  var all = List<List<Group>>()
  for exact in named {
    budget.spend(exact.size)
    singles = exact.keys().map(number => Group { first: :number(number), second: none })
    all.push(group_by_category(counts, exact, rules, edit budget) + singles)
  }

  all
}

// Returns enough counts to show two values of each category that has them, whichever `most_named`
// numbers are set aside. Those that make the plainest examples come first.
fn enough_counts(
  most_named: Size,
  rules: Rules,
  search: Search,
  edit budget: Budget,
) -> List<Count> {
  // One value can be written in max_decimals + 1 ways, as 1, 1.0, 1.00 and so on.
  room = most_named + search.max_decimals + 2
  numbers = sampling.first_numbers(rules, room, search.max_decimals, edit budget).all()
  for number in numbers { budget.spend_on(number, steps_to_keep) }

  unsigned = numbers.map(number => Count.number(number))
  negatives = if search.include_negatives { negatives_of(numbers) } else { List<Count>() }
  ranges = if search.include_ranges {
    ranges_of(unsigned, rules, edit budget)
  } else {
    List<Count>()
  }

  unsigned + negatives + ranges
}

fn negatives_of(numbers: [Number]) -> List<Count> {
  numbers.filter_map(number => number.negated()).map(negative => Count.number(negative))
}

// A range's category follows from those of its ends, so two values from each category are enough
// ends. Rising ranges come first.
fn ranges_of(numbers: [Count], rules: Rules, edit budget: Budget) -> List<Count> {
  var ends = List<Number>()
  for group in group_by_category(numbers, Set(), rules, edit budget) {
    if group.first is :number(number) { ends.push(number) }
    if group.second is some(:number(number)) { ends.push(number) }
  }

  var ranges = List<Count>()
  for start in ends {
    for end in ends {
      range = Count.range(start, end)
      budget.spend_on_count(range, steps_to_keep)
      ranges.push(range)
    }
  }

  ranges.sorted_by(fails_to_rise)
}

// Returns the first two values of each category, among the counts that aren't named.
fn group_by_category(
  counts: [Count],
  named: Set<Number>,
  rules: Rules,
  edit budget: Budget,
) -> List<Group> {
  var groups = Map<Category, Group>()
  for count in counts {
    budget.spend_on_category(rules, count)
    if count is :number(number) and named.has(number) { continue }
    category = rules.category(count)
    if edit groups.get(category) is some(group) {
      if group.second is not none { continue }
      budget.spend_on_count(group.first, 1)
      if not values_differ(group.first, count) { continue }
      group.second = count
    } else {
      groups[category] = Group { first: count, second: none }
    }

    budget.spend_on_count(count, steps_to_keep)
  }

  groups.values()
}
