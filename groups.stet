// Sorts the counts that a search covers into groups that an argument's keys can't tell apart, and
// finds two different values in each group that has them.
//
// Each number that a key names is a group by itself, and the other counts are grouped by category.

part proofs/groups

import ./budget { Budget, steps_to_keep }
import ./message { Message }
import ./number { Count, Number }
import ./rules { Category, Rules }
import ./sampling { Kept, Kind, Search, is_searched, kind_of }
import ./tried { is_asked_for, is_named, is_tried, look_alike, named_numbers, sign_is_ignored }
import ./values { amount, fails_to_rise, value, values_differ }

// `second` has another value than `first`, and is none if all of the group's counts have the same.
internal data Group { first: Count, second: Count? }

// Returns each argument's groups: one for each category, and then one for each number that's named.
internal fn groups_to_try(
  message: Message,
  rules: Rules,
  search: Search,
  edit budget: Budget,
) -> List<List<Group>> {
  claim if succeeds {
    result.size == message.argument_count
      and every at, groups in result { groups_stand_for_all(groups, message, at, rules, search) }
  }

  named = named_numbers(message)
  most_named = named.map(numbers => numbers.size).max() else return []
  counts = enough_counts(most_named, rules, search, edit budget)

  var all = List<List<Group>>()
  for at, exact in named {
    invariant all.size == at
      and every done, earlier in all { groups_stand_for_all(earlier, message, done, rules, search) }

    budget.spend(exact.size)
    singles = exact.keys().map(number => Group { first: :number(number), second: none })
    unnamed = group_by_category(counts, exact, rules, edit budget)
    proof these_stand_for_all(unnamed, singles, counts, exact, message, at, rules, search)
    all.push(unnamed + singles)
  }

  all
}

// Returns enough counts to show two values of each category that has them, whichever `most_named`
// numbers are set aside. Those that make the plainest examples come first.
fn enough_counts(
  most_named: Size,
  rules: Rules,
  search: Search,
  edit budget: Budget,
) -> List<Count> {
  claim if succeeds {
    every named: Set<Number> {
      if named.size <= most_named { are_enough(result, named, rules, search) }
    }
  }

  // One value can be written in max_decimals + 1 ways, as 1, 1.0, 1.00 and so on.
  room = most_named + search.max_decimals + 2
  kept = sampling.first_numbers(rules, room, search.max_decimals, edit budget)
  numbers = kept.all()
  for number in numbers { budget.spend_on_number(number, steps_to_keep) }

  unsigned = numbers.map(number => Count.number(number))
  negatives = if search.include_negatives { negatives_of(numbers) } else { List<Count>() }
  ranges = if search.include_ranges {
    ranges_of(unsigned, rules, edit budget)
  } else {
    List<Count>()
  }

  prove every named: Set<Number> {
    if named.size <= most_named {
      are_enough(unsigned + negatives + ranges, named, rules, search)
    }
  } by {
    these_are_enough(kept, numbers, unsigned, negatives, ranges, named, rules, search)
  }

  unsigned + negatives + ranges
}

fn negatives_of(numbers: [Number]) -> List<Count> {
  claim are_negatives_of(result, numbers)

  numbers.filter_map(number => number.negated()).map(negative => Count.number(negative))
}

// A range's category follows from those of its ends, so two values from each category are enough
// ends. Rising ranges come first.
fn ranges_of(numbers: [Count], rules: Rules, edit budget: Budget) -> List<Count> {
  claim if succeeds { are_ranges_of(result, numbers, rules) }

  groups = group_by_category(numbers, Set(), rules, edit budget)
  ends = numbers_in(groups)
  var ranges = List<Count>()
  for row, start in ends {
    for column, end in ends {
      invariant pair_up(ranges, ends, row, column)

      range = Count.range(start, end)
      budget.spend_on_count(range, steps_to_keep)
      ranges.push(range)
    }
  }

  spec unsorted = ranges
  sorted = ranges.sorted_by(fails_to_rise)
  prove every range: Count { sorted.has(range) == unsorted.has(range) }
  proof two_ends_are_enough(sorted, ends, groups, numbers, rules)
  sorted
}

fn numbers_in(groups: [Group]) -> List<Number> {
  claim are_numbers_in(result, groups)

  var numbers = List<Number>()
  for group in groups {
    if group.first is :number(number) { numbers.push(number) }
    if group.second is some(:number(number)) { numbers.push(number) }
  }

  numbers
}

// Returns the first two values of each category, among the counts that aren't named.
fn group_by_category(
  counts: [Count],
  named: Set<Number>,
  rules: Rules,
  edit budget: Budget,
) -> List<Group> {
  claim if succeeds { are_groups_of(result, counts, named, rules) }

  var groups = Map<Category, Group>()
  for at, count in counts {
    invariant every category, group in groups {
      rules.category(group.first) == category and group.is_from(counts, named, rules)
    }

    invariant every done in counts[..at] {
      if is_unnamed(done, named) {
        groups.get(rules.category(done)) is some(group) and group.has_value_for(done)
      }
    }

    // A named count is paid for too, though its category is never needed.
    budget.spend_to_categorize_count(rules, count)
    if count is :number(number) and named.has(number) { continue }
    category = rules.category(count)
    if edit groups.get(category) is some(group) {
      if group.second is not none { continue }
      budget.spend_on_count(group.first, 1)
      if not values_differ(group.first, count) { continue }
      group.second = count
    } else {
      groups[category] = Group { first: count, second: none }
    }

    budget.spend_on_count(count, steps_to_keep)
  }

  groups.values()
}

// What has to be found. Only claims use these.

// The groups hold only counts that are tried for this argument, and one of them stands for each.
internal spec fn groups_stand_for_all(
  groups: [Group],
  message: Message,
  argument: Int,
  rules: Rules,
  search: Search,
) -> Bool {
  (every group in groups { group.is_right(message, argument, rules, search) })
    and every count: Count {
      if is_tried(count, message, argument, search) {
        any group in groups { group.stands_for(count, message, argument, rules) }
      }
    }
}

internal spec fn Group.is_right(
  self,
  message: Message,
  argument: Int,
  rules: Rules,
  search: Search,
) -> Bool {
  is_tried(@first, message, argument, search)
    and if @second is some(second) {
      is_tried(second, message, argument, search)
        and look_alike(@first, second, message, argument, rules)
        and value(second) != value(@first)
    }
}

internal spec fn Group.stands_for(
  self,
  count: Count,
  message: Message,
  argument: Int,
  rules: Rules,
) -> Bool {
  look_alike(@first, count, message, argument, rules) and @has_value_for(count)
}

// It has this count's value, or else two others.
internal spec fn Group.has_value_for(self, count: Count) -> Bool {
  @second is not none or value(@first) == value(count)
}
