// Why a few counts show two values in every group that has them.

part of groups

spec fn is_unnamed(count: Count, named: Set<Number>) -> Bool {
  if count is :number(number) { not named.has(number) }
}

// Among these counts, those of this one's category that aren't named have its value or two others.
spec fn is_represented(count: Count, counts: [Count], named: Set<Number>, rules: Rules) -> Bool {
  any a in counts {
    any b in counts { represent(a, b, count, named, rules) }
  }
}

spec fn represent(a: Count, b: Count, count: Count, named: Set<Number>, rules: Rules) -> Bool {
  is_unnamed(a, named)
    and is_unnamed(b, named)
    and rules.category(a) == rules.category(count)
    and rules.category(b) == rules.category(count)
    and (value(a) == value(count) or value(a) != value(b))
}

proof fn these_represent(
  a: Count,
  b: Count,
  count: Count,
  counts: [Count],
  named: Set<Number>,
  rules: Rules,
) {
  require counts.has(a), counts.has(b), represent(a, b, count, named, rules)
  claim is_represented(count, counts, named, rules)
}

spec fn are_enough(counts: [Count], named: Set<Number>, rules: Rules, search: Search) -> Bool {
  (every count in counts { is_asked_for(count, search) }) and every count: Count {
    if is_asked_for(count, search) and is_unnamed(count, named) {
      is_represented(count, counts, named, rules)
    }
  }
}

// Grouping

spec fn Group.is_from(self, counts: [Count], named: Set<Number>, rules: Rules) -> Bool {
  counts.has(@first)
    and is_unnamed(@first, named)
    and if @second is some(second) {
      counts.has(second)
        and is_unnamed(second, named)
        and rules.category(second) == rules.category(@first)
        and value(second) != value(@first)
    }
}

spec fn are_groups_of(groups: [Group], counts: [Count], named: Set<Number>, rules: Rules) -> Bool {
  (every group in groups { group.is_from(counts, named, rules) }) and every count in counts {
    if is_unnamed(count, named) {
      (any group in groups { rules.category(group.first) == rules.category(count) })
        and every group in groups {
          if rules.category(group.first) == rules.category(count) { group.has_value_for(count) }
        }
    }
  }
}

proof fn a_represented_count_has_a_group(
  count: Count,
  groups: [Group],
  counts: [Count],
  named: Set<Number>,
  rules: Rules,
) {
  require are_groups_of(groups, counts, named, rules), is_represented(count, counts, named, rules)
  claim any group in groups {
    rules.category(group.first) == rules.category(count) and group.has_value_for(count)
  }
}

proof fn these_stand_for_all(
  unnamed: [Group],
  singles: [Group],
  counts: [Count],
  named: Set<Number>,
  message: Message,
  argument: Int,
  rules: Rules,
  search: Search,
) {
  require every number: Number { named.has(number) == is_named(number, message, argument) }
  require are_enough(counts, named, rules, search), are_groups_of(unnamed, counts, named, rules)
  require singles == named.keys().map(number => Group { first: :number(number), second: none })
  claim groups_stand_for_all(unnamed + singles, message, argument, rules, search)

  prove every count: Count {
    if is_tried(count, message, argument, search) {
      any group in unnamed + singles { group.stands_for(count, message, argument, rules) }
    }
  } by {
    if is_unnamed(count, named) {
      a_represented_count_has_a_group(count, unnamed, counts, named, rules)
    }
  }
}

// Numbers

// Numbers with the same value differ in their count of decimals, so there are few of them.
proof fn a_long_list_has_another_value(
  numbers: [Number],
  named: Set<Number>,
  avoided: Number,
  max_decimals: Int,
) {
  require numbers.all_distinct(number => number), numbers.size > named.size + max_decimals + 1
  require max_decimals >= 0, every number in numbers { number.fraction.size <= max_decimals }
  claim any number in numbers { not named.has(number) and amount(number) != amount(avoided) }

  if every number in numbers { named.has(number) or amount(number) == amount(avoided) } {
    pigeonhole_in_range(numbers, number => slot(number, named), 0, named.size + max_decimals + 1)
  }
}

spec fn slot(number: Number, named: Set<Number>) -> Int {
  named.keys().find(number) else (named.size + number.fraction.size)
}

// If a number's kind was kept in full, it's there itself. If not, there are too many for one value.
proof fn a_number_is_represented(
  number: Number,
  unsigned: Number,
  counts: [Count],
  kept: Kept,
  named: Set<Number>,
  rules: Rules,
  max_decimals: Int,
) {
  spec others = kept.of(kind_of(rules, unsigned))

  require kept.is_complete(rules, max_decimals), kept.count > named.size + max_decimals + 1
  require is_searched(unsigned, max_decimals), not named.has(number)
  require rules.number_category(number) == rules.number_category(unsigned)
  require every other in others { counts.has(:number(other)) }
  require if others.has(unsigned) { counts.has(:number(number)) }

  claim is_represented(:number(number), counts, named, rules)

  if not others.has(unsigned) {
    a_long_list_has_another_value(others, named, number, max_decimals)
    if others.first_where(other => not named.has(other)) is some(a) {
      a_long_list_has_another_value(others, named, a, max_decimals)
      if others.first_where(other => not named.has(other) and amount(other) != amount(a))
          is some(b) {
        these_represent(:number(a), :number(b), :number(number), counts, named, rules)
      }
    }
  }
}

spec fn are_negatives_of(negatives: [Count], numbers: [Number]) -> Bool {
  (every count in negatives {
    count is :number(negative) and any number in numbers { number.negated() == some(negative) }
  })
    and every number in numbers {
      if number.negated() is some(negative) { negatives.has(:number(negative)) }
    }
}

// Ranges

spec fn are_numbers_in(numbers: [Number], groups: [Group]) -> Bool {
  (every number in numbers {
    any group in groups {
      group.first == :number(number) or group.second == some(Count.number(number))
    }
  })
    and every group in groups {
      (if group.first is :number(number) { numbers.has(number) })
        and if group.second is some(:number(number)) { numbers.has(number) }
    }
}

// The ranges join these ends, and they include every pair that's before this row and column.
spec fn pair_up(ranges: [Count], ends: [Number], row: Int, column: Int) -> Bool {
  (every range in ranges {
    range is :range(start, end) and ends.has(start) and ends.has(end)
  })
    and every i, start in ends {
      every j, end in ends {
        if i < row or (i == row and j < column) { ranges.has(:range(start, end)) }
      }
    }
}

// The ranges join these numbers, and represent every range whose ends the numbers represent.
spec fn are_ranges_of(ranges: [Count], numbers: [Count], rules: Rules) -> Bool {
  (every range in ranges {
    range is :range(start, end) and numbers.has(:number(start)) and numbers.has(:number(end))
  })
    and every range: Count {
      if has_ends_among(range, numbers, rules) { is_represented(range, ranges, Set(), rules) }
    }
}

spec fn has_ends_among(range: Count, numbers: [Count], rules: Rules) -> Bool {
  (every count in numbers { count is :number(_) })
    and range is :range(start, end)
    and is_represented(:number(start), numbers, Set(), rules)
    and is_represented(:number(end), numbers, Set(), rules)
}

proof fn two_ends_are_enough(
  ranges: [Count],
  ends: [Number],
  groups: [Group],
  numbers: [Count],
  rules: Rules,
) {
  require are_groups_of(groups, numbers, Set(), rules), are_numbers_in(ends, groups)
  require pair_up(ranges, ends, ends.size, 0)
  claim are_ranges_of(ranges, numbers, rules)

  prove every range: Count {
    if has_ends_among(range, numbers, rules) { is_represented(range, ranges, Set(), rules) }
  } by {
    if range is :range(start, end) {
      // Each end is represented, so the range is.
      an_end_is_represented(start, ends, groups, numbers, rules)
      an_end_is_represented(end, ends, groups, numbers, rules)
      a_range_is_represented(start, end, ranges, ends, rules)
    }
  }
}

spec fn is_represented_end(number: Number, ends: [Number], rules: Rules) -> Bool {
  any a in ends {
    any b in ends { represent_end(a, b, number, rules) }
  }
}

spec fn represent_end(a: Number, b: Number, number: Number, rules: Rules) -> Bool {
  rules.category(:number(a)) == rules.category(:number(number))
    and rules.category(:number(b)) == rules.category(:number(number))
    and (amount(a) == amount(number) or amount(a) != amount(b))
}

proof fn an_end_is_represented(
  number: Number,
  ends: [Number],
  groups: [Group],
  numbers: [Count],
  rules: Rules,
) {
  require are_groups_of(groups, numbers, Set(), rules), are_numbers_in(ends, groups)
  require is_represented(:number(number), numbers, Set(), rules)
  require every count in numbers { count is :number(_) }
  claim is_represented_end(number, ends, rules)
}

proof fn a_range_is_represented(
  start: Number,
  end: Number,
  ranges: [Count],
  ends: [Number],
  rules: Rules,
) {
  require pair_up(ranges, ends, ends.size, 0)
  require is_represented_end(start, ends, rules), is_represented_end(end, ends, rules)
  claim is_represented(:range(start, end), ranges, Set(), rules)

  prove every a in ends {
    every b in ends {
      every c in ends {
        every d in ends {
          if represent_end(a, b, start, rules) and represent_end(c, d, end, rules) {
            is_represented(:range(start, end), ranges, Set(), rules)
          }
        }
      }
    }
  } by {
    ends_give_the_category(a, c, start, end, rules)
    ends_give_the_category(b, d, start, end, rules)
    these_represent(:range(a, c), :range(b, d), :range(start, end), ranges, Set(), rules)
  }
}

proof fn ends_give_the_category(a: Number, b: Number, start: Number, end: Number, rules: Rules) {
  require rules.category(:number(a)) == rules.category(:number(start))
  require rules.category(:number(b)) == rules.category(:number(end))
  claim rules.category(:range(a, b)) == rules.category(:range(start, end))
}

// All the counts

proof fn these_are_enough(
  kept: Kept,
  numbers: [Number],
  unsigned: [Count],
  negatives: [Count],
  ranges: [Count],
  named: Set<Number>,
  rules: Rules,
  search: Search,
) {
  spec counts = unsigned + negatives + ranges
  spec max_decimals = search.max_decimals

  require kept.is_complete(rules, max_decimals), kept.count > named.size + max_decimals + 1
  require kept.are_from_every_kind(numbers),
    every kind: Kind {
      every number in kept.of(kind) { numbers.has(number) }
    }

  require unsigned == numbers.map(number => Count.number(number))
  require if search.include_negatives {
    are_negatives_of(negatives, numbers)
  } else {
    negatives.is_empty()
  }

  require if search.include_ranges {
    are_ranges_of(ranges, unsigned, rules)
  } else {
    ranges.is_empty()
  }

  claim are_enough(counts, named, rules, search)

  prove every number in numbers { is_searched(number, max_decimals) }
  prove every number in numbers {
    unsigned.has(:number(number)) and counts.has(:number(number))
  }

  prove every count: Count {
    if is_asked_for(count, search) and is_unnamed(count, named) {
      is_represented(count, counts, named, rules)
    }
  } by {
    match count {
      :number(number) => {
        positive = if number.is_negative { number.negated() else number } else { number }

        // A negative number is in the same category as its positive.
        sign_is_ignored(number, positive, rules)
        a_number_is_represented(number, positive, counts, kept, named, rules, max_decimals)
      }
      :range(start, end) => {
        a_number_is_represented(start, start, unsigned, kept, Set(), rules, max_decimals)
        a_number_is_represented(end, end, unsigned, kept, Set(), rules, max_decimals)
      }
    }
  }
}
