// Why trying each combination of groups finds every hidden number.

part of hidden

// What's known so far

spec fn Reached.is_right(
  self,
  position: Int,
  prepared: PreparedMessage,
  rules: Rules,
  search: Search,
) -> Bool {
  are_tried(@first_counts, prepared.message, search)
    and get_variant(@first_counts, position, prepared.message, rules)
    and every at, example in @examples {
      show_hiding(example.0, example.1, position, at, prepared, rules, search)
    }
}

spec fn are_right(
  reached: Map<Size, Reached>,
  prepared: PreparedMessage,
  rules: Rules,
  search: Search,
) -> Bool {
  every position, known in reached { known.is_right(position, prepared, rules, search) }
}

spec fn Reached.adds_to(self, before: Reached) -> Bool {
  @first_counts == before.first_counts and every at, _ in before.examples { @examples.has(at) }
}

spec fn adds_to(reached: Map<Size, Reached>, before: Map<Size, Reached>) -> Bool {
  every position, earlier in before {
    reached.get(position) is some(known) and known.adds_to(earlier)
  }
}

// The argument is shown, or is known to be hidden, or this is the value that it first had.
spec fn Reached.accounts_for(
  self,
  count: Count,
  at: Size,
  position: Int,
  prepared: PreparedMessage,
) -> Bool {
  has_placeholder(prepared.wordings, position, at)
    or @examples.has(at)
    or (at < @first_counts.size and value(@first_counts[at]) == value(count))
}

spec fn Reached.has_settled(
  self,
  group: Group,
  at: Size,
  position: Int,
  prepared: PreparedMessage,
) -> Bool {
  has_placeholder(prepared.wordings, position, at)
    or @examples.has(at)
    or (group.second is none and @accounts_for(group.first, at, position, prepared))
}

spec fn is_dealt_with(
  counts: [Count],
  reached: Map<Size, Reached>,
  prepared: PreparedMessage,
  rules: Rules,
) -> Bool {
  every position in 0..prepared.message.variants.size {
    if get_variant(counts, position, prepared.message, rules) {
      reached.get(position) is some(known) and every at in 0..prepared.message.argument_count {
        at < counts.size and known.accounts_for(counts[at], at, position, prepared)
      }
    }
  }
}

// One combination

spec fn stand_for(picked: [Group], counts: [Count], message: Message, rules: Rules) -> Bool {
  counts.size == picked.size
    and every at, count in counts { picked[at].stands_for(count, message, at, rules) }
}

spec fn are_dealt_with(
  picked: [Group],
  reached: Map<Size, Reached>,
  prepared: PreparedMessage,
  rules: Rules,
) -> Bool {
  every counts: List<Count> {
    if stand_for(picked, counts, prepared.message, rules) {
      is_dealt_with(counts, reached, prepared, rules)
    }
  }
}

proof fn alike_counts_get_the_same(
  a: [Count],
  b: [Count],
  position: Int,
  message: Message,
  rules: Rules,
) {
  require a.size == b.size, get_variant(a, position, message, rules)
  require every at in 0..a.size { look_alike(a[at], b[at], message, at, rules) }
  claim get_variant(b, position, message, rules)
}

spec fn is_made_from(
  example: Example,
  counts: [Count],
  at: Int,
  second: Count?,
  first_counts: [Count],
) -> Bool {
  if second is some(other) {
    example.0 == counts and example.1.size == counts.size and every i, count in example.1 {
      count == if i == at { other } else { counts[i] }
    }
  } else {
    example.0 == first_counts and example.1 == counts
  }
}

proof fn an_example_shows_it(
  example: Example,
  counts: [Count],
  group: Group,
  first_counts: [Count],
  at: Size,
  position: Int,
  prepared: PreparedMessage,
  rules: Rules,
  search: Search,
) {
  spec message = prepared.message

  require are_tried(counts, message, search), get_variant(counts, position, message, rules)
  require are_tried(first_counts, message, search),
    get_variant(first_counts, position, message, rules)
  require at < counts.size, counts[at] == group.first, group.is_right(message, at, rules, search)
  require is_made_from(example, counts, at, group.second, first_counts)
  require group.second is not none or value(first_counts[at]) != value(counts[at])
  require not has_placeholder(prepared.wordings, position, at)

  claim show_hiding(example.0, example.1, position, at, prepared, rules, search)

  if group.second is not none {
    alike_counts_get_the_same(counts, example.1, position, message, rules)
  }
}

proof fn groups_are_dealt_with(
  picked: [Group],
  firsts: [Count],
  position: Size,
  reached: Map<Size, Reached>,
  prepared: PreparedMessage,
  rules: Rules,
) {
  require picked.size == prepared.message.argument_count, firsts == picked.map(group => group.first)
  require get_variant(firsts, position, prepared.message, rules)
  require reached.get(position) is some(known) and every at in 0..prepared.message.argument_count {
    known.has_settled(picked[at], at, position, prepared)
  }

  claim are_dealt_with(picked, reached, prepared, rules)

  prove every counts: List<Count> {
    if stand_for(picked, counts, prepared.message, rules) {
      is_dealt_with(counts, reached, prepared, rules)
    }
  } by {
    alike_counts_get_the_same(firsts, counts, position, prepared.message, rules)
  }
}

// All the combinations

spec fn give(picks: Picks, picked: [Group], groups: [List<Group>]) -> Bool {
  picks.list.size == picked.size == groups.size
    and every at, group in picked { groups[at].get(picks.list[at]) == some(group) }
}

spec fn are_done(
  picks: Picks,
  groups: [List<Group>],
  reached: Map<Size, Reached>,
  prepared: PreparedMessage,
  rules: Rules,
) -> Bool {
  every picked: List<Group> {
    if give(picks, picked, groups) { are_dealt_with(picked, reached, prepared, rules) }
  }
}

proof fn nothing_is_forgotten(
  before: Map<Size, Reached>,
  reached: Map<Size, Reached>,
  prepared: PreparedMessage,
  rules: Rules,
) {
  require adds_to(reached, before)
  claim every counts: List<Count> {
    if is_dealt_with(counts, before, prepared, rules) {
      is_dealt_with(counts, reached, prepared, rules)
    }
  }
}

proof fn one_more_is_done(
  current: Picks,
  picked: [Group],
  groups: [List<Group>],
  before: Map<Size, Reached>,
  reached: Map<Size, Reached>,
  prepared: PreparedMessage,
  rules: Rules,
) {
  require give(current, picked, groups),
    are_dealt_with(picked, reached, prepared, rules),
    adds_to(reached, before)
  claim are_done(current, groups, reached, prepared, rules)
  claim every picks: Picks {
    if are_done(picks, groups, before, prepared, rules) {
      are_done(picks, groups, reached, prepared, rules)
    }
  }

  nothing_is_forgotten(before, reached, prepared, rules)
}

spec fn deals_with_all(
  reached: Map<Size, Reached>,
  prepared: PreparedMessage,
  rules: Rules,
  search: Search,
) -> Bool {
  every counts: List<Count> {
    if are_tried(counts, prepared.message, search) {
      is_dealt_with(counts, reached, prepared, rules)
    }
  }
}

proof fn picks_stand_for_all(
  groups: [List<Group>],
  choices: [List<Count>],
  reached: Map<Size, Reached>,
  prepared: PreparedMessage,
  rules: Rules,
  search: Search,
) {
  spec message = prepared.message

  require groups.size == choices.size == message.argument_count
  require every at, list in groups {
    choices[at].size == list.size and groups_stand_for_all(list, message, at, rules, search)
  }

  require every picks: Picks {
    if picks.are_in(choices) { are_done(picks, groups, reached, prepared, rules) }
  }

  claim deals_with_all(reached, prepared, rules, search)

  prove every counts: List<Count> {
    if are_tried(counts, message, search) { is_dealt_with(counts, reached, prepared, rules) }
  } by {
    picks = Picks {
      list: range_list(0, counts.size).map(at => {
        groups[at].find_where(group => group.stands_for(counts[at], message, at, rules)) else 0
      }),
    }

    picked = range_list(0, counts.size).map(at => groups[at][picks.list[at]])
    prove picks.are_in(choices)
      and give(picks, picked, groups)
      and stand_for(picked, counts, message, rules)
  }
}

// The list

spec fn is_entry_for(
  found: HiddenNumber,
  position: Size,
  at: Size,
  reached: Map<Size, Reached>,
  message: Message,
) -> Bool {
  position < message.variants.size
    and spells_keys(found.keys, message.variants[position].selectors)
    and found.argument == at + 1
    and reached.get(position) is some(known)
    and known.examples.get(at) == some(found.example)
}

// The list has only known examples, and all those before this variant and argument.
spec fn lists_up_to(
  list: [HiddenNumber],
  reached: Map<Size, Reached>,
  message: Message,
  row: Int,
  column: Int,
) -> Bool {
  (every found in list {
    any position in 0..message.variants.size {
      any at in 0..message.argument_count { is_entry_for(found, position, at, reached, message) }
    }
  })
    and every position in 0..message.variants.size {
      every at in 0..message.argument_count {
        if (position < row or (position == row and at < column))
            and reached.get(position) is some(known)
            and known.examples.has(at) {
          any found in list { is_entry_for(found, position, at, reached, message) }
        }
      }
    }
}

proof fn the_list_is_right(
  list: [HiddenNumber],
  reached: Map<Size, Reached>,
  prepared: PreparedMessage,
  rules: Rules,
  search: Search,
) {
  require lists_up_to(list, reached, prepared.message, prepared.message.variants.size, 0)
  require are_right(reached, prepared, rules, search),
    deals_with_all(reached, prepared, rules, search)
  claim are_all_hidden(list, prepared, rules, search)
  claim leave_none_hidden(list, prepared, rules, search)
}
