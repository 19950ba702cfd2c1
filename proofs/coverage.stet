// Why trying a few numbers for each argument finds every missing variant.

part of coverage

// The counts to try

spec fn stand_for_all(
  counts: [Count],
  message: Message,
  argument: Int,
  rules: Rules,
  search: Search,
) -> Bool {
  (every tried in counts { is_tried(tried, message, argument, search) }) and every count: Count {
    if is_tried(count, message, argument, search) {
      any tried in counts { look_alike(tried, count, message, argument, rules) }
    }
  }
}

// These were kept and aren't named. There's one from each of the first categories that has any.
spec fn are_unnamed(
  numbers: [Number],
  kept: Kept,
  named: Set<Number>,
  category_count: Int,
) -> Bool {
  (every number in numbers {
    not named.has(number) and any kind: Kind { kept.of(kind).has(number) }
  })
    and every kind: Kind {
      Int(kind.category) >= category_count
        or (every number in kept.of(kind) { named.has(number) })
        or any number in numbers {
          kept.of(Kind { category: kind.category, has_fraction: false }).has(number)
            or kept.of(Kind { category: kind.category, has_fraction: true }).has(number)
        }
    }
}

// If a count isn't named, its category has a number that isn't named, or else a stand-in.
proof fn each_category_is_reached(
  count: Count,
  named: Set<Number>,
  kept: Kept,
  ranges: Map<Category, Count>,
  rules: Rules,
  search: Search,
) {
  require kept.is_complete(rules, search.max_decimals), named.size < kept.count
  require if search.include_ranges { stand_for_all_ranges(ranges, rules, search.max_decimals) }
  require is_unnamed_and_asked_for(count, named, search)
  claim first_unnamed_in(rules.category(count), kept, named) is not none
    or stand_in(rules.category(count), kept, named, ranges, search) is not none

  if count is :number(number) {
    unsigned = if number.is_negative { number.negated() else number } else { number }
    sign_is_ignored(number, unsigned, rules)  // So they're in the same category.

    // More numbers were kept than are named, unless that kind has no more.
    others = kept.of(sampling.kind_of(rules, unsigned))
    if every other in others { named.has(other) } {
      pigeonhole(others, other => other, named.keys())
      prove others.has(unsigned)
    }
  }
}

spec fn is_unnamed_and_asked_for(count: Count, named: Set<Number>, search: Search) -> Bool {
  is_asked_for(count, search) and if count is :number(number) { not named.has(number) }
}

proof fn these_stand_for_all(
  unnamed: [Number],
  named: Set<Number>,
  stand_ins: [Count],
  kept: Kept,
  ranges: Map<Category, Count>,
  message: Message,
  argument: Int,
  rules: Rules,
  search: Search,
) {
  spec counts = (unnamed + named.keys()).map(number => Count.number(number)) + stand_ins

  require stand_ins
    == Category.all.filter_map(category => stand_in(category, kept, named, ranges, search))
  require kept.is_complete(rules, search.max_decimals), named.size < kept.count
  require every number: Number { named.has(number) == is_named(number, message, argument) }
  require are_unnamed(unnamed, kept, named, Category.all.size)
  require if search.include_ranges {
    stand_for_all_ranges(ranges, rules, search.max_decimals)
  } else {
    ranges.is_empty()
  }

  claim stand_for_all(counts, message, argument, rules, search)

  prove every category: Category {
    if stand_in(category, kept, named, ranges, search) is some(count) {
      rules.category(count) == category and is_unnamed_and_asked_for(count, named, search)
    }
  }

  prove every at, tried in counts { is_tried(tried, message, argument, search) } by {
    if at < unnamed.size {
      prove tried == :number(unnamed[at])
    } else if at < unnamed.size + named.size {
      prove has_exact_key(tried, message, argument)
    } else {
      prove tried == stand_ins[at - unnamed.size - named.size]
    }
  }

  prove every count: Count {
    if has_exact_key(count, message, argument) {
      any tried in counts { look_alike(tried, count, message, argument, rules) }
    }
  } by {
    prove counts.has(count)
  }

  prove every count: Count {
    if is_unnamed_and_asked_for(count, named, search) {
      any tried in counts { look_alike(tried, count, message, argument, rules) }
    }
  } by {
    each_category_is_reached(count, named, kept, ranges, rules, search)
    category = rules.category(count)
    if stand_in(category, kept, named, ranges, search) is some(tried) {
      // The category has no number to try, so its stand-in was added.
      prove stand_ins.has(tried)
    } else {
      prove any number in unnamed { rules.number_category(number) == category }
    }
  }
}

// The combinations

spec fn Findings.are_right(self, message: Message, rules: Rules, search: Search) -> Bool {
  are_all_uncovered(@uncovered.entries(), message, rules, search)
    and every positions in @at_risk { positions.size == message.argument_count }
}

spec fn Findings.account_for(
  self,
  picks: Picks,
  choices: [List<Count>],
  message: Message,
  rules: Rules,
) -> Bool {
  are_done(picks, choices, @uncovered.entries(), message, rules)
    and are_noted(picks, choices, @at_risk, message, rules)
}

spec fn are_done(
  picks: Picks,
  choices: [List<Count>],
  found: [Entry],
  message: Message,
  rules: Rules,
) -> Bool {
  every counts: List<Count> {
    if picks.stand_for(counts, choices, message, rules) {
      is_dealt_with(counts, found, message, rules)
    }
  }
}

proof fn alike_counts_need_the_same(
  a: [Count],
  b: [Count],
  found: [Entry],
  message: Message,
  rules: Rules,
) {
  require a.size == b.size, is_dealt_with(a, found, message, rules)
  require every at in 0..a.size { look_alike(a[at], b[at], message, at, rules) }

  claim is_dealt_with(b, found, message, rules)

  categories = a.map(count => rules.category(count))
  prove categories == b.map(count => rules.category(count))
  prove every variant in message.variants {
    fits(variant.selectors, a, categories) == fits(variant.selectors, b, categories)
  }

  prove every selectors: List<Selector> {
    if need_selectors(message, rules, a, selectors) { need_selectors(message, rules, b, selectors) }
  }
}

proof fn one_more_is_done(
  current: Picks,
  tried: [Count],
  choices: [List<Count>],
  before: [Entry],
  found: [Entry],
  message: Message,
  rules: Rules,
) {
  require current.give(tried, choices), is_dealt_with(tried, found, message, rules)
  require before.size <= found.size,
    every at, entry in before { found[at].selectors == entry.selectors }
  claim are_done(current, choices, found, message, rules)
  claim every picks: Picks {
    if are_done(picks, choices, before, message, rules) {
      are_done(picks, choices, found, message, rules)
    }
  }

  prove every counts: List<Count> {
    if current.stand_for(counts, choices, message, rules) {
      is_dealt_with(counts, found, message, rules)
    }
  } by {
    alike_counts_need_the_same(tried, counts, found, message, rules)
  }
}

spec fn are_noted(
  picks: Picks,
  choices: [List<Count>],
  at_risk: [List<Size>],
  message: Message,
  rules: Rules,
) -> Bool {
  (any positions in at_risk { picks_at(positions) == picks }) or every counts: List<Count> {
    if picks.stand_for(counts, choices, message, rules) { not are_at_risk(counts, message, rules) }
  }
}

proof fn one_more_is_noted(
  positions: List<Size>,
  tried: [Count],
  chosen: Variant,
  choices: [List<Count>],
  before: [List<Size>],
  at_risk: [List<Size>],
  message: Message,
  rules: Rules,
) {
  spec categories = tried.map(count => rules.category(count))

  require picks_at(positions).give(tried, choices)
  require message.variants.has(chosen), message.is_best(chosen, tried, categories)
  require at_risk == if may_lose_exact_key(chosen) { before + [positions] } else { before }

  claim are_noted(picks_at(positions), choices, at_risk, message, rules)
  claim every picks: Picks {
    if are_noted(picks, choices, before, message, rules) {
      are_noted(picks, choices, at_risk, message, rules)
    }
  }

  prove every counts: List<Count> {
    if picks_at(positions).stand_for(counts, choices, message, rules)
        and are_at_risk(counts, message, rules) {
      may_lose_exact_key(chosen)
    }
  } by {
    prove categories == counts.map(count => rules.category(count))
    prove every variant in message.variants {
      fits(variant.selectors, tried, categories) == fits(variant.selectors, counts, categories)
    }
  }
}

spec fn are_all_uncovered(list: [Entry], message: Message, rules: Rules, search: Search) -> Bool {
  every entry in list {
    entry.copy_from is none
      and are_tried(entry.example, message, search)
      and need_selectors(message, rules, entry.example, entry.selectors)
  }
}

proof fn picks_stand_for_all(
  choices: [List<Count>],
  findings: Findings,
  message: Message,
  rules: Rules,
  search: Search,
) {
  require choices.size == message.argument_count
  require every at, counts in choices { stand_for_all(counts, message, at, rules, search) }
  require findings.are_right(message, rules, search)
  require every picks: Picks {
    if picks.are_in(choices) { findings.account_for(picks, choices, message, rules) }
  }

  claim leave_nothing_out(findings.uncovered.entries(), message, rules, search)
  claim stand_for_all_at_risk(findings.at_risk, choices, message, rules, search)

  prove every counts: List<Count> {
    if are_tried(counts, message, search) {
      any picks: Picks { picks.stand_for(counts, choices, message, rules) }
    }
  } by {
    picks = Picks {
      list: range_list(0, counts.size).map(at => {
        choices[at].find_where(tried => look_alike(tried, counts[at], message, at, rules)) else 0
      }),
    }

    prove picks.stand_for(counts, choices, message, rules)
  }
}

// Adding the missing variants

internal proof fn the_same_keys_mend(
  given: [(Str, Str)],
  draft: Message,
  missing: [MissingVariant],
  list: [Entry],
  mended: Message,
) {
  require given.size == mended.variants.size == draft.variants.size + list.size
  require every at, variant in draft.variants { spells_keys(given[at].0, variant.selectors) }
  require every at, variant in mended.variants { spells_keys(given[at].0, variant.selectors) }
  require spell_entries(missing, list)
  require every at, gap in missing { given[draft.variants.size + at].0 == gap.keys }
  claim is_mended(mended, draft, list)
}

internal proof fn mending_covers(
  counts: [Count],
  draft: Message,
  list: [Entry],
  mended: Message,
  rules: Rules,
  search: Search,
) {
  require is_mended(mended, draft, list)
  require are_all_needed(list, draft, rules, search), leave_nothing_out(list, draft, rules, search)
  require are_tried(counts, draft, search) or are_tried(counts, mended, search)
  claim not is_uncovered(mended, rules, counts)

  prove every variant in mended.variants { is_old_or_spelled_out(variant, draft) }

  categories = counts.map(count => rules.category(count))
  prove are_tried(counts, draft, search)
  prove every chosen in mended.variants {
    if mended.is_best(chosen, counts, categories) { not has_wrong_star(chosen, categories) }
  } by {
    if has_wrong_star(chosen, categories) {
      prove every variant in draft.variants {
        if variant.selectors == chosen.selectors { draft.is_best(variant, counts, categories) }
      }

      // The draft gave these counts the same keys, so better ones were listed, and added.
      prove is_uncovered(draft, rules, counts)
      if list.find_where(listed => need_selectors(draft, rules, counts, listed.selectors))
          is some(at) {
        added = mended.variants[draft.variants.size + at]
        needed_keys_win(added, chosen, draft, rules, counts)
      }
    }
  }
}

spec fn is_old_or_spelled_out(variant: Variant, draft: Message) -> Bool {
  (any earlier in draft.variants { earlier.selectors == variant.selectors })
    or is_spelled_out(variant.selectors, draft)
}

spec fn has_wrong_star(variant: Variant, categories: [Category]) -> Bool {
  any at, selector in variant.selectors {
    selector == :anything and categories.get(at) != some(Category.other)
  }
}

proof fn needed_keys_win(
  added: Variant,
  chosen: Variant,
  draft: Message,
  rules: Rules,
  counts: [Count],
) {
  spec categories = counts.map(count => rules.category(count))

  require need_selectors(draft, rules, counts, added.selectors), has_wrong_star(chosen, categories)
  require any variant in draft.variants {
    variant.selectors == chosen.selectors and draft.is_best(variant, counts, categories)
  }

  claim fits(added.selectors, counts, categories)
    and not ties_or_beats(chosen.selectors, added.selectors)
}
