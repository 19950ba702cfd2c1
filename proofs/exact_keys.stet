// Why looking up a few counts by their categories finds every exact key that would be lost.

part of exact_keys

// The variants that are added

// It holds just the listed variants, each under the categories of any counts that it fits.
spec fn Added.is_right(self, message: Message, rules: Rules) -> Bool {
  @size == @entries.size
    and (every _, variants in @by_categories {
      every selectors in variants {
        is_listed(selectors, @entries) and is_spelled_out(selectors, message)
      }
    })
    and every entry in @entries {
      spells_out_example(entry, message, rules) and @holds(entry, rules)
    }
}

spec fn Added.holds(self, entry: Entry, rules: Rules) -> Bool {
  categories = entry.example.map(count => rules.category(count))
  @by_categories.get(categories) is some(variants) and variants.has(entry.selectors)
}

proof fn every_rival_is_found(counts: [Count], added: Added, message: Message, rules: Rules) {
  spec categories = counts.map(count => rules.category(count))

  require added.is_right(message, rules)

  claim every other: List<Selector> {
    if is_listed(other, added.entries) and fits(other, counts, categories) {
      added.by_categories.get(categories) is some(rivals) and any rival in rivals { rival == other }
    }
  } by {
    if added.entries.first_where(entry => entry.selectors == other) is some(entry) {
      theirs = entry.example.map(count => rules.category(count))

      // It has no "*", and fits both these counts and its example.
      prove theirs == categories
    }
  }
}

proof fn only_the_best_matter(
  counts: [Count],
  original: Variant,
  rival: [Selector],
  list: [Entry],
  message: Message,
  rules: Rules,
) {
  spec categories = counts.map(count => rules.category(count))

  require message.variants.has(original), message.is_best(original, counts, categories)
  require is_listed(rival, list), fits(rival, counts, categories)
  require every other: List<Selector> {
    if is_listed(other, list) and fits(other, counts, categories) { ties_or_beats(rival, other) }
  }

  claim lose_exact_key(counts, list, message, rules)
    == (ties_or_beats(rival, original.selectors)
      and not has_exact_keys_of(rival, original.selectors))

  prove every loser in message.variants {
    every winner: List<Selector> {
      if lose_to(counts, loser, winner, list, message, rules) {
        loser.selectors == original.selectors and winner == rival
      }
    }
  }
}

// The counts that are at risk

internal spec fn are_at_risk(counts: [Count], message: Message, rules: Rules) -> Bool {
  any variant in message.variants {
    message.is_best(variant, counts, counts.map(count => rules.category(count)))
      and may_lose_exact_key(variant)
  }
}

// The positions give counts that are tried, and stand for all of those that are at risk.
internal spec fn stand_for_all_at_risk(
  at_risk: [List<Size>],
  choices: [List<Count>],
  message: Message,
  rules: Rules,
  search: Search,
) -> Bool {
  choices.size == message.argument_count
    and (every positions in at_risk { positions.size == choices.size })
    and (every at, counts in choices {
      every count in counts { is_tried(count, message, at, search) }
    })
    and every counts: List<Count> {
      if are_tried(counts, message, search) and are_at_risk(counts, message, rules) {
        any positions in at_risk {
          picks_at(positions).stand_for(counts, choices, message, rules)
        }
      }
    }
}

spec fn are_safe(
  positions: [Size],
  choices: [List<Count>],
  list: [Entry],
  message: Message,
  rules: Rules,
) -> Bool {
  every counts: List<Count> {
    if picks_at(positions).stand_for(counts, choices, message, rules) {
      not lose_exact_key(counts, list, message, rules)
    }
  }
}

proof fn alike_counts_are_safe(
  tried: [Count],
  positions: [Size],
  choices: [List<Count>],
  list: [Entry],
  message: Message,
  rules: Rules,
) {
  require picks_at(positions).give(tried, choices)
  require every entry in list { spells_out_example(entry, message, rules) }
  claim lose_exact_key(tried, list, message, rules)
    or are_safe(positions, choices, list, message, rules)

  if lose_exact_key(tried, list, message, rules) { return }
  prove every counts: List<Count> {
    if picks_at(positions).stand_for(counts, choices, message, rules) {
      not lose_exact_key(counts, list, message, rules)
    }
  } by {
    prove every original in message.variants {
      every rival: List<Selector> { not lose_to(counts, original, rival, list, message, rules) }
    } by {
      alike_counts_lose_the_same(tried, counts, original, rival, list, message, rules)
    }
  }
}

proof fn alike_counts_lose_the_same(
  a: [Count],
  b: [Count],
  original: Variant,
  rival: [Selector],
  list: [Entry],
  message: Message,
  rules: Rules,
) {
  require a.size == b.size, message.variants.has(original)
  require every at in 0..a.size { look_alike(a[at], b[at], message, at, rules) }
  require every entry in list { spells_out_example(entry, message, rules) }
  claim if lose_to(b, original, rival, list, message, rules) {
    lose_to(a, original, rival, list, message, rules)
  }

  categories = a.map(count => rules.category(count))
  prove categories == b.map(count => rules.category(count))
  prove every variant in message.variants {
    fits(variant.selectors, a, categories) == fits(variant.selectors, b, categories)
  }

  prove every listed: List<Selector> {
    if is_listed(listed, list) { fits(listed, a, categories) == fits(listed, b, categories) }
  }
}

proof fn safe_positions_stand_for_all(
  at_risk: [List<Size>],
  choices: [List<Count>],
  list: [Entry],
  message: Message,
  rules: Rules,
  search: Search,
) {
  require stand_for_all_at_risk(at_risk, choices, message, rules, search)
  claim if (every positions in at_risk { are_safe(positions, choices, list, message, rules) }) {
    no_counts_lose_exact_key(list, message, rules, search)
  }

  // No other counts can lose one.
  prove every counts: List<Count> {
    if lose_exact_key(counts, list, message, rules) { are_at_risk(counts, message, rules) }
  }
}

// The longer list

// The list begins with the earlier entries, and each other one puts back keys that are lost to
// those.
spec fn is_one_round_after(
  list: [Entry],
  earlier: [Entry],
  message: Message,
  rules: Rules,
  search: Search,
) -> Bool {
  list.starts_with(earlier) and every at in earlier.size..list.size {
    are_tried(list[at].example, message, search)
      and spells_out_example(list[at], message, rules)
      and puts_keys_back(list[at], earlier, message, rules)
  }
}

proof fn a_round_only_restores(
  list: [Entry],
  earlier: [Entry],
  uncovered: [Entry],
  message: Message,
  rules: Rules,
  search: Search,
) {
  require earlier.size > 0, only_restores_after(earlier, uncovered, message, rules, search)
  require is_one_round_after(list, earlier, message, rules, search)
  claim only_restores_after(list, uncovered, message, rules, search)
}

internal proof fn mending_keeps_exact_keys(
  counts: [Count],
  draft: Message,
  list: [Entry],
  mended: Message,
  rules: Rules,
) {
  spec categories = counts.map(count => rules.category(count))

  require is_mended(mended, draft, list), not lose_exact_key(counts, list, draft, rules)

  claim every original in draft.variants {
    every later in mended.variants {
      if draft.is_best(original, counts, categories) and mended.is_best(later, counts, categories) {
        has_exact_keys_of(later.selectors, original.selectors)
      }
    }
  } by {
    // A listed variant takes no exact key from them, and any other is the one that they had.
    prove not lose_to(counts, original, later.selectors, list, draft, rules)
  }
}
