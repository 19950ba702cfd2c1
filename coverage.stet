// Finds the variants that a translation lacks.
//
// A variant sees only which of the message's exact numbers an argument is, and its category. So for
// each argument it's enough to try those exact numbers, and one other count from each category.
// That's a number from 0 up if there is one, or else a negative number or a range.

part proofs/coverage

import ./budget { Budget }
import ./combinations { Combination, Picks, Walk, picks_at }
import ./exact_keys {
  are_at_risk, may_lose_exact_key, no_counts_lose_exact_key, puts_keys_back, restore_exact_keys,
  stand_for_all_at_risk,
}
import ./listing {
  Entry, Listing, MissingVariant, is_mended, is_spelled_out, spell_entries, spells_out_example,
}
import ./message { Message, Selector, Variant, fits, spells_keys, ties_or_beats }
import ./number { Count, Number }
import ./ranges { ends_to_try, first_ranges, stand_for_all_ranges }
import ./rules { Category, Rules }
import ./sampling { Kept, Kind, Search }
import ./tried {
  are_tried, has_exact_key, is_asked_for, is_named, is_tried, look_alike, named_numbers,
  sign_is_ignored,
}

// What the combinations so far have shown.
type Findings {
  uncovered: Listing,

  // The positions of the combinations that may lose an exact key once variants are added.
  at_risk: List<List<Size>>,
}

internal fn list_missing(message: Message, rules: Rules, search: Search) -> Listing {
  claim if succeeds { are_all_needed(result.entries(), message, rules, search) }
  claim if succeeds { leave_nothing_out(result.entries(), message, rules, search) }
  claim if succeeds {
    no_counts_lose_exact_key(result.entries(), message, rules, search)
  }

  var budget = Budget(search.max_steps)
  choices = counts_to_try(message, rules, search, edit budget)
  findings = try_combinations(choices, message, rules, search, edit budget)
  var list = take findings.uncovered
  restore_exact_keys(edit list, findings.at_risk, choices, message, rules, search, edit budget)
  list
}

fn try_combinations(
  choices: [List<Count>],
  message: Message,
  rules: Rules,
  search: Search,
  edit budget: Budget,
) -> Findings {
  require choices.size == message.argument_count
  proved require every at, counts in choices { stand_for_all(counts, message, at, rules, search) }
  claim if succeeds {
    are_all_uncovered(result.uncovered.entries(), message, rules, search)
  }

  claim if succeeds {
    leave_nothing_out(result.uncovered.entries(), message, rules, search)
  }

  claim if succeeds {
    stand_for_all_at_risk(result.at_risk, choices, message, rules, search)
  }

  var findings = Findings { uncovered: Listing(), at_risk: [] }, walk = Walk(choices)
  while walk.next(message, rules, edit budget) is some(combination) {
    decreases walk.most_left(budget)
    invariant every picks: Picks {
      if walk.has_passed(picks) { findings.account_for(picks, choices, message, rules) }
    }

    findings.add(combination, walk, message, rules, search, edit budget)
  }

  proof picks_stand_for_all(choices, findings, message, rules, search)
  findings
}

// Adds what the walk's latest combination shows.
fn Findings.add(
  edit self,
  take combination: Combination,
  walk: Walk,
  message: Message,
  rules: Rules,
  search: Search,
  edit budget: Budget,
) {
  spec latest = picks_at(walk.positions)

  proved require @are_right(message, rules, search)
  proved require latest.give(combination.counts, walk.choices)
  proved require are_tried(combination.counts, message, search),
    combination.is_right(message, rules)
  claim budget.left <= old budget.left
  claim if succeeds { @are_right(message, rules, search) }
  claim every picks: Picks {
    if succeeds
        and (picks == latest or (old self).account_for(picks, walk.choices, message, rules)) {
      @account_for(picks, walk.choices, message, rules)
    }
  }

  spec before = self
  spec tried = combination.counts
  chosen = message.variants[combination.chosen]
  if selectors_to_add(chosen, combination.categories) is some(needed) {
    prove need_selectors(message, rules, tried, needed)
    example = take combination.counts
    @uncovered.offer(Entry { selectors: needed, example }, edit budget)
  }

  // Positions are so much smaller than counts that the walk's steps pay for keeping them.
  if may_lose_exact_key(chosen) { @at_risk.push(walk.positions) }

  proof one_more_is_noted(
    walk.positions, tried, chosen, walk.choices, before.at_risk, @at_risk, message, rules,
  )
  proof one_more_is_done(
    latest,
    tried,
    walk.choices,
    before.uncovered.entries(),
    @uncovered.entries(),
    message,
    rules,
  )
}

// Returns the keys that counts in these categories need, or none if their chosen variant will do.
fn selectors_to_add(chosen: Variant, categories: [Category]) -> List<Selector>? {
  require chosen.selectors.size == categories.size

  selectors = chosen.selectors
  if not any at in 0..selectors.size { selectors[at] == :anything and categories[at] != :other } {
    return none
  }

  // These keys beat the chosen variant's. They spell out `other` too, since a new variant with a
  // "*" could take over numbers that another one covers.
  List.filled_by(selectors.size, at => {
    if selectors[at] == :anything { Selector.category(categories[at]) } else { selectors[at] }
  })
}

// Returns the counts to try for each argument: the first number of each category that no key for
// that argument names, then those that are named, and then a stand-in for each other category.
fn counts_to_try(
  message: Message,
  rules: Rules,
  search: Search,
  edit budget: Budget,
) -> List<List<Count>> {
  claim if succeeds {
    result.size == message.argument_count
      and every at, counts in result { stand_for_all(counts, message, at, rules, search) }
  }

  named = named_numbers(message)
  most_named = named.map(numbers => numbers.size).max() else return []
  room = if search.include_ranges { max(most_named + 1, ends_to_try) } else { most_named + 1 }
  kept = sampling.first_numbers(rules, room, search.max_decimals, edit budget)
  ranges = if search.include_ranges { first_ranges(kept, rules, edit budget) } else { Map() }

  var choices = List<List<Count>>()
  for at, exact in named {
    invariant choices.size == at
      and every done, earlier in choices { stand_for_all(earlier, message, done, rules, search) }

    budget.spend(exact.size)
    unnamed = first_unnamed(kept, exact)
    stand_ins = Category.all.filter_map(category => stand_in(category, kept, exact, ranges, search))
    budget.spend_to_keep(stand_ins)
    proof these_stand_for_all(unnamed, exact, stand_ins, kept, ranges, message, at, rules, search)
    choices.push((unnamed + exact.keys()).map(number => Count.number(number)) + stand_ins)
  }

  choices
}

// Returns each category's first number that isn't named.
fn first_unnamed(kept: Kept, named: Set<Number>) -> List<Number> {
  claim are_unnamed(result, kept, named, Category.all.size)

  var numbers = List<Number>()
  for at, category in Category.all {
    invariant are_unnamed(numbers, kept, named, at)

    if first_unnamed_in(category, kept, named) is some(number) { numbers.push(number) }
  }

  numbers
}

fn first_unnamed_in(category: Category, kept: Kept, named: Set<Number>) -> Number? {
  kept.first_outside(named, Kind { category, has_fraction: false })
    else kept.first_outside(named, Kind { category, has_fraction: true })
}

// Returns a count that isn't named, for a category that has no such number from 0 up. Every number
// of such a category was kept, since there's room for more than are named.
fn stand_in(
  category: Category,
  kept: Kept,
  named: Set<Number>,
  ranges: Map<Category, Count>,
  search: Search,
) -> Count? {
  if first_unnamed_in(category, kept, named) is not none { return none }
  if search.include_negatives {
    negative = kept.first_negative_outside(named, Kind { category, has_fraction: false })
      else kept.first_negative_outside(named, Kind { category, has_fraction: true })

    if negative is some(number) { return :number(number) }
  }

  ranges.get(category)
}

// What has to be listed. Only claims use these.

// Each example is among the counts that are tried, and needs the keys that it's listed with. It's
// uncovered, or else it loses an exact key to a part of the list that comes before it.
internal spec fn are_all_needed(
  list: [Entry],
  message: Message,
  rules: Rules,
  search: Search,
) -> Bool {
  every at, entry in list {
    are_tried(entry.example, message, search)
      and spells_out_example(entry, message, rules)
      and if entry.copy_from is none {
        need_selectors(message, rules, entry.example, entry.selectors)
      } else {
        any size in 1..=at { puts_keys_back(entry, list[..size], message, rules) }
      }
  }
}

internal spec fn leave_nothing_out(
  list: [Entry],
  message: Message,
  rules: Rules,
  search: Search,
) -> Bool {
  every counts: List<Count> {
    if are_tried(counts, message, search) { is_dealt_with(counts, list, message, rules) }
  }
}

// If the counts are uncovered, the list has the keys that they need.
spec fn is_dealt_with(counts: [Count], list: [Entry], message: Message, rules: Rules) -> Bool {
  if is_uncovered(message, rules, counts) {
    any entry in list { need_selectors(message, rules, counts, entry.selectors) }
  }
}

// The variant that's chosen for these counts has "*" for one whose category isn't `other`.
internal spec fn is_uncovered(message: Message, rules: Rules, counts: [Count]) -> Bool {
  categories = counts.map(count => rules.category(count))
  any variant in message.variants {
    message.is_best(variant, counts, categories) and any at, selector in variant.selectors {
      selector == :anything and categories[at] != :other
    }
  }
}

// The counts are uncovered, and these are the keys of the variant that they get, with a count's
// category in place of each "*".
spec fn need_selectors(
  message: Message,
  rules: Rules,
  counts: [Count],
  selectors: [Selector],
) -> Bool {
  categories = counts.map(count => rules.category(count))
  is_uncovered(message, rules, counts)
    and selectors.size == counts.size
    and any variant in message.variants {
      message.is_best(variant, counts, categories) and every at, chosen in variant.selectors {
        selectors[at]
          == if chosen == :anything { Selector.category(categories[at]) } else { chosen }
      }
    }
}
