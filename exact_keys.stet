// Finds the variants that keep counts from losing an exact key.
//
// Earlier arguments decide first, so a new "other one" takes the counts 2 and 0 from "* =0" if 0 is
// in `one`. Listing "other =0" too gives them their exact key back.

part proofs/exact_keys

import ./budget { Budget }
import ./combinations { counts_at, picks_at }
import ./listing { Listing, MissingVariant, is_mended, is_spelled_out, spells_out_example }
import ./message {
  Message, Selector, Variant, fits, outranks, parse_keys, spells_keys, ties_or_beats, write_keys,
}
import ./number { Count }
import ./rules { Category, Rules }
import ./sampling { Search }
import ./tried { are_tried, is_tried, look_alike }

// A listed variant has no "*", so all the counts that it fits have the same categories. Looking it
// up by those saves comparing all counts with the whole of a long list.
type Added {
  by_categories: Map<List<Category>, List<List<Selector>>> = Map(),
  entries: ProofOnly<List<MissingVariant>> = proof_only([]),
}

// Only a variant that wins on an earlier argument can take counts from an exact key.
internal fn may_lose_exact_key(variant: Variant) -> Bool {
  first = variant.selectors.find_where(selector => selector is not :exact(_)) else return false
  variant.selectors[first..].any(selector => selector is :exact(_))
}

// Extends the list until no counts lose an exact key to it. `at_risk` has the positions in
// `choices` of the counts that might.
internal fn restore_exact_keys(
  take uncovered: List<MissingVariant>,
  at_risk: [List<Size>],
  choices: [List<Count>],
  message: Message,
  rules: Rules,
  search: Search,
  edit budget: Budget,
) -> List<MissingVariant> {
  proved require every missing in uncovered { spells_out_example(missing, message, rules) }
  proved require stand_for_all_at_risk(at_risk, choices, message, rules, search)
  claim if succeeds {
    only_restores_after(result, old uncovered, message, rules, search)
  }

  claim if succeeds { no_counts_lose_exact_key(result, message, rules, search) }

  if at_risk.is_empty() { return uncovered }

  var list = List<MissingVariant>(), added = Added {}, newest = uncovered
  while not newest.is_empty() {
    decreases budget.left
    invariant added.entries == list and added.is_right(message, rules)

    // A later round never undoes the reason for an earlier entry.
    invariant only_restores_after(list + newest, old uncovered, message, rules, search)
    invariant if newest.is_empty() {
      every positions in at_risk { are_safe(positions, choices, list, message, rules) }
    }

    budget.spend(newest.size)
    added.extend(newest, message, rules)
    list.append(newest)
    newest = next_round(added, at_risk, choices, message, rules, search, edit budget)
    proof a_round_only_restores(newest, list, old uncovered, message, rules, search)
  }

  proof safe_positions_stand_for_all(at_risk, choices, list, message, rules, search)
  list
}

fn Added.extend(edit self, entries: [MissingVariant], message: Message, rules: Rules) {
  proved require @is_right(message, rules)
  proved require every missing in entries { spells_out_example(missing, message, rules) }
  claim @entries == old @entries + entries and @is_right(message, rules)

  for at, missing in entries {
    invariant @entries == old @entries + entries[..at] and @is_right(message, rules)

    selectors = parse_keys(missing.keys) catch _ { panic("listed keys are valid") }
    categories = missing.example.map(count => rules.category(count))
    prove is_spelled_out(selectors, message) and fits(selectors, missing.example, categories)
    @by_categories.get_or_insert(categories, []).push(selectors)
    @entries = proof_only(@entries + [missing])
  }
}

// Returns the entries for the counts that lose an exact key to the variants that are added so far.
fn next_round(
  added: Added,
  at_risk: [List<Size>],
  choices: [List<Count>],
  message: Message,
  rules: Rules,
  search: Search,
  edit budget: Budget,
) -> List<MissingVariant> {
  proved require added.is_right(message, rules)
  proved require stand_for_all_at_risk(at_risk, choices, message, rules, search)
  claim budget.left <= old budget.left
  claim if succeeds {
    all_put_keys_back(result, added.entries, message, rules, search)
  }

  claim if succeeds and result.is_empty() {
    every positions in at_risk { are_safe(positions, choices, added.entries, message, rules) }
  }

  var found = Listing()
  for at, positions in at_risk {
    invariant all_put_keys_back(found.entries, added.entries, message, rules, search)

    // Until something is listed, none of the counts so far loses an exact key.
    invariant if found.entries.is_empty() {
      every done in at_risk[..at] { are_safe(done, choices, added.entries, message, rules) }
    }

    counts = counts_at(positions, choices)
    prove are_tried(counts, message, search)
    proof alike_counts_are_safe(counts, positions, choices, added.entries, message, rules)
    missing = restoring_entry(counts, added, message, rules, edit budget) else continue
    found.offer(missing, edit budget)
  }

  found.into_entries()
}

// Returns the entry that puts back the exact keys that these counts lose, if they lose any.
fn restoring_entry(
  counts: [Count],
  added: Added,
  message: Message,
  rules: Rules,
  edit budget: Budget,
) -> MissingVariant? {
  require counts.size == message.argument_count
  proved require added.is_right(message, rules)
  claim budget.left <= old budget.left
  claim if succeeds and result is none { not lose_exact_key(counts, added.entries, message, rules) }
  claim if succeeds and result is some(missing) {
    missing.example == counts
      and spells_out_example(missing, message, rules)
      and puts_keys_back(missing, added.entries, message, rules)
  }

  proof every_rival_is_found(counts, added, message, rules)
  categories = budget.categories(rules, counts)
  rivals = try added.by_categories.get(categories)
  rival = rivals[try budget.find_best_among(rivals, counts, categories)]
  original = message.variants[budget.find_best(message, counts, categories)]
  proof only_the_best_matter(counts, original, rival, added.entries, message, rules)
  if not outranks(rival, original.selectors) { return none }

  restored = List.filled_by(counts.size, at => {
    if original.selectors[at] is :exact(_) { original.selectors[at] } else { rival[at] }
  })

  prove are_restored(restored, original, rival)
  if restored == rival { return none }
  prove lose_to(counts, original, rival, added.entries, message, rules)
  prove is_spelled_out(restored, message)
  prove fits(restored, counts, categories)
  MissingVariant {
    keys: write_keys(restored),
    example: counts,
    copy_from: write_keys(original.selectors),
  }
}

// What has to be listed. Only claims use these.

// The list begins with these entries. Each later one puts back exact keys that its example loses to
// a part of the list that comes before it.
internal spec fn only_restores_after(
  list: [MissingVariant],
  uncovered: [MissingVariant],
  message: Message,
  rules: Rules,
  search: Search,
) -> Bool {
  uncovered.size <= list.size and every at, missing in list {
    spells_out_example(missing, message, rules)
      and if at < uncovered.size {
        missing == uncovered[at]
      } else {
        are_tried(missing.example, message, search)
          and any size in 1..=at { puts_keys_back(missing, list[..size], message, rules) }
      }
  }
}

internal spec fn no_counts_lose_exact_key(
  list: [MissingVariant],
  message: Message,
  rules: Rules,
  search: Search,
) -> Bool {
  every counts: List<Count> {
    if are_tried(counts, message, search) { not lose_exact_key(counts, list, message, rules) }
  }
}

spec fn lose_exact_key(
  counts: [Count],
  list: [MissingVariant],
  message: Message,
  rules: Rules,
) -> Bool {
  any original in message.variants {
    any rival: List<Selector> { lose_to(counts, original, rival, list, message, rules) }
  }
}

// The counts get `original`, and once the list is added they get `rival`, which lacks one of its
// exact keys.
spec fn lose_to(
  counts: [Count],
  original: Variant,
  rival: [Selector],
  list: [MissingVariant],
  message: Message,
  rules: Rules,
) -> Bool {
  categories = counts.map(count => rules.category(count))
  message.is_best(original, counts, categories)
    and is_listed(rival, list)
    and fits(rival, counts, categories)
    and ties_or_beats(rival, original.selectors)
    and not has_exact_keys_of(rival, original.selectors)
    and every other: List<Selector> {
      if is_listed(other, list) and fits(other, counts, categories) { ties_or_beats(rival, other) }
    }
}

spec fn is_listed(selectors: [Selector], list: [MissingVariant]) -> Bool {
  any missing in list { spells_keys(missing.keys, selectors) }
}

internal spec fn has_exact_keys_of(selectors: [Selector], other: [Selector]) -> Bool {
  every at, selector in other {
    if selector is :exact(_) { selectors.get(at) == some(selector) }
  }
}

// Its example loses an exact key to the list. Its keys are those that the example would get, with
// the lost ones put back, and it names the variant that the example gets without the list.
internal spec fn puts_keys_back(
  missing: MissingVariant,
  list: [MissingVariant],
  message: Message,
  rules: Rules,
) -> Bool {
  missing.copy_from is some(source) and any original in message.variants {
    spells_keys(source, original.selectors) and any rival: List<Selector> {
      lose_to(missing.example, original, rival, list, message, rules)
        and any selectors: List<Selector> {
          spells_keys(missing.keys, selectors) and are_restored(selectors, original, rival)
        }
    }
  }
}

spec fn are_restored(selectors: [Selector], original: Variant, rival: [Selector]) -> Bool {
  selectors.size == original.selectors.size == rival.size and every at, selector in selectors {
    is_lost = original.selectors[at] is :exact(_) and rival[at] is not :exact(_)
    selector == if is_lost { original.selectors[at] } else { rival[at] }
  }
}
