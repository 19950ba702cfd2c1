// Finds the variants that keep counts from losing an exact key.
//
// Earlier arguments decide first, so a new "other one" takes the counts 2 and 0 from "* =0" if 0 is
// in `one`. Listing "other =0" too gives them their exact key back.

part proofs/exact_keys

import ./budget { Budget }
import ./combinations { counts_at, picks_at }
import ./listing { Entry, Listing, is_listed, is_mended, is_spelled_out, spells_out_example }
import ./message { Message, Selector, Variant, fits, outranks, ties_or_beats }
import ./number { Count }
import ./rules { Category, Rules }
import ./sampling { Search }
import ./tried { are_tried, is_tried, look_alike }

// The first `size` variants of the list, which are those of the rounds before this one.
type Added {
  size: Size = 0,
  entries: ProofOnly<List<Entry>> = proof_only([]),

  // A listed variant has no "*", so all the counts that it fits have the same categories. Looking
  // it up by those saves comparing all counts with the whole of a long list.
  by_categories: Map<List<Category>, List<List<Selector>>> = Map(),
}

// Only a variant that wins on an earlier argument can take counts from an exact key.
internal fn may_lose_exact_key(variant: Variant) -> Bool {
  first = variant.selectors.find_where(selector => selector is not :exact(_)) else return false
  variant.selectors[first..].any(selector => selector is :exact(_))
}

// Extends the list in rounds, until no counts lose an exact key to it. `at_risk` has the positions
// in `choices` of the counts that might.
internal fn restore_exact_keys(
  edit list: Listing,
  at_risk: [List<Size>],
  choices: [List<Count>],
  message: Message,
  rules: Rules,
  search: Search,
  edit budget: Budget,
) {
  spec uncovered = (old list).entries()

  proved require every entry in list.entries() { spells_out_example(entry, message, rules) }
  proved require stand_for_all_at_risk(at_risk, choices, message, rules, search)
  claim if succeeds {
    only_restores_after(list.entries(), uncovered, message, rules, search)
  }

  claim if succeeds {
    no_counts_lose_exact_key(list.entries(), message, rules, search)
  }

  if at_risk.is_empty() { return }

  var added = Added {}
  while added.size < list.size() {
    decreases budget.left

    // A later round never undoes the reason for an earlier entry.
    invariant only_restores_after(list.entries(), uncovered, message, rules, search)
    invariant if added.size == list.size() {
      every positions in at_risk { are_safe(positions, choices, list.entries(), message, rules) }
    }

    budget.spend(list.size() - added.size)
    added.catch_up(list, message, rules)
    add_round(edit list, added, at_risk, choices, message, rules, search, edit budget)
    proof a_round_only_restores(list.entries(), added.entries, uncovered, message, rules, search)
  }

  proof safe_positions_stand_for_all(at_risk, choices, list.entries(), message, rules, search)
}

fn Added.catch_up(edit self, list: Listing, message: Message, rules: Rules) {
  proved require @is_right(message, rules), list.entries().starts_with(@entries)
  proved require every entry in list.entries() { spells_out_example(entry, message, rules) }
  claim @entries == list.entries() and @is_right(message, rules)

  while @size < list.size() {
    invariant list.entries().starts_with(@entries) and @is_right(message, rules)

    categories = list.example_at(@size).map(count => rules.category(count))
    @by_categories.get_or_insert(categories, []).push(list.selectors_at(@size))
    @entries = proof_only(@entries + [list.entries()[@size]])
    @size += 1
  }
}

// Lists the entries for the counts that lose an exact key to the variants that are added so far.
fn add_round(
  edit list: Listing,
  added: Added,
  at_risk: [List<Size>],
  choices: [List<Count>],
  message: Message,
  rules: Rules,
  search: Search,
  edit budget: Budget,
) {
  proved require added.is_right(message, rules), added.entries == list.entries()
  proved require stand_for_all_at_risk(at_risk, choices, message, rules, search)
  claim budget.left <= old budget.left
  claim if succeeds {
    is_one_round_after(list.entries(), added.entries, message, rules, search)
  }

  claim if succeeds and list.size() == added.size {
    every positions in at_risk { are_safe(positions, choices, added.entries, message, rules) }
  }

  for at, positions in at_risk {
    invariant is_one_round_after(list.entries(), added.entries, message, rules, search)

    // Until something is listed, none of the counts so far loses an exact key.
    invariant if list.size() == added.size {
      every done in at_risk[..at] { are_safe(done, choices, added.entries, message, rules) }
    }

    counts = counts_at(positions, choices)
    prove are_tried(counts, message, search)
    proof alike_counts_are_safe(counts, positions, choices, added.entries, message, rules)
    entry = restoring_entry(counts, added, message, rules, edit budget) else continue
    list.offer(entry, edit budget)
  }
}

// Returns the entry that puts back the exact keys that these counts lose, if they lose any.
fn restoring_entry(
  take counts: List<Count>,
  added: Added,
  message: Message,
  rules: Rules,
  edit budget: Budget,
) -> Entry? {
  require counts.size == message.argument_count
  proved require added.is_right(message, rules)
  claim budget.left <= old budget.left
  claim if succeeds and result is none {
    not lose_exact_key(old counts, added.entries, message, rules)
  }

  claim if succeeds and result is some(entry) {
    entry.example == old counts
      and spells_out_example(entry, message, rules)
      and puts_keys_back(entry, added.entries, message, rules)
      and not is_listed(entry.selectors, added.entries)
  }

  proof every_rival_is_found(counts, added, message, rules)
  categories = budget.categories(rules, counts)
  rivals = try added.by_categories.get(categories)
  rival = rivals[try budget.find_best_among(rivals, counts, categories)]
  original = message.variants[budget.find_best(message, counts, categories)]
  proof only_the_best_matter(counts, original, rival, added.entries, message, rules)
  if not outranks(rival, original.selectors) { return none }

  restored = List.filled_by(counts.size, at => {
    if original.selectors[at] is :exact(_) { original.selectors[at] } else { rival[at] }
  })

  prove are_restored(restored, original, rival)
  if restored == rival { return none }
  prove lose_to(counts, original, rival, added.entries, message, rules)
  prove is_spelled_out(restored, message)
  prove fits(restored, counts, categories)
  Entry { selectors: restored, example: counts, copy_from: original.selectors }
}

// What has to be listed. Only claims use these.

// The list begins with these entries. Each later one puts back exact keys that its example loses to
// a part of the list that comes before it.
internal spec fn only_restores_after(
  list: [Entry],
  uncovered: [Entry],
  message: Message,
  rules: Rules,
  search: Search,
) -> Bool {
  uncovered.size <= list.size and every at, entry in list {
    spells_out_example(entry, message, rules)
      and if at < uncovered.size {
        entry == uncovered[at]
      } else {
        are_tried(entry.example, message, search)
          and any size in 1..=at { puts_keys_back(entry, list[..size], message, rules) }
      }
  }
}

internal spec fn no_counts_lose_exact_key(
  list: [Entry],
  message: Message,
  rules: Rules,
  search: Search,
) -> Bool {
  every counts: List<Count> {
    if are_tried(counts, message, search) { not lose_exact_key(counts, list, message, rules) }
  }
}

spec fn lose_exact_key(counts: [Count], list: [Entry], message: Message, rules: Rules) -> Bool {
  any original in message.variants {
    any rival: List<Selector> { lose_to(counts, original, rival, list, message, rules) }
  }
}

// The counts get `original`, and once the list is added they get `rival`, which lacks one of its
// exact keys.
spec fn lose_to(
  counts: [Count],
  original: Variant,
  rival: [Selector],
  list: [Entry],
  message: Message,
  rules: Rules,
) -> Bool {
  categories = counts.map(count => rules.category(count))
  message.is_best(original, counts, categories)
    and is_listed(rival, list)
    and fits(rival, counts, categories)
    and ties_or_beats(rival, original.selectors)
    and not has_exact_keys_of(rival, original.selectors)
    and every other: List<Selector> {
      if is_listed(other, list) and fits(other, counts, categories) { ties_or_beats(rival, other) }
    }
}

internal spec fn has_exact_keys_of(selectors: [Selector], other: [Selector]) -> Bool {
  every at, selector in other {
    if selector is :exact(_) { selectors.get(at) == some(selector) }
  }
}

// Its example loses an exact key to the list. Its keys are those that the example would get, with
// the lost ones put back, and it names the variant that the example gets without the list.
internal spec fn puts_keys_back(
  entry: Entry,
  list: [Entry],
  message: Message,
  rules: Rules,
) -> Bool {
  any original in message.variants {
    entry.copy_from == some(original.selectors) and any rival: List<Selector> {
      lose_to(entry.example, original, rival, list, message, rules)
        and are_restored(entry.selectors, original, rival)
    }
  }
}

spec fn are_restored(selectors: [Selector], original: Variant, rival: [Selector]) -> Bool {
  selectors.size == original.selectors.size == rival.size and every at, selector in selectors {
    is_lost = original.selectors[at] is :exact(_) and rival[at] is not :exact(_)
    selector == if is_lost { original.selectors[at] } else { rival[at] }
  }
}
