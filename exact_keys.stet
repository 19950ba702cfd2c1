// Finds the further variants that keep counts from losing an exact key.
//
// Earlier arguments decide first, so a new "other one" takes the counts 2 and 0 from "* =0" if 0 is
// in `one`. Listing "other =0" too gives them their exact key back.

import ./budget { Budget }
import ./coverage { counts_at }
import ./listing { Listing, MissingVariant }
import ./message { Message, Selector, Variant, find_best_among, parse_keys, write_keys }
import ./number { Count }
import ./rules { Category, Rules }

// A listed variant has no "*", so all the counts that it fits have the same categories. Looking it
// up by those saves comparing all counts with the whole of a long list.
type Added = Map<List<Category>, List<Variant>>

// Only a variant that wins on an earlier argument can take counts from an exact key.
internal fn may_lose_exact_key(variant: Variant) -> Bool {
  first = variant.selectors.find_where(selector => selector is not :exact(_)) else return false
  variant.selectors[first..].any(selector => selector is :exact(_))
}

// Extends the list until no counts lose an exact key to it. `at_risk` has the positions in
// `choices` of the counts that might.
internal fn keep_exact_keys(
  take uncovered: List<MissingVariant>,
  at_risk: [List<Size>],
  choices: [List<Count>],
  message: Message,
  rules: Rules,
  edit budget: Budget,
) -> List<MissingVariant> {
  if at_risk.is_empty() { return uncovered }

  var list = List<MissingVariant>(), added = Added(), newest = uncovered
  while not newest.is_empty() {
    decreases budget.left

    budget.spend(newest.size)
    add_variants(edit added, newest, rules)
    list.append(newest)
    newest = further_entries(added, at_risk, choices, message, rules, edit budget)
  }

  list
}

fn add_variants(edit added: Added, entries: [MissingVariant], rules: Rules) {
  for missing in entries {
    selectors = parse_keys(missing.keys) catch _ { panic("listed keys are valid") }
    categories = missing.example.map(count => rules.category(count))
    added.get_or_insert(categories, []).push(Variant { selectors, wording: "" })
  }
}

// Returns the entries for the counts that lose an exact key to the variants that are added so far.
fn further_entries(
  added: Added,
  at_risk: [List<Size>],
  choices: [List<Count>],
  message: Message,
  rules: Rules,
  edit budget: Budget,
) -> List<MissingVariant> {
  var found = Listing()
  for positions in at_risk {
    counts = counts_at(positions, choices)
    missing = further_entry(counts, added, message, rules, edit budget) else continue
    found.offer(missing, edit budget)
  }

  found.into_entries()
}

// Returns the entry that puts back the exact keys that these counts lose, if they lose any.
fn further_entry(
  counts: [Count],
  added: Added,
  message: Message,
  rules: Rules,
  edit budget: Budget,
) -> MissingVariant? {
  for count in counts { budget.spend_on_category(rules, count) }
  categories = counts.map(count => rules.category(count))
  rivals = try added.get(categories)

  for count in counts { budget.spend_on_count(count, rivals.size) }
  rival = rivals[try find_best_among(rivals, counts, categories)]

  for count in counts { budget.spend_on_count(count, message.variants.size) }
  today = message.variants[message.find_best(counts, categories)]
  if not rival.outranks(today) { return none }

  restored = List.filled_by(counts.size, at => {
    if today.selectors[at] is :exact(_) { today.selectors[at] } else { rival.selectors[at] }
  })

  if restored == rival.selectors { return none }
  MissingVariant {
    keys: write_keys(restored),
    example: counts,
    copy_from: write_keys(today.selectors),
  }
}
