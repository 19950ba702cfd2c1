// Finds the variants that a translation lacks.
//
// A variant sees only which of the message's exact numbers an argument is, and its category. So for
// each argument it's enough to try those exact numbers, and one other number from each category.

import ./budget { Budget, steps_to_keep }
import ./message { Message, Selector, Variant, write_keys, spells_keys }
import ./number { Count, Number }
import ./rules { Category, Rules }
import ./sampling { Kind, Search }

// A variant to add, with keys as Message.new reads them, and numbers that need it.
pub data MissingVariant { keys: Text, example: List<Count> }

internal fn missing_variants(
  message: Message,
  rules: Rules,
  search: Search,
) -> List<MissingVariant> {
  claim if succeeds {
    every missing in result { need_keys(message, rules, missing.example, missing.keys) }
  }

  var budget = Budget(search.max_steps)
  choices = numbers_to_try(message, rules, search.max_decimals, edit budget)

  var found = List<MissingVariant>(), seen = Set<Text>()
  var positions = List.filled(choices.size, Size(0))
  loop {
    example = List.filled_by(message.argument_count, at => {
      Count.number(
        choices[at].get(positions[at]) else panic("0 is named, or its category has a sample")
      )
    })

    for _ in example {
      budget.spend_on_rules(rules)
      budget.spend(message.variants.size)
    }

    if keys_to_add(message, rules, example) is some(keys) and not seen.has(keys) {
      for _ in example { budget.spend(steps_to_keep) }
      seen.add(keys)
      found.push(MissingVariant { keys, example })
    }

    if not advance(edit positions, choices) { return found }
  }
}

// Returns the keys of the variant that these counts need, or none if the one that they get will do.
fn keys_to_add(message: Message, rules: Rules, counts: [Count]) -> Text? {
  require counts.size == message.argument_count
  claim (result is not none) == is_uncovered(message, rules, counts)
  claim if result is some(keys) { need_keys(message, rules, counts, keys) }

  categories = counts.map(count => rules.category(count))
  selectors = message.variants[message.find_best(counts, categories)].selectors
  if not any at in 0..counts.size { selectors[at] == :anything and categories[at] != :other } {
    return none
  }

  // These keys beat the chosen variant's. They spell out `other` too, since a new variant with a
  // "*" could take over numbers that another one covers.
  needed = List.filled_by(counts.size, at => {
    if selectors[at] == :anything { Selector.category(categories[at]) } else { selectors[at] }
  })

  prove need_selectors(message, rules, counts, needed)
  write_keys(needed)
}

// Returns the numbers to try for each argument: the first of each category that no key for that
// argument names, and then those that are named.
fn numbers_to_try(
  message: Message,
  rules: Rules,
  max_decimals: Size,
  edit budget: Budget,
) -> List<List<Number>> {
  claim if succeeds { result.size == message.argument_count }

  named = List.filled_by(message.argument_count, at => exact_numbers(message, at))
  most_named = named.map(numbers => numbers.size).max() else return []
  kept = sampling.first_numbers(rules, most_named + 1, max_decimals, edit budget)

  var choices = List<List<Number>>()
  for exact in named {
    var numbers = List<Number>()
    for category in Category.all {
      budget.spend(exact.size + 1)
      first = kept.first_outside(exact, Kind { category, has_fraction: false })
        else kept.first_outside(exact, Kind { category, has_fraction: true })

      if first is some(number) { numbers.push(number) }
    }

    choices.push(numbers + exact.keys())
  }

  choices
}

fn exact_numbers(message: Message, argument: Size) -> Set<Number> {
  require argument < message.argument_count

  var numbers = Set<Number>()
  for variant in message.variants {
    if variant.selectors[argument] is :exact(number) { numbers.add(number) }
  }

  numbers
}

// Moves to the next combination as an odometer does, and returns false after the last.
fn advance(edit positions: [Size], choices: [List<Number>]) -> Bool {
  require positions.size == choices.size

  for at in reverse 0..positions.size {
    if positions[at] + 1 < choices[at].size {
      positions[at] += 1
      return true
    }

    positions[at] = 0
  }

  false
}

// What has to be listed. Only claims use these.

// The variant that's chosen for these counts has "*" for one whose category isn't `other`.
internal spec fn is_uncovered(message: Message, rules: Rules, counts: [Count]) -> Bool {
  categories = counts.map(count => rules.category(count))
  any variant in message.variants {
    message.is_best(variant, counts, categories) and any at, selector in variant.selectors {
      selector == :anything and categories[at] != :other
    }
  }
}

// The counts are uncovered, and these are the keys of the variant that they get, with a count's
// category in place of each "*".
internal spec fn need_keys(message: Message, rules: Rules, counts: [Count], keys: [u8]) -> Bool {
  is_uncovered(message, rules, counts) and any selectors: List<Selector> {
    spells_keys(keys, selectors) and need_selectors(message, rules, counts, selectors)
  }
}

spec fn need_selectors(
  message: Message,
  rules: Rules,
  counts: [Count],
  selectors: [Selector],
) -> Bool {
  categories = counts.map(count => rules.category(count))
  selectors.size == counts.size and any variant in message.variants {
    message.is_best(variant, counts, categories) and every at, chosen in variant.selectors {
      selectors[at] == if chosen == :anything { Selector.category(categories[at]) } else { chosen }
    }
  }
}
