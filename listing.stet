// Collects missing variants, each once, with the best example that's offered for it.

import ./budget { Budget }
import ./message { Message, Selector, fits, spells_keys }
import ./number { Count }
import ./rules { Rules }
import ./tried { is_named }
import ./values { fails_to_rise }

// A variant to add, with keys as Message.new reads them, and counts that need it.
pub data MissingVariant {
  keys: Text,
  example: List<Count>,

  // For an entry that keeps an exact key, these are the keys of the variant that the example gets
  // before any are added. An entry for uncovered counts has none.
  copy_from: Text? = none,
}

internal type Listing { internal readonly entries: List<MissingVariant>, seen: Map<Text, Listed> }
  claim every keys, listed in @seen {
    listed.at < @entries.size and @entries[listed.at].keys == keys
  }

// Where some keys are in the list, and how many ranges in their example are level or fall.
data Listed { at: Size, not_rising: Size }

internal fn Listing.new() -> Listing { Listing { entries: [], seen: Map() } }

// Adds an entry whose keys are new, or replaces one whose example has more ranges that don't rise.
internal fn Listing.offer(edit self, take missing: MissingVariant, edit budget: Budget) {
  claim budget.left <= old budget.left
  claim if succeeds {
    any entry in @entries { entry.keys == (old missing).keys }
  }

  claim every entry in @entries { entry == old missing or (old @entries).has(entry) }
  claim (old @entries).size <= @entries.size
    and every at, entry in old @entries { @entries[at].keys == entry.keys }

  not_rising = missing.example.count(fails_to_rise)
  earlier = @seen.get(missing.keys)
  if earlier is some(listed) and listed.not_rising <= not_rising { return }

  budget.spend_to_keep(missing.example)
  at = earlier?.at else @entries.size
  @seen[missing.keys] = Listed { at, not_rising }
  if at < @entries.size { @entries[at] = missing } else { @entries.push(missing) }
}

internal fn Listing.into_entries(take self) -> List<MissingVariant> { @entries }

// What holds of any list of missing variants. Only claims use these.

// Its keys are spelled out, and fit its example.
internal spec fn spells_out_example(
  missing: MissingVariant,
  message: Message,
  rules: Rules,
) -> Bool {
  any selectors: List<Selector> {
    spells_keys(missing.keys, selectors)
      and is_spelled_out(selectors, message)
      and fits(selectors, missing.example, missing.example.map(count => rules.category(count)))
  }
}

// There's a key for each argument. None is "*", or names a number that the message doesn't.
internal spec fn is_spelled_out(selectors: [Selector], message: Message) -> Bool {
  selectors.size == message.argument_count and every at, selector in selectors {
    selector != :anything and if selector is :exact(number) { is_named(number, message, at) }
  }
}

// Its variants have the draft's keys, and then those of the list.
internal spec fn is_mended(mended: Message, draft: Message, missing: [MissingVariant]) -> Bool {
  mended.variants.size == draft.variants.size + missing.size
    and (every at, variant in draft.variants { mended.variants[at].selectors == variant.selectors })
    and every at, gap in missing {
      spells_keys(gap.keys, mended.variants[draft.variants.size + at].selectors)
    }
}
