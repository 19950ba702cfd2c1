// Collects missing variants, each once, with the best example that's offered for it. Their keys are
// written as text only when the whole list is ready.

import ./budget { Budget }
import ./message { Message, Selector, fits, spells_keys, write_keys }
import ./number { Count }
import ./rules { Rules }
import ./tried { is_named }
import ./values { fails_to_rise }

// A variant to add, with keys as Message.new reads them, and counts that need it.
pub data MissingVariant {
  keys: Text,
  example: List<Count>,

  // For an entry that keeps an exact key, these are the keys of the variant that the example gets
  // before any are added. An entry for uncovered counts has none.
  copy_from: Text? = none,
}

// A missing variant, as the search holds it.
internal data Entry {
  selectors: List<Selector>,
  example: List<Count>,
  copy_from: List<Selector>? = none,
}

// The entries are in the order in which their selectors were first offered.
internal type Listing { by_selectors: Map<List<Selector>, Listed> }

// The rest of an entry, and how many ranges in its example are level or fall.
data Listed { example: List<Count>, copy_from: List<Selector>?, not_rising: Size }

internal fn Listing.new() -> Listing {
  claim result.entries().is_empty()

  Listing { by_selectors: Map() }
}

internal fn Listing.size(self) -> Size {
  claim result == @entries().size

  @by_selectors.size
}

internal fn Listing.selectors_at(self, at: Size) -> [Selector] {
  require at < @size()
  claim result == @entries()[at].selectors

  @by_selectors.key_at(at)
}

internal fn Listing.example_at(self, at: Size) -> [Count] {
  require at < @size()
  claim result == @entries()[at].example

  @by_selectors.value_at(at).example
}

// Adds an entry whose keys are new, or replaces one whose example has more ranges that don't rise.
internal fn Listing.offer(edit self, take offered: Entry, edit budget: Budget) {
  spec before = (old self).entries()

  claim budget.left <= old budget.left
  claim if succeeds { is_listed((old offered).selectors, @entries()) }
  claim before.size <= @entries().size
    and every at, entry in before { @entries()[at].selectors == entry.selectors }

  claim every at, entry in @entries() { entry == old offered or before.get(at) == some(entry) }

  Entry { selectors, example, copy_from } = take offered
  not_rising = example.count(fails_to_rise)
  if @by_selectors.get(selectors) is some(listed) and listed.not_rising <= not_rising { return }

  budget.spend_to_keep(example)
  @by_selectors.put(selectors, Listed { example, copy_from, not_rising })
}

internal fn Listing.write(take self) -> List<MissingVariant> {
  claim spell_entries(result, (old self).entries())

  var list = List<MissingVariant>()
  list.reserve(@size())
  for selectors, listed in take @by_selectors {
    copy_from = listed.copy_from.map(source => write_keys(source))
    list.push(MissingVariant { keys: write_keys(selectors), example: listed.example, copy_from })
  }

  list
}

// What holds of any list of missing variants. Only claims use these.

internal spec fn Listing.entries(self) -> [Entry] {
  @by_selectors.map((selectors, listed) => {
    Entry { selectors, example: listed.example, copy_from: listed.copy_from }
  })
}

internal spec fn is_listed(selectors: [Selector], list: [Entry]) -> Bool {
  any entry in list { entry.selectors == selectors }
}

// The list has just these entries, in order, with their keys as text.
internal spec fn spell_entries(list: [MissingVariant], entries: [Entry]) -> Bool {
  list.size == entries.size and every at, entry in entries { spells_entry(list[at], entry) }
}

spec fn spells_entry(missing: MissingVariant, entry: Entry) -> Bool {
  spells_keys(missing.keys, entry.selectors)
    and missing.example == entry.example
    and if entry.copy_from is some(selectors) {
      missing.copy_from is some(keys) and spells_keys(keys, selectors)
    } else {
      missing.copy_from is none
    }
}

// Its keys are spelled out, and fit its example.
internal spec fn spells_out_example(entry: Entry, message: Message, rules: Rules) -> Bool {
  is_spelled_out(entry.selectors, message)
    and fits(entry.selectors, entry.example, entry.example.map(count => rules.category(count)))
}

// There's a key for each argument. None is "*", or names a number that the message doesn't.
internal spec fn is_spelled_out(selectors: [Selector], message: Message) -> Bool {
  selectors.size == message.argument_count and every at, selector in selectors {
    selector != :anything and if selector is :exact(number) { is_named(number, message, at) }
  }
}

// Its variants have the draft's keys, and then those of the list.
internal spec fn is_mended(mended: Message, draft: Message, list: [Entry]) -> Bool {
  mended.variants.size == draft.variants.size + list.size
    and (every at, variant in draft.variants { mended.variants[at].selectors == variant.selectors })
    and every at, entry in list {
      mended.variants[draft.variants.size + at].selectors == entry.selectors
    }
}
