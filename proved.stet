// Rules about several calls of the package.

import ./coverage {
  are_all_needed, is_uncovered, leave_nothing_out, mending_covers, the_same_keys_mend,
}
import ./exact_keys { has_exact_keys_of, mending_keeps_exact_keys, no_counts_lose_exact_key }
import ./listing { Entry, spell_entries }
import ./plurals {
  Count, Message, MissingVariant, PreparedMessage, Rules, Search, Style, missing_variants,
}
import ./tried { are_tried }

// The variants from `added` on have the keys that the earlier ones were missing. With them,
// nothing is missing.
pub proof fn adding_the_missing_leaves_none(
  variants: [(Str, Str)],
  added: Size,
  rules: Rules,
  search: Search,
) {
  require added <= variants.size
  claim if Message(variants[..added]) returns draft
      and missing_variants(draft, rules, search) returns missing
      and Message(variants) returns mended
      and missing_variants(mended, rules, search) returns still_missing
      and are_keys_of(variants[added..], missing) {
    still_missing.is_empty()
  }

  if Message(variants[..added]) returns draft
      and missing_variants(draft, rules, search) returns missing
      and Message(variants) returns mended
      and missing_variants(mended, rules, search) returns still_missing
      and are_keys_of(variants[added..], missing) {
    if still_missing.first() is some(gap) {
      prove every list: List<Entry> {
        if are_entries_of(missing, list, draft, rules, search) {
          not is_uncovered(mended, rules, gap.example)
        }
      } by {
        the_same_keys_mend(variants, draft, missing, list, mended)
        mending_covers(gap.example, draft, list, mended, rules, search)
      }
    }
  }
}

// Once the missing variants are added, any counts that were asked about are covered, and get a
// variant with all the exact keys of the one that they got before.
pub proof fn adding_the_missing_covers_counts_and_keeps_exact_keys(
  variants: [(Str, Str)],
  added: Size,
  rules: Rules,
  search: Search,
  counts: [Count],
) {
  require added <= variants.size

  claim if Message(variants[..added]) returns draft
      and missing_variants(draft, rules, search) returns missing
      and Message(variants) returns mended
      and are_keys_of(variants[added..], missing)
      and are_tried(counts, draft, search) {
    not is_uncovered(mended, rules, counts) and have_their_exact_keys(counts, draft, mended, rules)
  }

  if Message(variants[..added]) returns draft
      and missing_variants(draft, rules, search) returns missing
      and Message(variants) returns mended
      and are_keys_of(variants[added..], missing)
      and are_tried(counts, draft, search) {
    prove every list: List<Entry> {
      if are_entries_of(missing, list, draft, rules, search) {
        not is_uncovered(mended, rules, counts)
          and have_their_exact_keys(counts, draft, mended, rules)
      }
    } by {
      // The mended message has the draft's keys, and then the listed ones.
      the_same_keys_mend(variants, draft, missing, list, mended)
      mending_covers(counts, draft, list, mended, rules, search)
      mending_keeps_exact_keys(counts, draft, list, mended, rules)
    }
  }
}

// What missing_variants claims of the entries that it wrote.
spec fn are_entries_of(
  missing: [MissingVariant],
  list: [Entry],
  message: Message,
  rules: Rules,
  search: Search,
) -> Bool {
  spell_entries(missing, list)
    and are_all_needed(list, message, rules, search)
    and leave_nothing_out(list, message, rules, search)
    and no_counts_lose_exact_key(list, message, rules, search)
}

// The variant that the counts get from `mended` has all the exact keys of the one from `draft`.
spec fn have_their_exact_keys(
  counts: [Count],
  draft: Message,
  mended: Message,
  rules: Rules,
) -> Bool {
  categories = counts.map(count => rules.category(count))
  every original in draft.variants {
    every later in mended.variants {
      if draft.is_best(original, counts, categories) and mended.is_best(later, counts, categories) {
        has_exact_keys_of(later.selectors, original.selectors)
      }
    }
  }
}

spec fn are_keys_of(variants: [(Str, Str)], missing: [MissingVariant]) -> Bool {
  variants.size == missing.size and every at, gap in missing { variants[at].0 == gap.keys }
}

// A list with 0 for every argument gives the same text as no list.
pub proof fn zero_decimals_change_nothing(
  prepared: PreparedMessage,
  rules: Rules,
  counts: [Count],
  style: Style,
  zeros: [Size],
) {
  require zeros.size == counts.size, every entry in zeros { entry == 0 }
  claim if prepared.fill(rules, counts, style) returns plain {
    prepared.fill(rules, counts, style, zeros) returns text and text == plain
  }
}
