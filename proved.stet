// Rules about several calls of the package.

import ./coverage { is_uncovered, mending_covers, the_same_keys_mend }
import ./exact_keys { has_exact_keys_of, mending_keeps_exact_keys }
import ./plurals {
  Count, Message, MissingVariant, PreparedMessage, Rules, Search, Style, missing_variants,
}
import ./tried { are_tried }

// The variants from `added` on have the keys that the earlier ones were missing. With them,
// nothing is missing.
pub proof fn adding_the_missing_leaves_none(
  variants: [(Str, Str)],
  added: Size,
  rules: Rules,
  search: Search,
) {
  require added <= variants.size
  claim if Message(variants[..added]) returns draft
      and missing_variants(draft, rules, search) returns missing
      and Message(variants) returns mended
      and missing_variants(mended, rules, search) returns still_missing
      and are_keys_of(variants[added..], missing) {
    still_missing.is_empty()
  }

  if Message(variants[..added]) returns draft
      and missing_variants(draft, rules, search) returns missing
      and Message(variants) returns mended
      and missing_variants(mended, rules, search) returns still_missing
      and are_keys_of(variants[added..], missing) {
    the_same_keys_mend(variants, draft, missing, mended)
    if still_missing.first() is some(gap) {
      mending_covers(gap.example, draft, missing, mended, rules, search)
    }
  }
}

// Once the missing variants are added, any counts that were asked about are covered, and get a
// variant with all the exact keys of the one that they got before.
pub proof fn adding_the_missing_covers_counts_and_keeps_exact_keys(
  variants: [(Str, Str)],
  added: Size,
  rules: Rules,
  search: Search,
  counts: [Count],
) {
  spec categories = counts.map(count => rules.category(count))

  require added <= variants.size

  claim if Message(variants[..added]) returns draft
      and missing_variants(draft, rules, search) returns missing
      and Message(variants) returns mended
      and are_keys_of(variants[added..], missing)
      and are_tried(counts, draft, search) {
    not is_uncovered(mended, rules, counts) and every original in draft.variants {
      every later in mended.variants {
        if draft.is_best(original, counts, categories)
            and mended.is_best(later, counts, categories) {
          has_exact_keys_of(later.selectors, original.selectors)
        }
      }
    }
  }

  if Message(variants[..added]) returns draft
      and missing_variants(draft, rules, search) returns missing
      and Message(variants) returns mended
      and are_keys_of(variants[added..], missing)
      and are_tried(counts, draft, search) {
    // The mended message has the draft's keys, and then the listed ones.
    the_same_keys_mend(variants, draft, missing, mended)
    mending_covers(counts, draft, missing, mended, rules, search)
    mending_keeps_exact_keys(counts, draft, missing, mended, rules)
  }
}

spec fn are_keys_of(variants: [(Str, Str)], missing: [MissingVariant]) -> Bool {
  variants.size == missing.size and every at, gap in missing { variants[at].0 == gap.keys }
}

// A list with 0 for every argument gives the same text as no list.
pub proof fn zero_decimals_change_nothing(
  prepared: PreparedMessage,
  rules: Rules,
  counts: [Count],
  style: Style,
  zeros: [Size],
) {
  require zeros.size == counts.size, every entry in zeros { entry == 0 }
  claim if prepared.fill(rules, counts, style) returns plain {
    prepared.fill(rules, counts, style, zeros) returns text and text == plain
  }
}
