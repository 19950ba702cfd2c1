// Rules about several calls of the package.

import ./coverage { mending_leaves_none_missing }
import ./plurals {
  Count, Message, MissingVariant, PreparedMessage, Rules, Search, Style, missing_variants,
}

// The variants from `added` on have the keys that the earlier ones were missing. With them,
// nothing is missing.
pub proof fn adding_the_missing_leaves_none(
  variants: [(Str, Str)],
  added: Size,
  rules: Rules,
  search: Search,
) {
  require added <= variants.size
  claim if Message(variants[..added]) returns draft
      and missing_variants(draft, rules, search) returns missing
      and Message(variants) returns mended
      and missing_variants(mended, rules, search) returns still_missing
      and are_keys_of(variants[added..], missing) {
    still_missing.is_empty()
  }

  if Message(variants[..added]) returns draft
      and missing_variants(draft, rules, search) returns missing
      and Message(variants) returns mended
      and missing_variants(mended, rules, search) returns still_missing
      and are_keys_of(variants[added..], missing) {
    mending_leaves_none_missing(variants, draft, missing, mended, still_missing, rules, search)
  }
}

spec fn are_keys_of(variants: [(Str, Str)], missing: [MissingVariant]) -> Bool {
  variants.size == missing.size and every at, gap in missing { variants[at].0 == gap.keys }
}

// A list with 0 for every argument gives the same text as no list.
pub proof fn zero_decimals_change_nothing(
  prepared: PreparedMessage,
  rules: Rules,
  counts: [Count],
  style: Style,
  zeros: [Size],
) {
  require zeros.size == counts.size, every entry in zeros { entry == 0 }
  claim if prepared.fill(rules, counts, style) returns plain {
    prepared.fill(rules, counts, style, zeros) returns text and text == plain
  }
}
