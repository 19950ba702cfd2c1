// Chooses a message's wording for one or more numbers, from plural rules that the caller supplies.

pub module

import scan
import ./budget
import ./coverage { are_all_needed, leave_nothing_out }
import ./exact_keys { no_counts_lose_exact_key }
import ./hidden { are_all_hidden, leave_none_hidden }
import ./listing { Entry, spell_entries }
import ./message as variants
import ./number
import ./padding
import ./prepared
import ./rules as plural_rules
import ./sampling { is_searched }
import ./style

// Rules, messages and numbers may all come from outside, and none of them should cause a crash.
must only panic explicitly

pub type Number = number.Number
pub type Count = number.Count
pub type InvalidNumber = number.InvalidNumber

pub type Category = plural_rules.Category
pub type Rules = plural_rules.Rules
pub type InvalidRules = scan.ParseError

pub type Message = variants.Message
pub type InvalidMessage = variants.InvalidMessage
pub type WrongArgumentCount = variants.WrongArgumentCount

pub type PreparedMessage = prepared.PreparedMessage
pub type InvalidPlaceholder = prepared.InvalidPlaceholder
pub type InvalidMinDecimals = padding.InvalidMinDecimals
pub type Style = style.Style
pub type InvalidStyle = style.InvalidStyle

pub type Search = sampling.Search
pub type TooComplex = budget.TooComplex
pub type SampleCount = sampling.SampleCount
pub type Samples = sampling.Samples
pub type MissingVariant = listing.MissingVariant
pub type HiddenNumber = hidden.HiddenNumber

// Returns the first `count` integers and the first `count` decimals of each category, from 0 up. A
// category is left out only if none of the numbers that `search` covers is in it.
pub fn samples(rules: Rules, count: SampleCount = 5, search: Search = Search {}) -> List<Samples>
    fails TooComplex {
  claim terminates
  claim if succeeds {
    every found in result { found.are_right(rules, count, search) }
  }

  claim if succeeds {
    every number: Number {
      if is_searched(number, search.max_decimals) {
        any found in result { found.account_for(number, rules, count) }
      }
    }
  }

  sampling.samples(rules, count, search)
}

// Lists the variants that a message needs in this language, each with counts that show why. A "*"
// is taken to be worded for `other`, so counts are uncovered if the variant that they get has "*"
// for one in any other category. Once all of these are added, the same search finds nothing.
//
// A new variant can take counts from one that has an exact key for them. So the list ends with the
// entries that give those keys back, and only they have a `copy_from`.
//
// It covers negative numbers and ranges only if `search` asks for them.
pub fn missing_variants(
  message: Message,
  rules: Rules,
  search: Search = Search {},
) -> List<MissingVariant> fails TooComplex {
  claim terminates
  claim if succeeds {
    any entries: List<Entry> {
      spell_entries(result, entries)
        and are_all_needed(entries, message, rules, search)
        and leave_nothing_out(entries, message, rules, search)
        and no_counts_lose_exact_key(entries, message, rules, search)
    }
  }

  coverage.list_missing(message, rules, search).write()
}

// Lists each variant that has no placeholder for an argument, though the counts that get it differ
// in that argument's value, as a Russian "one file" does for 1 and 21. They're in the order of the
// variants, and then of the arguments.
//
// It covers the same counts as missing_variants.
pub fn hidden_numbers(
  message: PreparedMessage,
  rules: Rules,
  search: Search = Search {},
) -> List<HiddenNumber> fails TooComplex {
  claim terminates
  claim if succeeds { are_all_hidden(result, message, rules, search) }
  claim if succeeds { leave_none_hidden(result, message, rules, search) }

  hidden.hidden_numbers(message, rules, search)
}
