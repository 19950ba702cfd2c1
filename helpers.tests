// Short ways for the other tests to write their inputs and answers. These call the package, so the
// slow model in model.tests uses none of them.

import ./languages { english }
import ./listing { MissingVariant }
import ./message { Message }
import ./number { Count }
import ./plurals
import ./prepared { PreparedMessage }
import ./rules { Rules }
import ./sampling { Search }
import ./style { Style, default_style }

pub const whole_counts = Search { max_decimals: 0 }
pub const negatives = Search { include_negatives: true }
pub const with_ranges = Search { include_ranges: true }
pub const both_options = Search { include_negatives: true, include_ranges: true }

// Says where and why the rules are refused.
pub fn refusal(text: Str) -> Text {
  _ = Rules(text) catch e { return "{e.line}:{e.column} {e.message}" }
  "accepted"
}

pub fn inserted(text: Str, at: Size, extra: Str) -> Text { "{text[..at]}{extra}{text[at..]}" }

// Reads counts that are separated by spaces.
pub fn counts_of(text: Str) -> List<Count> { text.words().map(word => Count(word)) }

pub fn counts_text(counts: [Count]) -> Text { counts.map(count => "{count}").join(" ") }

// Each variant is worded as its own keys, so a wording shows which variant was chosen.
pub fn message_of(keys: [Text]) -> Message {
  Message(keys.map(each_keys => (each_keys[..], each_keys[..])))
}

// Fills a message in English.
pub fn filled(
  variants: [(Str, Str)],
  counts: Str,
  style: Style = default_style,
  min_decimals: [Size]? = none,
) -> Text {
  PreparedMessage(Message(variants)).fill(Rules(english), counts_of(counts), style, min_decimals)
}

pub fn split_variants(text: Str) -> List<Text> { text.split_text(", ").map(part => "{part}") }

// Lists the missing variants of a message, whose variants' keys are separated by commas.
pub fn gaps(rules: Str, keys: Str, search: Search = Search {}) -> Text {
  found = plurals.missing_variants(message_of(split_variants(keys)), Rules(rules), search)
  found.map(gap_text).join(", ")
}

fn gap_text(gap: MissingVariant) -> Text {
  source = gap.copy_from.map(keys => " from {keys}") else ""
  "{gap.keys} ({counts_text(gap.example)}){source}"
}
