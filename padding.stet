// Adds zeros to counts, so that each has the fewest decimals that a caller asked for.

import ./number { Count }

const min_decimals_limit = 20

// What's wrong with a list of the fewest decimals.
pub type InvalidMinDecimals =
  | wrong_entry_count(Size, Size)  // How many arguments there are, and then how many entries.
  | entry_too_large(Size)

InvalidMinDecimals is Shown {
  fn text(self) -> Text {
    match self {
      :wrong_entry_count(expected, given) => {
        "min_decimals needs {expected.with_noun("entry", "entries")}, but has {given}"
      }
      :entry_too_large(entry) =>
        "min_decimals can't hold {entry}, which is above {min_decimals_limit}"
    }
  }
}

internal fn pad_counts(counts: [Count], min_decimals: [Size]) -> List<Count>
    fails InvalidMinDecimals {
  if min_decimals.size != counts.size { fail :wrong_entry_count(counts.size, min_decimals.size) }
  if min_decimals.first_where(entry => entry > min_decimals_limit) is some(entry) {
    fail :entry_too_large(entry)
  }

  List.filled_by(counts.size, at => pad_count(counts[at], min_decimals[at]))
}

fn pad_count(count: Count, min_decimals: Size) -> Count {
  match count {
    :number(number) => :number(number.padded(min_decimals))
    :range(start, end) => :range(start.padded(min_decimals), end.padded(min_decimals))
  }
}
