// Adds zeros to counts, so that each has the fewest decimals that a caller asked for.

import ./number { Count, is_padded }
import ./values { value }

const min_decimals_limit = 20

// What's wrong with a list of the fewest decimals.
pub type InvalidMinDecimals =
  | wrong_entry_count(Size, Size)  // How many arguments there are, and then how many entries.
  | entry_too_large(Size)

InvalidMinDecimals is Shown {
  fn text(self) -> Text {
    match self {
      :wrong_entry_count(expected, given) => {
        "min_decimals needs {expected.with_noun("entry", "entries")}, but has {given}"
      }
      :entry_too_large(entry) =>
        "min_decimals can't hold {entry}, which is above {min_decimals_limit}"
    }
  }
}

internal fn pad_counts(counts: [Count], min_decimals: [Size]) -> List<Count>
    fails InvalidMinDecimals {
  claim succeeds == is_valid_list(min_decimals, counts.size)
  claim if succeeds { are_padded(result, counts, min_decimals) }
  claim if succeeds { have_same_values(result, counts) }

  if min_decimals.size != counts.size { fail :wrong_entry_count(counts.size, min_decimals.size) }
  if min_decimals.first_where(entry => entry > min_decimals_limit) is some(entry) {
    fail :entry_too_large(entry)
  }

  List.filled_by(counts.size, at => pad_count(counts[at], min_decimals[at]))
}

fn pad_count(count: Count, min_decimals: Size) -> Count {
  claim is_padded_count(result, count, min_decimals)
  claim value(result) == value(count)

  match count {
    :number(number) => :number(number.padded(min_decimals))
    :range(start, end) => :range(start.padded(min_decimals), end.padded(min_decimals))
  }
}

// What adding zeros has to do. Only claims use these.

internal spec fn is_valid_list(min_decimals: [Size], argument_count: Int) -> Bool {
  min_decimals.size == argument_count and every entry in min_decimals { entry <= 20 }
}

internal spec fn are_padded(shown: [Count], written: [Count], min_decimals: [Size]) -> Bool {
  shown.size == written.size == min_decimals.size
    and every at, count in written { is_padded_count(shown[at], count, min_decimals[at]) }
}

spec fn is_padded_count(shown: Count, written: Count, min_decimals: Int) -> Bool {
  match (shown, written) {
    (:number(a), :number(b)) => is_padded(a, b, min_decimals)
    (:range(a_start, a_end), :range(b_start, b_end)) => {
      is_padded(a_start, b_start, min_decimals) and is_padded(a_end, b_end, min_decimals)
    }
    else => false
  }
}

internal spec fn have_same_values(shown: [Count], written: [Count]) -> Bool {
  shown.size == written.size and every at, count in written { value(shown[at]) == value(count) }
}
