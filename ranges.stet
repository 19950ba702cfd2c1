// Finds a range in each category that has one.
//
// A range's category follows from those of its ends. So it's enough to pair a number from each
// category with a number from each category, and trying more ends only finds better examples.

part proofs/ranges

import ./budget { Budget }
import ./number { Count, Number }
import ./rules { Category, Rules }
import ./sampling { Kept, is_searched }
import ./values { fails_to_rise }

// How many of a category's integers, and of its decimals, should be kept to try as a range's end.
internal const ends_to_try = 10

// Returns the first rising range of each category, or its first range if none that's tried rises.
internal fn first_ranges(kept: Kept, rules: Rules, edit budget: Budget) -> Map<Category, Count> {
  claim every max_decimals: Size {
    if succeeds and kept.is_complete(rules, max_decimals) {
      stand_for_all_ranges(result, rules, max_decimals)
    }
  }

  var ranges = Map<Category, Count>(), rising = Set<Category>()
  starts = kept.firsts()
  ends = kept.all()
  for row, start in starts {
    invariant every done in starts[..row] { have_ranges_from(ranges, done, ends, rules) }

    for column, end in ends {
      invariant every done in starts[..row] { have_ranges_from(ranges, done, ends, rules) }
      invariant have_ranges_from(ranges, start, ends[..column], rules)

      range = Count.range(start, end)
      category = budget.category(rules, range)
      is_first_to_rise = not fails_to_rise(range) and rising.add(category)
      if is_first_to_rise or not ranges.has(category) { ranges[category] = range }
    }
  }

  prove every max_decimals: Size {
    if kept.is_complete(rules, max_decimals) { stand_for_all_ranges(ranges, rules, max_decimals) }
  } by {
    kept_ends_stand_for_all(ranges, starts, ends, kept, rules, max_decimals)
  }

  ranges
}

// What has to be found. Only claims use these.

// Each range is in its category and has ends that are searched, and no such range's category is
// left out.
internal spec fn stand_for_all_ranges(
  ranges: Map<Category, Count>,
  rules: Rules,
  max_decimals: Int,
) -> Bool {
  (every category, range in ranges {
    rules.category(range) == category and is_searched_range(range, max_decimals)
  })
    and every range: Count {
      if is_searched_range(range, max_decimals) { ranges.has(rules.category(range)) }
    }
}

internal spec fn is_searched_range(count: Count, max_decimals: Int) -> Bool {
  count is :range(start, end)
    and is_searched(start, max_decimals)
    and is_searched(end, max_decimals)
}
