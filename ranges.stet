// Finds a range in each category that has one.
//
// A range's category follows from those of its ends. So it's enough to pair a number from each
// category with a number from each category, and trying more ends only finds better examples.

import ./budget { Budget }
import ./condition { without_trailing_zeros }
import ./number { Count, Number }
import ./rules { Category, Rules }
import ./sampling { Kept }

// How many of a category's integers, and of its decimals, should be kept to try as a range's end.
internal const ends_to_try = 10

// Returns the first rising range of each category, or its first range if none that's tried rises.
internal fn first_ranges(kept: Kept, rules: Rules, edit budget: Budget) -> Map<Category, Count> {
  var ranges = Map<Category, Count>(), rising = Set<Category>()
  ends = kept.all()
  for start in kept.firsts() {
    for end in ends {
      range = Count.range(start, end)
      budget.spend_on_category(rules, range)
      category = rules.category(range)
      is_first_to_rise = not fails_to_rise(range) and rising.add(category)
      if is_first_to_rise or not ranges.has(category) { ranges[category] = range }
    }
  }

  ranges
}

// Whether it's a range that's level or falls. Neither of its ends may be negative.
internal fn fails_to_rise(count: Count) -> Bool {
  :range(start, end) = count else return false
  (start.whole.size, start.whole[..], without_trailing_zeros(start.fraction))
    >= (end.whole.size, end.whole[..], without_trailing_zeros(end.fraction))
}
