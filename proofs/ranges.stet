// Why pairing a few numbers finds a range in every category that has one.

part of ranges

// Each range is in its category, and runs from one of these starts to one of these ends.
spec fn join_these(
  ranges: Map<Category, Count>,
  starts: [Number],
  ends: [Number],
  rules: Rules,
) -> Bool {
  every category, range in ranges {
    rules.category(range) == category
      and range is :range(start, end)
      and starts.has(start)
      and ends.has(end)
  }
}

spec fn have_ranges_from(
  ranges: Map<Category, Count>,
  start: Number,
  ends: [Number],
  rules: Rules,
) -> Bool {
  every end in ends { ranges.has(rules.category(:range(start, end))) }
}

proof fn kept_ends_stand_for_all(
  ranges: Map<Category, Count>,
  starts: [Number],
  ends: [Number],
  kept: Kept,
  rules: Rules,
  max_decimals: Int,
) {
  require kept.is_complete(rules, max_decimals)
  require kept.are_from_every_kind(starts), kept.are_from_every_kind(ends)
  require join_these(ranges, starts, ends, rules)
  require every start in starts { have_ranges_from(ranges, start, ends, rules) }
  claim stand_for_all_ranges(ranges, rules, max_decimals)

  prove every range: Count {
    if is_searched_range(range, max_decimals) { ranges.has(rules.category(range)) }
  } by {
    if range is :range(start, end) {
      // Some range that was tried starts in the same category.
      prove any tried in starts { rules.number_category(tried) == rules.number_category(start) }

      // And one of those ends in the same category too.
      prove any tried in ends { rules.number_category(tried) == rules.number_category(end) }
    }
  }
}
