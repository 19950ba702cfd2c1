// Goes through every way of picking one count for each argument, and finds the variant that each
// such combination gets.

part proofs/combinations

import ./budget { Budget }
import ./message { Message }
import ./number { Count }
import ./rules { Category, Rules }
import ./tried { look_alike }

// A count for each argument, their categories, and the position of the variant that they get.
internal data Combination { counts: List<Count>, categories: List<Category>, chosen: Size }

// `choices` has the counts to try for each argument. `positions` says which of them are in the
// latest combination.
internal type Walk {
  internal readonly choices: [List<Count>],
  internal readonly positions: List<Size>,
  has_started: Bool,
}
  claim @positions.size == @choices.size
  claim @has_started or every position in @positions { position == 0 }

internal fn Walk.new(choices: [List<Count>]) -> Walk {
  claim result.choices == choices and every picks: Picks { not result.has_passed(picks) }

  Walk { choices, positions: List.filled(choices.size, Size(0)), has_started: false }
}

// Pays for the next combination and returns it, or returns none after the last.
internal fn Walk.next(
  edit self,
  message: Message,
  rules: Rules,
  edit budget: Budget,
) -> Combination? {
  require @choices.size == message.argument_count
  claim @choices == old @choices
  claim if succeeds and result is some(combination) {
    picks_at(@positions).give(combination.counts, @choices)
      and combination.is_right(message, rules)
      and @most_left(budget) < (old self).most_left(old budget)
  }

  // None is skipped.
  claim every picks: Picks {
    if succeeds and picks.are_in(@choices) and not (old self).has_passed(picks) {
      result is not none and (picks == picks_at(@positions) or not @has_passed(picks))
    }
  }

  if @has_started and not advance(edit @positions, @choices) { return none }
  @has_started = true

  counts = counts_at(@positions, @choices)
  categories = budget.categories(rules, counts)
  chosen = budget.find_best(message, counts, categories)
  Combination { counts, categories, chosen }
}

// Returns the count that's at its position in each argument's choices.
internal fn counts_at(positions: [Size], choices: [List<Count>]) -> List<Count> {
  require positions.size == choices.size
  claim picks_at(positions).give(result, choices)

  List.filled_by(choices.size, at => {
    choices[at].get(positions[at]) else panic("0 is named, or its category has a count to try")
  })
}

// Moves to the next combination as an odometer does, and returns false after the last.
fn advance(edit positions: [Size], choices: [List<Count>]) -> Bool {
  require positions.size == choices.size
  spec from = picks_at(old positions).list
  claim if result { positions.size > 0 }
  claim every picks: Picks {
    if picks.are_in(choices) and (not result or is_before(picks.list, picks_at(positions).list)) {
      picks.list == from or is_before(picks.list, from)
    }
  }

  for at in reverse 0..positions.size {
    if positions[at] + 1 < choices[at].size {
      positions[at] += 1
      proof nothing_is_skipped(from, picks_at(positions).list, at, choices)
      return true
    }

    positions[at] = 0
  }

  proof nothing_is_left(from, choices)
  false
}

// What a combination is. Only claims use these.

internal spec fn Combination.is_right(self, message: Message, rules: Rules) -> Bool {
  @categories == @counts.map(count => rules.category(count))
    and @chosen < message.variants.size
    and message.is_best(message.variants[@chosen], @counts, @categories)
}

// The walk has returned this combination.
internal spec fn Walk.has_passed(self, picks: Picks) -> Bool {
  latest = picks_at(@positions)
  @has_started
    and picks.are_in(@choices)
    and (picks == latest or is_before(picks.list, latest.list))
}

// How many more combinations there could be. Each costs a step, unless it has no arguments, and
// then it's the only one.
internal spec fn Walk.most_left(self, budget: Budget) -> Int {
  if @has_started { budget.left } else { budget.left + 1 }
}

// A position in each argument's list of counts to try.
internal spec data Picks { list: List<Int> }

internal spec fn Picks.are_in(self, choices: [List<Count>]) -> Bool {
  @list.size == choices.size and every at, pick in @list { 0 <= pick < choices[at].size }
}

spec fn is_before(a: [Int], b: [Int]) -> Bool {
  any at in 0..min(a.size, b.size) {
    a[at] < b[at] and every earlier in 0..at { a[earlier] == b[earlier] }
  }
}

internal spec fn picks_at(positions: [Size]) -> Picks {
  Picks { list: positions.map(at => Int(at)) }
}

internal spec fn Picks.give(self, counts: [Count], choices: [List<Count>]) -> Bool {
  @are_in(choices)
    and counts.size == choices.size
    and every at, count in counts { count == choices[at][@list[at]] }
}

internal spec fn Picks.stand_for(
  self,
  counts: [Count],
  choices: [List<Count>],
  message: Message,
  rules: Rules,
) -> Bool {
  @are_in(choices) and counts.size == choices.size and every at, count in counts {
    look_alike(choices[at][@list[at]], count, message, at, rules)
  }
}
