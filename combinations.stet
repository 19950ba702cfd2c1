// Goes through every way of picking one count for each argument.

part proofs/combinations

import ./message { Message }
import ./number { Count }
import ./rules { Rules }
import ./tried { look_alike }

// Returns the count that's at its position in each argument's choices.
internal fn counts_at(positions: [Size], choices: [List<Count>]) -> List<Count> {
  require positions.size == choices.size
  claim picks_at(positions).give(result, choices)

  List.filled_by(choices.size, at => {
    choices[at].get(positions[at]) else panic("0 is named, or its category has a sample")
  })
}

// Moves to the next combination as an odometer does, and returns false after the last.
internal fn advance(edit positions: [Size], choices: [List<Count>]) -> Bool {
  require positions.size == choices.size
  spec from = (old positions).map(at => Int(at))
  claim if result { positions.size > 0 }
  claim every picks: Picks {
    if picks.are_in(choices)
        and (not result or is_before(picks.list, positions.map(at => Int(at)))) {
      picks.list == from or is_before(picks.list, from)
    }
  }

  for at in reverse 0..positions.size {
    if positions[at] + 1 < choices[at].size {
      positions[at] += 1
      proof nothing_is_skipped(from, positions.map(i => Int(i)), at, choices)
      return true
    }

    positions[at] = 0
  }

  proof nothing_is_left(from, choices)
  false
}

// What a combination is. Only claims use these.

// A position in each argument's list of counts to try.
internal spec data Picks { list: List<Int> }

internal spec fn Picks.are_in(self, choices: [List<Count>]) -> Bool {
  @list.size == choices.size and every at, pick in @list { 0 <= pick < choices[at].size }
}

internal spec fn is_before(a: [Int], b: [Int]) -> Bool {
  any at in 0..min(a.size, b.size) {
    a[at] < b[at] and every earlier in 0..at { a[earlier] == b[earlier] }
  }
}

internal spec fn picks_at(positions: [Size]) -> Picks {
  Picks { list: positions.map(at => Int(at)) }
}

internal spec fn Picks.give(self, counts: [Count], choices: [List<Count>]) -> Bool {
  @are_in(choices)
    and counts.size == choices.size
    and every at, count in counts { count == choices[at][@list[at]] }
}

internal spec fn Picks.stand_for(
  self,
  counts: [Count],
  choices: [List<Count>],
  message: Message,
  rules: Rules,
) -> Bool {
  @are_in(choices) and counts.size == choices.size and every at, count in counts {
    look_alike(choices[at][@list[at]], count, message, at, rules)
  }
}
