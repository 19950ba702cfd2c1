// Why an odometer passes every combination.

part of combinations

proof fn nothing_is_left(last: [Int], choices: [List<Count>]) {
  require last.size == choices.size, every i, pick in last { pick + 1 >= choices[i].size }
  claim every picks: Picks {
    if picks.are_in(choices) { picks.list == last or is_before(picks.list, last) }
  }
}

proof fn nothing_is_skipped(from: [Int], to: [Int], at: Int, choices: [List<Count>]) {
  require from.size == to.size == choices.size, 0 <= at < from.size, to[at] == from[at] + 1
  require every i in 0..at { to[i] == from[i] }
  require every i in at + 1..from.size { to[i] == 0 and from[i] + 1 >= choices[i].size }
  claim every picks: Picks {
    if picks.are_in(choices) and is_before(picks.list, to) {
      picks.list == from or is_before(picks.list, from)
    }
  }
}
