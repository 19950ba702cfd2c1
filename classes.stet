// Sorts all the whole numbers from 0 up into classes, whose members give the same answers to some
// questions. It jumps from one point where an answer changes to the next, so it finds a class that
// starts at 10^18 as quickly as one that starts at 1, and it can tell that a class is empty.

part proofs/classes

import big { Nat }
import ./budget { Budget, steps_to_keep }

// Both ends are included.
internal data Interval { low: Nat, high: Nat }

// "Is the number, or its remainder, in one of these intervals?"
internal data Question { modulus: Nat?, intervals: List<Interval> }
  where if modulus is some(divisor) { not divisor.is_zero() }

data Demand { question: Frozen<Question>, answer: Bool }

// The numbers that meet all the demands. There's at least one, and `first` is the smallest.
internal type Class { internal readonly first: Nat, demands: List<Demand> }
  claim meets_all(@first.value(), @demands)
  claim every n in 0..@first.value() { not meets_all(n, @demands) }

internal fn only_zero() -> Class {
  claim result.first.value() == 0 and every n: Whole { result.has(n.value) == (n.value == 0) }

  zero = Interval { low: Nat.zero(), high: Nat.zero() }
  is_zero = Frozen.of(Question { modulus: none, intervals: [zero] })
  Class { first: Nat.zero(), demands: [Demand { question: is_zero, answer: true }] }
}

// Returns a class for each combination of answers that some number gives.
internal fn split_by(take questions: List<Question>, edit budget: Budget) -> List<Class> {
  claim if succeeds { leave_none_out(result) }
  claim if succeeds {
    every class in result {
      every question in old questions { class.agrees_on(question) }
    }
  }

  // With small moduli first, a search settles the low digits before it moves the high ones. For
  // moduli that divide each other, it then takes only a few jumps.
  questions.sort_with(is_asked_earlier)

  var classes: List<Class> = [Class { first: Nat.zero(), demands: [] }]
  spec asked = questions
  for done, question in take questions {
    invariant leave_none_out(classes)
    invariant every class in classes {
      every earlier in asked[..done] { class.agrees_on(earlier) }
    }

    shared = Frozen.of(question)
    spec unsplit = classes.size
    for at in 0..classes.size {
      invariant classes.size >= unsplit and leave_none_out(classes)
      invariant every class in classes {
        every earlier in asked[..done] { class.agrees_on(earlier) }
      }

      invariant every i, class in classes { at <= i < unsplit or class.agrees_on(asked[done]) }

      answer = shared.answer_for(classes[at].first)
      budget.spend(classes[at].demands.size)
      demands = classes[at].demands + [Demand { question: shared, answer: not answer }]
      first = find(demands, classes[at].first, edit budget) else continue
      budget.spend(steps_to_keep)
      classes[at].demands.push(Demand { question: shared, answer })
      classes.push(Class { first, demands })
    }
  }

  classes
}

fn is_asked_earlier(a: Question, b: Question) -> Bool {
  modulus = a.modulus else return false
  other = b.modulus else return true
  is_less(modulus, other)
}

// Returns the smallest members in order, up to `count` of them, and only those below `end`.
internal fn Class.members(self, count: Int, end: Nat?, edit budget: Budget) -> List<Nat> {
  claim if succeeds {
    is_rising(result)
      and every member in result { @has(member.value()) and is_below(member.value(), end) }
  }

  claim if succeeds and result.size < count {
    every n: Whole {
      if @has(n.value) and is_below(n.value, end) {
        any member in result { member.value() == n.value }
      }
    }
  }

  var members = List<Nat>(), from = @first
  while members.size < count {
    invariant is_rising(members)
    invariant every member in members {
      member.value() < from.value() and @has(member.value()) and is_below(member.value(), end)
    }

    invariant every n in 0..from.value() {
      if @has(n) {
        any member in members { member.value() == n }
      }
    }

    member = find(@demands, from, edit budget) else break
    if end is some(limit) and not is_less(member, limit) { break }
    from = successor(member)
    budget.spend(steps_to_keep)
    members.push(member)
  }

  members
}

// Returns the smallest number from `from` on that meets all the demands.
fn find(demands: [Demand], from: Nat, edit budget: Budget) -> Nat? {
  claim if succeeds and result is some(found) {
    found.value() >= from.value()
      and meets_all(found.value(), demands)
      and every n in from.value()..found.value() { not meets_all(n, demands) }
  }

  claim if succeeds and result is none {
    every n: Whole { n.value < from.value() or not meets_all(n.value, demands) }
  }

  // If every answer repeats, one period shows all there is. If not, the search ends once it's past
  // all the intervals, since split_by has already found that the remainders can be met together.
  period = period_of(demands, edit budget)
  end = period.map(distance => from.add(distance))

  var number = copy from
  loop {
    invariant every n in from.value()..number.value() { not meets_all(n, demands) }

    unmet = find_unmet(demands, number, edit budget) else return number
    number = try demands[unmet].question.next_change(number)
    if end is some(limit) and not is_less(number, limit) {
      proof one_period_shows_all(demands, from.value(), limit.value() - from.value())
      return none
    }
  }
}

fn find_unmet(demands: [Demand], number: Nat, edit budget: Budget) -> Size? {
  claim if succeeds and result is none { meets_all(number.value(), demands) }
  claim if succeeds and result is some(at) {
    at < demands.size and demands[at].question.holds_for(number.value()) != demands[at].answer
  }

  budget.spend(1)
  for at, demand in demands {
    budget.spend(demand.question.intervals.size)
    if demand.question.answer_for(number) != demand.answer { return at }
  }

  none
}

// Returns a distance after which all the answers repeat, or none if a question has no modulus.
fn period_of(demands: [Demand], edit budget: Budget) -> Nat? {
  claim if succeeds and result is some(period) { repeat_after(demands, period.value()) }

  if demands.any(demand => demand.question.modulus is none) { return none }
  var period = Nat.from_u64(1)
  for demand in demands {
    modulus = try demand.question.modulus
    budget.spend(period.limbs.size)
    factor = divide(modulus, modulus.gcd(period)).quotient
    period = period.mul(factor)

    // The library's gcd is tested but not proved, and too short a period would lose numbers.
    if period.is_zero() or not divide(period, modulus).remainder.is_zero() {
      panic("a gcd divides both of its numbers")
    }
  }

  period
}

internal fn Question.answer_for(self, number: Nat) -> Bool {
  claim result == @holds_for(number.value())

  value = @reduce(number)
  @intervals.any(interval => not is_less(value, interval.low) and not is_less(interval.high, value))
}

// Returns the next number whose answer may differ from this one's, or none if it never changes.
fn Question.next_change(self, number: Nat) -> Nat? {
  claim if result is some(next) {
    next.value() > number.value()
      and every n in number.value()..next.value() { @holds_for(n) == @holds_for(number.value()) }
  }

  claim if result is none {
    every n: Whole {
      n.value < number.value() or @holds_for(n.value) == @holds_for(number.value())
    }
  }

  value = @reduce(number)
  var nearest = @modulus
  for at, interval in @intervals {
    invariant if nearest is some(known) { value.value() < known.value() }
    invariant if @modulus is some(modulus) {
      nearest is some(known) and known.value() <= modulus.value()
    }

    invariant every seen in @intervals[..at] {
      seen.high.value() < value.value()
        or nearest is some(known)
          and known.value()
            <= if value.value() < seen.low.value() {
              seen.low.value()
            } else {
              seen.high.value() + 1
            }
    }

    if is_less(interval.high, value) { continue }
    edge = if is_less(value, interval.low) { interval.low } else { successor(interval.high) }
    if nearest is some(known) and is_less(known, edge) { continue }
    nearest = edge
  }

  distance = (try nearest).checked_sub(value) else panic("every edge is above the value")

  number.add(distance)
}

fn Question.reduce(self, number: Nat) -> Nat {
  claim result.value() == @reduced(number.value())

  if @modulus is some(modulus) { divide(number, modulus).remainder } else { number }
}

fn divide(number: Nat, divisor: Nat) -> big.NatDivision {
  number.div_rem(divisor) else panic("a modulus is never 0")
}

fn successor(number: Nat) -> Nat { number.add(Nat.from_u64(1)) }
internal fn is_less(a: Nat, b: Nat) -> Bool { a.compare(b) < 0 }

// What questions and classes mean, in exact arithmetic. Only claims use these.

// Any whole number from 0 up. An Int in a spec type has no limit.
internal spec data Whole { value: Int } where value >= 0

internal spec fn Question.holds_for(self, n: Int) -> Bool {
  any interval in @intervals { interval.low.value() <= @reduced(n) <= interval.high.value() }
}

internal spec fn Question.reduced(self, n: Int) -> Int {
  if @modulus is some(modulus) { n % modulus.value() } else { n }
}

spec fn meets_all(n: Int, demands: [Demand]) -> Bool {
  every demand in demands { demand.question.holds_for(n) == demand.answer }
}

internal spec fn Class.has(self, n: Int) -> Bool { meets_all(n, @demands) }

internal spec fn Class.agrees_on(self, question: Question) -> Bool {
  every n: Whole {
    if @has(n.value) {
      question.holds_for(n.value) == question.holds_for(@first.value())
    }
  }
}

internal spec fn leave_none_out(classes: [Class]) -> Bool {
  every n: Whole {
    any class in classes { class.has(n.value) }
  }
}

spec fn repeat_after(demands: [Demand], period: Int) -> Bool {
  period > 0 and every demand in demands {
    demand.question.modulus is some(modulus) and period % modulus.value() == 0
  }
}

internal spec fn is_rising(numbers: [Nat]) -> Bool {
  every i in 0..numbers.size {
    every j in 0..i { numbers[j].value() < numbers[i].value() }
  }
}

internal spec fn is_below(n: Int, end: Nat?) -> Bool {
  if end is some(limit) { n < limit.value() }
}
