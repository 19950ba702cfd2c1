// Sorts all the whole numbers from 0 up into classes, whose members give the same answers to some
// questions. It jumps from one point where an answer changes to the next, so it finds a class that
// starts at 10^18 as quickly as one that starts at 1, and it can tell that a class is empty.

import big { Nat }
import ./budget { Budget, steps_to_keep }

// Both ends are included.
internal data Interval { low: Nat, high: Nat }

// "Is the number, or its remainder, in one of these intervals?" The modulus is never 0.
internal data Question { modulus: Nat?, intervals: List<Interval> }

data Demand { question: Frozen<Question>, answer: Bool }

// The numbers that meet all the demands. There's at least one, and `first` is the smallest.
internal type Class { internal readonly first: Nat, demands: List<Demand> }

internal fn only_zero() -> Class {
  zero = Interval { low: Nat.zero(), high: Nat.zero() }
  is_zero = Frozen.of(Question { modulus: none, intervals: [zero] })
  Class { first: Nat.zero(), demands: [Demand { question: is_zero, answer: true }] }
}

// Returns a class for each combination of answers that some number gives.
internal fn split_by(take questions: List<Question>, edit budget: Budget) -> List<Class> {
  // With small moduli first, a search settles the low digits before it moves the high ones. For
  // moduli that divide each other, it then takes only a few jumps.
  questions.sort_with(is_asked_earlier)

  var classes: List<Class> = [Class { first: Nat.zero(), demands: [] }]
  for question in take questions {
    shared = Frozen.of(question)
    for at in 0..classes.size {
      answer = shared.answer_for(classes[at].first)
      budget.spend(classes[at].demands.size)
      demands = classes[at].demands + [Demand { question: shared, answer: not answer }]
      first = find(demands, classes[at].first, edit budget) else continue
      budget.spend(steps_to_keep)
      classes[at].demands.push(Demand { question: shared, answer })
      classes.push(Class { first, demands })
    }
  }

  classes
}

fn is_asked_earlier(a: Question, b: Question) -> Bool {
  modulus = a.modulus else return false
  other = b.modulus else return true
  is_less(modulus, other)
}

// Returns the smallest members in order, up to `count` of them, and only those below `end`.
internal fn Class.members(self, count: Int, end: Nat?, edit budget: Budget) -> List<Nat> {
  var members = List<Nat>(), from = @first
  while members.size < count {
    member = find(@demands, from, edit budget) else break
    if end is some(limit) and not is_less(member, limit) { break }
    from = successor(member)
    budget.spend(steps_to_keep)
    members.push(member)
  }

  members
}

// Returns the smallest number from `from` on that meets all the demands.
fn find(demands: [Demand], from: Nat, edit budget: Budget) -> Nat? {
  // If every answer repeats, one period shows all there is. If not, the search ends once it's past
  // all the intervals, since split_by has already found that the remainders can be met together.
  end = period_of(demands, edit budget).map(period => from.add(period))

  var number = copy from
  loop {
    unmet = find_unmet(demands, number, edit budget) else return number
    number = try demands[unmet].question.next_change(number)
    if end is some(limit) and not is_less(number, limit) { return none }
  }
}

fn find_unmet(demands: [Demand], number: Nat, edit budget: Budget) -> Size? {
  budget.spend(1)
  for at, demand in demands {
    budget.spend(demand.question.intervals.size)
    if demand.question.answer_for(number) != demand.answer { return at }
  }

  none
}

// Returns a distance after which all the answers repeat, or none if a question has no modulus.
fn period_of(demands: [Demand], edit budget: Budget) -> Nat? {
  if demands.any(demand => demand.question.modulus is none) { return none }
  var period = Nat.from_u64(1)
  for demand in demands {
    modulus = try demand.question.modulus
    budget.spend(period.limbs.size)
    period = period.mul(divide(modulus, modulus.gcd(period)).quotient)
  }

  period
}

internal fn Question.answer_for(self, number: Nat) -> Bool {
  value = @reduce(number)
  @intervals.any(interval => not is_less(value, interval.low) and not is_less(interval.high, value))
}

// Returns the next number whose answer may differ from this one's, or none if it never changes.
fn Question.next_change(self, number: Nat) -> Nat? {
  value = @reduce(number)
  var nearest = @modulus
  for interval in @intervals {
    if is_less(interval.high, value) { continue }
    edge = if is_less(value, interval.low) { interval.low } else { successor(interval.high) }
    if nearest is some(known) and is_less(known, edge) { continue }
    nearest = edge
  }

  distance = (try nearest).checked_sub(value) else panic("every edge is above the value")
  number.add(distance)
}

fn Question.reduce(self, number: Nat) -> Nat {
  if @modulus is some(modulus) { divide(number, modulus).remainder } else { number }
}

fn divide(number: Nat, divisor: Nat) -> big.NatDivision {
  number.div_rem(divisor) else panic("a modulus is never 0")
}

fn successor(number: Nat) -> Nat { number.add(Nat.from_u64(1)) }
internal fn is_less(a: Nat, b: Nat) -> Bool { a.compare(b) < 0 }
