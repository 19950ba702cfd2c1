import ./budget { TooComplex }

fn question(modulus: u64?, low: u64, high: u64) -> Question {
  Question {
    modulus: modulus.map(value => Nat.from_u64(value)),
    intervals: [Interval { low: Nat.from_u64(low), high: Nat.from_u64(high) }],
  }
}

// Returns the first three members of each class, in order.
fn listed(questions: List<Question>, max_steps: Size) -> List<List<u64>> {
  var budget = Budget(max_steps), lists = List<List<u64>>()
  for class in split_by(questions, edit budget) {
    lists.push(class.members(3, none, edit budget).map(n => n.to_u64() else panic("too large")))
  }

  lists.sorted()
}

test "answers that contradict each other make no class" {
  expect listed([question(100, 11, 11), question(10, 1, 1)], 1000)
    == [[0, 2, 3], [1, 21, 31], [11, 111, 211]]
}

test "a class that starts far away takes only a few steps" {
  far: u64 = 1_000_000_000_000_000_000
  lists = listed([question(none, 0, 0), question(far, 0, 0), question(10, 1, 1)], 1000)
  expect lists == [[0], [1, 11, 21], [2, 3, 4], [far, 2 * far, 3 * far]]
}

test "a search that runs out of steps fails" {
  questions: List<Question> = [question(1009, 1, 1), question(1013, 0, 0)]
  expect listed(questions, 100) fails TooComplex { max_steps: 100 }
  expect listed(questions, 100_000).size == 4
}

test "a class that's kept, and each interval that's looked at, costs steps" {
  var budget = Budget(steps_to_keep)
  expect split_by([question(none, 1, 1)], edit budget) fails TooComplex { .. }

  intervals = List.filled(1000, Interval { low: Nat.zero(), high: Nat.zero() })
  expect listed([Question { modulus: none, intervals }], 1000) fails TooComplex { .. }
  expect listed([Question { modulus: none, intervals }], 20_000) == [[0], [1, 2, 3]]
}

type Small = u64 where it <= 12
type SmallModulus = u64 where 1 <= it <= 6
data Drawn { modulus: SmallModulus?, low: Small, length: Small }
type Questions = List<Drawn> where it.size <= 6

// Every period divides 60 and the intervals end by 24, so three members always show up below 205.
test "the classes are those that trying every number finds" (drawn: Questions) {
  var model = Map<List<Bool>, List<u64>>()
  for n in u64(0)..205 {
    answers = drawn.map(q => q.low <= n % (q.modulus else 1000) <= q.low + q.length)
    edit members = model.get_or_insert(answers, [])
    if members.size < 3 { members.push(n) }
  }

  questions = drawn.map(q => question(q.modulus, q.low, q.low + q.length))
  expect listed(questions, 1_000_000) == model.values().sorted()
}
