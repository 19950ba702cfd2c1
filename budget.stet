// Bounds the work of a search. Rules with many unrelated divisors, or a message with many
// arguments, can have more cases than could ever be tried, and a list that was cut short would look
// complete.

import ./number { Count, Number }
import ./rules { Rules }

// A value that's kept costs many steps, so that the budget bounds memory as well as time.
internal const steps_to_keep = 50

// Reading or copying this many digits takes about as long as any other step.
const digits_per_step = 10

pub data TooComplex { max_steps: Size }

TooComplex is Shown {
  fn text(self) -> Text {
    "the search needs more than max_steps, which is {@max_steps}"
  }
}

internal type Budget { max_steps: Size, internal readonly left: Size }

internal fn Budget.new(max_steps: Size) -> Budget { Budget { max_steps, left: max_steps } }

internal fn Budget.spend(edit self, steps: Size) fails TooComplex {
  if steps > @left { fail TooComplex { max_steps: @max_steps } }
  @left -= steps
}

// Pays for work that takes this many steps on a short number, and grows with its length.
internal fn Budget.spend_on(edit self, number: Number, steps: Size) fails TooComplex {
  claim @left <= old @left

  for _ in 0..steps_to_read(number) { @spend(steps) }
}

// Pays for finding a number's category.
internal fn Budget.spend_on_rules(edit self, rules: Rules, number: Number) fails TooComplex {
  claim if succeeds { @left < old @left }

  @spend(steps_to_read(number))
  for rule in rules.list {
    for relations in rule.condition.alternatives {
      for relation in relations { @spend(max(relation.spans.size, steps_to_read(number))) }
    }
  }
}

// Does what spend_on does, for a number or for both ends of a range.
internal fn Budget.spend_on_count(edit self, count: Count, steps: Size) fails TooComplex {
  claim @left <= old @left

  match count {
    :number(number) => @spend_on(number, steps)
    :range(start, end) => {
      @spend_on(start, steps)
      @spend_on(end, steps)
    }
  }
}

// Pays for finding the category of a number or a range.
internal fn Budget.spend_on_category(edit self, rules: Rules, count: Count) fails TooComplex {
  claim if succeeds { @left < old @left }

  match count {
    :number(number) => @spend_on_rules(rules, number)
    :range(start, end) => {
      @spend_on_rules(rules, start)
      @spend_on_rules(rules, end)
    }
  }
}

fn steps_to_read(number: Number) -> Size {
  1 + (number.whole.size + number.fraction.size) / digits_per_step
}
