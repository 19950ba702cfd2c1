// Bounds the work of a search. Rules with many unrelated divisors, or a message with many
// arguments, can have more cases than could ever be tried, and a list that was cut short would look
// complete.

import ./rules { Rules }

// A value that's kept costs many steps, so that the budget bounds memory as well as time.
internal const steps_to_keep = 50

pub data TooComplex { max_steps: Size }

TooComplex is Shown {
  fn text(self) -> Text {
    "the search needs more than max_steps, which is {@max_steps}"
  }
}

internal type Budget { max_steps: Size, internal readonly left: Size }

internal fn Budget.new(max_steps: Size) -> Budget { Budget { max_steps, left: max_steps } }

internal fn Budget.spend(edit self, steps: Size) fails TooComplex {
  if steps > @left { fail TooComplex { max_steps: @max_steps } }
  @left -= steps
}

// Pays for finding one number's category.
internal fn Budget.spend_on_rules(edit self, rules: Rules) fails TooComplex {
  claim if succeeds { @left < old @left }

  @spend(1)
  for rule in rules.list {
    for relations in rule.condition.alternatives {
      for relation in relations { @spend(relation.spans.size) }
    }
  }
}
