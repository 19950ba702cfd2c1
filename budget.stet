// Bounds the work of a search. Rules with many unrelated divisors, or a message with many
// arguments, can have more cases than could ever be tried, and a list that was cut short would look
// complete.

pub data TooComplex { max_steps: Size }

TooComplex is Shown {
  fn text(self) -> Text {
    "the search needs more than max_steps, which is {@max_steps}"
  }
}

internal type Budget { max_steps: Size, left: Size }

internal fn Budget.new(max_steps: Size) -> Budget { Budget { max_steps, left: max_steps } }

internal fn Budget.spend(edit self, steps: Size) fails TooComplex {
  if steps > @left { fail TooComplex { max_steps: @max_steps } }
  @left -= steps
}
