// Why trying each pair of classes misses nothing.

part of sampling

// Questions and relations

// The question asks of each multiple of `scale` what the relation asks of the multiplier.
spec fn asks(question: Question, relation: Relation, scale: Int) -> Bool {
  (question.modulus is none) == (relation.modulus is none)
    and (if question.modulus is some(scaled) and relation.modulus is some(modulus) {
      scaled.value() == scale * modulus
    })
    and question.intervals.size == relation.spans.size
    and every at, span in relation.spans {
      question.intervals[at].low.value() == scale * span.low
        and question.intervals[at].high.value() == scale * span.high
    }
}

proof fn scaling_keeps_answers(question: Question, relation: Relation, scale: Int, n: Int) {
  require asks(question, relation, scale), scale > 0, n >= 0
  claim question.holds_for(scale * n) == relation.lists(n)

  value = if relation.modulus is some(modulus) { n % modulus } else { n }
  if relation.modulus is some(modulus) {
    division_is_unique(scale * n, scale * modulus, n / modulus, scale * value)
  }

  prove question.reduced(scale * n) == scale * value
  prove every at, span in relation.spans {
    (question.intervals[at].low.value() <= scale * value <= question.intervals[at].high.value())
      == (span.low <= value <= span.high)
  }
}

// Trailing zeros

spec fn asks_for_zeros(question: Question, zeros: Int) -> Bool {
  scale = big.power(10, zeros)
  question.modulus is some(modulus)
    and modulus.value() == scale * 10
    and question.intervals.size == 9
    and every at, interval in question.intervals {
      interval.low.value() == scale * (at + 1) == interval.high.value()
    }
}

spec fn ends_in_zeros(n: Int, zeros: Int) -> Bool { n > 0 and trailing_zeros(n) == zeros }

proof fn zeros_are_a_factor(n: Int) {
  require n >= 0
  claim n == big.power(10, trailing_zeros(n)) * trimmed(n)

  if n > 0 and n % 10 == 0 { zeros_are_a_factor(n / 10) }
}

proof fn a_factor_adds_zeros(n: Int, zeros: Int) {
  require n > 0, n % 10 != 0, zeros >= 0
  claim ends_in_zeros(big.power(10, zeros) * n, zeros)

  if zeros > 0 {
    a_factor_adds_zeros(n, zeros - 1)
    prove big.power(10, zeros) * n == 10 * (big.power(10, zeros - 1) * n)
  }
}

proof fn question_finds_zeros(question: Question, zeros: Int, n: Int) {
  require asks_for_zeros(question, zeros), zeros >= 0, n >= 0
  claim question.holds_for(n) == ends_in_zeros(n, zeros)

  scale = big.power(10, zeros)
  if ends_in_zeros(n, zeros) {
    zeros_are_a_factor(n)
    digit = trimmed(n) % 10
    division_is_unique(n, scale * 10, trimmed(n) / 10, scale * digit)
    prove question.intervals[digit - 1].low.value() == question.reduced(n)
  }

  prove every at, interval in question.intervals {
    if interval.low.value() == n % (scale * 10) { ends_in_zeros(n, zeros) }
  } by {
    multiplier = n / (scale * 10) * 10 + at + 1
    prove n == scale * multiplier
    a_factor_adds_zeros(multiplier, zeros)
  }
}

// Classes

// No relation can tell two members of the class apart.
spec fn is_whole_class(class: Class, relations: [Relation]) -> Bool {
  every relation in relations {
    every n: Whole {
      if class.has(n.value) { relation.agrees_on_wholes(n.value, class.first.value()) }
    }
  }
}

spec fn is_fraction_class(class: Class, relations: [Relation]) -> Bool {
  every relation in relations {
    every n: Whole {
      if class.has(n.value) { relation.agrees_on_fractions(n.value, class.first.value()) }
    }
  }
}

proof fn answers_make_whole_class(class: Class, relations: [Relation], questions: [Question]) {
  require every question in questions { class.agrees_on(question) }
  require every relation in relations {
    if relation.operand is :absolute_value | :whole {
      any question in questions { asks(question, relation, 1) }
    }
  }

  claim is_whole_class(class, relations)

  prove every relation in relations {
    every question in questions {
      every n: Whole {
        if asks(question, relation, 1) and class.has(n.value) {
          relation.lists(n.value) == relation.lists(class.first.value())
        }
      }
    }
  } by {
    scaling_keeps_answers(question, relation, 1, n.value)
    scaling_keeps_answers(question, relation, 1, class.first.value())
  }
}

// If the relation is about f or t, one of the questions asks it of f, which is `scale` times t.
spec fn is_asked(relation: Relation, questions: [Question], scale: Int) -> Bool {
  (if relation.operand == :fraction {
    any question in questions { asks(question, relation, 1) }
  })
    and if relation.operand == :trimmed_fraction {
      any question in questions { asks(question, relation, scale) }
    }
}

proof fn answers_make_fraction_class(
  class: Class,
  relations: [Relation],
  questions: [Question],
  zeros: Int,
) {
  require every question in questions { class.agrees_on(question) }
  require every n: Whole {
    if class.has(n.value) { ends_in_zeros(n.value, zeros) }
  }

  require every relation in relations { is_asked(relation, questions, big.power(10, zeros)) }
  claim is_fraction_class(class, relations)

  first = Whole { value: class.first.value() }
  prove ends_in_zeros(first.value, zeros)
  prove every relation in relations {
    every n: Whole {
      if class.has(n.value) { relation.agrees_on_fractions(n.value, first.value) }
    }
  } by {
    scale = if relation.operand == :fraction { 1 } else { big.power(10, zeros) }
    if questions.first_where(question => asks(question, relation, scale)) is some(question) {
      zeros_are_a_factor(n.value)
      zeros_are_a_factor(first.value)
      prove question.holds_for(n.value) == question.holds_for(first.value)
      scaling_keeps_answers(
        question,
        relation,
        scale,
        if scale == 1 { n.value } else { trimmed(n.value) },
      )
      scaling_keeps_answers(
        question,
        relation,
        scale,
        if scale == 1 { first.value } else { trimmed(first.value) },
      )
    }
  }
}
