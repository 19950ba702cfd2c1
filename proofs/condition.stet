// When two numbers are sure to meet the same conditions, going by the values of their two parts.

part of condition

internal spec fn Relation.lists(self, value: Int) -> Bool {
  any span in @spans { span.low <= reduced(value, @modulus) <= span.high }
}

internal spec fn Relation.agrees_on_wholes(self, a: Int, b: Int) -> Bool {
  if @operand is :absolute_value | :whole { @lists(a) == @lists(b) }
}

// These are two values of f, for the same count of decimals.
internal spec fn Relation.agrees_on_fractions(self, a: Int, b: Int) -> Bool {
  (a == 0) == (b == 0)
    and trailing_zeros(a) == trailing_zeros(b)
    and (if @operand == :fraction { @lists(a) == @lists(b) })
    and if @operand == :trimmed_fraction { @lists(trimmed(a)) == @lists(trimmed(b)) }
}

internal spec fn trailing_zeros(n: Int) -> Int {
  claim result >= 0

  if n > 0 and n % 10 == 0 { trailing_zeros(n / 10) + 1 } else { 0 }
}

internal spec fn trimmed(n: Int) -> Int {
  claim if n > 0 { result > 0 and result % 10 != 0 }

  if n > 0 and n % 10 == 0 { trimmed(n / 10) } else { n }
}

internal spec fn Relation.agrees_on(self, a: Number, b: Number) -> Bool {
  a.fraction.size == b.fraction.size
    and @agrees_on_wholes(value_of(a.whole), value_of(b.whole))
    and @agrees_on_fractions(value_of(a.fraction), value_of(b.fraction))
}

internal proof fn alike_numbers_meet_the_same(condition: Condition, a: Number, b: Number) {
  require every relations in condition.alternatives {
    every relation in relations { relation.agrees_on(a, b) }
  }

  claim meets(a, condition) == meets(b, condition)

  prove every relations in condition.alternatives {
    every relation in relations { satisfies(a, relation) == satisfies(b, relation) }
  } by {
    trimming_follows_value(a.fraction)
    trimming_follows_value(b.fraction)
  }
}

internal proof fn trimming_follows_value(digits: [Digit]) {
  spec value = value_of(digits)
  claim value_of(digits[..trimmed_size(digits)]) == trimmed(value)
  claim trimmed_size(digits) == if value == 0 { 0 } else { digits.size - trailing_zeros(value) }

  if digits.size > 0 { trimming_follows_value(digits[..digits.size - 1]) }
}
