// The conditions that plural rules are made of, and whether a number meets one.

part proofs/condition

import ./number { Digit, Number, value_of }
import ./values { trimmed_size, without_trailing_zeros }

// What a rule can ask about a number. None of them depends on its sign.
pub table Operand  | letter: Str {
  absolute_value   | "n"
  whole            | "i"
  decimals         | "v"
  trimmed_decimals | "w"
  fraction         | "f"
  trimmed_fraction | "t"
  exponent         | "e"
}

pub type Natural = Int where it >= 0
pub type Modulus = Int where it >= 1

// The whole numbers from low to high, including both.
pub data Span { low: Natural, high: Natural } where low <= high

// One comparison, such as "i % 100 != 12..14".
pub data Relation { operand: Operand, modulus: Modulus?, is_negated: Bool, spans: List<Span> }

// This is met when all the relations of any one alternative hold.
pub data Condition { alternatives: List<List<Relation>> }

pub fn Condition.is_met_by(self, number: Number) -> Bool {
  claim result == meets(number, self)

  @alternatives.any(relations => relations.all(relation => relation.holds_for(number)))
}

fn Relation.holds_for(self, number: Number) -> Bool {
  claim result == satisfies(number, self)

  is_listed = compared_value(number, @operand, @modulus) is some(value)
    and @spans.any(span => span.low <= value <= span.high)

  is_listed != @is_negated
}

// Returns an operand or its remainder. It's none if no span could hold it, because it isn't a whole
// number or is too large for an Int.
fn compared_value(number: Number, operand: Operand, modulus: Modulus?) -> Int? {
  spec exact = reduced(operand_value(number, operand), modulus)
  claim if result is some(value) { value == exact }
  claim (result is none) == (is_fractional(number, operand) or exact > Int.max_value())

  trimmed = without_trailing_zeros(number.fraction)
  match operand {
    :absolute_value => if trimmed.is_empty() { read_digits(number.whole, modulus) } else { none }
    :whole => read_digits(number.whole, modulus)
    :decimals => reduce(number.fraction.size, modulus)
    :trimmed_decimals => reduce(trimmed.size, modulus)
    :fraction => read_digits(number.fraction, modulus)
    :trimmed_fraction => read_digits(trimmed, modulus)
    :exponent => 0  // A Number is always written out in full.
  }
}

fn reduce(value: Size, modulus: Modulus?) -> Int {
  if modulus is some(divisor) { value % divisor } else { value }
}

fn read_digits(digits: [Digit], modulus: Modulus?) -> Int? {
  if modulus is some(divisor) { remainder(digits, divisor) } else { to_int(digits) }
}

fn remainder(digits: [Digit], divisor: Modulus) -> Int {
  claim result == value_of(digits) % divisor

  var rest: i128 = 0
  for digit in digits { rest = (rest * 10 + digit) % divisor }

  Int(rest)
}

fn to_int(digits: [Digit]) -> Int? {
  claim (result is none) == (value_of(digits) > Int.max_value())
  claim if result is some(value) { value == value_of(digits) }

  var value = 0
  for digit in digits { value = try (try value.checked_mul(10)).checked_add(digit) }

  value
}

// What a condition means, in exact arithmetic, following Unicode's UTS #35. Only claims use these.

pub spec fn meets(number: Number, condition: Condition) -> Bool {
  any relations in condition.alternatives {
    every relation in relations { satisfies(number, relation) }
  }
}

spec fn satisfies(number: Number, relation: Relation) -> Bool {
  value = reduced(operand_value(number, relation.operand), relation.modulus)
  is_listed = not is_fractional(number, relation.operand)
    and any span in relation.spans { span.low <= value <= span.high }

  if relation.is_negated { not is_listed } else { is_listed }
}

// Spans only hold whole numbers, so 1.5 is not in 1..2, and nor is 11.5 % 10.
spec fn is_fractional(number: Number, operand: Operand) -> Bool {
  operand == :absolute_value and any digit in number.fraction { digit != 0 }
}

spec fn operand_value(number: Number, operand: Operand) -> Int {
  match operand {
    :absolute_value | :whole => value_of(number.whole)
    :decimals => number.fraction.size
    :trimmed_decimals => trimmed_size(number.fraction)
    :fraction => value_of(number.fraction)
    :trimmed_fraction => value_of(number.fraction[..trimmed_size(number.fraction)])
    :exponent => 0
  }
}

spec fn reduced(value: Int, modulus: Modulus?) -> Int {
  if modulus is some(divisor) { value % divisor } else { value }
}
