// A count's value, which doesn't depend on how many decimals it's written with.

import ./number { Count, Digit, Number }

type Comparison = less | same | greater

// 1 and 1.0 have the same value. A range never has that of a single number.
internal fn values_differ(a: Count, b: Count) -> Bool {
  claim result == (value(a) != value(b))

  match (a, b) {
    (:number(x), :number(y)) => numbers_differ(x, y)
    (:range(a_start, a_end), :range(b_start, b_end)) => {
      numbers_differ(a_start, b_start) or numbers_differ(a_end, b_end)
    }
    else => true
  }
}

fn numbers_differ(a: Number, b: Number) -> Bool {
  a.is_negative != b.is_negative or compare_unsigned(a, b) != :same
}

// Whether it's a range that's level or falls. Neither of its ends may be negative.
internal fn fails_to_rise(count: Count) -> Bool {
  count is :range(start, end) and compare_unsigned(start, end) != :less
}

// Compares the values of two numbers without their signs.
fn compare_unsigned(a: Number, b: Number) -> Comparison {
  // A whole part has no leading zeros, so a longer one is greater.
  if a.whole.size < b.whole.size { return :less }
  if a.whole.size > b.whole.size { return :greater }
  if a.whole != b.whole { return compare_digits(a.whole, b.whole) }
  compare_digits(without_trailing_zeros(a.fraction), without_trailing_zeros(b.fraction))
}

fn compare_digits(a: [Digit], b: [Digit]) -> Comparison {
  if a == b { :same } else if a < b { :less } else { :greater }
}

internal fn without_trailing_zeros(digits: [Digit]) -> [Digit] {
  claim result == digits[..trimmed_size(digits)]

  var size = digits.size
  while size > 0 and digits[size - 1] == 0 { size -= 1 }

  digits[..size]
}

// What a value is. Only claims use these.

// A number's value. Its whole part has no leading zeros, and its fraction has no trailing ones.
internal spec data Amount { is_negative: Bool, whole: List<Digit>, fraction: List<Digit> }
internal spec type Value = single(Amount) | span(Amount, Amount)

internal spec fn value(count: Count) -> Value {
  match count {
    :number(number) => :single(amount(number))
    :range(start, end) => :span(amount(start), amount(end))
  }
}

internal spec fn amount(number: Number) -> Amount {
  Amount {
    is_negative: number.is_negative,
    whole: number.whole,
    fraction: number.fraction[..trimmed_size(number.fraction)],
  }
}

// How many digits are left once the zeros at the end are dropped.
internal spec fn trimmed_size(digits: [Digit]) -> Int {
  claim 0 <= result <= digits.size
  claim result == 0 or digits[result - 1] != 0
  claim every at in result..digits.size { digits[at] == 0 }

  if digits.last() is some(0) { trimmed_size(digits[..digits.size - 1]) } else { digits.size }
}
