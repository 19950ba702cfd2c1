// Lemmas about digits and their values.

part of number

proof fn digits_have_value(text: [u8], digits: [Digit]) {
  require shows(text, digits)
  claim value_of(digits) == value_of_digits(text, 10)

  if digits.size > 0 {
    digits_have_value(text[..text.size - 1], digits[..digits.size - 1])
  }
}

proof fn leading_zeros_add_nothing(digits: [Digit], zeros: Int) {
  require 0 <= zeros <= digits.size, every at in 0..zeros { digits[at] == 0 }
  claim value_of(digits[zeros..]) == value_of(digits)

  if digits.size > 0 {
    leading_zeros_add_nothing(digits[..digits.size - 1], min(zeros, digits.size - 1))
  }
}

proof fn range_is_spelled(text: [u8], at: Int, after: Int, start: Number, end: Number) {
  require 0 <= at <= after < text.size, is_range_mark(text[at..after])
  require spells(text[..at], start), spells(text[after..], end)
  claim spells_range(text, start, end)
}

internal proof fn equal_values_have_equal_digits(a: [Digit], b: [Digit]) {
  require value_of(a) == value_of(b)
  require a.size == b.size or (a.first() is not some(0) and b.first() is not some(0))
  claim a == b

  if a.size > 0 and b.size > 0 {
    equal_values_have_equal_digits(a[..a.size - 1], b[..b.size - 1])
  }
}

// So a number that's printed reads back as itself.
internal proof fn text_spells_one_number(text: [u8], a: Number, b: Number) {
  require spells(text, a), spells(text, b)
  claim a == b

  equal_values_have_equal_digits(a.whole, b.whole)
}

// What a number holds if its text has no sign.
internal proof fn parts_are_read_apart(text: [u8], whole: [u8], fraction: [u8], number: Number) {
  require is_digits(whole), spells(text, number)
  require text == if fraction.is_empty() { whole } else { whole + "." + fraction }
  claim not number.is_negative and value_of(number.whole) == value_of_digits(whole, 10)
  claim number.fraction.size == fraction.size
    and value_of(number.fraction) == value_of_digits(fraction, 10)

  digits_have_value(fraction, number.fraction)
}
