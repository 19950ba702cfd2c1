// Numbers as they're written. They're kept as digits, so they can be of any length, and 1 is not
// 1.0.

part proofs/number

internal type Digit = u8 where it <= 9

// Two Numbers are equal when they have the same sign, whole part and visible fraction digits. So
// that `==` means that, the whole part has no leading zeros (0 has no digits), and zero has no
// sign.
pub type Number {
  internal readonly is_negative: Bool,
  internal readonly whole: List<Digit>,
  internal readonly fraction: List<Digit>,
}
  claim @whole.is_empty() or @whole[0] != 0
  claim if @is_negative {
    not @whole.is_empty() or any digit in @fraction { digit != 0 }
  }

Number is Equal

// One argument of a message.
pub type Count = number(Number) | range(Number, Number)

pub data InvalidNumber { text: Text }

InvalidNumber is Shown {
  fn text(self) -> Text {
    "\"{@text}\" isn't a number like 3 or -1.50, or a range like 1..3"
  }
}

const range_marks: [Str; 3] = ["..", "–", "-"]

// Reads a number such as "3" or "-1.50", or a range such as "1..3", "1–3" or "1-3".
pub fn Count.new(text: Str) -> Count fails InvalidNumber {
  claim if is_number(text) {
    succeeds and result is :number(number) and spells(text, number)
  }

  claim if succeeds and not is_number(text) {
    result is :range(start, end) and spells_range(text, start, end)
  }

  if parse(text) is some(number) { return :number(number) }
  parse_range(text) else fail InvalidNumber { text }
}

pub fn Count.of_int(value: Int) -> Count {
  claim result is :number(number)
    and number.fraction.is_empty()
    and value == if number.is_negative { -value_of(number.whole) } else { value_of(number.whole) }

  :number(parse("{value}") else panic("an Int prints as a number"))
}

// Does what `==` does, but is quicker on short numbers. Choosing calls it for every exact key.
internal fn Number.equals(self, other: Number) -> Bool {
  claim result == (self == other)

  are_same_digits(@whole, other.whole)
    and are_same_digits(@fraction, other.fraction)
    and @is_negative == other.is_negative
}

fn are_same_digits(a: [Digit], b: [Digit]) -> Bool {
  if a.size != b.size { return false }

  // From four digits up, `==` is the quicker, since it compares several at a time.
  if a.size >= 4 { return a == b }
  for at in reverse 0..a.size {
    if a[at] != b[at] { return false }
  }

  true
}

// Returns the same digits with the other sign, or none for zero, which has no sign.
internal fn Number.negated(self) -> Number? {
  claim (result is none) == (value_of(@whole) == 0 and value_of(@fraction) == 0)
  claim if result is some(other) {
    other.whole == @whole and other.fraction == @fraction and other.is_negative != @is_negative
  }

  if @whole.is_empty() and @fraction.all(digit => digit == 0) { return none }
  Number { ..self, is_negative: not @is_negative }
}

// Returns the number with zeros added at its end, if it has fewer decimals than this.
internal fn Number.padded(self, min_decimals: Size) -> Number {
  claim is_padded(result, self, min_decimals)

  var fraction = copy @fraction
  fraction.grow_to(min_decimals, 0)
  Number { ..self, fraction }
}

fn parse_range(text: Str) -> Count? {
  claim if result is some(count) {
    count is :range(start, end) and spells_range(text, start, end)
  }

  // The search skips the first byte, since a "-" there is the start's sign.
  after_first = try text.bytes.slice(1, text.size)
  for mark in range_marks {
    at = 1 + (after_first.find_bytes(mark) else continue)
    start = try parse(try text.slice(0, at))
    end = try parse(try text.slice(at + mark.size, text.size))
    proof range_is_spelled(text, at, at + mark.size, start, end)
    return :range(start, end)
  }

  none
}

// Reads a single number, or returns none if the text isn't one.
pub fn parse(text: Str) -> Number? {
  claim (result is not none) == is_number(text)
  claim if result is some(number) { spells(text, number) }

  has_minus = text.starts_with("-")
  unsigned = text.strip_prefix("-") else text.trim_prefix("+")
  (before_point, after_point) = unsigned.cut('.')
  whole = try parse_digits(before_point)
  fraction = if after_point is some(digits) { try parse_digits(digits) } else { List<Digit>() }

  first_nonzero = whole.find_where(digit => digit != 0) else whole.size
  is_zero = first_nonzero == whole.size and fraction.all(digit => digit == 0)
  proof digits_have_value(before_point, whole)
  proof leading_zeros_add_nothing(whole, first_nonzero)
  Number { is_negative: has_minus and not is_zero, whole: whole[first_nonzero..], fraction }
}

fn parse_digits(text: Str) -> List<Digit>? {
  claim (result is not none) == is_digits(text)
  claim if result is some(digits) { shows(text, digits) }

  if text.is_empty() { return none }
  var digits = List<Digit>()
  for byte in text.bytes {
    if byte is not '0'..='9' { return none }
    digits.push(byte - '0')
  }

  digits
}

Number is Shown {
  fn text(self) -> Text {
    claim spells(result, self)

    sign = if @is_negative { "-" } else { "" }
    whole = if @whole.is_empty() { "0" } else { digits_text(@whole) }
    if @fraction.is_empty() { "{sign}{whole}" } else { "{sign}{whole}.{digits_text(@fraction)}" }
  }
}

Count is Shown {
  fn text(self) -> Text {
    claim if self is :number(number) { spells(result, number) }
    claim if self is :range(start, end) { spells_range(result, start, end) }

    match self {
      :number(number) => "{number}"
      :range(start, end) => "{start}–{end}"
    }
  }
}

fn digits_text(digits: [Digit]) -> Text {
  claim shows(result, digits)

  var text = ""
  for digit in digits { text.push('0' + digit) }
  text
}

// What a number's text means. Only claims use these.

// An optional sign and some digits, which may be followed by a point and more digits.
internal spec fn is_number(text: [u8]) -> Bool {
  (whole, fraction) = without_sign(text).cut('.')
  is_digits(whole) and if fraction is some(digits) { is_digits(digits) }
}

// The number has the text's whole part and sign, and every one of its fraction digits.
internal spec fn spells(text: [u8], number: Number) -> Bool {
  (whole, fraction) = without_sign(text).cut('.')
  is_zero = number.whole.is_empty() and every digit in number.fraction { digit == 0 }
  is_number(text)
    and value_of(number.whole) == value_of_digits(whole, 10)
    and shows(fraction else [], number.fraction)
    and number.is_negative == (text[0] == '-' and not is_zero)
}

// `shown` is all that was written, followed by just enough zeros to have this many decimals.
internal spec fn is_padded(shown: Number, written: Number, min_decimals: Int) -> Bool {
  shown.is_negative == written.is_negative
    and shown.whole == written.whole
    and shown.fraction.size == max(written.fraction.size, min_decimals)
    and shown.fraction[..written.fraction.size] == written.fraction
    and every at in written.fraction.size..shown.fraction.size { shown.fraction[at] == 0 }
}

// The text is the start, one of the marks and the end.
spec fn spells_range(text: [u8], start: Number, end: Number) -> Bool {
  any at in 0..text.size {
    any after in at..text.size {
      is_range_mark(text[at..after]) and spells(text[..at], start) and spells(text[after..], end)
    }
  }
}

spec fn is_range_mark(text: [u8]) -> Bool { text == ".." or text == "–" or text == "-" }

spec fn without_sign(text: [u8]) -> [u8] {
  if text.first() is some('-' | '+') { text[1..] } else { text }
}

internal spec fn is_digits(text: [u8]) -> Bool {
  text.size > 0 and every byte in text { '0' <= byte <= '9' }
}

spec fn shows(text: [u8], digits: [Digit]) -> Bool {
  text.size == digits.size and every at, digit in digits { text[at] == '0' + digit }
}

internal spec fn value_of(digits: [Digit]) -> Int {
  claim result >= 0
  claim (result == 0) == every digit in digits { digit == 0 }

  last = digits.last() else return 0
  value_of(digits[..digits.size - 1]) * 10 + last
}
