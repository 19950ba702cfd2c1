// Numbers as they're written. They're kept as digits, so they can be of any length, and 1 is not
// 1.0.

internal type Digit = u8 where it <= 9

// Two Numbers are equal when they have the same sign, whole part and visible fraction digits. So
// that `==` means that, the whole part has no leading zeros (0 has no digits), and zero has no
// sign.
pub type Number {
  internal readonly is_negative: Bool,
  internal readonly whole: List<Digit>,
  internal readonly fraction: List<Digit>,
}

Number is Equal

// One argument of a message.
pub type Count = number(Number) | range(Number, Number)

pub data InvalidNumber { text: Text }

InvalidNumber is Shown {
  fn text(self) -> Text {
    "\"{@text}\" isn't a number like 3 or -1.50, or a range like 1..3"
  }
}

const range_marks: [Str; 3] = ["..", "–", "-"]

// Reads a number such as "3" or "-1.50", or a range such as "1..3", "1–3" or "1-3".
pub fn Count.new(text: Str) -> Count fails InvalidNumber {
  if parse(text) is some(number) { return :number(number) }
  parse_range(text) else fail InvalidNumber { text }
}

pub fn Count.of_int(value: Int) -> Count {
  :number(parse("{value}") else panic("an Int prints as a number"))
}

fn parse_range(text: Str) -> Count? {
  // The search skips the first byte, since a "-" there is the start's sign.
  after_first = try text.bytes.slice(1, text.size)
  for mark in range_marks {
    at = 1 + (after_first.find_bytes(mark) else continue)
    start = try parse(try text.slice(0, at))
    end = try parse(try text.slice(at + mark.size, text.size))
    return :range(start, end)
  }

  none
}

// Reads a single number, or returns none if the text isn't one.
pub fn parse(text: Str) -> Number? {
  has_minus = text.starts_with("-")
  unsigned = text.strip_prefix("-") else text.trim_prefix("+")
  (before_point, after_point) = unsigned.cut('.')
  whole = try parse_digits(before_point)
  fraction = if after_point is some(digits) { try parse_digits(digits) } else { List<Digit>() }

  first_nonzero = whole.find_where(digit => digit != 0) else whole.size
  is_zero = first_nonzero == whole.size and fraction.all(digit => digit == 0)
  Number { is_negative: has_minus and not is_zero, whole: whole[first_nonzero..], fraction }
}

fn parse_digits(text: Str) -> List<Digit>? {
  if text.is_empty() { return none }
  var digits = List<Digit>()
  for byte in text.bytes {
    if byte is not '0'..='9' { return none }
    digits.push(byte - '0')
  }

  digits
}

Number is Shown {
  fn text(self) -> Text {
    sign = if @is_negative { "-" } else { "" }
    whole = if @whole.is_empty() { "0" } else { digits_text(@whole) }
    if @fraction.is_empty() { "{sign}{whole}" } else { "{sign}{whole}.{digits_text(@fraction)}" }
  }
}

Count is Shown {
  fn text(self) -> Text {
    match self {
      :number(number) => "{number}"
      :range(start, end) => "{start}–{end}"
    }
  }
}

fn digits_text(digits: [Digit]) -> Text {
  var text = ""
  for digit in digits { text.push('0' + digit) }
  text
}
