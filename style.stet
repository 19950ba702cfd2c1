// How a count is written for a reader.

part proofs/style

import ./number { Count, Digit, Number }

pub type GroupSize = Size where it >= 1

pub type Style {
  decimal_mark: Text,
  minus_sign: Text,
  range_mark: Text,
  group_mark: Text,
  first_group_size: GroupSize,
  later_group_size: GroupSize,
  min_digits_to_group: Size,
  digits: List<Char>,
} where digits.size == 10
  // A reader can tell the digits from each other, and from the marks.
  claim @digits.all_distinct(digit => digit)
  claim every mark in [@decimal_mark, @minus_sign, @range_mark, @group_mark] {
    every digit in @digits { not utf8_chars(mark).has(Int(digit)) }
  }

  // The decimal mark only ever means that a fraction follows.
  claim every other in [@minus_sign, @range_mark, @group_mark] { other != @decimal_mark }

pub type InvalidStyle =
  | not_ten_digits(Text)
  | zero_group_size
  | empty_decimal_mark
  | empty_minus_sign
  | empty_range_mark
  | repeated_mark(Text)
  | digit_in_mark(Text)
  | minus_is_decimal_mark(Text)

InvalidStyle is Shown {
  fn text(self) -> Text {
    match self {
      :not_ten_digits(digits) => "\"{digits}\" isn't exactly ten different digits"
      :zero_group_size => "a group's size can't be 0"
      :empty_decimal_mark => "the decimal mark can't be empty"
      :empty_minus_sign => "the minus sign can't be empty"
      :empty_range_mark => "the range mark can't be empty"
      :repeated_mark(mark) => "\"{mark}\" is more than one of the decimal, group and range marks"
      :digit_in_mark(mark) => "\"{mark}\" can't be a mark or the minus sign, since it holds a digit"
      :minus_is_decimal_mark(mark) => "\"{mark}\" can't be both the minus sign and the decimal mark"
    }
  }
}

// Makes a style. Pass the parts that you need by label, as in Style(decimal_mark: ","). With the
// defaults, a count is written as it prints.
//
// The first group is the one nearest the point. `digits` has one code point for each of 0 to 9.
pub fn Style.new(
  decimal_mark: Str = ".",
  minus_sign: Str = "-",
  range_mark: Str = "–",
  group_mark: Str = "",
  first_group_size: Size = 3,
  later_group_size: Size = 3,
  min_digits_to_group: Size = 0,
  digits: Str = "0123456789",
) -> Style fails InvalidStyle {
  claim if succeeds {
    result.decimal_mark == decimal_mark
      and result.minus_sign == minus_sign
      and result.range_mark == range_mark
      and result.group_mark == group_mark
      and result.first_group_size == first_group_size
      and result.later_group_size == later_group_size
      and result.min_digits_to_group == min_digits_to_group
      and result.digits == digits.char_list()
  }

  ten = digits.char_list()
  if ten.size != 10 or Set.of(ten).size != 10 { fail :not_ten_digits(digits) }
  if first_group_size == 0 or later_group_size == 0 { fail :zero_group_size }
  if decimal_mark.is_empty() { fail :empty_decimal_mark }
  if minus_sign.is_empty() { fail :empty_minus_sign }
  if range_mark.is_empty() { fail :empty_range_mark }
  if decimal_mark == group_mark or decimal_mark == range_mark { fail :repeated_mark(decimal_mark) }
  if group_mark == range_mark { fail :repeated_mark(group_mark) }
  for mark in [decimal_mark, minus_sign, range_mark, group_mark] {
    if mark.char_list().any(c => c is '0'..='9' or ten.has(c)) { fail :digit_in_mark(mark) }
  }

  if minus_sign == decimal_mark { fail :minus_is_decimal_mark(minus_sign) }

  Style {
    decimal_mark,
    minus_sign,
    range_mark,
    group_mark,
    first_group_size,
    later_group_size,
    min_digits_to_group,
    digits: ten,
  }
}

internal const default_style: Style = Style() catch _ { panic("the defaults make a style") }

internal fn Style.write(self, count: Count) -> Text {
  claim result.bytes == @spelling(count)

  // No digit is lost, added, changed or moved.
  claim @digits_seen_in(result) == digits_of(count)

  proof reader_sees_count(self, count)
  match count {
    :number(number) => @write_number(number)
    :range(start, end) => @write_number(start) + @range_mark + @write_number(end)
  }
}

fn Style.write_number(self, number: Number) -> Text {
  claim result.bytes == @number_spelling(number)

  var text = ""
  if number.is_negative { text.add(@minus_sign) }
  if number.whole.is_empty() { text.push_char(@digits[0]) }
  spec sign = text.bytes
  for at, digit in number.whole {
    invariant text.bytes == sign + @grouped(number.whole[..at], number.whole.size)

    text.push_char(@digits[digit])
    if @ends_group(at, number.whole.size) { text.add(@group_mark) }
  }

  if not number.fraction.is_empty() { text.add(@decimal_mark) }
  spec before_fraction = text.bytes
  for at, digit in number.fraction {
    invariant text.bytes == before_fraction + @ungrouped(number.fraction[..at])

    text.push_char(@digits[digit])
  }

  text
}

// Whether a group mark follows the digit at this position, in a whole part of this size.
fn Style.ends_group(self, at: Size, size: Size) -> Bool {
  before_first_group = size - 1 - at - @first_group_size
  size >= @min_digits_to_group
    and before_first_group >= 0
    and before_first_group % @later_group_size == 0
}

// What a reader should see. Only claims use these.

internal spec fn Style.spelling(self, count: Count) -> [u8] {
  match count {
    :number(number) => @number_spelling(number)
    :range(start, end) => @number_spelling(start) + @range_mark.bytes + @number_spelling(end)
  }
}

spec fn Style.number_spelling(self, number: Number) -> [u8] {
  sign = if number.is_negative { @minus_sign.bytes } else { [] }
  whole = if number.whole.is_empty() {
    @ungrouped([0])
  } else {
    @grouped(number.whole, number.whole.size)
  }

  point = if number.fraction.is_empty() { [] } else { @decimal_mark.bytes }
  sign + whole + point + @ungrouped(number.fraction)
}

spec fn Style.ungrouped(self, digits: [Digit]) -> [u8] {
  last = digits.last() else return []
  @ungrouped(digits[..digits.size - 1]) + "{@digits[last]}".bytes
}

// The first digits of a whole part of this size. A mark goes wherever the digits that are still to
// come make up the first group and any number of later ones.
spec fn Style.grouped(self, digits: [Digit], size: Int) -> [u8] {
  last = digits.last() else return []
  to_come = size - digits.size
  has_mark = size >= @min_digits_to_group
    and to_come >= @first_group_size
    and to_come % @later_group_size == @first_group_size % @later_group_size

  @grouped(digits[..digits.size - 1], size)
    + "{@digits[last]}".bytes
    + if has_mark { @group_mark.bytes } else { [] }
}

// The digits that someone who knows the style finds in a text, skipping everything else.
spec fn Style.digits_seen_in(self, text: [u8]) -> [Int] {
  utf8_chars(text).flat_map(point => @digit_for(point))
}

spec fn Style.digit_for(self, point: Int) -> List<Int> {
  if @digits.find_where(digit => Int(digit) == point) is some(at) { [at] } else { [] }
}

spec fn digits_of(count: Count) -> [Int] {
  match count {
    :number(number) => digits_of_number(number)
    :range(start, end) => digits_of_number(start) + digits_of_number(end)
  }
}

spec fn digits_of_number(number: Number) -> [Int] {
  (if number.whole.is_empty() { [0] } else { as_ints(number.whole) }) + as_ints(number.fraction)
}

spec fn as_ints(digits: [Digit]) -> [Int] { digits.map(digit => Int(digit)) }
