// How a count is written for a reader.

import ./number { Count, Digit, Number }

pub type GroupSize = Size where it >= 1

pub type Style {
  decimal_mark: Text,
  minus_sign: Text,
  range_mark: Text,
  group_mark: Text,
  first_group_size: GroupSize,
  later_group_size: GroupSize,
  min_digits_to_group: Size,
  digits: List<Text>,
} where digits.size == 10

pub type InvalidStyle =
  | not_ten_digits(Text)
  | zero_group_size
  | empty_decimal_mark
  | empty_minus_sign
  | empty_range_mark
  | repeated_mark(Text)
  | digit_in_mark(Text)

InvalidStyle is Shown {
  fn text(self) -> Text {
    match self {
      :not_ten_digits(digits) => "\"{digits}\" isn't exactly ten different digits"
      :zero_group_size => "a group's size can't be 0"
      :empty_decimal_mark => "the decimal mark can't be empty"
      :empty_minus_sign => "the minus sign can't be empty"
      :empty_range_mark => "the range mark can't be empty"
      :repeated_mark(mark) => "\"{mark}\" is more than one of the decimal, group and range marks"
      :digit_in_mark(mark) => "\"{mark}\" can't be a mark or the minus sign, since it holds a digit"
    }
  }
}

// Makes a style. Pass the parts that you need by label, as in Style(decimal_mark: ","). With the
// defaults, a count is written as it prints.
//
// The first group is the one nearest the point. `digits` has one code point for each of 0 to 9.
pub fn Style.new(
  decimal_mark: Str = ".",
  minus_sign: Str = "-",
  range_mark: Str = "–",
  group_mark: Str = "",
  first_group_size: Size = 3,
  later_group_size: Size = 3,
  min_digits_to_group: Size = 0,
  digits: Str = "0123456789",
) -> Style fails InvalidStyle {
  ten = digits.char_list()
  if ten.size != 10 or Set.of(ten).size != 10 { fail :not_ten_digits(digits) }
  if first_group_size == 0 or later_group_size == 0 { fail :zero_group_size }
  if decimal_mark.is_empty() { fail :empty_decimal_mark }
  if minus_sign.is_empty() { fail :empty_minus_sign }
  if range_mark.is_empty() { fail :empty_range_mark }
  if decimal_mark == group_mark or decimal_mark == range_mark { fail :repeated_mark(decimal_mark) }
  if group_mark == range_mark { fail :repeated_mark(group_mark) }
  for mark in [decimal_mark, minus_sign, range_mark, group_mark] {
    if mark.char_list().any(c => c is '0'..='9' or ten.has(c)) { fail :digit_in_mark(mark) }
  }

  Style {
    decimal_mark,
    minus_sign,
    range_mark,
    group_mark,
    first_group_size,
    later_group_size,
    min_digits_to_group,
    digits: ten.map(digit => "{digit}"),
  }
}

internal const default_style: Style = Style() catch _ { panic("the defaults make a style") }

internal fn Style.write(self, count: Count) -> Text {
  match count {
    :number(number) => @write_number(number)
    :range(start, end) => @write_number(start) + @range_mark + @write_number(end)
  }
}

fn Style.write_number(self, number: Number) -> Text {
  var text = ""
  if number.is_negative { text.add(@minus_sign) }
  if number.whole.is_empty() { text.add(@digits[0]) }
  for at, digit in number.whole {
    text.add(@digits[digit])
    if @ends_group(at, number.whole.size) { text.add(@group_mark) }
  }

  if not number.fraction.is_empty() { text.add(@decimal_mark) }
  for digit in number.fraction { text.add(@digits[digit]) }
  text
}

// Whether a group mark follows the digit at this position, in a whole part of this size.
fn Style.ends_group(self, at: Size, size: Size) -> Bool {
  before_first_group = size - 1 - at - @first_group_size
  size >= @min_digits_to_group
    and before_first_group >= 0
    and before_first_group % @later_group_size == 0
}
