// Why a reader finds exactly a count's digits in its text, whatever the style.

part of style

// The bytes are a text, in which a reader finds just these digits.
spec fn reads_as(style: Style, text: [u8], digits: [Int]) -> Bool {
  is_utf8(text) and style.digits_seen_in(text) == digits
}

proof fn texts_are_read_in_turn(style: Style, a: [u8], in_a: [Int], b: [u8], in_b: [Int]) {
  require reads_as(style, a, in_a), reads_as(style, b, in_b)
  claim reads_as(style, a + b, in_a + in_b)

  // No character spans the join, so each text is read by itself.
  utf8_join(a, b)
}

proof fn reader_sees_no_marks(style: Style) {
  claim reads_as(style, style.decimal_mark, []) and reads_as(style, style.minus_sign, [])
  claim reads_as(style, style.range_mark, []) and reads_as(style, style.group_mark, [])
  claim reads_as(style, [], [])
}

proof fn reader_sees_digit(style: Style, digit: Digit) {
  claim reads_as(style, "{style.digits[digit]}".bytes, [Int(digit)])

  prove utf8_chars("{style.digits[digit]}".bytes) == [Int(style.digits[digit])]
}

proof fn reader_sees_ungrouped(style: Style, digits: [Digit]) {
  claim reads_as(style, style.ungrouped(digits), as_ints(digits))

  if digits.last() is some(last) {
    earlier = digits[..digits.size - 1]
    reader_sees_ungrouped(style, earlier)
    reader_sees_digit(style, last)
    texts_are_read_in_turn(
      style,
      style.ungrouped(earlier),
      as_ints(earlier),
      "{style.digits[last]}".bytes,
      [Int(last)],
    )
  }
}

proof fn reader_sees_grouped(style: Style, digits: [Digit], size: Int) {
  claim reads_as(style, style.grouped(digits, size), as_ints(digits))

  if digits.last() is some(last) {
    earlier = digits[..digits.size - 1]
    before = style.grouped(earlier, size)
    digit = "{style.digits[last]}".bytes
    reader_sees_grouped(style, earlier, size)
    reader_sees_digit(style, last)
    reader_sees_no_marks(style)

    // The last digit is read after the earlier ones.
    texts_are_read_in_turn(style, before, as_ints(earlier), digit, [Int(last)])

    // A group mark after the digit adds none.
    texts_are_read_in_turn(style, before + digit, as_ints(digits), style.group_mark, [])
  }
}

proof fn reader_sees_number(style: Style, number: Number) {
  claim reads_as(style, style.number_spelling(number), digits_of_number(number))

  sign = if number.is_negative { style.minus_sign.bytes } else { [] }
  whole = if number.whole.is_empty() {
    style.ungrouped([0])
  } else {
    style.grouped(number.whole, number.whole.size)
  }

  point = if number.fraction.is_empty() { [] } else { style.decimal_mark.bytes }
  in_whole = if number.whole.is_empty() { [0] } else { as_ints(number.whole) }
  reader_sees_no_marks(style)
  reader_sees_grouped(style, number.whole, number.whole.size)
  reader_sees_ungrouped(style, number.fraction)

  // The reader goes through the sign, the whole part and the point.
  texts_are_read_in_turn(style, sign, [], whole, in_whole)
  texts_are_read_in_turn(style, sign + whole, in_whole, point, [])

  // Then comes the fraction.
  texts_are_read_in_turn(
    style,
    sign + whole + point,
    in_whole,
    style.ungrouped(number.fraction),
    as_ints(number.fraction),
  )
}

proof fn reader_sees_count(style: Style, count: Count) {
  claim reads_as(style, style.spelling(count), digits_of(count))

  match count {
    :number(number) => reader_sees_number(style, number)
    :range(start, end) => {
      (first, in_first) = (style.number_spelling(start), digits_of_number(start))

      // The reader goes through the start and the range mark.
      reader_sees_number(style, start)
      reader_sees_number(style, end)
      reader_sees_no_marks(style)
      texts_are_read_in_turn(style, first, in_first, style.range_mark, [])

      // Then comes the end.
      texts_are_read_in_turn(
        style,
        first + style.range_mark.bytes,
        in_first,
        style.number_spelling(end),
        digits_of_number(end),
      )
    }
  }
}
