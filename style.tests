import random
import ./model { any_of }

test "the default style writes a count as it prints" (count: Count) {
  expect Style().write(count) == "{count}"
}

test "a whole part is grouped only if it has enough digits, and a fraction never is" {
  style = Style(decimal_mark: ",", group_mark: " ", min_digits_to_group: 5)
  expect style.write(Count("1234.50")) == "1234,50"
  expect style.write(Count("12345.6789")) == "12 345,6789"
  expect style.write(Count("9999..10000")) == "9999–10 000"
  expect style.write(Count("-1234..-00001234")) == "-1234–-1234"
}

test "the group nearest the point has a size of its own" {
  style = Style(group_mark: ",", first_group_size: 3, later_group_size: 2)
  expect style.write(Count("-123")) == "-123"
  expect style.write(Count("123456789012345678901.10")) == "12,34,56,78,90,12,34,56,78,901.10"
}

test "groups have three digits and no minimum unless the style says otherwise" {
  expect Style(group_mark: ",").write(Count("1000..123456789")) == "1,000–123,456,789"
  expect Style(group_mark: ",", first_group_size: 1).write(Count("0..10")) == "0–1,0"
}

test "a style's digits are used for every digit, including a lone 0" {
  style = Style(minus_sign: "−", group_mark: ",", digits: "०१२३४५६७८९")
  expect style.write(Count("-1234.50..0.09")) == "−१,२३४.५०–०.०९"
  expect Style(digits: "9876543210").write(Count("0.19")) == "9.80"
}

test "a style is refused, with the reason" {
  expect Style(decimal_mark: ",", group_mark: ",") fails :repeated_mark(",")
  expect Style(range_mark: ".") fails :repeated_mark(".")
  expect Style(group_mark: "–") fails :repeated_mark("–")
  expect Style(decimal_mark: "") fails :empty_decimal_mark
  expect Style(minus_sign: "") fails :empty_minus_sign
  expect Style(range_mark: "") fails :empty_range_mark
  expect Style(group_mark: "0") fails :digit_in_mark("0")
  expect Style(first_group_size: 0) fails :zero_group_size
  expect Style(later_group_size: 0) fails :zero_group_size
}

test "a style needs exactly ten digits, which are different code points" {
  digits = each("", "012345678", "0123456788", "01234567899", "0123456789a", "०१२a")
  expect Style(digits: digits) fails :not_ten_digits(digits)
}

test "no mark or sign may hold an ASCII digit, or one of the style's" {
  digits = "०१२३४५६७८९"
  mark = each("0", "a9b", "०", " ९ ")
  expect Style(decimal_mark: mark, digits: digits) fails :digit_in_mark(mark)
  expect Style(minus_sign: mark, digits: digits) fails :digit_in_mark(mark)
  expect Style(range_mark: mark, digits: digits) fails :digit_in_mark(mark)
  expect Style(group_mark: mark, digits: digits) fails :digit_in_mark(mark)
  expect Style(digits: "012345678.") fails :digit_in_mark(".")
}

test "marks may be anything else" {
  expect Style(range_mark: "-").write(Count("-3..-1")) == "-3--1"
  expect Style(decimal_mark: "--", range_mark: "-").write(Count("1.5")) == "1--5"
  expect Style(range_mark: "-", group_mark: "--").write(Count("1000")) == "1--000"
  expect Style(decimal_mark: ",", group_mark: ".").write(Count("1234.5")) == "1.234,5"
  expect Style(range_mark: "..", group_mark: "९").write(Count("0.5..1000")) == "0.5..1९000"
}

test "a reader gets the same number back, and its groups have the style's sizes" (seed: u64) {
  var rng = random.new(seed)
  digits = any_of(edit rng, ["0123456789", "9876543210", "०१२३४५६७८९", "aé०𝟘#bcdef"])
  (first, later, fewest) = (rng.between(1, 5), rng.between(1, 5), rng.between(0, 9))
  style = Style("<>", "−", "~", "’", first, later, fewest, digits)

  size = any_of(edit rng, [rng.between(1, 12), rng.between(1, 500)])
  whole = List.filled_by(size, _ => "{rng.below(10)}").join("")
  count = Count(any_of(edit rng, ["", "-"]) + whole + any_of(edit rng, ["", ".0", ".0123456700"]))

  marked = style.write(count).replace("<>", ".").replace("−", "-")
  read = marked.char_list().map(c => digits.char_list().find(c).map(at => "{at}") else "{c}")
  text = read.join("")
  expect text.replace("’", "") == "{count}"

  (before_point, fraction) = text.trim_prefix("-").cut('.')
  expect not (fraction else "").contains("’")

  sizes = before_point.split_text("’").map(group => group.size).reversed()
  expect (sizes.size > 1) == (sizes.sum() >= fewest and sizes.sum() > first)
  if sizes.size > 1 {
    expect sizes[0] == first and 1 <= sizes[sizes.size - 1] <= later
    expect sizes[1..sizes.size - 1].all(each_size => each_size == later)
  }
}

fn refusal(decimal_mark: Str, minus_sign: Str) -> Text {
  _ = Style(decimal_mark, minus_sign) catch e { return "{e}" }
  "accepted"
}

test "the minus sign may be the group mark or the range mark, but not the decimal mark" {
  expect Style(minus_sign: "-", range_mark: "-").write(Count("-5..-3")) == "-5--3"
  expect Style(group_mark: "-").write(Count("-5000")) == "-5-000"
  expect refusal(".", ".") == `"." can't be both the minus sign and the decimal mark`
  expect refusal(",", ",") == `"," can't be both the minus sign and the decimal mark`
}

test "a style is accepted unless a reader could take one of its marks for another" {
  marks = List.filled_by(4, _ => each(".", ",", "-", ".."))
  [decimal, minus, range, group] = marks[..] else panic("there are four")
  if marks.count(mark => mark == decimal) == 1 and range != group {
    expect Style(decimal, minus, range, group).write(Count("-1000.5..2"))
      == "{minus}1{group}000{decimal}5{range}2"
  } else {
    expect Style(decimal, minus, range, group) fails _
  }
}
