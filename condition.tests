import ./number

fn written(text: Str) -> Number { number.parse(text) else panic("not a number") }

// The values of n, i, v, w, f, t and e, with "-" for one that no span could hold.
fn operands(text: Str) -> Text {
  values = Operand.all.map(operand => compared_value(written(text), operand, none))
  values.map(value => if value is some(known) { "{known}" } else { "-" }).join(" ")
}

test operands {
  "1"                   => "1 1 0 0 0 0 0"
  "1.0"                 => "1 1 1 0 0 0 0"
  "-1.30"               => "- 1 2 1 30 3 0"
  "1.03"                => "- 1 2 2 3 3 0"
  "0.0230"              => "- 0 4 3 230 23 0"
  "9223372036854775808" => "- - 0 0 0 0 0"
}

test "remainders are exact where a float would round" {
  expect compared_value(written("9007199254740993"), :whole, 10) == 3
  expect compared_value(written("1" + "0".repeat(400)), :absolute_value, 7) == 4
  expect compared_value(written("0.1000000000000000000000021"), :fraction, 100) == 21
  expect compared_value(written("18446744073709551613"), :whole, Int.max_value())
    == Int.max_value() - 1
}

test "a number with a fraction is in no span, so it passes every negated test of n" {
  spans: List<Span> = [Span { low: 1, high: 2 }]
  inside = Relation { operand: :absolute_value, modulus: each(none, 10), is_negated: false, spans }
  outside = Relation { ..inside, is_negated: true }
  expect inside.holds_for(written("2.00")) and not outside.holds_for(written("2.00"))
  expect not inside.holds_for(written("1.5")) and outside.holds_for(written("1.5"))
}
