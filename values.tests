fn differ(a: Str, b: Str) -> Bool { values_differ(Count(a), Count(b)) }

test "only a count's value matters, and not how it's written" {
  expect not differ("1", "1.0") and not differ("-0.50", "-0.5") and not differ("0", "-0.00")
  expect differ("1", "-1") and differ("1", "10") and differ("0.1", "0.01")
  expect differ("1", "1.{"0".repeat(30)}1")
  expect differ("1", "1..1") and differ("1..1", "1")
  expect differ("1..2", "2..1") and differ("1..2", "1..3") and differ("0..2", "1..2")
  expect not differ("1..2", "1.0..2.00")
}

fn rises(range: Str) -> Bool { not fails_to_rise(Count(range)) }

test rises {
  "0..1"      => true
  "9..10"     => true
  "1.9..2"    => true
  "1..1.01"   => true
  "0.06..0.5" => true
  "1..1"      => false
  "1..1.0"    => false
  "0.50..0.5" => false
  "10..9"     => false
  "2..1.9"    => false
  "0.5..0.06" => false
}
