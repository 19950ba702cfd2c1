fn reprinted(text: Str) -> Text { "{Count(text)}" }

test reprinted {
  "0"        => "0"
  "1.0"      => "1.0"
  "-12.050"  => "-12.050"
  "+3"       => "3"
  "007.10"   => "7.10"
  "-0.00"    => "0.00"
  "-0.01"    => "-0.01"
  "1..3"     => "1–3"
  "1.5-2.50" => "1.5–2.50"
  "-3–-1"    => "-3–-1"
  "-3--1"    => "-3–-1"
  "-3..-1"   => "-3–-1"
}

test "numbers are equal only if they show the same decimals" {
  expect Count("1") != Count("1.0") and Count("1.0") != Count("1.00")
  expect Count("1") != Count("-1")
  expect Count("01") == Count("1") and Count("-0") == Count("0")
}

test "text that isn't a number or a range is refused" {
  text = each(
    "",
    "-",
    ".",
    "1.",
    ".5",
    "1.2.3",
    "1,000",
    " 1",
    "1 ",
    "1e3",
    "1c3",
    "--1",
    "-+1",
    "NaN",
    "٣",
    "1..",
    "..1",
    "1...3",
    "1-",
    "–1",
    "1-2-3",
    "é-1",
  )

  expect Count(text) fails InvalidNumber { text }
}

test "the ends of Int are written out in full" {
  expect "{Count.of_int(Int.min_value())}" == "-9223372036854775808"
  expect "{Count.of_int(Int.max_value())}" == "9223372036854775807"
}

test "every written digit is kept" (first: Int, more: List<Digit>, fraction: List<Digit>) {
  whole = if first == 0 { "0" } else { "{first}" + more.map(digit => "{digit}").join("") }
  point = if fraction.is_empty() { "" } else { "." }
  text = whole + point + fraction.map(digit => "{digit}").join("")
  expect reprinted(text) == text
  expect reprinted("{text}-{text}") == "{text}–{text}"
}

test "a range keeps both of its ends, with any mark" (start: Number, end: Number) {
  mark = each("..", "–", "-")
  expect Count("{start}{mark}{end}") == :range(start, end)
}
