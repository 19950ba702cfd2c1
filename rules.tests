import ./helpers { counts_of, inserted, refusal }
import ./languages { arabic, english, english_ordinals, french, icelandic, latvian, russian }
import ./model { Form }

fn categories(rules: Str, counts: Str) -> Text {
  parsed = Rules(rules)
  counts_of(counts).map(count => parsed.category(count).name).join(" ")
}

test categories {
  "", "0 1 1.5"                               => "other other other"
  english, "1 -1 1.0 0 2"                     => "one one other other other"
  english_ordinals, "1 2 3 4 11 112 123"      => "one two few other other other few"
  french, "0 1.99 2 1000000 1000000.0"        => "one one other many other"
  russian, "1 11 21 22 112 5 0 1.0"           => "one many one few many many many other"
  russian, "100000000000000000000000000021"   => "one"
  arabic, "0.00 1.0 2 103 111 100 3.5"        => "zero one two few many other other"
  latvian, "10 0.1 0.10 0.11 0.011 0.21 21.0" => "zero one other zero one one one"
  icelandic, "21 21.00 2.10 2.11 2.01"        => "one one one other one"
}

test "the first rule that fits wins" {
  expect categories("few: n = 1..5; one: n = 1", "1") == "few"
  expect categories("one: n = 1; few: n = 1..5", "1 2") == "one few"
}

test "and binds more tightly than or" {
  expect categories("one: n = 1 or n = 2 and v = 1", "1 2 2.0") == "one other one"
}

test "every item of a list counts" {
  expect categories("many: n = 11,8,80,800", "11 8 80 800 88") == "many many many many other"
  expect categories("many: n != 11,8,80..81,800", "8 81 800 88") == "other other other many"
}

test "a number's category is the model's" (seed: u64) {
  rules = model.drawn_rules(seed)
  parsed = Rules(model.rules_text(rules))
  for number in model.all_numbers(31, 1) + model.all_numbers(2, 2) {
    form = model.form_of(rules, number)
    expect parsed.category(Count(number.show())).name == form.name
    expect parsed.category(Count("-{number.show()}")).name == form.name
  }
}

test "a range takes the category of its end, unless a rule says otherwise" {
  expect categories(russian, "1–2 2–5 5–21 1–1.5") == "few many one other"
  expect categories("{english}; other..one: other", "0–1 1–2 1–1") == "other other one"
}

test "a range rule tells its start from its end, and may come first" {
  rules = "two..one: few; one: n % 100 = 1; two: n % 100 = 2; few: n % 100 = 3..4"
  expect categories(rules, "2–101 1–2 5–101") == "few two one"
}

test "a range's category is the one that was written for its ends" (
  given: List<(Form, Form, Form)>,
) {
  // The numbers from 0 to 5 are in the six forms, in order.
  var text = "zero: n = 0; one: n = 1; two: n = 2; few: n = 3; many: n = 4"
  forms = Map.of(given, ((first, last, form)) => ((first, last), form))
  for (first, last), form in forms { text.add("; {first.name}..{last.name}: {form.name}") }

  parsed = Rules(text)
  for start, first in Form.all {
    for end, last in Form.all {
      expected = forms.get((first, last)) else last
      expect parsed.category(Count("{start}..{end}")).name == expected.name
    }
  }
}

test "rules can be pasted from CLDR, or written without spaces" {
  text = each(
    "one: i = 1 and v = 0 @integer 1\r\nother:  @integer 0, 2~16, 1c6, … @decimal 0.0~1.5, …\r\n",
    "other: @integer 0, 2~16; one: i = 1 and v = 0 @integer 1",
    "other:\n  @integer 0,\n    2~16\n  @decimal 0.0~1.5\none: i = 1 and v = 0",
    "two: n = 7\n\tone: i = 1 and v = 0",
    "other: ; one:i=1and v=0and c=0;;",
    "\n other:\n one: i = 1 and\n v = 0 \n",
  )

  expect categories(text, "1 1.0 2") == "one other other"
}

test "whitespace that can stand between words can indent a rule too" {
  gap = Char(each(u8(9), 10, 12, 13, 32))
  expect categories("one: n{gap}= 1\n{gap}two: n = 2", "1 2") == "one two"
}

test refusal {
  "single: n = 1"                 => "1:1 expected zero, one, two, few, many or other"
  "one:"                          => "1:5 expected n, i, v, w, f, t, e or c"
  "one: n = 1 and"                => "1:15 expected n, i, v, w, f, t, e or c"
  "one: n = 1\ntwo: x = 2"        => "2:6 expected n, i, v, w, f, t, e or c"
  "one: n < 2"                    => "1:8 expected = or !="
  "one: n = -1"                   => "1:10 expected a whole number"
  "one: n = 1,2,"                 => "1:14 expected a whole number"
  "one: n = 1,2,5..4"             => "1:14 5..4 runs backward"
  "one: n is 1"                   => "1:8 expected = or !="
  "one: n mod 10 = 1"             => "1:8 expected = or !="
  "one: n = 1 orn = 2"            => "1:12 expected the end of the rule"
  "one: n = 1 andn = 2"           => "1:12 expected the end of the rule"
  "one n = 1"                     => "1:5 expected `:`"
  "one: n = 1.5"                  => "1:11 expected the end of the rule"
  "one: n = 1 two: n = 2"         => "1:12 expected the end of the rule"
  "one: n=1 @integer 1 two: n=2"  => "1:21 expected the end of the rule"
  "one..other: few"               => "1:1 there's no rule for few"
  "one..one:other;two..one:few"   => "1:16 there's no rule for few"
  "one..: other"                  => "1:6 expected zero, one, two, few, many or other"
  "one..one:other;one..one:other" => "1:16 one..one has two rules"
  "other: n = 2"                  => "1:8 expected the end of the rule"
  "one: n % 0 = 1"                => "1:10 can't divide by 0"
  "one: n = 4..2"                 => "1:10 4..2 runs backward"
  "one: n = 1; one: n = 2"        => "1:13 one has two rules"
  "one: n=1; two: n=2; one: n=3"  => "1:21 one has two rules"
  "one: n = 9223372036854775807"  => "accepted"
  "one: n = 9223372036854775808"  => "1:10 this number is above 2^63 - 1"
}

test "a range may be given other or a category that has a rule, and no other" {
  form = each(Form.all)
  expect refusal("one: n = 1; one..other: {form.name}")
    == if form is :one | :other { "accepted" } else { "1:13 there's no rule for {form.name}" }

  expect refusal("two: n = 2; two..other: {form.name}")
    == if form is :two | :other { "accepted" } else { "1:13 there's no rule for {form.name}" }
}

test "a stray mark is refused wherever it is, so it can't hide what follows" (seed: u64) {
  text = model.rules_text(model.drawn_rules(seed).first_items(2))
  mark = each("@", "#", "//", "~", "…")
  for at in 0..=text.size {
    expect Rules(inserted(text, at, mark)) fails ParseError { .. }
  }
}

test "other may not have two rules either" {
  expect refusal("other:; other:") == "1:9 other has two rules"
  expect refusal("other: @integer 0\n{english}\nother: @integer 2") == "3:1 other has two rules"
  expect refusal("other:; one: n = 1; other..other: other") == "accepted"
}

test "rules in any order are refused at the first repeat, if there's one" (
  heads: List<(Form, Form?)>,
) {
  var text = "", seen = Set<Text>(), expected = "accepted"
  for at, (form, range_end) in heads {
    name = if range_end is some(last) { "{form.name}..{last.name}" } else { "{form.name}" }
    body = if range_end is not none { "other" } else if form == :other { "" } else { "n = 1" }
    text.add("{name}: {body}\n")
    if not seen.add(name) and expected == "accepted" {
      expected = "{at + 1}:1 {name} has two rules"
    }
  }

  expect refusal(text) == expected
}

test "a grouped number isn't read as a list, if a group starts with 0" {
  reason = "a comma separates numbers, so the next can't have a leading 0"
  expect refusal("many: n = 1,000,000") == "1:13 {reason}"
  expect refusal("few: n = 2, 03..4") == "1:13 {reason}"
  expect categories("one: n = 1,0", "0 1 10") == "one one other"
  expect categories("one: f = 01", "0.1 0.2") == "one other"
  expect categories("many: n = 1,500", "1 500 1500") == "many many other"
}
