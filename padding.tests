import random { Rng }
import ./helpers { filled }
import ./message { Message, WrongArgumentCount }
import ./model { any_of, drawn_language, drawn_variants, keys_text }
import ./prepared { PreparedMessage }
import ./rules { Rules }
import ./style { Style }

const dollars: [(Str, Str); 2] = [("one", "# dollar"), ("*", "# dollars")]

const tickets: [(Str, Str); 2] = [
  ("one *", "#1 ticket for #2 dollars"),
  ("* *", "#1 tickets for #2 dollars"),
]

fn price(count: Str) -> Text { filled(dollars, count, min_decimals: [2]) }

test price {
  "1.5"      => "1.50 dollars"
  "12"       => "12.00 dollars"
  "3.25"     => "3.25 dollars"
  "-0.5"     => "-0.50 dollars"
  "-0"       => "0.00 dollars"
  "2.999"    => "2.999 dollars"
  "4.500"    => "4.500 dollars"
  "2..3.5"   => "2.00–3.50 dollars"
  "0.125..4" => "0.125–4.00 dollars"
}

test "with 0 or no list, a count is shown as it was written" {
  (count, text) = each(("12", "12 dollars"), ("1.5", "1.5 dollars"), ("1", "1 dollar"))
  expect filled(dollars, count, min_decimals: [0]) == text
  expect filled(dollars, count) == text
}

test "each argument has its own fewest decimals" {
  expect filled(tickets, "3 4.5", min_decimals: [0, 2]) == "3 tickets for 4.50 dollars"
  expect filled(tickets, "1 7", min_decimals: [0, 2]) == "1 ticket for 7.00 dollars"
  expect filled([("* *", "#2, #1, #2")], "1 7", min_decimals: [1, 3]) == "7.000, 1.0, 7.000"
}

test "the decimal mark and the zeros are the style's, and don't count toward grouping" {
  style = Style(decimal_mark: ",", group_mark: ".", min_digits_to_group: 5)
  expect filled(dollars, "1234", style, [2]) == "1234,00 dollars"
  expect filled(dollars, "123456789012345678901.5", style, [2])
    == "123.456.789.012.345.678.901,50 dollars"
  expect filled(dollars, "5", Style(digits: "०१२३४५६७८९"), [2]) == "५.०० dollars"
}

test "the wording is chosen by the number that's shown, with its zeros" {
  expect price("1") == "1.00 dollars"
  expect price("0..1") == "0.00–1.00 dollars"
  expect filled([("one", "a dollar"), ("*", "dollars")], "1", min_decimals: [2]) == "dollars"
  expect filled([("=0", "free"), ("*", "# dollars")], "0", min_decimals: [2]) == "0.00 dollars"
  zero = each("0", "0.0", "0.00")
  expect filled([("=0.00", "free"), ("*", "# dollars")], zero, min_decimals: [2]) == "free"

  // An added zero changes the fraction as a number too.
  cents = PreparedMessage(Message([("one", "# (five)"), ("few", "# (fifty)"), ("*", "#")]))
  expect cents.fill(Rules("one: f = 5; few: f = 50"), [Count("1.5")], min_decimals: [2])
    == "1.50 (fifty)"
}

test "an entry may be 20, and no more" {
  expect filled(dollars, "7", min_decimals: [20]) == "7.00000000000000000000 dollars"
  entry = each(21, 1 << 56)
  expect filled(dollars, "7", min_decimals: [entry]) fails :entry_too_large(entry)
  expect filled(dollars, "0." + "1".repeat(30), min_decimals: [entry]) fails :entry_too_large(entry)
  expect filled([("* *", "#1")], "1 2", min_decimals: [0, entry]) fails :entry_too_large(entry)
}

test "the list needs one entry for each argument" {
  expect filled(dollars, "7", min_decimals: [2, 2]) fails :wrong_entry_count(1, 2)
  expect filled(tickets, "3 4.5", min_decimals: [2]) fails :wrong_entry_count(2, 1)
  expect filled(dollars, "7", min_decimals: []) fails :wrong_entry_count(1, 0)
  expect filled([("", "free")], "", min_decimals: []) == "free"
}

test "the counts are checked first, then the list's size, and then its entries in order" {
  expect filled(tickets, "3", min_decimals: [21]) fails WrongArgumentCount { expected: 2, given: 1 }
  expect filled(tickets, "3 4", min_decimals: [21]) fails :wrong_entry_count(2, 1)
  expect filled(tickets, "3 4", min_decimals: [21, 22]) fails :entry_too_large(21)
}

// Adds zeros to a number's text, one at a time.
fn model_pad(number: Str, min_decimals: Size) -> Text {
  var text = "{number}"
  while (text.cut('.').1 else "").size < min_decimals {
    text.add(if text.contains(".") { "0" } else { ".0" })
  }

  text
}

// Most numbers are short, so that rules and exact keys can tell them from their padded forms.
fn drawn_number(edit rng: Rng) -> Text {
  any_of(edit rng, ["", "", "-"])
    + any_of(edit rng, ["0", "1", "{rng.below(30)}", "1234567890".repeat(5)])
    + any_of(edit rng, ["", "", ".0", ".5", ".{rng.below(1000)}", "." + "05".repeat(11)])
}

test "filling is the same as it would be had I written the zeros myself" (seed: u64) {
  var rng = random.stream(seed, 3)
  rules = Rules(drawn_language(seed).text())
  variants = drawn_variants(seed, 2).map(keys => (keys_text(keys), "{keys_text(keys)}: #1, #2"))
  prepared = PreparedMessage(Message(variants.map(pair => (pair.0[..], pair.1[..]))))
  style = any_of(edit rng, [Style(), Style(",", "−", "~", ".", 3, 2, 5, "9876543210")])

  for _ in 0..20 {
    var counts = List<Count>(), entries = List<Size>(), by_hand = List<Count>()
    for _ in 0..2 {
      ends = List.filled_by(any_of(edit rng, [1, 1, 2]), _ => drawn_number(edit rng))
      entry = any_of(edit rng, [1, 2, rng.between(0, 20)])
      counts.push(Count(ends.join("..")))
      entries.push(entry)
      by_hand.push(Count(ends.map(end => model_pad(end, entry)).join("..")))
    }

    expect prepared.fill(rules, counts, style, entries) == prepared.fill(rules, by_hand, style)
    expect prepared.fill(rules, counts, style, [0, 0]) == prepared.fill(rules, counts, style)
  }
}
