import random { Rng }
import scan { ParseError }
import ./helpers { inserted, refusal }
import ./model { any_of, one_to_four }
import ./rules { Rules }

test "only samples are skipped after an @, and never a part of a rule" {
  expect refusal("one: n = 1 @integer 1 or n = 0") == "1:23 expected the end of the rule"
  expect refusal("one: n = 1 @integer 1 two n = 2") == "1:23 expected the end of the rule"
  expect refusal("few: n % 10 = 2..4 and n % 100 != 1@..14") == "1:37 expected integer or decimal"
}

test "what follows @integer or @decimal has to be a list of samples" {
  expect refusal("few: n = 2 @integer 2 ..4") == "1:23 expected the end of the rule"
  expect refusal("one: n = 1 @integerc") == "1:20 expected a sample"
  expect refusal("one: n = 1 @integer") == "1:20 expected a sample"
  expect refusal("one: n = 1 @integer ,5") == "1:21 expected a sample"
  expect refusal("one: n = 1 @integer 1 21") == "1:23 expected the end of the rule"
  expect refusal("one: n = 1 @integer 1~") == "1:23 expected a sample"
  expect refusal("one: n = 1 @integer 1,") == "1:23 expected a sample"
}

test "a sample can't stop at its point or its exponent's letter, and nothing follows an ellipsis" {
  expect refusal("one: n = 1 @integer 1.") == "1:23 expected a sample's decimals"
  expect refusal("one: n = 1 @integer 1c") == "1:23 expected a sample's exponent"
  expect refusal("one: n = 1 @integer 1, …, 2") == "1:25 expected the end of the rule"
}

test "a list of samples may have signs, spans and exponents, and go on after a line break" {
  samples = each(
    "@integer 0, 2~16, 1c6, … @decimal 0.0~1.5, 1.0000001c6, …",
    "@integer -1, +1, ...",
    "@decimal 1.1e6",
  )

  expect Rules("one: n = 1 {samples}") == Rules("one: n = 1")
  for at, byte in samples.bytes {
    if byte == ',' {
      expect Rules("one: n = 1 {inserted(samples, at + 1, "\n")}") == Rules("one: n = 1")
    }
  }
}

test "samples change nothing at the end of a rule, and are refused anywhere else" (seed: u64) {
  text = model.rules_text(model.drawn_rules(seed).first_items(2))
  samples = each(" @integer 1", " @decimal 0.0~1.5, …", " @integer -1, 1c6, ... @decimal 1.1e6")
  for at, byte in text.bytes {
    if byte == '\n' { expect Rules(inserted(text, at, samples)) == Rules(text) }
    if byte == ' ' {
      expect Rules(inserted(text, at, samples)) fails ParseError { .. }
    }
  }
}

// These three say what a list of samples is by splitting it up, and share nothing with the reader.
fn is_sample_list(text: Str) -> Bool {
  var items = text.split(',').map(item => item.trim())
  if items.size > 1 and items[items.size - 1] is "…" | "..." { _ = items.pop() }
  items.all(item => item.count("~") <= 1 and item.split('~').all(end => is_sample(end.trim())))
}

fn is_sample(text: Str) -> Bool {
  unsigned = (text.strip_prefix("-") else text.trim_prefix("+")).replace("e", "c")
  (number, exponent) = unsigned.cut('c')
  (whole, fraction) = number.cut('.')
  is_digits(whole) and is_digits(fraction else "0") and is_digits(exponent else "0")
}

fn is_digits(text: Str) -> Bool {
  not text.is_empty() and text.bytes.all(byte => byte.is_digit())
}

// Draws a list of samples, and then adds or drops up to two characters.
fn drawn_samples(edit rng: Rng) -> Text {
  var items = one_to_four(edit rng, drawn_sample_item)
  if rng.chance(0.3) { items.push(any_of(edit rng, ["…", "..."])) }

  var chars = " {items.join(any_of(edit rng, [",", ", ", "\n, "]))}".char_list()
  for _ in 0..rng.between(0, 2) {
    if rng.chance(0.3) {
      _ = chars.remove(rng.below(chars.size))
    } else {
      chars.insert(rng.between(0, chars.size), any_of(edit rng, "05.,~…+-ce \n".char_list()))
    }
  }

  chars.map(c => "{c}").join("")
}

fn drawn_sample_item(edit rng: Rng) -> Text {
  ends = List.filled_by(rng.between(1, 2), _ => {
    any_of(edit rng, ["", "", "-", "+"])
      + any_of(edit rng, ["0", "7", "016", "9".repeat(30)])
      + any_of(edit rng, ["", "", ".0", ".50"])
      + any_of(edit rng, ["", "", "c6", "e12"])
  })

  ends.join(any_of(edit rng, ["~", " ~ "]))
}

test "a well-formed list of samples is skipped, and nothing else is" (seed: u64) {
  var rng = random.new(seed)
  for _ in 0..20 {
    samples = drawn_samples(edit rng)

    // A list that's pasted from a web page may have spaces that aren't ASCII.
    pasted = samples.replace(" ", any_of(edit rng, [" ", "\u{a0}"]))
    text = "one: n = 1 @{any_of(edit rng, ["integer", "decimal"])}{pasted}"
      + any_of(edit rng, ["; ", "\n", " @decimal 1.0\n"])
      + "two: n = 2"

    if is_sample_list(samples) {
      expect Rules(text) == Rules("one: n = 1; two: n = 2")
    } else {
      expect Rules(text) fails ParseError { .. }
    }
  }
}
