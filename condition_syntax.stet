// Reads a condition in CLDR's syntax, such as "v = 0 and i % 10 = 2..4 or n = 0,1".

import scan { Scanner }
import ./condition { Condition, Modulus, Natural, Operand, Relation, Span }

const letters = ascii_set_where(c => c is 'a'..='z' | 'A'..='Z')
const digits = ascii_set("0123456789")

// Reads as much as belongs to the condition, and leaves the rest.
pub fn read_condition(edit scanner: Scanner) -> Condition {
  claim scanner.remaining() <= old scanner.remaining()

  var alternatives = List<List<Relation>>()
  loop {
    var relations: List<Relation> = [read_relation(edit scanner)]
    while scanner.eat_keyword("and", letters) { relations.push(read_relation(edit scanner)) }
    alternatives.push(relations)
    if not scanner.eat_keyword("or", letters) { return Condition { alternatives } }
  }
}

// Reads a word and returns what it names. If it names nothing, the error says what was expected.
pub fn read_name<T>(edit scanner: Scanner, expected: Str, look_up: fn(Str) -> T?) -> T {
  claim scanner.remaining() <= old scanner.remaining()

  _ = scanner.skip_to_token()
  start = scanner.offset()
  look_up(scanner.eat_while(letters)) else fail scanner.error_at(start, "expected {expected}")
}

fn read_relation(edit scanner: Scanner) -> Relation {
  claim scanner.remaining() <= old scanner.remaining()

  operand = read_name(edit scanner, "n, i, v, w, f, t, e or c", operand_named)
  modulus = if scanner.eat_token("%") { some(read_modulus(edit scanner)) } else { none }
  is_negated = scanner.eat_token("!=")
  if not is_negated and not scanner.eat_token("=") { fail scanner.error("expected = or !=") }

  var spans: List<Span> = [read_span(edit scanner)]
  while scanner.eat_token(",") { spans.push(read_later_span(edit scanner)) }
  Relation { operand, modulus, is_negated, spans }
}

fn operand_named(word: Str) -> Operand? {
  if word == "c" { return :exponent }  // CLDR has two letters for this one.
  Operand.all.first_where(operand => operand.letter == word)
}

fn read_modulus(edit scanner: Scanner) -> Modulus {
  claim scanner.remaining() <= old scanner.remaining()

  _ = scanner.skip_to_token()
  start = scanner.offset()
  Modulus.of(read_natural(edit scanner)) else fail scanner.error_at(start, "can't divide by 0")
}

// Reads a span that follows a comma. Whoever writes "1,000" means a thousand, and not 1 or 0.
fn read_later_span(edit scanner: Scanner) -> Span {
  claim scanner.remaining() <= old scanner.remaining()

  _ = scanner.skip_to_token()
  if scanner.rest.bytes is ['0', '0'..='9', ..] {
    fail scanner.error("a comma separates numbers, so the next can't have a leading 0")
  }

  read_span(edit scanner)
}

fn read_span(edit scanner: Scanner) -> Span {
  claim scanner.remaining() <= old scanner.remaining()

  _ = scanner.skip_to_token()
  start = scanner.offset()
  low = read_natural(edit scanner)
  high = if scanner.eat_token("..") { read_natural(edit scanner) } else { low }

  // It would match nothing, and so silently turn off its part of the rule.
  if high < low { fail scanner.error_at(start, "{low}..{high} runs backward") }
  Span { low, high }
}

fn read_natural(edit scanner: Scanner) -> Natural {
  claim scanner.remaining() <= old scanner.remaining()

  _ = scanner.skip_to_token()
  start = scanner.offset()
  word = scanner.eat_while(digits)
  if word.is_empty() { fail scanner.error("expected a whole number") }
  Natural.of(word.to_int() else fail scanner.error_at(start, "this number is above 2^63 - 1"))
    else panic("digits have no sign")
}
