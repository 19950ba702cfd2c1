import random { Rng }
import ./model { any_of, one_to_four }

fn read(text: Str) -> Condition {
  var scanner = scan.new(text)
  condition = read_condition(edit scanner)
  scanner.expect_end()
  condition
}

// These are spelled out again so that the test doesn't share the reader's table.
table letter_of(operand: Operand) -> Str {
  :absolute_value   => "n"
  :whole            => "i"
  :decimals         => "v"
  :trimmed_decimals => "w"
  :fraction         => "f"
  :trimmed_fraction => "t"
  :exponent         => "e"
}

// Writes a condition with `gap` wherever a space is optional.
fn written(condition: Condition, gap: Str) -> Text {
  condition.alternatives
    .map(relations => relations.map(relation => relation_text(relation, gap)).join("{gap}and "))
    .join("{gap}or ")
}

fn relation_text(relation: Relation, gap: Str) -> Text {
  remainder = relation.modulus.map(modulus => "%{gap}{modulus}{gap}") else ""
  sign = if relation.is_negated { "!=" } else { "=" }
  items = relation.spans.map(span => {
    if span.low == span.high { "{span.low}" } else { "{span.low}{gap}..{gap}{span.high}" }
  })

  "{letter_of(relation.operand)}{gap}{remainder}{sign}{gap}{items.join("{gap},{gap}")}"
}

fn drawn_relations(edit rng: Rng) -> List<Relation> { one_to_four(edit rng, drawn_relation) }

fn drawn_relation(edit rng: Rng) -> Relation {
  Relation {
    operand: any_of(edit rng, Operand.all),
    modulus: if rng.chance(0.5) { max(drawn_constant(edit rng), 1) } else { none },
    is_negated: rng.chance(0.5),
    spans: one_to_four(edit rng, drawn_span),
  }
}

fn drawn_span(edit rng: Rng) -> Span {
  a = drawn_constant(edit rng)
  b = if rng.chance(0.5) { a } else { drawn_constant(edit rng) }
  Span { low: min(a, b), high: max(a, b) }
}

// It can have any number of bits that an Int has room for.
fn drawn_constant(edit rng: Rng) -> Int { Int(rng.next() >> rng.between(1, 63)) }

test "a condition of any shape reads back as it was written" (seed: u64) {
  var rng = random.new(seed)
  condition = Condition { alternatives: one_to_four(edit rng, drawn_relations) }
  expect read(written(condition, each("", " ", "\r\n\t"))) == condition
}

fn whole_is(spans: List<Span>) -> Relation {
  Relation { operand: :whole, modulus: none, is_negated: false, spans }
}

test "nothing is dropped from a long list, or from many ands or ors" {
  spans = List.filled_by(1000, at => Span { low: at, high: at })
  relations = spans.map(span => whole_is([span]))
  condition = each(
    Condition { alternatives: [[whole_is(spans)]] },
    Condition { alternatives: [relations] },
    Condition { alternatives: relations.map(relation => List.filled(1, relation)) },
  )

  expect read(written(condition, " ")) == condition
}

test "a leading zero is refused right after a comma, and changes nothing elsewhere" (seed: u64) {
  var rng = random.new(seed)
  condition = Condition { alternatives: [drawn_relations(edit rng)] }
  text = written(condition, each("", " ", "\r\n\t"))
  zeros = each("0", "00")
  for at in 1..text.size {
    if not text[at].is_digit() or text[at - 1].is_digit() { continue }
    padded = "{text[..at]}{zeros}{text[at..]}"
    if text[..at].trim().ends_with(",") {
      expect refused_at(padded) == at
    } else {
      expect read(padded) == condition
    }
  }
}

fn refused_at(text: Str) -> Size? {
  _ = read(text) catch e { return e.offset }
  none
}
