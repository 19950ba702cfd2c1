// Skips the lists of samples that may end a rule in CLDR, such as "@integer 0, 2~16, 1c6, …".
//
// Their values aren't used. Their form is checked so that a misplaced part of a rule is refused,
// and not lost.

import scan { Scanner }

const digits = ascii_set("0123456789")

// Skips any lists that come next, and leaves the rest.
pub fn skip_samples(edit scanner: Scanner) {
  claim scanner.remaining() <= old scanner.remaining()

  while scanner.eat_token("@") {
    if not (scanner.eat("integer") or scanner.eat("decimal")) {
      fail scanner.error("expected integer or decimal")
    }

    skip_items(edit scanner)
  }
}

fn skip_items(edit scanner: Scanner) {
  claim scanner.remaining() <= old scanner.remaining()

  skip_spaces(edit scanner)
  loop {
    decreases scanner.remaining()

    skip_sample(edit scanner)
    if eat_mark(edit scanner, "~") { skip_sample(edit scanner) }
    if not eat_mark(edit scanner, ",") { return }
    if eat_mark(edit scanner, "…") or eat_mark(edit scanner, "...") { return }
  }
}

// Skips a sample such as "-1.5c6", and any spaces after it.
fn skip_sample(edit scanner: Scanner) {
  claim scanner.remaining() <= old scanner.remaining()

  _ = scanner.eat("-") or scanner.eat("+")
  skip_digits(edit scanner, "a sample")
  if scanner.eat(".") { skip_digits(edit scanner, "a sample's decimals") }
  if scanner.eat("c") or scanner.eat("e") { skip_digits(edit scanner, "a sample's exponent") }
  skip_spaces(edit scanner)
}

fn skip_digits(edit scanner: Scanner, expected: Str) {
  if scanner.eat_while(digits).is_empty() { fail scanner.error("expected {expected}") }
}

// Consumes a mark if it comes next, and any spaces after it.
fn eat_mark(edit scanner: Scanner, mark: Str) -> Bool {
  if not scanner.eat(mark) { return false }
  skip_spaces(edit scanner)
  true
}

// A list may hold any of Unicode's spaces, and a Scanner only skips those of ASCII.
fn skip_spaces(edit scanner: Scanner) { _ = scanner.eat_chars_while(c => c.is_space()) }
