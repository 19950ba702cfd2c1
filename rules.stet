// A language's plural rules, and the category that they give a number.

import scan { ParseError, Scanner }
import ./condition { Condition, meets }
import ./condition_syntax { read_condition, read_name }
import ./number { Number }

pub type Category = zero | one | two | few | many | other

internal data Rule { category: Category, condition: Condition }

// The rules are in the order that they were written. `other` has none, and takes what's left.
pub type Rules { internal readonly list: List<Rule> }

// Reads rules such as "one: i = 1 and v = 0; few: n % 10 = 2..4", in the syntax of Unicode's CLDR.
// They're separated by semicolons or line breaks. CLDR's samples, from "@" on, are skipped.
pub fn Rules.new(text: Str) -> Rules fails ParseError {
  var scanner = scan.new(text), list = List<Rule>(), named = List<Category>()
  while scanner.skip_to_token() is not none {
    if scanner.eat(";") { continue }
    start = scanner.offset()
    category = read_category(edit scanner)
    scanner.expect_token(":")
    if named.has(category) {
      fail scanner.error_at(start, "{category.name} has two rules")
    }

    named.push(category)

    if category != :other {
      list.push(Rule { category, condition: read_condition(edit scanner) })
    }

    if scanner.eat_token("@") { _ = scanner.eat_until_one_of(sample_ends) }
    expect_separator(edit scanner)
  }

  Rules { list }
}

// A colon is here so that a rule which follows samples with no separator is refused, and not
// skipped.
const sample_ends = ascii_set(";\n:")
const whitespace = ascii_set(" \t\r\n")

fn read_category(edit scanner: Scanner) -> Category {
  read_name(edit scanner, "zero, one, two, few, many or other", word => Category.from_name(word))
}

// Looking for more of a rule may already have skipped the line break after it, so this looks back.
fn expect_separator(edit scanner: Scanner) {
  next = scanner.skip_to_token() else return
  done = scanner.text_since(0).bytes
  last_token = done.find_last_where(byte => not whitespace.has(byte)) else 0
  if next != ';' and not done[last_token..].has('\n') {
    fail scanner.error("expected the end of the rule")
  }
}

// Returns the category of the first rule that the number meets, or `other` if it meets none.
internal fn Rules.number_category(self, number: Number) -> Category {
  claim @gives(number, result)

  rule = @list.first_where(rule => rule.condition.is_met_by(number)) else return :other
  rule.category
}

internal spec fn Rules.gives(self, number: Number, category: Category) -> Bool {
  (every at, rule in @list {
    is_first = meets(number, rule.condition)
      and every earlier in 0..at { not meets(number, @list[earlier].condition) }

    if is_first { category == rule.category }
  }) and (category == :other or any rule in @list { meets(number, rule.condition) })
}
