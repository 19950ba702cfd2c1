// A language's plural rules, and the category that they give a number or a range.

import scan { ParseError, Scanner }
import ./condition { Condition, meets }
import ./condition_syntax { read_condition, read_name }
import ./number { Count, Number }
import ./sample_syntax { skip_samples }

pub type Category = zero | one | two | few | many | other

internal data Rule { category: Category, condition: Condition }

pub type Rules {
  // These are in the order that they were written. `other` has none, and takes what's left.
  internal readonly list: List<Rule>,

  // The category of a range, by those of its start and its end.
  ranges: Map<(Category, Category), Category>,
}

// Reads rules such as "one: i = 1 and v = 0; few: n % 10 = 2..4", in the syntax of Unicode's CLDR.
// They're separated by semicolons or line breaks. CLDR's samples may follow a rule, and are
// skipped.
//
// A rule such as "other..one: few" gives the category of a range, from those of its two ends.
pub fn Rules.new(text: Str) -> Rules fails ParseError {
  claim terminates
  claim if succeeds {
    every _, category in result.ranges {
      category == :other or any rule in result.list { rule.category == category }
    }
  }

  var scanner = scan.new(text), rules = Rules { list: [], ranges: Map() }
  var written = Set<Category>(), range_results = List<(Size, Category)>()
  while scanner.skip_to_token() is not none {
    decreases scanner.remaining()
    invariant every _, given in rules.ranges { range_results.any(listed => listed.1 == given) }

    if scanner.eat(";") { continue }
    start = scanner.offset()
    category = read_category(edit scanner)
    if scanner.eat_token("..") {
      range_results.push((start, rules.read_range_rule(edit scanner, start, category)))
    } else {
      scanner.expect_token(":")
      if not written.add(category) {
        fail scanner.error_at(start, "{category.name} has two rules")
      }

      rules.read_number_rule(edit scanner, category)
    }

    expect_separator(edit scanner)
  }

  // Translators are never asked to word a category that the language doesn't have.
  for (start, category) in range_results {
    if category != :other and not rules.has_rule(category) {
      fail scanner.error_at(start, "there's no rule for {category.name}")
    }
  }

  rules
}

fn Rules.has_rule(self, category: Category) -> Bool { @list.any(rule => rule.category == category) }

// Reads what follows the colon in "one: n = 1".
fn Rules.read_number_rule(edit self, edit scanner: Scanner, category: Category) {
  claim scanner.remaining() <= old scanner.remaining()

  if category != :other {
    @list.push(Rule { category, condition: read_condition(edit scanner) })
  }

  skip_samples(edit scanner)
}

// Reads what follows the dots in "other..one: few", and returns the category that it gives.
fn Rules.read_range_rule(
  edit self,
  edit scanner: Scanner,
  start: Size,
  first: Category,
) -> Category {
  claim scanner.remaining() <= old scanner.remaining()

  last = read_category(edit scanner)
  scanner.expect_token(":")
  if @ranges.has((first, last)) {
    fail scanner.error_at(start, "{first.name}..{last.name} has two rules")
  }

  category = read_category(edit scanner)
  @ranges[(first, last)] = category
  category
}

fn read_category(edit scanner: Scanner) -> Category {
  claim if succeeds { scanner.remaining() < old scanner.remaining() }

  read_name(edit scanner, "zero, one, two, few, many or other", word => Category.from_name(word))
}

// Looking for more of a rule may already have skipped the line break after it, so this looks back.
fn expect_separator(edit scanner: Scanner) {
  claim scanner.remaining() <= old scanner.remaining()

  next = scanner.skip_to_token() else return
  done = scanner.text_since(0).bytes
  last_token = done.find_last_where(byte => not byte.is_space()) else 0
  if next != ';' and not done[last_token..].has('\n') {
    fail scanner.error("expected the end of the rule")
  }
}

// Returns the category of a number or a range. A range that has no rule takes that of its end.
pub fn Rules.category(self, count: Count) -> Category {
  claim if count is :number(number) { @gives(number, result) }
  claim if count is :range(start, end) {
    every first: Category {
      every last: Category {
        if @gives(start, first) and @gives(end, last) {
          result == (@ranges.get((first, last)) else last)
        }
      }
    }
  }

  match count {
    :number(number) => @number_category(number)
    :range(start, end) => {
      last = @number_category(end)
      @ranges.get((@number_category(start), last)) else last
    }
  }
}

// Returns the category of the first rule that the number meets, or `other` if it meets none.
internal fn Rules.number_category(self, number: Number) -> Category {
  claim every category: Category { @gives(number, category) == (category == result) }

  rule = @list.first_where(rule => rule.condition.is_met_by(number)) else return :other
  rule.category
}

internal spec fn Rules.gives(self, number: Number, category: Category) -> Bool {
  (every at, rule in @list {
    is_first = meets(number, rule.condition)
      and every earlier in 0..at { not meets(number, @list[earlier].condition) }

    if is_first { category == rule.category }
  }) and (category == :other or any rule in @list { meets(number, rule.condition) })
}
