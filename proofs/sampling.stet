// Why trying each pair of classes misses nothing.

part of sampling

// Questions and relations

// The question asks of each multiple of `scale` what the relation asks of the multiplier.
spec fn asks(question: Question, relation: Relation, scale: Int) -> Bool {
  (question.modulus is none) == (relation.modulus is none)
    and (if question.modulus is some(scaled) and relation.modulus is some(modulus) {
      scaled.value() == scale * modulus
    })
    and question.intervals.size == relation.spans.size
    and every at, span in relation.spans {
      question.intervals[at].low.value() == scale * span.low
        and question.intervals[at].high.value() == scale * span.high
    }
}

proof fn scaling_keeps_answers(question: Question, relation: Relation, scale: Int, n: Int) {
  require asks(question, relation, scale), scale > 0, n >= 0
  claim question.holds_for(scale * n) == relation.lists(n)

  value = if relation.modulus is some(modulus) { n % modulus } else { n }
  if relation.modulus is some(modulus) {
    division_is_unique(scale * n, scale * modulus, n / modulus, scale * value)
  }
}

// Trailing zeros

spec fn asks_for_zeros(question: Question, zeros: Int) -> Bool {
  scale = big.power(10, zeros)
  question.modulus is some(modulus)
    and modulus.value() == scale * 10
    and question.intervals.size == 9
    and every at, interval in question.intervals {
      interval.low.value() == scale * (at + 1) == interval.high.value()
    }
}

spec fn ends_in_zeros(n: Int, zeros: Int) -> Bool { n > 0 and trailing_zeros(n) == zeros }

proof fn zeros_are_a_factor(n: Int) {
  require n >= 0
  claim n == big.power(10, trailing_zeros(n)) * trimmed(n)

  if n > 0 and n % 10 == 0 { zeros_are_a_factor(n / 10) }
}

proof fn a_factor_adds_zeros(n: Int, zeros: Int) {
  require n > 0, n % 10 != 0, zeros >= 0
  claim ends_in_zeros(big.power(10, zeros) * n, zeros)

  if zeros > 0 { a_factor_adds_zeros(n, zeros - 1) }
}

proof fn question_finds_zeros(question: Question, zeros: Int, n: Int) {
  require asks_for_zeros(question, zeros), zeros >= 0, n >= 0
  claim question.holds_for(n) == ends_in_zeros(n, zeros)

  scale = big.power(10, zeros)
  if ends_in_zeros(n, zeros) {
    zeros_are_a_factor(n)
    digit = trimmed(n) % 10
    division_is_unique(n, scale * 10, trimmed(n) / 10, scale * digit)
    prove question.intervals[digit - 1].low.value() == question.reduced(n)
  }

  prove every at, interval in question.intervals {
    if interval.low.value() == n % (scale * 10) { ends_in_zeros(n, zeros) }
  } by {
    multiplier = n / (scale * 10) * 10 + at + 1
    a_factor_adds_zeros(multiplier, zeros)
  }
}

// Classes

// No relation can tell two members of the class apart.
spec fn is_whole_class(class: Class, relations: [Relation]) -> Bool {
  every relation in relations {
    every n: Whole {
      if class.has(n.value) { relation.agrees_on_wholes(n.value, class.first.value()) }
    }
  }
}

spec fn is_fraction_class(class: Class, relations: [Relation]) -> Bool {
  every relation in relations {
    every n: Whole {
      if class.has(n.value) { relation.agrees_on_fractions(n.value, class.first.value()) }
    }
  }
}

proof fn answers_make_whole_class(class: Class, relations: [Relation], questions: [Question]) {
  require every question in questions { class.agrees_on(question) }
  require every relation in relations {
    if relation.operand is :absolute_value | :whole {
      any question in questions { asks(question, relation, 1) }
    }
  }

  claim is_whole_class(class, relations)
}

// If the relation is about f or t, one of the questions asks it of f, which is `scale` times t.
spec fn is_asked(relation: Relation, questions: [Question], scale: Int) -> Bool {
  (if relation.operand == :fraction {
    any question in questions { asks(question, relation, 1) }
  })
    and if relation.operand == :trimmed_fraction {
      any question in questions { asks(question, relation, scale) }
    }
}

proof fn answers_make_fraction_class(
  class: Class,
  relations: [Relation],
  questions: [Question],
  zeros: Int,
) {
  require every question in questions { class.agrees_on(question) }
  require every n: Whole {
    if class.has(n.value) { ends_in_zeros(n.value, zeros) }
  }

  require every relation in relations { is_asked(relation, questions, big.power(10, zeros)) }
  claim is_fraction_class(class, relations)

  first = Whole { value: class.first.value() }
  prove every relation in relations {
    every n: Whole {
      if class.has(n.value) { relation.agrees_on_fractions(n.value, first.value) }
    }
  } by {
    scale = if relation.operand == :fraction { 1 } else { big.power(10, zeros) }
    if questions.first_where(question => asks(question, relation, scale)) is some(question) {
      // Each of the two is `scale` times what the relation asks about, so they get one answer.
      zeros_are_a_factor(n.value)
      zeros_are_a_factor(first.value)
      prove question.holds_for(n.value) == question.holds_for(first.value)
      asked = if scale == 1 {
        (n.value, first.value)
      } else {
        (trimmed(n.value), trimmed(first.value))
      }

      scaling_keeps_answers(question, relation, scale, asked.0)
      scaling_keeps_answers(question, relation, scale, asked.1)  // The same goes for the other.
    }
  }
}

// Numbers and their two parts

spec fn is_at_level(number: Number, decimals: Int) -> Bool {
  not number.is_negative and number.fraction.size == decimals
}

spec fn has_parts(number: Number, whole: Int, fraction: Int) -> Bool {
  value_of(number.whole) == whole and value_of(number.fraction) == fraction
}

spec fn is_in_pair(number: Number, whole: Class, fraction: Class, decimals: Int) -> Bool {
  is_at_level(number, decimals)
    and whole.has(value_of(number.whole))
    and fraction.has(value_of(number.fraction))
}

proof fn digits_are_below_power(digits: [Digit]) {
  claim value_of(digits) < big.power(10, digits.size)

  if digits.size > 0 { digits_are_below_power(digits[..digits.size - 1]) }
}

proof fn parts_make_one_number(numbers: [Number], number: Number, decimals: Int) {
  require is_at_level(number, decimals), every other in numbers { is_at_level(other, decimals) }
  claim every other in numbers {
    if has_parts(other, value_of(number.whole), value_of(number.fraction)) { other == number }
  } by {
    equal_values_have_equal_digits(other.whole, number.whole)
    equal_values_have_equal_digits(other.fraction, number.fraction)
  }
}

proof fn prints_as_digits(n: Int, width: Int) {
  require n >= 0
  claim is_digits(decimal(n)) and value_of_digits(decimal(n), 10) == n
  claim if width > 0 and n < big.power(10, width) { decimal(n).size <= width }

  if n >= 10 { prints_as_digits(n / 10, width - 1) }
}

proof fn each_digit_is_a_char(text: [u8]) {
  require every byte in text { '0' <= byte <= '9' }
  claim text.char_count() == text.size

  if text.size > 0 { each_digit_is_a_char(text[..text.size - 1]) }
}

proof fn padding_adds_nothing(text: [u8], zeros: Int) {
  require zeros >= 0
  claim value_of_digits(repeated_byte('0', zeros) + text, 10) == value_of_digits(text, 10)
}

proof fn written_parts_read_back(
  text: [u8],
  whole: Int,
  fraction: Int,
  decimals: Int,
  number: Number,
) {
  require whole >= 0, decimals >= 0, 0 <= fraction < big.power(10, decimals), spells(text, number)
  require text
    == if decimals == 0 {
      decimal(whole)
    } else {
      decimal(whole) + "." + decimal(fraction).pad_start(decimals, '0')
    }

  claim is_at_level(number, decimals) and has_parts(number, whole, fraction)

  // Each part prints as digits that have its value.
  prints_as_digits(whole, 0)
  prints_as_digits(fraction, decimals)
  if decimals == 0 {
    // The text is just the whole part.
    parts_are_read_apart(text, decimal(whole), [], number)
  } else {
    each_digit_is_a_char(decimal(fraction))
    padding_adds_nothing(decimal(fraction), decimals - decimal(fraction).size)

    // So the padded fraction has the right size and value, and it's read as it stands.
    parts_are_read_apart(text, decimal(whole), decimal(fraction).pad_start(decimals, '0'), number)
  }
}

// The numbers are the cells of a grid, with a row for each whole part and a column for each
// fraction, as far as this row and column.
spec fn fills_grid(
  numbers: [Number],
  wholes: [Nat],
  fractions: [Nat],
  decimals: Int,
  row: Int,
  column: Int,
) -> Bool {
  numbers.all_distinct(number => number)
    and numbers.size >= column
    and (if row > 0 and fractions.size > 0 { numbers.size >= max(row, fractions.size) + column })
    and (every number in numbers {
      is_at_level(number, decimals) and any i, whole in wholes {
        any j, fraction in fractions {
          (i < row or (i == row and j < column))
            and has_parts(number, whole.value(), fraction.value())
        }
      }
    })
    and every i, whole in wholes {
      every j, fraction in fractions {
        if i < row or (i == row and j < column) {
          any number in numbers { has_parts(number, whole.value(), fraction.value()) }
        }
      }
    }
}

// Pairs of classes

spec fn are_all_of(all: [Relation], rules: Rules) -> Bool {
  every rule in rules.list {
    every relations in rule.condition.alternatives {
      every relation in relations { all.has(relation) }
    }
  }
}

// Every fraction with this many decimals is in one of the classes.
spec fn has_fractions(fractions: [Class], decimals: Int) -> Bool {
  every n: Whole {
    if n.value == 0 or trailing_zeros(n.value) < decimals {
      any class in fractions { class.has(n.value) }
    }
  }
}

spec fn is_of_one_kind(whole: Class, fraction: Class, rules: Rules) -> Bool {
  every a: Number {
    every b: Number {
      if is_in_pair(a, whole, fraction, a.fraction.size)
          and is_in_pair(b, whole, fraction, a.fraction.size) {
        kind_of(rules, a) == kind_of(rules, b)
      }
    }
  }
}

proof fn a_pair_is_of_one_kind(whole: Class, fraction: Class, relations: [Relation], rules: Rules) {
  require are_all_of(relations, rules),
    is_whole_class(whole, relations),
    is_fraction_class(fraction, relations)
  claim every a: Number {
    every b: Number {
      if is_in_pair(a, whole, fraction, a.fraction.size)
          and is_in_pair(b, whole, fraction, a.fraction.size) {
        kind_of(rules, a) == kind_of(rules, b)
      }
    }
  } by {
    prove every relation in relations { relation.agrees_on(a, b) }
    prove every rule in rules.list { meets(a, rule.condition) == meets(b, rule.condition) } by {
      alike_numbers_meet_the_same(rule.condition, a, b)
    }
  }
}

proof fn every_number_has_a_pair(
  number: Number,
  wholes: [Class],
  fractions: [Class],
  decimals: Int,
) {
  require leave_none_out(wholes), has_fractions(fractions, decimals), is_at_level(number, decimals)
  claim any whole in wholes {
    any fraction in fractions { is_in_pair(number, whole, fraction, decimals) }
  }

  trimming_follows_value(number.fraction)
  parts_have_classes(
    Whole { value: value_of(number.whole) },
    Whole { value: value_of(number.fraction) },
    wholes,
    fractions,
    decimals,
  )
}

proof fn parts_have_classes(
  whole: Whole,
  fraction: Whole,
  wholes: [Class],
  fractions: [Class],
  decimals: Int,
) {
  require leave_none_out(wholes), has_fractions(fractions, decimals)
  require fraction.value == 0 or trailing_zeros(fraction.value) < decimals
  claim any class in wholes { class.has(whole.value) }
  claim any class in fractions { class.has(fraction.value) }
}

proof fn long_fractions_have_no_numbers(fraction: Class, decimals: Int) {
  require fraction.first.value() >= big.power(10, decimals)
  claim every number: Number {
    if is_at_level(number, decimals) { not fraction.has(value_of(number.fraction)) }
  } by {
    digits_are_below_power(number.fraction)
  }
}

// Levels, each of which has the numbers with one count of decimals

// The level has this number, or enough others of its kind to fill the room that's left.
spec fn is_offered(number: Number, level: [Number], kept: Kept, rules: Rules) -> Bool {
  kind = kind_of(rules, number)
  level.has(number)
    or kept.of(kind).size == kept.count
    or any batch: List<Number> { fills(batch, kind, level, kept, rules) }
}

spec fn fills(batch: [Number], kind: Kind, level: [Number], kept: Kept, rules: Rules) -> Bool {
  batch.all_distinct(number => number)
    and kept.of(kind).size + batch.size == kept.count
    and every number in batch { level.has(number) and kind_of(rules, number) == kind }
}

// The level offers the numbers of every pair of classes, as far as this row and column.
spec fn offers_pairs(
  level: [Number],
  kept: Kept,
  rules: Rules,
  wholes: [Class],
  fractions: [Class],
  decimals: Int,
  row: Int,
  column: Int,
) -> Bool {
  (every number in level { is_at_level(number, decimals) }) and every i, fraction in fractions {
    every j, whole in wholes {
      every number: Number {
        if (i < row or (i == row and j < column))
            and is_in_pair(number, whole, fraction, decimals) {
          is_offered(number, level, kept, rules)
        }
      }
    }
  }
}

proof fn offers_grow(level: [Number], batch: List<Number>, kept: Kept, rules: Rules, kind: Kind) {
  require batch.all_distinct(number => number),
    every number in batch { kind_of(rules, number) == kind }
  claim every number: Number {
    if is_offered(number, level, kept, rules) { is_offered(number, level + batch, kept, rules) }
  }

  claim every number: Number {
    if batch.has(number)
        or (kind_of(rules, number) == kind and kept.of(kind).size + batch.size == kept.count) {
      is_offered(number, level + batch, kept, rules)
    }
  }
}

proof fn a_level_is_completed(
  before: Kept,
  after: Kept,
  level: [Number],
  rules: Rules,
  decimals: Int,
) {
  require before.is_complete(rules, decimals - 1), after.adds_to(before, level, rules)
  require every number in level { is_at_level(number, decimals) }
  require every number: Number {
    if is_at_level(number, decimals) { is_offered(number, level, before, rules) }
  }

  claim after.is_complete(rules, decimals)

  prove every kind: Kind {
    every batch: List<Number> {
      if fills(batch, kind, level, before, rules) { after.of(kind).size == after.count }
    }
  } by {
    if after.of(kind).size != after.count {
      // A kind that isn't full has turned nothing away, so it has the batch as well as what it had.
      prove every number in batch {
        after.of(kind).has(number) and not before.of(kind).has(number)
      }

      pigeonhole(before.of(kind) + batch, number => number, after.of(kind))
    }
  }
}

proof fn kept_numbers_are_samples(kept: Kept, found: Samples, rules: Rules, search: Search) {
  require kept.is_complete(rules, search.max_decimals)
  require every has_fraction: Bool {
    numbers = kept.of(Kind { category: found.category, has_fraction })
    found.listed(has_fraction).size == numbers.size
      and every at, number in numbers { found.listed(has_fraction)[at] == :number(number) }
  }

  claim if found.integers.size + found.decimals.size > 0 {
    found.are_right(rules, kept.count, search)
  }

  claim every number: Number {
    if is_searched(number, search.max_decimals)
        and rules.number_category(number) == found.category {
      found.account_for(number, rules, kept.count) and found.integers.size + found.decimals.size > 0
    }
  }
}
