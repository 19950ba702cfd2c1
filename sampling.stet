// Finds sample numbers for each category.
//
// Every relation asks about the whole part or about the fraction, and one about n also asks whether
// the fraction is zero. So each part is sorted into classes by itself, and all the numbers made
// from one class of each are in the same category. Trying each pair of classes then misses nothing.

part proofs/sampling

import big { Nat }
import ./budget { Budget, steps_to_keep }
import ./classes { Class, Interval, Question, Whole, is_less, leave_none_out }
import ./condition {
  Relation, alike_numbers_meet_the_same, meets, trailing_zeros, trimmed, trimming_follows_value,
}
import ./number {
  Count, Digit, Number, equal_values_have_equal_digits, is_digits, parts_are_read_apart, spells,
  value_of,
}
import ./rules { Category, Rules }

// Which numbers a search covers, and how long it may take. The whole part can be of any size.
pub data Search {
  // Numbers may show this many fraction digits. Use 0 if the counts are always whole.
  max_decimals: Size = 20,

  // A search that needs more fails with TooComplex. The default is some seconds of work.
  max_steps: Size = 100_000_000,

  // missing_variants and hidden_numbers also cover negative numbers, for every argument. Samples
  // never have any.
  include_negatives: Bool = false,

  // Likewise for ranges, whose two ends are numbers from 0 up, in either order.
  include_ranges: Bool = false,
}

// The first numbers of a category. Those that show a fraction are listed apart, with the fewest
// decimals first.
pub data Samples { category: Category, integers: List<Count>, decimals: List<Count> }

pub type SampleCount = Int where it >= 1

// Returns samples for each category that has any, in the order of Category.all.
internal fn samples(rules: Rules, count: SampleCount, search: Search) -> List<Samples> {
  claim if succeeds {
    every found in result { found.are_right(rules, count, search) }
  }

  claim if succeeds {
    every number: Number {
      if is_searched(number, search.max_decimals) {
        any found in result { found.account_for(number, rules, count) }
      }
    }
  }

  var budget = Budget(search.max_steps), all = List<Samples>()
  kept = first_numbers(rules, count, search.max_decimals, edit budget)
  for at, category in Category.all {
    invariant every number: Number {
      if is_searched(number, search.max_decimals) and Int(rules.number_category(number)) < at {
        any found in all { found.account_for(number, rules, count) }
      }
    }

    found = Samples {
      category,
      integers: kept.counts_of(Kind { category, has_fraction: false }),
      decimals: kept.counts_of(Kind { category, has_fraction: true }),
    }

    proof kept_numbers_are_samples(kept, found, rules, search)
    if found.integers.size + found.decimals.size > 0 { all.push(found) }
  }

  all
}

// A category's integers and its decimals are counted apart.
internal data Kind { category: Category, has_fraction: Bool }

internal fn kind_of(rules: Rules, number: Number) -> Kind {
  Kind { category: rules.number_category(number), has_fraction: not number.fraction.is_empty() }
}

// The numbers that a search has kept so far, up to `count` of each kind.
internal type Kept { internal readonly count: SampleCount, numbers: Map<Kind, Set<Number>> }
  claim every _, kept in @numbers { kept.size <= @count }

// Returns them in the order that they were kept.
fn Kept.counts_of(self, kind: Kind) -> List<Count> {
  claim result.size == @of(kind).size
    and every at, number in @of(kind) { result[at] == :number(number) }

  (@numbers.get(kind) else return []).map(number => Count.number(number))
}

// Returns every number, with the integers first.
internal fn Kept.all(self) -> List<Number> {
  claim @are_from_every_kind(result)
  claim every kind: Kind {
    every number in @of(kind) { result.has(number) }
  }

  @numbers.values().flat_map(numbers => numbers.keys())
}

// Returns the first number of each kind, with the integers first.
internal fn Kept.firsts(self) -> List<Number> {
  claim @are_from_every_kind(result)

  @numbers.keys().filter_map(kind => @first_outside(Set(), kind))
}

// Returns the first number of this kind that isn't excluded.
internal fn Kept.first_outside(self, excluded: Set<Number>, kind: Kind) -> Number? {
  claim if result is some(number) { @of(kind).has(number) and not excluded.has(number) }
  claim if result is none {
    every number in @of(kind) { excluded.has(number) }
  }

  for number in try @numbers.get(kind) {
    if not excluded.has(number) { return number }
  }

  none
}

// Returns the first negative of a number of this kind that isn't excluded.
internal fn Kept.first_negative_outside(self, excluded: Set<Number>, kind: Kind) -> Number? {
  claim if result is some(negative) {
    not excluded.has(negative) and any number in @of(kind) { number.negated() == some(negative) }
  }

  claim if result is none {
    every number in @of(kind) {
      if number.negated() is some(negative) { excluded.has(negative) }
    }
  }

  for number in try @numbers.get(kind) {
    if number.negated() is some(negative) and not excluded.has(negative) { return negative }
  }

  none
}

fn Kept.room_for(self, kind: Kind) -> Int {
  claim result == @count - @of(kind).size

  @count - (@numbers.get(kind)?.size else 0)
}

// Keeps these numbers in order, as far as there's room.
fn Kept.add_all(edit self, rules: Rules, take numbers: List<Number>) {
  claim @adds_to(old self, old numbers, rules)

  for at, number in take numbers {
    invariant @adds_to(old self, (old numbers)[..at], rules)

    @add(kind_of(rules, number), number)
  }
}

fn Kept.add(edit self, kind: Kind, take number: Number) {
  spec before = (old self).of(kind)
  claim @count == old @count
  claim @of(kind)
    == if before.size < @count and not before.has(old number) {
      before + [old number]
    } else {
      before
    }

  claim every other: Kind { other == kind or @of(other) == (old self).of(other) }

  if @room_for(kind) > 0 { @numbers.get_or_insert(kind, Set()).add(number) }
}

// Returns the first `count` numbers of each kind, or as many as it has, in order of their count of
// decimals and then their value.
internal fn first_numbers(
  rules: Rules,
  count: SampleCount,
  max_decimals: Size,
  edit budget: Budget,
) -> Kept {
  claim if succeeds {
    result.count == count and result.is_complete(rules, max_decimals)
  }

  relations = relations_of(rules)
  wholes = whole_classes(relations, edit budget)

  var fractions: List<Class> = [classes.only_zero()], kept = Kept { count, numbers: Map() }
  for decimals in 0..=max_decimals {
    invariant kept.count == count and kept.is_complete(rules, decimals - 1)
    invariant every class in fractions { is_fraction_class(class, relations) }

    // The classes for shorter fractions are still needed, so each level only adds to them.
    invariant has_fractions(fractions, max(decimals - 1, 0))

    if decimals > 0 {
      fractions.append(fraction_classes(relations, decimals - 1, edit budget))
    }

    prove every whole in wholes {
      every fraction in fractions { is_of_one_kind(whole, fraction, rules) }
    } by {
      a_pair_is_of_one_kind(whole, fraction, relations, rules)
    }

    var level = candidates(rules, wholes, fractions, decimals, kept, edit budget)
    spec before = kept
    spec unsorted = level
    level.sort_by(number => (number.whole.size, number.whole[..], number.fraction[..]))
    spec sorted = level
    prove every number in sorted { unsorted.has(number) }
    kept.add_all(rules, level)
    proof a_level_is_completed(before, kept, unsorted, rules, decimals)
  }

  kept
}

fn relations_of(rules: Rules) -> List<Relation> {
  claim are_all_of(result, rules)

  rules.list.flat_map(rule => rule.condition.alternatives.flat_map(all => all))
}

// Returns numbers with this many decimals. Each pair of classes gives as many as there's room for.
fn candidates(
  rules: Rules,
  wholes: [Class],
  fractions: [Class],
  decimals: Size,
  kept: Kept,
  edit budget: Budget,
) -> List<Number> {
  proved require leave_none_out(wholes), has_fractions(fractions, decimals)
  proved require every whole in wholes {
    every fraction in fractions { is_of_one_kind(whole, fraction, rules) }
  }

  claim if succeeds {
    every number in result { is_at_level(number, decimals) }
  }

  claim if succeeds {
    every number: Number {
      if is_at_level(number, decimals) { is_offered(number, result, kept, rules) }
    }
  }

  end = power_of_ten(decimals)
  var level = List<Number>()
  for row, fraction in fractions {
    invariant offers_pairs(level, kept, rules, wholes, fractions, decimals, row, 0)

    if not is_less(fraction.first, end) {
      proof long_fractions_have_no_numbers(fraction, decimals)
      continue
    }

    for column, whole in wholes {
      invariant offers_pairs(level, kept, rules, wholes, fractions, decimals, row, column)

      budget.spend(decimals)
      first = written(whole.first, fraction.first, decimals)
      budget.spend_to_categorize_number(rules, first)
      kind = kind_of(rules, first)
      prove every number: Number {
        if is_in_pair(number, whole, fraction, decimals) { kind_of(rules, number) == kind }
      }

      wanted = kept.room_for(kind)
      if wanted <= 0 { continue }
      numbers = first_pairs(whole, fraction, decimals, wanted, edit budget)
      for number in numbers { budget.spend_to_categorize_number(rules, number) }
      proof offers_grow(level, numbers, kept, rules, kind)
      level.append(numbers)
    }
  }

  prove every number: Number {
    if is_at_level(number, decimals) { is_offered(number, level, kept, rules) }
  } by {
    every_number_has_a_pair(number, wholes, fractions, decimals)
  }

  level
}

// Returns the smallest numbers, up to `count` of them, whose two parts are from these classes.
fn first_pairs(
  whole: Class,
  fraction: Class,
  decimals: Size,
  count: Int,
  edit budget: Budget,
) -> List<Number> {
  proved require count > 0
  claim if succeeds {
    result.all_distinct(number => number)
      and every number in result { is_in_pair(number, whole, fraction, decimals) }
  }

  claim if succeeds and result.size != count {
    every number: Number {
      if is_in_pair(number, whole, fraction, decimals) { result.has(number) }
    }
  }

  fractions = fraction.members(count, power_of_ten(decimals), edit budget)
  wholes = whole.members(count, none, edit budget)
  var numbers = List<Number>()
  for row, whole_part in wholes {
    invariant numbers.size <= count and fills_grid(numbers, wholes, fractions, decimals, row, 0)

    for column, fraction_part in fractions {
      invariant numbers.size <= count
        and fills_grid(numbers, wholes, fractions, decimals, row, column)

      if numbers.size == count { return numbers }
      budget.spend(decimals)
      budget.spend(steps_to_keep)
      numbers.push(written(whole_part, fraction_part, decimals))
    }
  }

  prove every number: Number {
    if numbers.size != count and is_in_pair(number, whole, fraction, decimals) {
      numbers.has(number)
    }
  } by {
    digits_are_below_power(number.fraction)
    prove any part in wholes { part.value() == value_of(number.whole) }
    prove any part in fractions { part.value() == value_of(number.fraction) }
    prove any other in numbers {
      has_parts(other, value_of(number.whole), value_of(number.fraction))
    }

    parts_make_one_number(numbers, number, decimals)
  }

  numbers
}

fn whole_classes(relations: [Relation], edit budget: Budget) -> List<Class> {
  claim if succeeds {
    leave_none_out(result) and every class in result { is_whole_class(class, relations) }
  }

  questions = relations.filter_map(whole_question)
  spec asked = questions
  all = classes.split_by(questions, edit budget)
  prove every class in all { is_whole_class(class, relations) } by {
    answers_make_whole_class(class, relations, asked)
  }

  all
}

fn whole_question(relation: Relation) -> Question? {
  match relation.operand {
    :absolute_value | :whole => scaled_question(relation, power_of_ten(0))
    :decimals | :trimmed_decimals | :fraction | :trimmed_fraction | :exponent => none
  }
}

// Returns the classes of the values of f that end in exactly this many zeros. For those, f is t
// times a fixed power of ten, so a question about t can be asked of f, and w follows from v.
fn fraction_classes(relations: [Relation], zeros: Size, edit budget: Budget) -> List<Class> {
  claim if succeeds {
    every class in result { is_fraction_class(class, relations) }
  }

  claim if succeeds {
    every n: Whole {
      if ends_in_zeros(n.value, zeros) {
        any class in result { class.has(n.value) }
      }
    }
  }

  scale = power_of_ten(zeros)
  var questions = relations.filter_map(relation => fraction_question(relation, scale))
  prove every relation in relations { is_asked(relation, questions, scale.value()) }

  last_digits = List.filled_by(9, at => scale.mul(Nat.from_u64(u64(at + 1))))
  has_those_zeros = Question {
    modulus: scale.mul(power_of_ten(1)),
    intervals: last_digits.map(value => Interval { low: value, high: value }),
  }

  prove asks_for_zeros(has_those_zeros, zeros)
  prove every n: Whole {
    has_those_zeros.holds_for(n.value) == ends_in_zeros(n.value, zeros)
  } by {
    question_finds_zeros(has_those_zeros, zeros, n.value)
  }

  questions.push(has_those_zeros)
  spec asked = questions
  all = classes.split_by(questions, edit budget)
  prove every class in all {
    if has_those_zeros.holds_for(class.first.value()) { is_fraction_class(class, relations) }
  } by {
    answers_make_fraction_class(class, relations, asked, zeros)
  }

  all.filter(class => has_those_zeros.answer_for(class.first))
}

fn fraction_question(relation: Relation, scale: Nat) -> Question? {
  proved require scale.value() > 0
  claim if relation.operand == :fraction {
    result is some(question) and asks(question, relation, 1)
  }

  claim if relation.operand == :trimmed_fraction {
    result is some(question) and asks(question, relation, scale.value())
  }

  match relation.operand {
    :fraction => scaled_question(relation, power_of_ten(0))
    :trimmed_fraction => scaled_question(relation, scale)
    :absolute_value | :whole | :decimals | :trimmed_decimals | :exponent => none
  }
}

// Asks of a multiple of `scale` what the relation asks of the multiplier.
fn scaled_question(relation: Relation, scale: Nat) -> Question {
  proved require scale.value() > 0
  claim asks(result, relation, scale.value())

  Question {
    modulus: relation.modulus.map(modulus => scale.mul(Nat.from_u64(u64(modulus)))),
    intervals: relation.spans.map(span => Interval {
      low: scale.mul(Nat.from_u64(u64(span.low))),
      high: scale.mul(Nat.from_u64(u64(span.high))),
    }),
  }
}

fn power_of_ten(exponent: Size) -> Nat {
  claim result.value() == big.power(10, exponent) > 0

  Nat.from_u64(10).pow(exponent)
}

fn written(whole: Nat, fraction: Nat, decimals: Size) -> Number {
  proved require fraction.value() < big.power(10, decimals)
  claim is_at_level(result, decimals)
  claim value_of(result.whole) == whole.value() and value_of(result.fraction) == fraction.value()

  text = if decimals == 0 {
    whole.decimal()
  } else {
    "{whole.decimal()}.{fraction.decimal().pad_start(decimals, '0')}"
  }

  parsed = number.parse(text) else panic("digits make a number")
  proof written_parts_read_back(text, whole.value(), fraction.value(), decimals, parsed)
  parsed
}

// What the search has to find. Only claims use these.

internal spec fn is_searched(number: Number, max_decimals: Int) -> Bool {
  not number.is_negative and number.fraction.size <= max_decimals
}

// There's a sample, and each list has at most `count` different numbers that belong in it.
internal spec fn Samples.are_right(self, rules: Rules, count: Int, search: Search) -> Bool {
  @integers.size + @decimals.size > 0 and every has_fraction: Bool {
    listed = @listed(has_fraction)
    listed.size <= count and listed.all_distinct(sample => sample) and every sample in listed {
      rules.category(sample) == @category
        and sample is :number(number)
        and is_searched(number, search.max_decimals)
        and has_fraction == (number.fraction.size > 0)
    }
  }
}

// These are for the number's category, and it's among them unless its list is already full.
internal spec fn Samples.account_for(self, number: Number, rules: Rules, count: Int) -> Bool {
  listed = @listed(number.fraction.size > 0)
  @category == rules.category(:number(number))
    and (listed.has(:number(number)) or listed.size == count)
}

spec fn Samples.listed(self, has_fraction: Bool) -> [Count] {
  if has_fraction { @decimals } else { @integers }
}

internal spec fn Kept.of(self, kind: Kind) -> [Number] {
  claim result.size <= @count and result.all_distinct(number => number)

  if @numbers.get(kind) is some(numbers) { numbers.keys() } else { [] }
}

// These numbers were kept, and there's one of each kind that has any.
internal spec fn Kept.are_from_every_kind(self, numbers: [Number]) -> Bool {
  (every number in numbers {
    any kind: Kind { @of(kind).has(number) }
  })
    and every kind: Kind {
      @of(kind).is_empty() or any number in numbers { @of(kind).has(number) }
    }
}

// It has only numbers that are searched, each under its own kind, and it accounts for them all.
internal spec fn Kept.is_complete(self, rules: Rules, max_decimals: Int) -> Bool {
  (every kind: Kind {
    every number in @of(kind) {
      kind_of(rules, number) == kind and is_searched(number, max_decimals)
    }
  })
    and every number: Number {
      if is_searched(number, max_decimals) { @accounts_for(number, rules) }
    }
}

internal spec fn Kept.accounts_for(self, number: Number, rules: Rules) -> Bool {
  kept = @of(kind_of(rules, number))
  kept.has(number) or kept.size == @count
}

// It has what it had before and some of these numbers, and it accounts for the rest of them.
spec fn Kept.adds_to(self, before: Kept, numbers: [Number], rules: Rules) -> Bool {
  @count == before.count
    and (every number in numbers { @accounts_for(number, rules) })
    and every kind: Kind {
      before.of(kind).size <= @of(kind).size
        and (every number in before.of(kind) { @of(kind).has(number) })
        and every number in @of(kind) {
          before.of(kind).has(number) or (numbers.has(number) and kind_of(rules, number) == kind)
        }
    }
}
