// A slow and obvious version of plural rules, on numbers that are small enough to try them all. It
// calls nothing of the package's.

import random { Rng }

pub type Letter = n | i | v | w | f | t | e | c
pub type Form = zero | one | two | few | many | other

// A span in a list, or a single number if its length is 0.
pub data Item { low: Int, length: Int }
pub data Check { letter: Letter, divisor: Int?, is_negated: Bool, items: List<Item> }

// Checks are joined by "and", and alternatives by "or".
pub data ModelRule { form: Form, alternatives: List<List<Check>> }

// Draws up to five rules, in any order. Their spans end by 20, and their divisors divide 30.
//
// They come from a seed because a test's generated lists, when nested this deep, never have more
// than two items.
pub fn drawn_rules(seed: u64) -> List<ModelRule> {
  var rng = random.new(seed), forms = Form.all.filter(form => form != :other)
  rng.shuffle(edit forms)
  forms.truncate(rng.between(0, 5))
  forms.map(form => ModelRule { form, alternatives: one_to_four(edit rng, drawn_checks) })
}

// Draws rules whose categories have only a number or two, which a message's keys can all name.
fn drawn_narrow_rules(seed: u64) -> List<ModelRule> {
  var rng = random.new(seed)
  Form.all.filter(form => form != :other and rng.chance(0.7)).map(form => {
    whole = equals(:n, Item { low: rng.between(0, 2), length: any_of(edit rng, [0, 0, 1]) })
    decimals = equals(:v, Item { low: any_of(edit rng, [0, 0, 1]), length: 0 })
    ModelRule { form, alternatives: [[whole, decimals]] }
  })
}

fn equals(letter: Letter, item: Item) -> Check {
  Check { letter, divisor: none, is_negated: false, items: [item] }
}

fn drawn_checks(edit rng: Rng) -> List<Check> { one_to_four(edit rng, drawn_check) }

fn drawn_check(edit rng: Rng) -> Check {
  Check {
    letter: any_of(edit rng, Letter.all),
    divisor: if rng.chance(0.5) { any_of(edit rng, [2, 3, 10]) } else { none },
    is_negated: rng.chance(0.25),
    items: one_to_four(edit rng, drawn_item),
  }
}

// Most items are small, so that they overlap and a remainder or a count of decimals can meet them.
fn drawn_item(edit rng: Rng) -> Item {
  Item {
    low: rng.between(0, any_of(edit rng, [2, 12])),
    length: if rng.chance(0.3) { rng.between(1, 8) } else { 0 },
  }
}

// The form of a range, by those of its start and its end.
pub type RangeRules = Map<(Form, Form), Form>

// Rules for numbers, and those for ranges that go with them.
pub data Language { rules: List<ModelRule>, range_rules: RangeRules }

pub fn drawn_language(seed: u64, is_narrow: Bool = false) -> Language {
  rules = if is_narrow { drawn_narrow_rules(seed) } else { drawn_rules(seed) }
  range_rules = drawn_range_rules(seed, rules)
  Language { rules, range_rules }
}

// Draws a rule for about half of the pairs. Some name forms that no number has.
fn drawn_range_rules(seed: u64, rules: [ModelRule]) -> RangeRules {
  var rng = random.stream(seed, 2), ranges = RangeRules()
  allowed = rules.map(rule => rule.form) + [Form.other]
  for first in Form.all {
    for last in Form.all {
      if rng.chance(0.5) { ranges[(first, last)] = any_of(edit rng, allowed) }
    }
  }

  ranges
}

pub fn one_to_four<T: Owned>(edit rng: Rng, draw: fn(edit Rng) -> T) -> List<T> {
  List.filled_by(rng.between(1, 4), _ => draw(edit rng))
}

pub fn any_of<T: Copy>(edit rng: Rng, choices: [T]) -> T { choices[rng.below(choices.size)] }

pub data Written { whole: Int, decimals: Int, fraction: Int }

pub fn Written.show(self) -> Text {
  if @decimals == 0 { "{@whole}" } else { "{@whole}.{@fraction.zero_pad(@decimals)}" }
}

// Every number below `end` with at most `max_decimals`, by its count of decimals and then its
// value.
pub fn all_numbers(end: Int, max_decimals: Int) -> List<Written> {
  var numbers = List<Written>()
  for decimals in 0..=max_decimals {
    for whole in 0..end {
      for fraction in 0..Int(10).pow(decimals) {
        numbers.push(Written { whole, decimals, fraction })
      }
    }
  }

  numbers
}

pub fn form_of(rules: [ModelRule], number: Written) -> Form {
  for rule in rules {
    if rule.alternatives.any(checks => checks.all(check => passes(number, check))) {
      return rule.form
    }
  }

  :other
}

fn passes(number: Written, check: Check) -> Bool {
  var t = number.fraction, w = number.decimals
  while w > 0 and t % 10 == 0 {
    t /= 10
    w -= 1
  }

  var value = match check.letter {
    :n | :i => number.whole
    :v => number.decimals
    :w => w
    :f => number.fraction
    :t => t
    :e | :c => 0
  }

  if check.divisor is some(divisor) { value %= divisor }
  is_whole = check.letter != :n or number.fraction == 0
  is_listed = check.items.any(item => item.low <= value <= item.low + item.length)
  (is_whole and is_listed) != check.is_negated
}

pub fn rules_text(rules: [ModelRule]) -> Text {
  var text = ""
  for rule in rules {
    alternatives = rule.alternatives.map(checks => checks.map(check_text).join(" and "))
    text.add("{rule.form.name}: {alternatives.join(" or ")}\n")
  }

  text
}

pub fn Language.text(self) -> Text {
  ranges = @range_rules.map((ends, form) => "{ends.0.name}..{ends.1.name}: {form.name}\n")
  rules_text(@rules) + ranges.join("")
}

fn check_text(check: Check) -> Text {
  remainder = check.divisor.map(divisor => " % {divisor}") else ""
  sign = if check.is_negated { "!=" } else { "=" }
  "{check.letter.name}{remainder} {sign} {check.items.map(item_text).join(",")}"
}

fn item_text(item: Item) -> Text {
  if item.length == 0 { "{item.low}" } else { "{item.low}..{item.low + item.length}" }
}

pub table Key  | text: Str | rank: Int {
  anything     | "*"       | 0
  zero         | "zero"    | 1
  one          | "one"     | 1
  two          | "two"     | 1
  few          | "few"     | 1
  many         | "many"    | 1
  other        | "other"   | 1
  exactly_0    | "=0"      | 2
  exactly_1    | "=1"      | 2
  exactly_1_0  | "=1.0"    | 2
  exactly_0_50 | "=0.50"   | 2
  minus_1      | "=-1"     | 2
}

// Up to eight variants and the catch-all. They come from a seed so that "*" can be the commonest
// key.
pub fn drawn_variants(seed: u64, argument_count: Size) -> List<List<Key>> {
  var rng = random.stream(seed, 1), variants = Set<List<Key>>()
  for _ in 0..rng.between(0, 8) {
    variants.add(List.filled_by(argument_count, _ => {
      if rng.chance(0.3) { Key.anything } else { any_of(edit rng, Key.all) }
    }))
  }

  variants.add(List.filled(argument_count, Key.anything))
  variants.keys()
}

pub fn keys_text(keys: [Key]) -> Text { keys.map(key => key.text).join(" ") }

// What a key can see of a number: its exact key if there's one, and its category.
pub data Seen { exact: Text, form: Form }

pub fn seen_as(text: Str, form: Form, keys: [Key]) -> Seen {
  Seen { exact: if keys.any(key => key.text == "={text}") { "={text}" } else { "" }, form }
}

fn takes(key: Key, seen: Seen) -> Bool {
  key.text == "*" or key.text == seen.exact or key.text == seen.form.name
}

pub fn model_choice(pairs: [List<Key>], first: Seen, second: Seen) -> (Key, Key) {
  fitting = pairs.filter(keys => takes(keys[0], first) and takes(keys[1], second))
  best = fitting.max_by(keys => (keys[0].rank, keys[1].rank)) else panic("there's a catch-all")
  (best[0], best[1])
}
