// A slow and obvious version of plural rules, on numbers that are small enough to try them all. It
// calls nothing of the package's.

pub type Letter = n | i | v | w | f | t
pub type Form = zero | one | two | few | many | other

pub table Divisor | value: Int {
  two             | 2
  three           | 3
  ten             | 10
}

pub type Low = Int where 0 <= it <= 12
pub type Length = Int where 0 <= it <= 8
pub data Check { letter: Letter, divisor: Divisor?, is_negated: Bool, low: Low, length: Length }

// "first and second or third"
pub data ModelRule { first: Check, second: Check?, third: Check? }

// These are the rules for zero, one and two, as far as the list goes.
pub type ModelRules = List<ModelRule> where it.size <= 3

pub data Written { whole: Int, decimals: Int, fraction: Int }

pub fn Written.show(self) -> Text {
  if @decimals == 0 { "{@whole}" } else { "{@whole}.{@fraction.zero_pad(@decimals)}" }
}

// Every number below `end` with at most `max_decimals`, by its count of decimals and then its
// value.
pub fn all_numbers(end: Int, max_decimals: Int) -> List<Written> {
  var numbers = List<Written>()
  for decimals in 0..=max_decimals {
    for whole in 0..end {
      for fraction in 0..Int(10).pow(decimals) {
        numbers.push(Written { whole, decimals, fraction })
      }
    }
  }

  numbers
}

pub fn form_of(rules: [ModelRule], number: Written) -> Form {
  for at, rule in rules {
    if passes(number, rule.first) and (rule.second.map(check => passes(number, check)) else true) {
      return Form.all[at]
    }

    if rule.third is some(check) and passes(number, check) { return Form.all[at] }
  }

  :other
}

fn passes(number: Written, check: Check) -> Bool {
  var t = number.fraction, w = number.decimals
  while w > 0 and t % 10 == 0 {
    t /= 10
    w -= 1
  }

  var value = match check.letter {
    :n | :i => number.whole
    :v => number.decimals
    :w => w
    :f => number.fraction
    :t => t
  }

  if check.divisor is some(divisor) { value %= divisor.value }
  is_whole = check.letter != :n or number.fraction == 0
  (is_whole and check.low <= value <= check.low + check.length) != check.is_negated
}

pub fn rules_text(rules: [ModelRule]) -> Text {
  var text = ""
  for at, rule in rules {
    text.add("{Form.all[at].name}: {check_text(rule.first)}")
    if rule.second is some(check) { text.add(" and {check_text(check)}") }
    if rule.third is some(check) { text.add(" or {check_text(check)}") }
    text.add("\n")
  }

  text
}

fn check_text(check: Check) -> Text {
  remainder = check.divisor.map(divisor => " % {divisor.value}") else ""
  sign = if check.is_negated { "!=" } else { "=" }
  "{check.letter.name}{remainder} {sign} {check.low}..{check.low + check.length}"
}
