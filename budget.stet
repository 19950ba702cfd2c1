// Bounds the work of a search. Rules with many unrelated divisors, or a message with many
// arguments, can have more cases than could ever be tried, and a list that was cut short would look
// complete.

import ./message { Message, Selector, find_best_among, fits, ties_or_beats }
import ./number { Count, Number }
import ./rules { Category, Rules }

// A value that's kept costs many steps, so that the budget bounds memory as well as time.
internal const steps_to_keep = 50

// Reading or copying this many digits takes about as long as any other step.
const digits_per_step = 10

pub data TooComplex { max_steps: Size }

TooComplex is Shown {
  fn text(self) -> Text {
    "the search needs more than max_steps, which is {@max_steps}"
  }
}

internal type Budget { max_steps: Size, internal readonly left: Size }

internal fn Budget.new(max_steps: Size) -> Budget { Budget { max_steps, left: max_steps } }

internal fn Budget.spend(edit self, steps: Size) fails TooComplex {
  if steps > @left { fail TooComplex { max_steps: @max_steps } }
  @left -= steps
}

// Pays for work that takes this many steps on a short number, and grows with its length.
internal fn Budget.spend_on_number(edit self, number: Number, steps: Size) fails TooComplex {
  claim @left <= old @left

  for _ in 0..steps_to_read(number) { @spend(steps) }
}

// Does what spend_on_number does, for a number or for both ends of a range.
internal fn Budget.spend_on_count(edit self, count: Count, steps: Size) fails TooComplex {
  claim @left <= old @left

  match count {
    :number(number) => @spend_on_number(number, steps)
    :range(start, end) => {
      @spend_on_number(start, steps)
      @spend_on_number(end, steps)
    }
  }
}

// Pays for the memory of counts that a search holds on to.
internal fn Budget.spend_to_keep(edit self, counts: [Count]) fails TooComplex {
  claim @left <= old @left

  for count in counts { @spend_on_count(count, steps_to_keep) }
}

// Pays for comparing the counts with the keys of this many variants.
fn Budget.spend_to_compare(edit self, counts: [Count], variant_count: Size) fails TooComplex {
  claim @left <= old @left

  for count in counts { @spend_on_count(count, variant_count) }
}

// Pays for finding a number's category.
internal fn Budget.spend_to_categorize_number(edit self, rules: Rules, number: Number)
    fails TooComplex {
  claim if succeeds { @left < old @left }

  @spend(steps_to_read(number))
  for rule in rules.list {
    for relations in rule.condition.alternatives {
      for relation in relations { @spend(max(relation.spans.size, steps_to_read(number))) }
    }
  }
}

// Does what spend_to_categorize_number does, for a number or for both ends of a range.
internal fn Budget.spend_to_categorize_count(edit self, rules: Rules, count: Count)
    fails TooComplex {
  claim if succeeds { @left < old @left }

  match count {
    :number(number) => @spend_to_categorize_number(rules, number)
    :range(start, end) => {
      @spend_to_categorize_number(rules, start)
      @spend_to_categorize_number(rules, end)
    }
  }
}

fn steps_to_read(number: Number) -> Size {
  1 + (number.whole.size + number.fraction.size) / digits_per_step
}

// These pay for some work and then do it, so that a search that calls them can't forget to pay.

internal fn Budget.category(edit self, rules: Rules, count: Count) -> Category fails TooComplex {
  claim if succeeds { result == rules.category(count) and @left < old @left }

  @spend_to_categorize_count(rules, count)
  rules.category(count)
}

internal fn Budget.categories(edit self, rules: Rules, counts: [Count]) -> List<Category>
    fails TooComplex {
  claim if succeeds {
    result == counts.map(count => rules.category(count)) and @left <= old @left - counts.size
  }

  for count in counts { @spend_to_categorize_count(rules, count) }
  counts.map(count => rules.category(count))
}

// Returns the position of the message's variant for these counts, which are in these categories.
internal fn Budget.find_best(
  edit self,
  message: Message,
  counts: [Count],
  categories: [Category],
) -> Size fails TooComplex {
  require counts.size == message.argument_count, categories.size == message.argument_count
  claim @left <= old @left
  claim if succeeds {
    result < message.variants.size and message.is_best(message.variants[result], counts, categories)
  }

  @spend_to_compare(counts, message.variants.size)
  message.find_best(counts, categories)
}

// Does the same for variants that are only selectors, and returns none if none of them fits.
internal fn Budget.find_best_among(
  edit self,
  variants: [List<Selector>],
  counts: [Count],
  categories: [Category],
) -> Size? fails TooComplex {
  require counts.size == categories.size
  proved require every selectors in variants { selectors.size == counts.size }
  claim @left <= old @left
  claim if succeeds and result is some(best) {
    best < variants.size and fits(variants[best], counts, categories)
  }

  claim every other in variants {
    if succeeds and fits(other, counts, categories) {
      result is some(best) and ties_or_beats(variants[best], other)
    }
  }

  @spend_to_compare(counts, variants.size)
  find_best_among(variants, selectors => selectors[..], counts, categories)
}
