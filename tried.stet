// The counts that the searches of a message have to consider: those that the caller asked for, and
// the numbers that the message's keys name.

import ./message { Message, Selector }
import ./number { Count, Number }
import ./ranges { is_searched_range }
import ./rules { Rules }
import ./sampling { Search }

// Returns, for each argument, the numbers that its exact keys name.
internal fn named_numbers(message: Message) -> List<Set<Number>> {
  List.filled_by(message.argument_count, at => exact_numbers(message, at))
}

fn exact_numbers(message: Message, argument: Size) -> Set<Number> {
  require argument < message.argument_count
  claim every number: Number { result.has(number) == is_named(number, message, argument) }

  var numbers = Set<Number>()
  for variant in message.variants {
    if variant.selectors[argument] is :exact(number) { numbers.add(number) }
  }

  numbers
}

// Which counts those are, and which a message can tell apart. Only claims use these.

internal spec fn are_tried(counts: [Count], message: Message, search: Search) -> Bool {
  counts.size == message.argument_count
    and every at, count in counts { is_tried(count, message, at, search) }
}

// The search covers this count, or a key for this argument names it.
internal spec fn is_tried(count: Count, message: Message, argument: Int, search: Search) -> Bool {
  is_asked_for(count, search) or (count is :number(number) and is_named(number, message, argument))
}

// Zero has no sign, so a negative Number is the negative of one above 0.
internal spec fn is_asked_for(count: Count, search: Search) -> Bool {
  match count {
    :number(number) => {
      number.fraction.size <= search.max_decimals
        and (search.include_negatives or not number.is_negative)
    }
    :range(_, _) => search.include_ranges and is_searched_range(count, search.max_decimals)
  }
}

internal spec fn is_named(number: Number, message: Message, argument: Int) -> Bool {
  any variant in message.variants {
    variant.selectors.get(argument) == some(Selector.exact(number))
  }
}

internal spec fn has_exact_key(count: Count, message: Message, argument: Int) -> Bool {
  count is :number(number) and is_named(number, message, argument)
}

// No key for this argument can tell the two apart.
internal spec fn look_alike(
  a: Count,
  b: Count,
  message: Message,
  argument: Int,
  rules: Rules,
) -> Bool {
  rules.category(a) == rules.category(b)
    and (a == b or not (has_exact_key(a, message, argument) or has_exact_key(b, message, argument)))
}

internal proof fn sign_is_ignored(a: Number, b: Number, rules: Rules) {
  require a.whole == b.whole, a.fraction == b.fraction
  claim rules.number_category(a) == rules.number_category(b)
}
