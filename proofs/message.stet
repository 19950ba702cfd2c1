// Lemmas about keys, and about the order of variants.

part of message

proof fn beats_in_turn(first: [Selector], second: [Selector], third: [Selector]) {
  claim if beats(first, second) and ties_or_beats(second, third) { beats(first, third) }
}

proof fn key_spells_one_selector(key: [u8], a: Selector, b: Selector) {
  require spells_key(key, a), spells_key(key, b)
  claim a == b

  if a is :exact(x) and b is :exact(y) { text_spells_one_number(without_equals(key), x, y) }
}

proof fn keys_spell_one_list(keys: [u8], a: [Selector], b: [Selector]) {
  about spells_keys(keys, a), spells_keys(keys, b)
  claim if spells_keys(keys, a) and spells_keys(keys, b) { a == b } by {
    prove every at, word in keys.word_list() { a[at] == b[at] } by {
      key_spells_one_selector(word, a[at], b[at])
    }
  }
}

proof fn read_variants_are_well_formed(given: [(Str, Str)], parsed: [Variant], catch_all: Variant) {
  require given.size == parsed.size, parsed.has(catch_all)
  require every selector in catch_all.selectors { selector == :anything }
  require every at, variant in parsed {
    spells_keys(given[at].0, variant.selectors)
      and variant.selectors.size == catch_all.selectors.size
  }

  require every i in 0..parsed.size {
    every j in 0..i { parsed[i].selectors != parsed[j].selectors }
  }

  claim is_well_formed(given)
}
