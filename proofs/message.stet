// Lemmas about keys, and about the order of variants.

part of message

proof fn beats_in_turn(first: Variant, second: Variant, third: Variant) {
  claim if beats(first, second) and ties_or_beats(second, third) { beats(first, third) }
}

proof fn key_spells_one_selector(key: [u8], a: Selector, b: Selector) {
  require spells_key(key, a), spells_key(key, b)
  claim a == b

  if a is :exact(x) and b is :exact(y) { text_spells_one_number(without_equals(key), x, y) }
}

internal proof fn keys_spell_one_list(keys: [u8], a: [Selector], b: [Selector]) {
  about spells_keys(keys, a), spells_keys(keys, b)
  claim if spells_keys(keys, a) and spells_keys(keys, b) { a == b } by {
    prove every at, word in keys.word_list() { a[at] == b[at] } by {
      key_spells_one_selector(word, a[at], b[at])
    }
  }
}

proof fn read_variants_are_well_formed(given: [(Str, Str)], parsed: [Variant], catch_all: Variant) {
  require given.size == parsed.size, parsed.has(catch_all)
  require every selector in catch_all.selectors { selector == :anything }
  require every at, variant in parsed {
    spells_keys(given[at].0, variant.selectors)
      and variant.selectors.size == catch_all.selectors.size
  }

  require every i in 0..parsed.size {
    every j in 0..i { parsed[i].selectors != parsed[j].selectors }
  }

  claim is_well_formed(given)

  prove every at, variant in parsed {
    every position, key in given[at].0.bytes.word_list() {
      spells_key(key, variant.selectors[position]) and is_key(key)
    }
  }

  prove every i in 0..given.size {
    every j in 0..i {
      every selectors: List<Selector> {
        not (spells_keys(given[i].0, selectors) and spells_keys(given[j].0, selectors))
      }
    }
  } by {
    keys_spell_one_list(given[i].0, selectors, parsed[i].selectors)
    keys_spell_one_list(given[j].0, selectors, parsed[j].selectors)
  }
}

spec fn is_word(text: [u8]) -> Bool {
  text.size > 0 and every byte in text { byte > ' ' }
}

proof fn a_key_is_a_word(key: [u8], selector: Selector) {
  require spells_key(key, selector)
  claim is_word(key)

  if selector is :exact(_) { number_has_no_spaces(without_equals(key)) }
}

proof fn joined_words_split_again(words: [[u8]]) {
  require every word in words { is_word(word) }
  claim words.join(" ").word_list() == words

  if words.size == 1 { a_word_comes_first(words[0], []) }
  if words.size > 1 {
    joined_words_split_again(words[1..])
    join_starts_with_first(words)
    a_word_comes_first(words[0], " " + words[1..].join(" "))
    a_space_is_skipped(words[1..].join(" "))
  }
}

proof fn join_starts_with_first(words: [[u8]]) {
  require words.size > 1
  claim words.join(" ") == words[0] + " " + words[1..].join(" ")

  if words.size > 2 { join_starts_with_first(words[..words.size - 1]) }
}

proof fn a_word_comes_first(word: [u8], rest: [u8]) {
  require is_word(word), rest.is_empty() or rest[0] == ' '
  claim (word + rest).word_list() == [word] + rest.word_list()
}

proof fn a_space_is_skipped(text: [u8]) { claim (" " + text).word_list() == text.word_list() }
