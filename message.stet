// A message's variants, and the choice among them.

part proofs/message

import ./number { Count, Number, is_number, spells, text_spells_one_number }
import ./rules { Category, Rules }

// What a variant asks of one argument. The number is boxed because most selectors have none, and a
// search may keep millions. A Frozen would stop callers from making a Message a constant.
internal type Selector = exact(Box<Number>) | category(Category) | anything

internal data Variant { selectors: List<Selector>, wording: Text }

pub type Message { pub readonly argument_count: Size, internal readonly variants: List<Variant> }
  claim every variant in @variants { variant.selectors.size == @argument_count }

  // There's a catch-all.
  claim any variant in @variants {
    every selector in variant.selectors { selector == :anything }
  }

  // No two variants have the same keys.
  claim every i in 0..@variants.size {
    every j in 0..i { @variants[i].selectors != @variants[j].selectors }
  }

pub type InvalidMessage =
  | unknown_key(Text)
  | wrong_key_count(Text)
  | repeated_keys(Text)
  | no_catch_all

InvalidMessage is Shown {
  fn text(self) -> Text {
    match self {
      :unknown_key(key) => "\"{key}\" isn't a category, an exact number like =1, or *"
      :wrong_key_count(keys) => "\"{keys}\" doesn't have as many keys as the first variant"
      :repeated_keys(keys) => "there's more than one variant for \"{keys}\""
      :no_catch_all => "the message needs a catch-all variant, with * for every key"
    }
  }
}

// Makes a message from pairs of keys and a wording, such as ("=0 few", "..."). There's a key for
// each argument, which is an exact number, a category or "*". One variant has to have only "*".
pub fn Message.new(variants: [(Str, Str)]) -> Message fails InvalidMessage {
  claim succeeds == is_well_formed(variants)
  claim if succeeds {
    result.variants.size == variants.size and every at, given in variants {
      spells_keys(given.0, result.variants[at].selectors) and result.variants[at].wording == given.1
    }
  }

  // The keys are moved in and out of this. Choosing reads through all of them, and copies would
  // leave them further apart in memory.
  var wordings = Map<List<Selector>, Str>()
  for at, (keys, wording) in variants {
    invariant wordings.size == at and every done in 0..at {
      spells_keys(variants[done].0, wordings.key_at(done))
        and wordings.key_at(done).size == wordings.key_at(0).size
        and wordings.value_at(done) == variants[done].1
    }

    selectors = parse_keys(keys)
    if at > 0 and wordings.key_at(0).size != selectors.size { fail :wrong_key_count(keys) }
    if wordings.put(selectors, wording) is not none { fail :repeated_keys(keys) }
  }

  var parsed = List<Variant>()
  parsed.reserve(wordings.size)
  spec all = wordings
  for selectors, wording in take wordings {
    invariant every done, variant in parsed {
      variant.selectors == all.key_at(done) and variant.wording == all.value_at(done)
    }

    parsed.push(Variant { selectors, wording })
  }

  catch_all = parsed.first_where(is_catch_all) else fail :no_catch_all
  proof read_variants_are_well_formed(variants, parsed, catch_all)
  Message { argument_count: catch_all.selectors.size, variants: parsed }
}

fn is_catch_all(variant: Variant) -> Bool {
  variant.selectors.all(selector => selector == :anything)
}

fn parse_keys(keys: Str) -> List<Selector> fails InvalidMessage {
  claim succeeds == every key in keys.bytes.word_list() { is_key(key) }
  claim if succeeds { spells_keys(keys, result) }

  var selectors = List<Selector>()
  for key in keys.words() { selectors.push(parse_key(key) else fail :unknown_key(key)) }
  selectors
}

fn parse_key(key: Str) -> Selector? {
  claim (result is not none) == is_key(key)
  claim if result is some(selector) { spells_key(key, selector) }

  if key == "*" { return :anything }
  if Category.from_name(key) is some(category) { return :category(category) }
  :exact(Box.of(try number.parse(key.trim_prefix("="))))
}

// Writes keys as Message.new reads them.
internal fn write_keys(selectors: [Selector]) -> Text {
  claim spells_keys(result, selectors)

  var keys = ""
  spec var words = List<[u8]>()

  // This is room for any categories, so the text seldom has to grow.
  keys.reserve(selectors.size * "other ".size)
  for at, selector in selectors {
    invariant words.size == at and keys.bytes == words.join(" ")
    invariant every done, word in words { spells_key(word, selectors[done]) }

    if at > 0 { keys.push(' ') }
    spec start = keys.size
    add_key(edit keys, selector)
    spec words = words + [keys.bytes[start..]]
  }

  keys
}

fn add_key(edit keys: Text, selector: Selector) {
  claim keys.bytes.starts_with(old keys.bytes) and spells_key(keys.bytes[old keys.size..], selector)

  match selector {
    :exact(number) => {
      keys.push('=')
      keys.add(number.text())
    }
    :category(category) => keys.add(category.name)
    :anything => keys.push('*')
  }
}

pub data WrongArgumentCount { expected: Size, given: Size }

WrongArgumentCount is Shown {
  fn text(self) -> Text {
    "the message takes {@expected.with_noun("number", "numbers")}, but was given {@given}"
  }
}

// Returns the wording for these counts, as it was given. Among the variants that fit, an exact
// number beats a category, which beats "*", and the first argument where they differ decides.
pub fn Message.choose(self, rules: Rules, counts: [Count]) -> Str fails WrongArgumentCount {
  claim fails == (counts.size != @argument_count)
  claim if succeeds {
    any variant in @variants {
      result == variant.wording
        and @is_best(variant, counts, counts.map(count => rules.category(count)))
    }
  }

  // A wording that was written for exactly these numbers is never passed over.
  claim every variant in @variants {
    if succeeds and names_exactly(variant, counts) { result == variant.wording }
  }

  if counts.size != @argument_count {
    fail WrongArgumentCount { expected: @argument_count, given: counts.size }
  }

  @variants[@find_best(counts, counts.map(count => rules.category(count)))].wording
}

// Returns the position of the variant for these counts, which are in these categories.
internal fn Message.find_best(self, counts: [Count], categories: [Category]) -> Size {
  require counts.size == @argument_count, categories.size == @argument_count
  claim result < @variants.size and @is_best(@variants[result], counts, categories)

  find_best_among(@variants, variant => variant.selectors[..], counts, categories)
    else panic("a Message has a catch-all")
}

// Returns the position of the best of these variants that fits, or none if none does. Only their
// selectors matter, so they needn't have wordings.
internal fn find_best_among<T>(
  variants: [T],
  selectors_of: pure fn(T) -> [Selector],
  counts: [Count],
  categories: [Category],
) -> Size? {
  require counts.size == categories.size
  proved require every variant in variants { selectors_of(variant).size == counts.size }
  claim if result is some(best) {
    best < variants.size and fits(selectors_of(variants[best]), counts, categories)
  }

  claim every other in variants {
    if fits(selectors_of(other), counts, categories) {
      result is some(best) and ties_or_beats(selectors_of(variants[best]), selectors_of(other))
    }
  }

  first = try variants.find_where(variant => accepts(selectors_of(variant), counts, categories))
  var best = first
  for at in first + 1..variants.size {
    invariant best < variants.size and fits(selectors_of(variants[best]), counts, categories)

    // No variant that fits, among those seen so far, is better.
    invariant every done in 0..at {
      seen = selectors_of(variants[done])
      if fits(seen, counts, categories) { ties_or_beats(selectors_of(variants[best]), seen) }
    }

    selectors = selectors_of(variants[at])
    if not accepts(selectors, counts, categories) { continue }
    leader = selectors_of(variants[best])
    if outranks(selectors, leader) {
      prove every done in 0..at {
        seen = selectors_of(variants[done])
        if ties_or_beats(leader, seen) { ties_or_beats(selectors, seen) }
      } by {
        beats_in_turn(selectors, leader, selectors_of(variants[done]))
      }

      best = at
    }
  }

  best
}

fn accepts(selectors: [Selector], counts: [Count], categories: [Category]) -> Bool {
  require counts.size == selectors.size, categories.size == selectors.size
  claim result == fits(selectors, counts, categories)

  for at, selector in selectors {
    is_accepted = match selector {
      :exact(exact) => counts[at] is :number(number) and number.equals(exact)
      :category(category) => categories[at] == category
      :anything => true
    }

    if not is_accepted { return false }
  }

  true
}

// Compares the keys of two variants that fit the same counts, so those of one kind are the same.
internal fn outranks(selectors: [Selector], other: [Selector]) -> Bool {
  require selectors.size == other.size
  proved require every at, mine in selectors {
    if specificity(mine) == specificity(other[at]) { mine == other[at] }
  }

  claim if result { beats(selectors, other) } else { ties_or_beats(other, selectors) }

  for at, selector in selectors {
    mine = specificity(selector)
    theirs = specificity(other[at])
    if mine != theirs { return mine > theirs }
  }

  false
}

table specificity(selector: Selector) -> Int {
  :exact(_)    => 2
  :category(_) => 1
  :anything    => 0
}

// What the text of a message's keys means. Only claims use these.

// The variants have valid keys and as many as each other, one is a catch-all, and no two mean the
// same.
spec fn is_well_formed(variants: [(Str, Str)]) -> Bool {
  (every given in variants {
    keys = given.0.bytes.word_list()
    keys.size == variants[0].0.bytes.word_list().size and every key in keys { is_key(key) }
  })
    and (any given in variants {
      every key in given.0.bytes.word_list() { key == "*" }
    })
    and every i in 0..variants.size {
      every j in 0..i { not mean_the_same(variants[i].0, variants[j].0) }
    }
}

spec fn mean_the_same(keys: [u8], other_keys: [u8]) -> Bool {
  any selectors: List<Selector> {
    spells_keys(keys, selectors) and spells_keys(other_keys, selectors)
  }
}

spec fn is_key(key: [u8]) -> Bool {
  key == "*" or (any category: Category { key == category.name }) or is_number(without_equals(key))
}

internal spec fn spells_keys(keys: [u8], selectors: [Selector]) -> Bool {
  words = keys.word_list()
  words.size == selectors.size and every at, word in words { spells_key(word, selectors[at]) }
}

internal spec fn spells_key(key: [u8], selector: Selector) -> Bool {
  match selector {
    :exact(number) => spells(without_equals(key), number)
    :category(category) => key == category.name
    :anything => key == "*"
  }
}

spec fn without_equals(key: [u8]) -> [u8] {
  if key.first() is some('=') { key[1..] } else { key }
}

// What the right choice is, in the spec's words. Only claims use these.

// The variant fits, and beats every other that does. Their order in the message plays no part.
internal spec fn Message.is_best(
  self,
  variant: Variant,
  counts: [Count],
  categories: [Category],
) -> Bool {
  fits(variant.selectors, counts, categories) and every other in @variants {
    if fits(other.selectors, counts, categories) {
      ties_or_beats(variant.selectors, other.selectors)
    }
  }
}

internal spec fn fits(selectors: [Selector], counts: [Count], categories: [Category]) -> Bool {
  selectors.size == counts.size == categories.size and every at, selector in selectors {
    selector == :anything
      or selector == :category(categories[at])
      or (counts[at] is :number(number) and selector == :exact(number))
  }
}

internal spec fn ties_or_beats(winner: [Selector], loser: [Selector]) -> Bool {
  winner == loser or beats(winner, loser)
}

// The winner has the better key for the first argument where their keys differ.
spec fn beats(winner: [Selector], loser: [Selector]) -> Bool {
  any at in 0..min(winner.size, loser.size) {
    (every earlier in 0..at { winner[earlier] == loser[earlier] })
      and is_better_key(winner[at], loser[at])
  }
}

spec fn is_better_key(winner: Selector, loser: Selector) -> Bool {
  (winner is :exact(_) and loser is not :exact(_))
    or (winner is :category(_) and loser is :anything)
}

spec fn names_exactly(variant: Variant, counts: [Count]) -> Bool {
  variant.selectors.size == counts.size and every at, count in counts {
    count is :number(number) and variant.selectors[at] == :exact(number)
  }
}
