// A message's variants, and the choice among them.

import ./number { Count, Number }
import ./rules { Category }

// What a variant asks of one argument.
internal type Selector = exact(Number) | category(Category) | anything

internal data Variant { selectors: List<Selector>, wording: Text }

pub type Message { pub readonly argument_count: Size, internal readonly variants: List<Variant> }
  claim every variant in @variants { variant.selectors.size == @argument_count }

  // There's a catch-all.
  claim any variant in @variants {
    every selector in variant.selectors { selector == :anything }
  }

  // No two variants have the same keys.
  claim every i in 0..@variants.size {
    every j in 0..i { @variants[i].selectors != @variants[j].selectors }
  }

pub type InvalidMessage =
  | unknown_key(Text)
  | wrong_key_count(Text)
  | repeated_keys(Text)
  | no_catch_all

InvalidMessage is Shown {
  fn text(self) -> Text {
    match self {
      :unknown_key(key) => "\"{key}\" isn't a category, an exact number like =1, or *"
      :wrong_key_count(keys) => "\"{keys}\" doesn't have as many keys as the first variant"
      :repeated_keys(keys) => "there's more than one variant for \"{keys}\""
      :no_catch_all => "the message needs a catch-all variant, with * for every key"
    }
  }
}

// Makes a message from pairs of keys and a wording, such as ("=0 few", "..."). There's a key for
// each argument, which is an exact number, a category or "*". One variant has to have only "*".
pub fn Message.new(variants: [(Str, Str)]) -> Message fails InvalidMessage {
  claim if succeeds {
    result.variants.size == variants.size
      and every at, given in variants { result.variants[at].wording == given.1 }
  }

  var parsed = List<Variant>(), seen = Set<List<Selector>>()
  for (keys, wording) in variants {
    selectors = parse_keys(keys)
    if parsed.first() is some(first) and first.selectors.size != selectors.size {
      fail :wrong_key_count(keys)
    }

    if seen.has(selectors) { fail :repeated_keys(keys) }
    seen.add(selectors)
    parsed.push(Variant { selectors, wording })
  }

  catch_all = parsed.first_where(is_catch_all) else fail :no_catch_all
  Message { argument_count: catch_all.selectors.size, variants: parsed }
}

fn is_catch_all(variant: Variant) -> Bool {
  variant.selectors.all(selector => selector == :anything)
}

fn parse_keys(keys: Str) -> List<Selector> fails InvalidMessage {
  var selectors = List<Selector>()
  for key in keys.words() { selectors.push(parse_key(key) else fail :unknown_key(key)) }
  selectors
}

fn parse_key(key: Str) -> Selector? {
  if key == "*" { return :anything }
  if Category.from_name(key) is some(category) { return :category(category) }
  :exact(try number.parse(key.trim_prefix("=")))
}
