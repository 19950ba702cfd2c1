import random
import ./budget { TooComplex }
import ./helpers {
  counts_of, gaps, message_of, negatives, split_variants, whole_counts, with_ranges,
}
import ./languages { arabic, english, long_english, simple_french }
import ./model { any_of }
import ./plurals

const tickets = "one =0, * =0, one one, one *, * *"

// Returns the keys that some counts get once the whole list is added, which has to leave no gaps.
fn choice_once_mended(rules: Str, keys: Str, counts: Str) -> Text {
  draft = split_variants(keys)
  found = plurals.missing_variants(message_of(draft), Rules(rules))
  mended = message_of(draft + found.map(gap => gap.keys))
  expect plurals.missing_variants(mended, Rules(rules)).is_empty()
  "{mended.choose(Rules(rules), counts_of(counts))}"
}

test "adding the missing variants doesn't turn off a wording for an exact number" {
  expect choice_once_mended(simple_french, tickets, "2 0") == "other =0"
  expect choice_once_mended(simple_french, tickets, "2 1") == "other one"
  expect choice_once_mended(english, "one * =0, * =1 *, * * *", "1 1 0") == "one =1 =0"
}

test "an entry that keeps an exact key comes last, and names the wording to copy" {
  expect gaps(simple_french, tickets) == "other one (2 1), other =0 (2 0) from * =0"
  expect gaps(simple_french, "one 0, *  +00, one one, one *, * *") == gaps(simple_french, tickets)
}

test "an exact key gets no entry unless the list would take counts from it" {
  expect gaps(english, "* =1, * *") == "one other (1 0), one =1 (1 1)"
  expect gaps(english, "* =1, * *", negatives)
    == "one other (1 0), one =1 (1 1), one one (1 -1), other one (0 -1), other =1 (0 1) from * =1"

  expect gaps(simple_french, "=0, *") == "one (1)"
  expect gaps(simple_french, "=0 *, * *")
    == "one one (1 0), one other (1 2), other one (2 0), =0 one (0 0)"
}

test "an entry has the exact keys of both the old variant and the new one" {
  found = split_variants(gaps(english, "one * =0, * =1 *, * * *"))
  expect found.size == 9 and not found[..7].any(gap => gap.contains("from"))
  expect found[7] == "one other =0 (1 0 0) from one * =0"
  expect found[8] == "one =1 =0 (1 1 0) from one * =0"
}

test "an entry may put back two exact keys at once" {
  found = split_variants(gaps(english, "* =1 =1, * * *", Search { ..with_ranges, max_decimals: 0 }))
  expect found.size == 9 and not found[..8].any(gap => gap.contains("from"))
  expect found[8] == "other =1 =1 (0 1 1) from * =1 =1"
}

test "an exact key is kept even if it has more decimals than the search" {
  expect gaps(simple_french, "* =0.50, * *", whole_counts)
    == "one one (0 0), one other (0 2), one =0.50 (0 0.50), other one (2 0)"
      + ", other =0.50 (2 0.50) from * =0.50"
}

test "an entry that keeps one exact key may call for another" {
  // The counts 2, 0 and 1 keep their variant until "other =0 one" is listed for 2, 0 and 0.
  found = gaps(simple_french, "other one =1, * =0 one, * * *")
  expect found.count("from") == 2
  expect found.ends_with(
    "other =0 one (2 0 0) from * =0 one, other =0 =1 (2 0 1) from other one =1"
  )
}

test "the example of an entry that keeps an exact key has a rising range where it can" {
  found = gaps("few: v = 1; other..other: few", "few * =0, * =1 *, * * *", Search {
    ..with_ranges,
    max_decimals: 0,
  })

  expect found.ends_with("few =1 =0 (0–1 1 0) from few * =0")
}

test "looking for lost exact keys counts against max_steps" {
  search = Search { max_decimals: 0, max_steps: 500_000 }
  first = List.filled_by(300, at => "={at} *, ").join("") + "* *"
  last = List.filled_by(300, at => "* ={at}, ").join("") + "* *"
  expect gaps(english, first, search) succeeds
  expect gaps(english, last, search) fails TooComplex { .. }

  // With nothing to add, there's nothing to look for.
  expect gaps("", last, search) == ""
}

test "finding the categories of the counts that are at risk counts against max_steps" {
  keys = List.filled_by(100, at => "* ={at}, ").join("") + "* *"
  search = Search { ..negatives, max_decimals: 0, max_steps: 1_000_000 }
  expect gaps(long_english, keys, search) fails TooComplex { max_steps: 1_000_000 }
  expect gaps(long_english, keys, Search { ..search, max_steps: 2_000_000 })
    .ends_with(", other =1 (0 1) from * =1")
}

test "a long list isn't compared with all the counts that have an exact key" {
  search = Search { max_decimals: 1, max_steps: 500_000 }
  expect gaps(arabic, "* * * =0, * * * *", search).count("from") == 1
}

// A message with so few different keys that its variants often compete for the same counts.
data Crowded { keys: List<Text>, rules: Rules, search: Search, all_counts: List<List<Count>> }

fn drawn_crowded(seed: u64) -> Crowded {
  var rng = random.new(seed)
  argument_count = rng.between(2, 4)
  words = ["*", "*", "*", "one", "other", "=0", "=1"]
  var keys = Set<Text>()
  for _ in 0..rng.between(1, 8) {
    keys.add(List.filled_by(argument_count, _ => any_of(edit rng, words)).join(" "))
  }

  keys.add(List.filled(argument_count, "*").join(" "))
  rules = Rules(any_of(edit rng, [english, simple_french]))
  search = Search {
    max_decimals: 1,
    include_negatives: rng.chance(0.3),
    include_ranges: rng.chance(0.3),
  }

  // In both languages, every count looks like one of these to the keys.
  var kinds: List<Count> = [Count("0"), Count("1"), Count("2"), Count("0.5")]
  if search.include_negatives { kinds.push(Count("-1")) }
  if search.include_ranges { kinds.push(Count("0..1")) }

  var all_counts: List<List<Count>> = [[]]
  for _ in 0..argument_count {
    all_counts = all_counts.flat_map(counts => kinds.map(kind => counts + [kind]))
  }

  Crowded { keys: keys.keys(), rules, search, all_counts }
}

fn chosen_keys(translation: Message, rules: Rules, counts: [Count]) -> List<Text> {
  translation.choose(rules, counts).words().map(key => "{key}")
}

test "once the whole list is added, no counts have lost an exact key or are uncovered" (seed: u64) {
  Crowded { keys, rules, search, all_counts } = drawn_crowded(seed)
  draft = message_of(keys)
  mended = message_of(keys + plurals.missing_variants(draft, rules, search).map(gap => gap.keys))
  for counts in all_counts {
    after = chosen_keys(mended, rules, counts)
    for at, key in chosen_keys(draft, rules, counts) {
      if key.starts_with("=") { expect after[at] == key }
      expect after[at] != "*" or rules.category(counts[at]) == :other
    }
  }
}

// Returns the keys that the counts get from `longer`, with their lost exact keys put back, or none
// if they lose none.
fn put_back(draft: Message, longer: Message, rules: Rules, counts: [Count]) -> Text? {
  after = chosen_keys(longer, rules, counts)
  var keys = copy after
  for at, key in chosen_keys(draft, rules, counts) {
    if key.starts_with("=") { keys[at] = key }
  }

  if keys == after { none } else { keys.join(" ") }
}

test "the last entries are those that adding the list again and again calls for" (seed: u64) {
  Crowded { keys, rules, search, all_counts } = drawn_crowded(seed)
  draft = message_of(keys)
  found = plurals.missing_variants(draft, rules, search)

  var done = found.count(gap => gap.copy_from is none)
  loop {
    longer = message_of(keys + found[..done].map(gap => gap.keys))
    needed = Set.of(all_counts.filter_map(counts => put_back(draft, longer, rules, counts)))
    if needed.is_empty() { break }

    next = found[done..].first_items(needed.size)
    expect Set.of(next.map(gap => gap.keys)) == needed
    for gap in next {
      expect put_back(draft, longer, rules, gap.example) == gap.keys
      expect gap.copy_from == "{draft.choose(rules, gap.example)}"
    }

    done += needed.size
  }

  expect done == found.size
}
