import ./helpers { counts_of, message_of }
import ./languages { arabic, english, russian }
import ./rules

fn refusal(keys: [Str]) -> InvalidMessage? {
  _ = Message(keys.map(each_keys => (each_keys, "wording"))) catch e { return e }
  none
}

test "a message needs a variant with * for every argument" {
  expect refusal([]) == :no_catch_all
  expect refusal(["one", "other"]) == :no_catch_all
  expect refusal(["one *", "* one", "other other"]) == :no_catch_all
  expect refusal(["* *"]) is none and refusal(["one *", " *\t* ", "=0 =-1.5"]) is none
}

test "every variant has one key for each argument" {
  expect refusal(["* *", "one"]) == :wrong_key_count("one")
  expect refusal(["one", "* *"]) == :wrong_key_count("* *")
}

test "two variants can't have the same keys, however they're spelled" {
  expect refusal(["one", "*", "one"]) == :repeated_keys("one")
  expect refusal(["=1", "*", "01"]) == :repeated_keys("01")
  expect refusal(["=1", "=1.0", "=-1", "*"]) is none
}

test "a misspelled key is refused" {
  key = each("One", "several", "=", "=one", "=1..2", "==1", "**")
  expect refusal([key, "*"]) == :unknown_key(key)
}

// Returns the keys of the variant that's chosen.
fn chosen(rules_text: Str, keys: [Text], counts: Str) -> Text {
  message_of(keys).choose(Rules(rules_text), counts_of(counts))
}

test "an exact number beats its category, which beats the catch-all" {
  keys: List<Text> = each(["=1", "one", "few", "*"], ["*", "few", "one", "=1"])
  expect chosen(russian, keys, "1") == "=1"
  expect chosen(russian, keys, "21") == "one"
  expect chosen(russian, keys, "5") == "*"
}

test "an exact key takes only the number that's written the same way" {
  keys: List<Text> = ["=1", "=1.50", "one", "other", "*"]
  expect chosen(english, keys, "1.0") == "other" and chosen(english, keys, "1.5") == "other"
  expect chosen(english, keys, "1.50") == "=1.50"
  expect chosen(english, keys, "-1") == "one"
}

test "an exact key doesn't take a number that differs in just one digit, however many it has" {
  size = each(1..=6)
  digits = "1".repeat(size)
  at = each(0..size)
  changed = "{digits[..at]}2{digits[at + 1..]}"
  keys: List<Text> = ["={digits}.{digits}", "*"]
  expect chosen(english, keys, "{digits}.{digits}") == keys[0]
  expect chosen(english, keys, each("{changed}.{digits}", "{digits}.{changed}")) == "*"
}

test "a range is chosen by its category, and never by an exact key" {
  keys: List<Text> = ["=1", "=2", "one", "few", "*"]
  expect chosen(russian, keys, "1–2") == "few" and chosen(russian, keys, "1–1") == "one"
}

// The keys from =0 up, and then the catch-all.
fn exact_keys_below(end: Size) -> List<Text> { List.filled_by(end, at => "={at}") + ["*"] }

test "each number gets its own key among many, and the rest get the catch-all" {
  end = each(300, 3000)
  message = message_of(exact_keys_below(end))
  rules = Rules(arabic)
  for count in 0..end + end / 3 {
    expect message.choose(rules, [Count.of_int(count)])
      == if count < end { "={count}" } else { "*" }
  }
}

test "among many exact keys, in either order, each takes only its own number" {
  keys = each(exact_keys_below(300), exact_keys_below(300).reversed())
  expect chosen(arabic, keys, "299") == "=299" and chosen(arabic, keys, "007") == "=7"
  expect chosen(arabic, keys, each("300", "299.0", "-1", "1..1")) == "*"
}

test "earlier arguments decide first" {
  expect chosen(english, ["* =1 =1", "one * *", "* * *"], "1 1 1") == "one * *"
  expect chosen(english, ["one =1", "=1 *", "* *"], "1 1") == "=1 *"
  expect chosen(english, ["one *", "one one", "* *"], "1 1") == "one one"
}

test "a variant that starts well loses if a later key doesn't fit" {
  expect chosen(english, ["=1 =5", "* one", "* *"], "1 1") == "* one"
}

test "a message needs one count for each argument" {
  expect chosen(english, ["* *"], "1") fails WrongArgumentCount { expected: 2, given: 1 }
  expect chosen(english, ["*"], "1 2") fails WrongArgumentCount { expected: 1, given: 2 }
  expect chosen(english, [""], "") == ""
}

const one_or_more: Message = Message([("=1", "one"), ("*", "more")]) catch _ { panic("it's valid") }

test "a message can be a constant" {
  expect one_or_more.choose(Rules(english), counts_of("1")) == "one"
}
