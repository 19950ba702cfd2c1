fn outcome(rules: Str, keys: [Str], count: Str, max_steps: Size = 1_000_000) -> Text {
  {
    language = Rules(rules)
    message = Message(keys.map(each_keys => (each_keys, "wording")))
    _ = missing_variants(message, language, Search { max_steps })
    "{message.choose(language, [Count(count)])}"
  } catch e {
    "{e}"
  }
}

test "each failure says what's wrong" {
  expect outcome("", ["*"], "1") == "wording"
  expect outcome("", ["*"], "1,5") == `"1,5" isn't a number like 3 or -1.50, or a range like 1..3`
  expect outcome("one: n < 2", ["*"], "1") == "expected = or !=, on line 1, column 8"
  expect outcome("", ["un", "*"], "1") == `"un" isn't a category, an exact number like =1, or *`
  expect outcome("", ["*", "* *"], "1") == `"* *" doesn't have as many keys as the first variant`
  expect outcome("", ["*", "*"], "1") == `there's more than one variant for "*"`
  expect outcome("", ["other"], "1")
    == "the message needs a catch-all variant, with * for every key"
  expect outcome("", ["* *"], "1") == "the message takes 2 numbers, but was given 1"
  expect outcome("", ["*"], "1", 10) == "the search needs more than max_steps, which is 10"
}
