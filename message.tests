fn refusal(keys: [Str]) -> InvalidMessage? {
  _ = Message(keys.map(each_keys => (each_keys, "wording"))) catch e { return e }
  none
}

test "a message needs a variant with * for every argument" {
  expect refusal([]) == :no_catch_all
  expect refusal(["one", "other"]) == :no_catch_all
  expect refusal(["one *", "* one", "other other"]) == :no_catch_all
  expect refusal(["* *"]) is none and refusal(["one *", " *\t* ", "=0 =-1.5"]) is none
}

test "every variant has one key for each argument" {
  expect refusal(["* *", "one"]) == :wrong_key_count("one")
  expect refusal(["one", "* *"]) == :wrong_key_count("* *")
}

test "two variants can't have the same keys, however they're spelled" {
  expect refusal(["one", "*", "one"]) == :repeated_keys("one")
  expect refusal(["=1", "*", "01"]) == :repeated_keys("01")
  expect refusal(["=1", "=1.0", "=-1", "*"]) is none
}

test "a misspelled key is refused" {
  key = each("One", "several", "=", "=one", "=1..2", "==1", "**")
  expect refusal([key, "*"]) == :unknown_key(key)
}
