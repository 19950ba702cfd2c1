// The rules of some real languages, for the other tests to share.

pub const english = "one: i = 1 and v = 0"
pub const english_ordinals = """
  one: n % 10 = 1 and n % 100 != 11
  two: n % 10 = 2 and n % 100 != 12
  few: n % 10 = 3 and n % 100 != 13
  """

pub const czech = "one: i = 1 and v = 0; few: i = 2..4 and v = 0; many: v != 0"

pub const french = """
  one: i = 0,1
  many: e = 0 and i != 0 and i % 1000000 = 0 and v = 0 or e != 0..5
  """

// French without its rule for millions.
pub const simple_french = "one: i = 0,1"

pub const russian = """
  one: v = 0 and i % 10 = 1 and i % 100 != 11
  few: v = 0 and i % 10 = 2..4 and i % 100 != 12..14
  many: v = 0 and i % 10 = 0 or v = 0 and i % 10 = 5..9 or v = 0 and i % 100 = 11..14
  """

pub const arabic =
  "zero: n = 0; one: n = 1; two: n = 2; few: n % 100 = 3..10; many: n % 100 = 11..99"

pub const latvian = """
  zero: n % 10 = 0 or n % 100 = 11..19 or v = 2 and f % 100 = 11..19
  one: n % 10 = 1 and n % 100 != 11
    or v = 2 and f % 10 = 1 and f % 100 != 11
    or v != 2 and f % 10 = 1
  """

pub const icelandic = "one: t = 0 and i % 10 = 1 and i % 100 != 11 or t % 10 = 1 and t % 100 != 11"

// English, with a rule that no searched number meets, but that makes each category cost many steps.
pub const long_english: Text = "{english}; two: v = " + List.filled(1000, "30").join(",")
