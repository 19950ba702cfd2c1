// Chooses a message's wording for one or more numbers, from plural rules that the caller supplies.

pub module

import scan
import ./budget
import ./message
import ./number
import ./rules as plural_rules
import ./sampling

// Rules, messages and numbers may all come from outside, and none of them should cause a crash.
must only panic explicitly

pub type Number = number.Number
pub type Count = number.Count
pub type InvalidNumber = number.InvalidNumber

pub type Category = plural_rules.Category
pub type Rules = plural_rules.Rules
pub type InvalidRules = scan.ParseError

pub type Message = message.Message
pub type InvalidMessage = message.InvalidMessage
pub type WrongArgumentCount = message.WrongArgumentCount

pub type Search = sampling.Search
pub type TooComplex = budget.TooComplex
pub type SampleCount = sampling.SampleCount
pub type Samples = sampling.Samples

// Returns the first `count` integers and the first `count` decimals of each category, from 0 up. A
// category is left out only if none of the numbers that `search` covers is in it.
pub fn samples(rules: Rules, count: SampleCount = 5, search: Search = Search {}) -> List<Samples>
    fails TooComplex {
  sampling.samples(rules, count, search)
}
