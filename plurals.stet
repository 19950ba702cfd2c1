// Chooses a message's wording for one or more numbers, from plural rules that the caller supplies.

pub module

import scan
import ./message
import ./number
import ./rules

// Rules, messages and numbers may all come from outside, and none of them should cause a crash.
must only panic explicitly

pub type Number = number.Number
pub type Count = number.Count
pub type InvalidNumber = number.InvalidNumber

pub type Category = rules.Category
pub type Rules = rules.Rules
pub type InvalidRules = scan.ParseError

pub type Message = message.Message
pub type InvalidMessage = message.InvalidMessage
pub type WrongArgumentCount = message.WrongArgumentCount
