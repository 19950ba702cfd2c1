// Chooses a message's wording for one or more numbers, from plural rules that the caller supplies.

pub module

import ./number

// Rules, messages and numbers may all come from outside, and none of them should cause a crash.
must only panic explicitly

pub type Digit = number.Digit

pub type Number = number.Number
pub type Count = number.Count
pub type InvalidNumber = number.InvalidNumber
