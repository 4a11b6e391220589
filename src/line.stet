// What an argument list says, apart from how it's spelled. A Line is the halfway point in both
// directions, between the arguments and the record.

import ./option { Value }

// What one mention of an option does to it.
pub type Change =
  // Replaces the value. A list is only ever set to be empty.
  | set(Value)
  // Adds one to a count.
  | increment
  // Adds an item to a list.
  | append(List<u8>)

// `option` is an index into the table's options.
pub data Setting { option: Size, change: Change }

pub data Line { command: Size? = none, settings: List<Setting> = [], operands: List<List<u8>> = [] }
