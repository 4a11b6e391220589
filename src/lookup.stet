// Finds what a typed word names.

import ./problem { Problem, quoted }
import ./table { Table }

// A long way to name an option: `--NAME`, or `--no-NAME`.
pub data Spelling { option: Size, is_negated: Bool }

// Finds the spelling for what was typed between `--` and any `=`.
pub fn find_spelling(table: Table, typed: [u8]) -> Spelling fails Problem {
  find_in_full(table, typed) else {
    message = "unknown option {quoted(concat(["--", typed]))}"
    fail Problem { reason: :unknown_option, message }
  }
}

// No name begins with `no-`, so what does can only be a negation.
fn find_in_full(table: Table, typed: [u8]) -> Spelling? {
  is_negated = typed.starts_with("no-")
  name = if is_negated { typed[3..] } else { typed }
  index = try table.options.find_where(option => option.name.bytes == name)
  if is_negated and table.options[index].negation() is none { return none }
  Spelling { option: index, is_negated }
}
