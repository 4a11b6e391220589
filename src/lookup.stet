// Finds what a typed word names.

import ./problem { Problem, quoted }
import ./table { Table }

// A long way to name an option: `--NAME`, or `--no-NAME`.
pub data Spelling { option: Size, is_negated: Bool }

// Finds the spelling for what was typed between `--` and any `=`.
pub fn find_spelling(table: Table, typed: [u8]) -> Spelling fails Problem {
  find_in_full(table, typed) else {
    message = "unknown option {quoted(concat(["--", typed]))}"
    fail Problem { reason: :unknown_option, message }
  }
}

// No name begins with `no-`, so what does can only be a negation.
fn find_in_full(table: Table, typed: [u8]) -> Spelling? {
  is_negated = typed.starts_with("no-")
  name = if is_negated { typed[3..] } else { typed }
  index = try table.options.find_where(option => option.name.bytes == name)
  if is_negated and table.options[index].negation() is none { return none }
  Spelling { option: index, is_negated }
}

// Finds the option for the letter at `at` in a bundle such as `-vq`.
pub fn find_letter(table: Table, bundle: [u8], at: Size) -> Size fails Problem {
  require at < bundle.size

  letter = bundle[at]
  table.options.find_where(option => option.letter == letter) else {
    size = if bundle.decode_char(at) is some((_, char_size)) { char_size } else { 1 }
    message = "unknown option {quoted(concat(["-", bundle[at..].first_items(size)]))}"
    fail Problem { reason: :unknown_option, message }
  }
}
