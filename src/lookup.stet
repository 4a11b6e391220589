// Finds what a typed word names.

import ./problem { Problem, quoted }
import ./table { Table }

// A long way to name an option: `--NAME`, or `--no-NAME`.
pub data Spelling { option: Size, is_negated: Bool }

// The spelling in full, without its two dashes.
pub fn Spelling.word(self, table: Table) -> Text {
  name = table.options[@option].name
  if @is_negated { "no-" + name } else { name }
}

// Finds the spelling for what was typed between `--` and any `=`.
pub fn find_spelling(table: Table, typed: [u8]) -> Spelling fails Problem {
  // No name begins with `no-`, so what does can only be a negation.
  is_negated = typed.starts_with("no-")
  name = if is_negated { typed[3..] } else { typed }

  // A full name is never an abbreviation. Otherwise `--no-log` could switch off `--log-level`.
  index =
    table.options.find_where(option => option.name.bytes == name) else return expand(table, typed)

  option = table.options[index]
  if is_negated and option.negation() is none {
    message = "--{option.name} can't be negated"
    fail Problem { reason: :unknown_option, message, option: index }
  }

  Spelling { option: index, is_negated }
}

// Finds the only spelling that begins with an abbreviation.
fn expand(table: Table, typed: [u8]) -> Spelling fails Problem {
  fitting = spellings(table).filter(spelling => spelling.word(table).bytes.starts_with(typed))
  if typed.is_empty() or fitting.is_empty() { fail unknown_option(typed) }
  if fitting.size > 1 { fail ambiguous_option(table, typed, fitting) }
  fitting[0]
}

fn spellings(table: Table) -> List<Spelling> {
  var found = List<Spelling>()
  for index, option in table.options {
    found.push(Spelling { option: index, is_negated: false })
    if option.negation() is not none { found.push(Spelling { option: index, is_negated: true }) }
  }

  found
}

fn unknown_option(typed: [u8]) -> Problem {
  Problem { reason: :unknown_option, message: "unknown option {quoted(concat(["--", typed]))}" }
}

fn ambiguous_option(table: Table, typed: [u8], fitting: [Spelling]) -> Problem {
  words = fitting.map(spelling => "--{spelling.word(table)}")
  message = "{quoted(concat(["--", typed]))} could be {words.join(" or ")}"
  Problem { reason: :ambiguous_option, message }
}

// Finds the option for the letter at `at` in a bundle such as `-vq`.
pub fn find_letter(table: Table, bundle: [u8], at: Size) -> Size fails Problem {
  require at < bundle.size

  letter = bundle[at]
  table.options.find_where(option => option.letter == letter) else {
    size = if bundle.decode_char(at) is some((_, char_size)) { char_size } else { 1 }
    message = "unknown option {quoted(concat(["-", bundle[at..].first_items(size)]))}"
    fail Problem { reason: :unknown_option, message }
  }
}
