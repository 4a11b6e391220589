// The ways to spell a table's long options.

import /spec/naming { fits, full_word, is_in_full, is_rival, word_of }
import ./option { Option }
import ./table { Table, help_name }

// What a long option may be. An index is one into the table's options.
pub type Spelling =
  // `--NAME`.
  | name(Size)
  // `--no-NAME`.
  | negation(Size)
  | help

// The option that it's for, or none if it asks for help.
pub fn Spelling.option(self) -> Size? {
  match self {
    :name(index) | :negation(index) => index
    :help => none
  }
}

// The spelling in full, without its two dashes.
pub fn Spelling.word(self, table: Table) -> Text {
  proved require full_word(table, self) is not none
  claim is_in_full(table, self, result)

  match self {
    :name(index) => table.options[index].name
    :negation(index) => "no-" + table.options[index].name
    :help => help_name
  }
}

// The spellings that begin with `start`, of those that a user might have in mind. Until there's a
// subcommand that's all of them, or `--t run` could be taken for a global `--trace` when run's
// `--timeout` was meant.
pub fn spellings(table: Table, command: Size?, start: [u8]) -> List<Spelling> {
  claim every spelling: Spelling {
    result.has(spelling) == (is_rival(table, command, spelling) and fits(table, spelling, start))
  }

  claim every i, spelling in result { not result[..i].has(spelling) }

  var found = List<Spelling>()
  for index, option in table.options {
    invariant every spelling: Spelling {
      found.has(spelling)
        == (spelling.option() is some(earlier)
          and earlier < index
          and is_rival(table, command, spelling)
          and fits(table, spelling, start))
    }

    if command is not none and not option.belongs_to(command) { continue }

    if option.name.bytes.starts_with(start) { found.push(:name(index)) }
    if negation_starts_with(option, start) and option.negation() is not none {
      found.push(:negation(index))
    }
  }

  if table.help is not none and help_name.bytes.starts_with(start) { found.push(:help) }
  found
}

// This doesn't build the negation's word, since it runs for every option on every abbreviation.
fn negation_starts_with(option: Option, start: [u8]) -> Bool {
  claim result == word_of(option, true).starts_with(start)

  rest = start.strip_prefix("no-") else return "no-".bytes.starts_with(start)
  option.name.bytes.starts_with(rest)
}
