// Finds what a typed word names.

import ./option { Option }
import ./problem { Problem, quoted }
import ./suggest
import ./table { Table }

// A long way to name an option: `--NAME`, or `--no-NAME`.
pub data Spelling { option: Size, is_negated: Bool }

// The spelling in full, without its two dashes.
pub fn Spelling.word(self, table: Table) -> Text {
  name = table.options[@option].name
  if @is_negated { "no-" + name } else { name }
}

// Finds the spelling for what was typed between `--` and any `=`. `command` is the subcommand that
// came before it, if any.
pub fn find_spelling(table: Table, command: Size?, typed: [u8]) -> Spelling fails Problem {
  // No name begins with `no-`, so what does can only be a negation.
  is_negated = typed.starts_with("no-")
  name = if is_negated { typed[3..] } else { typed }

  // A full name is never an abbreviation. Otherwise `--no-log` could switch off `--log-level`.
  index = find_option(table, command, option => option.name.bytes == name)
    else return expand(table, command, typed)

  option = table.options[index]
  if is_negated and option.negation() is none {
    message = "--{option.name} can't be negated"
    fail Problem { reason: :unknown_option, message, option: index }
  }

  Spelling { option: index, is_negated }
}

// Finds the option for the letter at `at` in a bundle such as `-vq`.
pub fn find_letter(table: Table, command: Size?, bundle: [u8], at: Size) -> Size fails Problem {
  require at < bundle.size

  letter = bundle[at]
  find_option(table, command, option => option.letter == letter)
    else fail unknown_letter(table, command, bundle, at)
}

// A subcommand has to be given in full, since it decides what the program does.
pub fn find_command(table: Table, typed: [u8]) -> Size fails Problem {
  table.commands.find_where(name => name.bytes == typed) else fail unknown_command(table, typed)
}

// Fails if the only options that match belong to other subcommands.
fn find_option(table: Table, command: Size?, matches: pure fn(Option) -> Bool) -> Size?
    fails Problem {
  found = table.options.find_where(option => matches(option) and option.belongs_to(command))
  if found is none and table.options.find_where(option => matches(option)) is some(elsewhere) {
    fail misplaced_option(table, elsewhere)
  }

  found
}

// Finds the only spelling that begins with an abbreviation.
fn expand(table: Table, command: Size?, typed: [u8]) -> Spelling fails Problem {
  fitting =
    spellings(table, command).filter(spelling => spelling.word(table).bytes.starts_with(typed))
  if typed.is_empty() or fitting.is_empty() { fail unknown_option(table, command, typed) }
  if fitting.size > 1 { fail ambiguous_option(table, typed, fitting) }

  index = fitting[0].option
  if not table.options[index].belongs_to(command) { fail misplaced_option(table, index) }
  fitting[0]
}

// The spellings that a user might have in mind. Until there's a subcommand that's all of them, or
// `--t run` could be taken for a global `--trace` when run's `--timeout` was meant.
fn spellings(table: Table, command: Size?) -> List<Spelling> {
  var found = List<Spelling>()
  for index, option in table.options {
    if command is none or option.belongs_to(command) {
      found.push(Spelling { option: index, is_negated: false })
      if option.negation() is not none { found.push(Spelling { option: index, is_negated: true }) }
    }
  }

  found
}

// ## Refusals

fn unknown_option(table: Table, command: Size?, typed: [u8]) -> Problem {
  message = "unknown option {quoted(concat(["--", typed]))}"
  with_likely_option(Problem { reason: :unknown_option, message }, table, command, typed)
}

// The usual slips are a letter in the wrong case, and a long name with only one dash.
fn unknown_letter(table: Table, command: Size?, bundle: [u8], at: Size) -> Problem {
  require at < bundle.size

  size = if bundle.decode_char(at) is some((_, char_size)) { char_size } else { 1 }
  message = "unknown option {quoted(concat(["-", bundle[at..].first_items(size)]))}"
  problem = with_likely_option(
    Problem { reason: :unknown_option, message },
    table,
    command,
    bundle[1..].cut('=').0,
  )
  if problem.suggestion is not none { return problem }

  for option in table.options {
    if option.letter is some(letter)
        and letter.lower_ascii() == bundle[at].lower_ascii()
        and option.belongs_to(command) {
      return suggest.with_suggestion(problem, "-{Char(letter)}")
    }
  }

  problem
}

fn with_likely_option(take problem: Problem, table: Table, command: Size?, typed: [u8]) -> Problem {
  words = spellings(table, command).map(spelling => spelling.word(table))
  suggest.with_likely_word(problem, typed, words, dashes: "--")
}

fn unknown_command(table: Table, typed: [u8]) -> Problem {
  problem = Problem { reason: :unknown_command, message: "unknown subcommand {quoted(typed)}" }
  suggest.with_likely_word(problem, typed, table.commands)
}

fn ambiguous_option(table: Table, typed: [u8], fitting: [Spelling]) -> Problem {
  words = fitting.map(spelling => "--{spelling.word(table)}")
  message = "{quoted(concat(["--", typed]))} could be {words.join(" or ")}"
  Problem { reason: :ambiguous_option, message }
}

pub fn misplaced_option(table: Table, index: Size) -> Problem {
  option = table.options[index]
  commands = option.commands.map(command => quoted(table.commands[command]))
  message = "--{option.name} has to follow the subcommand {commands.join(" or ")}"
  Problem { reason: :misplaced_option, message, option: index }
}
