// Finds what a typed word names.

import /spec/naming { fits_only, is_accepted, is_in_full, means }
import ./problem { Problem }
import ./refusals
import ./spelling { Spelling, spellings }
import ./suggest
import ./table { Table, help_name }

// Finds the spelling for what was typed between `--` and any `=`. `command` is the subcommand that
// came before it, if any.
pub fn find_spelling(table: Table, command: Size?, typed: [u8]) -> Spelling fails Problem {
  claim if succeeds { suggest.is_unused() }
  claim if fails problem { problem.is_within(table.options.size, 0) }

  // It accepts just the words that mean a spelling, and returns that spelling.
  claim if succeeds { means(table, command, typed, result) }
  claim every spelling: Spelling {
    if means(table, command, typed, spelling) { succeeds and result == spelling }
  }

  // The next two follow from those, but stay to catch a slip in `means`, which the grammar uses
  // too. What's accepted is a full spelling, or the start of exactly one, so no typo is corrected.
  claim if succeeds {
    is_in_full(table, result, typed) or fits_only(table, command, result, typed)
  }

  // A full spelling is always accepted.
  claim every spelling: Spelling {
    if is_accepted(table, command, spelling) and is_in_full(table, spelling, typed) {
      succeeds and result == spelling
    }
  }

  // No name begins with `no-`, so what does can only be a negation.
  is_negated = typed.starts_with("no-")
  name = if is_negated { typed[3..] } else { typed }

  // A full name is never an abbreviation. Otherwise `--no-log` could switch off `--log-level`.
  if table.help is not none and name == help_name {
    if is_negated {
      fail refusals.about_help(:unknown_option, "can't be negated")
    }

    return :help
  }

  found =
    table.options.find_where(option => option.name.bytes == name and option.belongs_to(command))
  index = found else {
    if table.options.any(option => option.name.bytes == name) {
      fail refusals.misplaced_spelling(table, typed)
        else refusals.unknown_option(table, command, typed)
    }

    return expand(table, command, typed)
  }

  if is_negated and table.options[index].negation() is none {
    fail refusals.about_option(table, index, :unknown_option, "can't be negated")
  }

  if is_negated { :negation(index) } else { :name(index) }
}

// Finds the option for the letter at `at` in a bundle such as `-vq`.
pub fn find_letter(table: Table, command: Size?, bundle: [u8], at: Size) -> Size fails Problem {
  require at < bundle.size
  claim if succeeds { suggest.is_unused() }
  claim if fails problem { problem.is_within(table.options.size, 0) }
  claim if succeeds {
    result < table.options.size
      and table.options[result].letter == bundle[at]
      and table.options[result].belongs_to(command)
  }

  claim every index, option in table.options {
    if option.letter == bundle[at] and option.belongs_to(command) { succeeds and result == index }
  }

  letter = bundle[at]
  table.options.find_where(option => option.letter == letter and option.belongs_to(command))
    else fail refusals.misplaced_letter(table, letter)
      else refusals.unknown_letter(table, command, bundle, at)
}

// A subcommand has to be given in full, since it decides what the program does.
pub fn find_command(table: Table, typed: [u8]) -> Size fails Problem {
  claim if succeeds { suggest.is_unused() }
  claim if succeeds {
    result < table.commands.size and table.commands[result].bytes == typed
  }

  claim every index, name in table.commands {
    if name.bytes == typed { succeeds and result == index }
  }

  table.commands.find_where(name => name.bytes == typed)
    else fail refusals.unknown_command(table, typed)
}

// Finds the only spelling that begins with an abbreviation.
fn expand(table: Table, command: Size?, typed: [u8]) -> Spelling fails Problem {
  claim if fails problem { problem.is_within(table.options.size, 0) }
  claim if succeeds {
    not typed.is_empty()
      and is_accepted(table, command, result)
      and fits_only(table, command, result, typed)
  }

  claim every spelling: Spelling {
    if not typed.is_empty()
        and is_accepted(table, command, spelling)
        and fits_only(table, command, spelling, typed) {
      succeeds
    }
  }

  fitting = spellings(table, command, typed)
  if typed.is_empty() or fitting.is_empty() { fail refusals.unknown_option(table, command, typed) }
  if fitting.size > 1 {
    prove fitting[0] != fitting[1] and fitting.has(fitting[0]) and fitting.has(fitting[1])
    fail refusals.ambiguous_option(table, typed, fitting)
  }

  spelling = fitting[0]
  if spelling.option() is some(index) and not table.options[index].belongs_to(command) {
    fail refusals.misplaced_option(table, "--{spelling.word(table)}", [index])
  }

  spelling
}
