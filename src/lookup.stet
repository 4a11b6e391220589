// Finds what a typed word names.

import /spec/naming { fits, fits_only, full_word, is_in_full, is_rival, is_usable, means, word_of }
import ./option { Option }
import ./problem { Problem, quoted }
import ./suggest
import ./table { Table, help_name }

// What a long option may be. An index is one into the table's options.
pub type Spelling =
  // `--NAME`.
  | name(Size)
  // `--no-NAME`.
  | negation(Size)
  | help

// The option that it's for, or none if it asks for help.
pub fn Spelling.option(self) -> Size? {
  match self {
    :name(index) | :negation(index) => index
    :help => none
  }
}

// The spelling in full, without its two dashes.
fn Spelling.word(self, table: Table) -> Text {
  proved require full_word(table, self) is not none
  claim is_in_full(table, self, result)

  match self {
    :name(index) => table.options[index].name
    :negation(index) => "no-" + table.options[index].name
    :help => help_name
  }
}

// Finds the spelling for what was typed between `--` and any `=`. `command` is the subcommand that
// came before it, if any.
pub fn find_spelling(table: Table, command: Size?, typed: [u8]) -> Spelling fails Problem {
  claim if succeeds { is_usable(table, command, result) }
  claim if succeeds { suggest.is_unused() }
  claim if fails problem { problem.is_within(table.options.size, 0) }

  // **Abbreviations.** What's accepted is a full spelling, or the start of exactly one. So no slip
  // is ever corrected.
  claim if succeeds {
    is_in_full(table, result, typed) or fits_only(table, command, result, typed)
  }

  // A full spelling is always accepted.
  claim every spelling: Spelling {
    if is_usable(table, command, spelling) and is_in_full(table, spelling, typed) {
      succeeds and result == spelling
    }
  }

  // So is an abbreviation that fits exactly one, unless it's empty or is itself a name.
  claim if succeeds { means(table, command, typed, result) }
  claim every spelling: Spelling {
    if means(table, command, typed, spelling) { succeeds and result == spelling }
  }

  // No name begins with `no-`, so what does can only be a negation.
  is_negated = typed.starts_with("no-")
  name = if is_negated { typed[3..] } else { typed }

  // A full name is never an abbreviation. Otherwise `--no-log` could switch off `--log-level`.
  if table.help is not none and name == help_name {
    if is_negated {
      fail Problem(:unknown_option, "--{help_name} can't be negated")
    }

    return :help
  }

  found =
    table.options.find_where(option => option.name.bytes == name and option.belongs_to(command))
  index = found else {
    if table.options.any(option => option.name.bytes == name) {
      fail misplaced_spelling(table, command, typed)
    }

    return expand(table, command, typed)
  }

  option = table.options[index]
  if is_negated and option.negation() is none {
    message = "--{option.name} can't be negated"
    fail Problem(:unknown_option, message, option: index)
  }

  if is_negated { :negation(index) } else { :name(index) }
}

// Finds the option for the letter at `at` in a bundle such as `-vq`.
pub fn find_letter(table: Table, command: Size?, bundle: [u8], at: Size) -> Size fails Problem {
  require at < bundle.size
  claim if succeeds { suggest.is_unused() }
  claim if fails problem { problem.is_within(table.options.size, 0) }
  claim if succeeds {
    result < table.options.size
      and table.options[result].letter == bundle[at]
      and table.options[result].belongs_to(command)
  }

  claim every index, option in table.options {
    if option.letter == bundle[at] and option.belongs_to(command) { succeeds and result == index }
  }

  letter = bundle[at]
  table.options.find_where(option => option.letter == letter and option.belongs_to(command))
    else fail misplaced_letter(table, letter) else unknown_letter(table, command, bundle, at)
}

// A subcommand has to be given in full, since it decides what the program does.
pub fn find_command(table: Table, typed: [u8]) -> Size fails Problem {
  claim if succeeds { suggest.is_unused() }
  claim if succeeds {
    result < table.commands.size and table.commands[result].bytes == typed
  }

  claim every index, name in table.commands {
    if name.bytes == typed { succeeds and result == index }
  }

  table.commands.find_where(name => name.bytes == typed) else fail unknown_command(table, typed)
}

// Finds the only spelling that begins with an abbreviation.
fn expand(table: Table, command: Size?, typed: [u8]) -> Spelling fails Problem {
  claim if fails problem { problem.is_within(table.options.size, 0) }
  claim if succeeds {
    not typed.is_empty()
      and is_usable(table, command, result)
      and fits_only(table, command, result, typed)
  }

  claim every spelling: Spelling {
    if not typed.is_empty()
        and is_usable(table, command, spelling)
        and fits_only(table, command, spelling, typed) {
      succeeds
    }
  }

  fitting = spellings(table, command, typed)
  if typed.is_empty() or fitting.is_empty() { fail unknown_option(table, command, typed) }
  if fitting.size > 1 {
    prove fitting[0] != fitting[1] and fitting.has(fitting[0]) and fitting.has(fitting[1])
    fail ambiguous_option(table, typed, fitting)
  }

  spelling = fitting[0]
  if spelling.option() is some(index) and not table.options[index].belongs_to(command) {
    fail misplaced_option(table, "--{spelling.word(table)}", [index])
  }

  spelling
}

// The spellings that begin with `start`, of those that a user might have in mind. Until there's a
// subcommand that's all of them, or `--t run` could be taken for a global `--trace` when run's
// `--timeout` was meant.
fn spellings(table: Table, command: Size?, start: [u8]) -> List<Spelling> {
  claim every spelling: Spelling {
    result.has(spelling) == (is_rival(table, command, spelling) and fits(table, spelling, start))
  }

  claim every i, spelling in result { not result[..i].has(spelling) }

  var found = List<Spelling>()
  for index, option in table.options {
    invariant every spelling: Spelling {
      found.has(spelling)
        == (spelling.option() is some(earlier)
          and earlier < index
          and is_rival(table, command, spelling)
          and fits(table, spelling, start))
    }

    if command is not none and not option.belongs_to(command) { continue }

    if option.name.bytes.starts_with(start) { found.push(:name(index)) }
    if negation_starts_with(option, start) and option.negation() is not none {
      found.push(:negation(index))
    }
  }

  if table.help is not none and help_name.bytes.starts_with(start) { found.push(:help) }
  found
}

// This doesn't build the negation's word, since it runs for every option on every abbreviation.
fn negation_starts_with(option: Option, start: [u8]) -> Bool {
  claim result == word_of(option, true).starts_with(start)

  rest = start.strip_prefix("no-") else return "no-".bytes.starts_with(start)
  option.name.bytes.starts_with(rest)
}

// ## Refusals

fn unknown_option(table: Table, command: Size?, typed: [u8]) -> Problem {
  message = "unknown option {quoted(concat(["--", typed]))}"
  with_likely_option(Problem(:unknown_option, message), table, command, typed)
}

// The usual slips are a letter in the wrong case, and a long name with only one dash.
fn unknown_letter(table: Table, command: Size?, bundle: [u8], at: Size) -> Problem {
  require at < bundle.size

  size = if bundle.decode_char(at) is some((_, char_size)) { char_size } else { 1 }
  message = "unknown option {quoted(concat(["-", bundle[at..].first_items(size)]))}"
  problem =
    with_likely_option(Problem(:unknown_option, message), table, command, bundle[1..].cut('=').0)
  if problem.suggestion is not none { return problem }

  for option in table.options {
    if option.letter is some(letter)
        and letter.lower_ascii() == bundle[at].lower_ascii()
        and option.belongs_to(command) {
      return suggest.with_suggestion(problem, "-{Char(letter)}")
    }
  }

  if table.help_letter() is some(letter) and letter == bundle[at].lower_ascii() {
    return suggest.with_suggestion(problem, "-{Char(letter)}")
  }

  problem
}

fn with_likely_option(take problem: Problem, table: Table, command: Size?, typed: [u8]) -> Problem {
  words = spellings(table, command, "").map(spelling => spelling.word(table))
  suggest.with_likely_word(problem, typed, words, dashes: "--")
}

fn unknown_command(table: Table, typed: [u8]) -> Problem {
  problem = Problem(:unknown_command, "unknown subcommand {quoted(typed)}")
  suggest.with_likely_word(problem, typed, table.commands)
}

fn ambiguous_option(table: Table, typed: [u8], fitting: [Spelling]) -> Problem {
  proved require every spelling in fitting { full_word(table, spelling) is not none }

  // Several subcommands may each have an option of one name. What's missing then is the subcommand.
  words = Set.of(fitting.map(spelling => "--{spelling.word(table)}")).keys()
  if words is [word] {
    return misplaced_option(table, word, fitting.filter_map(spelling => spelling.option()))
  }

  message = "{quoted(concat(["--", typed]))} could be {words.join(" or ")}"
  Problem(:ambiguous_option, message)
}

// Refuses a whole name, or that after `no-`, when no option here has that name.
fn misplaced_spelling(table: Table, command: Size?, typed: [u8]) -> Problem {
  claim result.is_within(table.options.size, 0)

  var owners = List<Size>()
  for spelling in spellings(table, none, typed) {
    if spelling.option() is some(index) and spelling.word(table).bytes == typed {
      owners.push(index)
    }
  }

  if owners.is_empty() { return unknown_option(table, command, typed) }
  misplaced_option(table, "--{typed.utf8_lossy()}", owners)
}

// Returns none if no subcommand has this letter either.
fn misplaced_letter(table: Table, letter: u8) -> Problem? {
  var owners = List<Size>()
  for index, option in table.options {
    if option.letter == letter { owners.push(index) }
  }

  if owners.is_empty() { none } else { misplaced_option(table, "-{Char(letter)}", owners) }
}

// `owners` has each option that `word` could mean, since several subcommands may have one of that
// name or letter. There's then no telling which was meant, so the problem names none of them.
pub fn misplaced_option(table: Table, word: Str, owners: [Size]) -> Problem {
  proved require every index in owners { index < table.options.size }

  var commands = List<Text>()
  for command, name in table.commands {
    if owners.any(index => table.options[index].belongs_to(command)) { commands.push(quoted(name)) }
  }

  message = "{word} has to follow the subcommand {commands.join(" or ")}"
  Problem(:misplaced_option, message, option: if owners is [only] { only } else { none })
}
