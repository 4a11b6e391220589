// Words the problems with an option or a subcommand, whether it was typed or is in a record.

import /spec/naming { full_word }
import ./escaping { quoted }
import ./problem { Problem, Reason }
import ./spelling { Spelling, spellings }
import ./suggest
import ./table { Table, help_name }

// A complaint about one option, such as "needs a value", which follows its name in the message.
pub fn about_option(table: Table, index: Size, reason: Reason, complaint: Str) -> Problem {
  proved require index < table.options.size

  Problem(reason, "--{table.options[index].name} {complaint}", option: index)
}

// The same for `--help`, which isn't one of the table's options.
pub fn about_help(reason: Reason, complaint: Str) -> Problem {
  Problem(reason, "--{help_name} {complaint}")
}

// ## Words that name nothing, or several things

pub fn unknown_option(table: Table, command: Size?, typed: [u8]) -> Problem {
  message = "unknown option {quoted(concat(["--", typed]))}"
  with_likely_option(Problem(:unknown_option, message), table, command, typed)
}

// The usual slips are a letter in the wrong case, and a long name with only one dash.
pub fn unknown_letter(table: Table, command: Size?, bundle: [u8], at: Size) -> Problem {
  require at < bundle.size

  size = if bundle.decode_char(at) is some((_, char_size)) { char_size } else { 1 }
  message = "unknown option {quoted(concat(["-", bundle[at..].first_items(size)]))}"
  problem =
    with_likely_option(Problem(:unknown_option, message), table, command, bundle[1..].cut('=').0)
  if problem.suggestion is not none { return problem }

  for letter in letters(table, command) {
    if letter.lower_ascii() == bundle[at].lower_ascii() {
      return suggest.with_suggestion(problem, "-{Char(letter)}")
    }
  }

  problem
}

// The letters that are accepted after `command`, in the table's order, and then help's.
fn letters(table: Table, command: Size?) -> List<u8> {
  var found = List<u8>()
  for option in table.options {
    if option.letter is some(letter) and option.belongs_to(command) { found.push(letter) }
  }

  if table.help_letter() is some(letter) { found.push(letter) }
  found
}

fn with_likely_option(take problem: Problem, table: Table, command: Size?, typed: [u8]) -> Problem {
  words = spellings(table, command, "").map(spelling => spelling.word(table))
  suggest.with_likely_word(problem, typed, words, dashes: "--")
}

pub fn unknown_command(table: Table, typed: [u8]) -> Problem {
  problem = Problem(:unknown_command, "unknown subcommand {quoted(typed)}")
  suggest.with_likely_word(problem, typed, table.commands)
}

pub fn ambiguous_option(table: Table, typed: [u8], fitting: [Spelling]) -> Problem {
  proved require every spelling in fitting { full_word(table, spelling) is not none }

  // Several subcommands may each have an option of one name. What's missing then is the subcommand.
  words = Set.of(fitting.map(spelling => "--{spelling.word(table)}")).keys()
  if words is [word] {
    return misplaced_option(table, word, fitting.filter_map(spelling => spelling.option()))
  }

  message = "{quoted(concat(["--", typed]))} could be {words.join(" or ")}"
  Problem(:ambiguous_option, message)
}

// ## Options that belong to another subcommand

// Returns none if no subcommand has this spelling in full either.
pub fn misplaced_spelling(table: Table, typed: [u8]) -> Problem? {
  claim if result is some(problem) { problem.is_within(table.options.size, 0) }

  var owners = List<Size>()
  for spelling in spellings(table, none, typed) {
    if spelling.option() is some(index) and spelling.word(table).bytes == typed {
      owners.push(index)
    }
  }

  if owners.is_empty() { none } else { misplaced_option(table, "--{typed.utf8_lossy()}", owners) }
}

// Returns none if no subcommand has this letter either.
pub fn misplaced_letter(table: Table, letter: u8) -> Problem? {
  var owners = List<Size>()
  for index, option in table.options {
    if option.letter == letter { owners.push(index) }
  }

  if owners.is_empty() { none } else { misplaced_option(table, "-{Char(letter)}", owners) }
}

// `owners` has each option that `word` could mean, since several subcommands may have one of that
// name or letter. There's then no telling which was meant, so the problem names none of them.
pub fn misplaced_option(table: Table, word: Str, owners: [Size]) -> Problem {
  proved require every index in owners { index < table.options.size }

  var commands = List<Text>()
  for command, name in table.commands {
    if owners.any(index => table.options[index].belongs_to(command)) { commands.push(quoted(name)) }
  }

  message = "{word} has to follow the subcommand {commands.join(" or ")}"
  Problem(:misplaced_option, message, option: if owners is [only] { only } else { none })
}
