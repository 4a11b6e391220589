// A caller's table of options, checked once so that every spelling has one meaning.

import ./escaping { quoted }
import ./option { Option, can_be_passed }
import ./problem { Problem }

// Two options, by their indexes, that can't both differ from their defaults. Neither may be
// required.
pub data Conflict { first: Size, second: Size }

// What the main help page says of the program.
pub data Program {
  name: Text,
  description: Text = "",
  // The words for its operands, such as `[FILE]`. They're shown if it has no subcommands.
  operand_words: Text = "",
}

// A subcommand of a table that has help.
pub data Command {
  name: Text,
  description: Text = "",
  operand_words: Text = "",
  // Whether the main page leaves it out. It's still accepted, and has a page of its own.
  is_hidden: Bool = false,
}

// `--help` isn't one of a table's options, since a record has no value for it.
pub data Help { program: Program, commands: List<Command>, letter: u8? }

pub const help_name = "help"

pub type Table {
  pub readonly options: List<Option>,
  pub readonly commands: List<Text>,
  pub readonly conflicts: List<Conflict>,
  pub readonly help: Help? = none,
}
  claim are_commands(@commands)
  claim are_options(@options, @commands.size)
  claim are_conflicts(@conflicts, @options)
  claim if @help is some(help) { is_help_for(help, @options, @commands) }

pub spec fn are_commands(commands: [Text]) -> Bool {
  every index, name in commands {
    is_name(name) and every i in 0..index { commands[i] != name }
  }
}

pub spec fn are_options(options: [Option], command_count: Int) -> Bool {
  every index, option in options {
    is_well_formed(option, command_count) and every i in 0..index { not clash(options[i], option) }
  }
}

pub spec fn are_conflicts(conflicts: [Conflict], options: [Option]) -> Bool {
  every conflict in conflicts {
    conflict.first != conflict.second
      and max(conflict.first, conflict.second) < options.size
      and not options[conflict.first].is_required
      and not options[conflict.second].is_required
  }
}

pub spec fn is_help_for(help: Help, options: [Option], commands: [Text]) -> Bool {
  help.commands.size == commands.size
    and every index, command in help.commands { command.name == commands[index] }
    and every option in options { option.name != "help" }
    and if any option in options { option.letter == 'h' } {
      help.letter is none
    } else {
      help.letter == 'h'
    }
}

// What a table asks of each option by itself.
pub spec fn is_well_formed(option: Option, command_count: Int) -> Bool {
  is_name(option.name)
    and not option.name.bytes.starts_with("no-")
    and (if option.letter is some(letter) { ' ' < letter < 0x7f and letter != '-' })
    and (if option.kind is :number(bounds) { bounds.min <= bounds.max })
    and option.allows(option.default_value)
    and every command in option.commands { command < command_count }
    and (if option.kind is :choice(words) { words.size > 0 and are_words(words) })
    and (if option.is_required {
      option.kind is :number(_) | :text | :choice(_) | :list and option.default_value.is_absent()
    })
}

pub spec fn are_words(words: [Text]) -> Bool {
  every index, word in words {
    can_be_passed(word) and every i in 0..index { words[i] != word }
  }
}

// Checks and copies a table. A record's values are in the order of `options`, and `commands` has
// the names of the subcommands.
export fn Table.new(options: [Option], commands: [Text] = [], conflicts: [Conflict] = []) -> Table
    fails Problem {
  // The table has all that the caller passed, in the same order, and nothing else.
  claim if succeeds {
    result.options == options and result.commands == commands and result.conflicts == conflicts
  }

  claim if succeeds { result.help is none }
  claim succeeds
    == (are_commands(commands)
      and are_options(options, commands.size)
      and are_conflicts(conflicts, options))

  claim if fails problem { problem.is_within(options.size, 0) }
  claim terminates

  check_commands(commands)
  check_options(options, commands.size)
  check_declared_conflicts(conflicts, options)
  Table { options, commands, conflicts }
}

// Checks and copies a table as `new` does, and turns help on.
export fn Table.with_help(
  program: Program,
  options: [Option],
  commands: [Command] = [],
  conflicts: [Conflict] = [],
) -> Table fails Problem {
  claim if succeeds {
    result.options == options
      and result.conflicts == conflicts
      and result.help is some(help)
      and help.program == program
      and help.commands == commands
  }

  claim succeeds
    == (are_commands(commands.map(command => command.name))
      and are_options(options, commands.size)
      and are_conflicts(conflicts, options)
      and every option in options { option.name != "help" })

  claim if fails problem { problem.is_within(options.size, 0) }
  claim terminates

  plain = Table(options, commands.map(command => command.name), conflicts)
  if options.find_where(option => option.name == help_name) is some(index) {
    fail bad_option(index, options[index], "has the name that asks for help")
  }

  letter: u8? = if options.any(option => option.letter == 'h') { none } else { 'h' }
  Table { ..plain, help: Help { program, commands, letter } }
}

// The letter that asks for help, if there is one.
pub fn Table.help_letter(self) -> u8? { (try @help).letter }

fn Conflict.is_within(self, option_count: Size) -> Bool {
  @first != @second and @first < option_count and @second < option_count
}

fn check_commands(commands: [Text]) fails Problem {
  claim succeeds == are_commands(commands)

  for index, name in commands {
    if not is_name(name) { fail bad_table("subcommand {quoted(name)} {needs_name}") }
    if commands[..index].has(name) { fail bad_table("subcommand {quoted(name)} is listed twice") }
  }
}

fn check_options(options: [Option], command_count: Size) fails Problem {
  claim succeeds == are_options(options, command_count)

  for index, option in options {
    if option_flaw(option, command_count) is some(flaw) { fail bad_option(index, option, flaw) }
    if options[..index].any(earlier => clash(earlier, option)) {
      fail bad_option(index, option, "has the name or the letter of an earlier option")
    }
  }
}

fn check_declared_conflicts(conflicts: [Conflict], options: [Option]) fails Problem {
  claim succeeds == are_conflicts(conflicts, options)

  if not conflicts.all(conflict => conflict.is_within(options.size)) {
    fail bad_table("a conflict needs two different options that are in the table")
  }

  // A required option always differs from its default, so the other one could never be used.
  firsts = conflicts.map(conflict => conflict.first).filter(index => options[index].is_required)
  seconds = conflicts.map(conflict => conflict.second).filter(index => options[index].is_required)
  if (firsts + seconds).min() is some(index) {
    fail bad_option(index, options[index], "can't be required and in a conflict")
  }
}

// Two options may have the same name or letter only if they belong to different subcommands.
fn clash(a: Option, b: Option) -> Bool {
  claim result
    == ((a.name == b.name or (a.letter is some(letter) and b.letter == letter))
      and (a.commands.is_empty()
        or b.commands.is_empty()
        or any command in a.commands { b.commands.has(command) }))

  look_alike = a.name == b.name or (a.letter is not none and a.letter == b.letter)
  look_alike and (a.commands.is_empty() or a.commands.any(command => b.belongs_to(command)))
}

fn option_flaw(option: Option, command_count: Size) -> Str? {
  claim (result is none) == is_well_formed(option, command_count)

  if not is_name(option.name) { return needs_name }
  if option.name.starts_with("no-") { return "can't begin with no-, which is for negations" }
  if option.letter is some(letter) and (letter == '-' or not '!' <= letter <= '~') {
    return "needs a letter that's printable ASCII, and not a space or a dash"
  }

  if option.kind is :number(bounds) and bounds.min > bounds.max { return "has an empty range" }
  if option.kind is :choice(words) and not are_choices(words) {
    return "needs one or more different words, with no zero byte"
  }

  if option.commands.any(command => command >= command_count) {
    return "belongs to a subcommand that isn't in the table"
  }

  if not option.allows(option.default_value) { return "doesn't allow its own default" }
  if option.is_required and option.kind is :flag | :count(_) {
    return "can't be required, since it's a flag or a count"
  }

  // A written list leaves out a default, and would then be refused for lacking the option.
  if option.is_required and not option.default_value.is_absent() {
    return "can't be required and have a default"
  }

  none
}

const needs_name = "needs a name that has no = or zero byte, and doesn't begin with a dash"

fn is_name(name: Str) -> Bool {
  claim result
    == (name.size > 0
      and not name.starts_with("-")
      and every byte in name.bytes { byte != '=' and byte != 0 })

  not name.is_empty() and name[0] != '-' and not name.has('=') and can_be_passed(name)
}

fn are_choices(words: [Text]) -> Bool {
  claim result == (words.size > 0 and are_words(words))

  for index, word in words {
    if not can_be_passed(word) or words[..index].has(word) { return false }
  }

  not words.is_empty()
}

fn bad_option(index: Size, option: Option, flaw: Str) -> Problem {
  Problem { ..bad_table("option {quoted(option.name)} {flaw}"), option: index }
}

fn bad_table(message: Str) -> Problem { Problem(:bad_table, message) }
