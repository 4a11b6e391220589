// What any argument list says, however a person typed it. The reader is proved to accept just these
// lists, and to read them so. Each function returns none for what's refused.

import /src/line { Change, Setting }
import /src/option { Option }
import /src/spelling { Spelling }
import /src/table { Table }
import ./naming { means }

// What the arguments so far have said.
pub spec data Reading {
  command: Size?,
  settings: List<Setting>,
  operands: List<List<u8>>,
  // The option whose value is the next argument.
  waiting: Size?,
  // Whether there has been a `--`.
  options_ended: Bool,
  help: HelpStage,
}

pub type HelpStage =
  | not_asked
  // The next argument may still name the subcommand.
  | just_asked
  // No more arguments are read.
  | settled

pub spec fn reading_of(table: Table, arguments: [[u8]]) -> Reading? {
  last = arguments.last() else return Reading {
    command: none,
    settings: [],
    operands: [],
    waiting: none,
    options_ended: false,
    help: :not_asked,
  }

  after_argument(table, try reading_of(table, arguments[..arguments.size - 1]), last)
}

pub spec fn after_argument(table: Table, before: Reading, argument: [u8]) -> Reading? {
  opaque
  if before.help is :settled { return before }
  if before.help is :just_asked {
    command = before.command else table.commands.find_where(name => name.bytes == argument)
    return Reading { ..before, command, help: :settled }
  }

  if before.waiting is some(index) {
    return after_value(table, Reading { ..before, waiting: none }, index, argument)
  }

  if not before.options_ended {
    if argument == "--" { return Reading { ..before, options_ended: true } }
    if argument.starts_with("--") { return after_long(table, before, argument[2..]) }
    if argument.starts_with("-") and argument != "-" {
      return after_letters(table, before, argument, 1)
    }

    if before.command is none and not table.commands.is_empty() {
      command = try table.commands.find_where(name => name.bytes == argument)
      return Reading { ..before, command }
    }
  }

  if is_c_string(argument) {
    Reading { ..before, operands: before.operands + [argument] }
  } else {
    none
  }
}

// `body` is what follows the two dashes.
pub spec fn after_long(table: Table, before: Reading, body: [u8]) -> Reading? {
  opaque
  (typed, value) = body.cut('=')
  after_spelling(table, before, try spelling_of(table, before.command, typed), value)
}

pub spec fn after_spelling(
  table: Table,
  before: Reading,
  spelling: Spelling,
  value: [u8]?,
) -> Reading? {
  match (spelling, value) {
    (:name(index), some(text)) => after_value(table, before, index, text)
    (:name(index), none) => after_bare(before, index, try table.options.get(index))
    (:negation(index), none) =>
      after_change(before, index, :set(try (try table.options.get(index)).negation()))
    (:help, none) => Reading { ..before, help: :just_asked }
    (:negation(_) | :help, some(_)) => none
  }
}

pub spec fn spelling_of(table: Table, command: Size?, typed: [u8]) -> Spelling? {
  opaque

  claim if result is some(spelling) { means(table, command, typed, spelling) }
  claim if result is none {
    every spelling: Spelling { not means(table, command, typed, spelling) }
  }

  for index, _ in table.options {
    invariant every spelling: Spelling {
      if spelling.option() is some(earlier) and earlier < index {
        not means(table, command, typed, spelling)
      }
    }

    if means(table, command, typed, :name(index)) { return :name(index) }
    if means(table, command, typed, :negation(index)) { return :negation(index) }
  }

  if means(table, command, typed, :help) { :help } else { none }
}

// Reads a bundle's letters from `at` on.
pub spec fn after_letters(table: Table, before: Reading, bundle: [u8], at: Int) -> Reading? {
  claim if result is some(after) { after.options_ended == before.options_ended }
  claim if result is some(after) and table.help is none { after.help == before.help }
  decreases max(bundle.size - at, 0)

  letter = bundle.get(at) else return before
  if table.help is some(help) and help.letter == letter {
    return Reading { ..before, help: :just_asked }
  }

  index = try table.options.find_where(
    option => option.letter == letter and option.belongs_to(before.command)
  )
  option = table.options[index]
  if option.kind is :flag | :count(_) or at == bundle.size - 1 {
    after_letters(table, after_bare(before, index, option), bundle, at + 1)
  } else {
    after_value(table, before, index, bundle[at + 1..])
  }
}

pub spec fn after_bare(before: Reading, index: Size, option: Option) -> Reading {
  match option.kind {
    :flag => after_change(before, index, :set(:flag(true)))
    :count(_) => after_change(before, index, :increment)
    else => Reading { ..before, waiting: index }
  }
}

pub spec fn after_value(table: Table, before: Reading, index: Size, text: [u8]) -> Reading? {
  after_change(before, index, try change_of(try table.options.get(index), text))
}

// What it does to give an option this text. A choice's word has to be exact.
pub spec fn change_of(option: Option, text: [u8]) -> Change? {
  opaque
  match option.kind {
    :flag => none
    :count(limit) => number_within(text, 0, limit)
    :number(bounds) => number_within(text, bounds.min, bounds.max)
    :text => if is_c_string(text) { :set(:text(text)) } else { none }
    :choice(words) => :set(:choice(try words.find_where(word => word.bytes == text)))
    :list => if is_c_string(text) { :append(text) } else { none }
  }
}

pub spec fn number_within(text: [u8], least: Int, most: Int) -> Change? {
  number = try parsed_int(text)
  if least <= number <= most { :set(:number(number)) } else { none }
}

pub spec fn after_change(before: Reading, option: Size, change: Change) -> Reading {
  Reading { ..before, settings: before.settings + [Setting { option, change }] }
}

// The size is the most that any list in code can have.
pub spec fn is_c_string(bytes: [u8]) -> Bool { bytes.size <= 1 << 48 and not bytes.has(0) }

// No later argument makes up for one that's refused.
pub proof fn stays_refused(table: Table, arguments: [[u8]], count: Int) {
  require 0 <= count <= arguments.size, reading_of(table, arguments[..count]) is none
  claim reading_of(table, arguments) is none
}

// After a request for help, only the next argument matters, and only if it names the subcommand.
pub proof fn stays_a_request(table: Table, arguments: [[u8]], count: Int) {
  require 0 <= count <= arguments.size
  require reading_of(table, arguments[..count]) is some(asked) and asked.help is :just_asked

  claim if count < arguments.size and reading_of(table, arguments[..count]) is some(asked) {
    reading_of(table, arguments) == after_argument(table, asked, arguments[count])
  }

  decreases arguments.size

  if count + 1 < arguments.size {
    stays_a_request(table, arguments[..arguments.size - 1], count)
  }
}

pub proof fn asks_only_with_help(table: Table, arguments: [[u8]]) {
  require table.help is none
  claim if reading_of(table, arguments) is some(reading) { reading.help is :not_asked }
}
