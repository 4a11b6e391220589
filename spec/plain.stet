// The plain way to spell a Line. The writer is proved to spell it so, and the reader to get the
// same Line back. The reader accepts much else, which grammar.stet describes.

import /src/line { Change, Line, Setting }
import /src/option { Option, can_be_passed }
import /src/table { Table }

// Whether a Line has a plain spelling.
pub spec fn is_writable(table: Table, line: Line) -> Bool {
  (if line.command is some(command) { command < table.commands.size })
    and every setting in line.settings { is_writable_setting(table, line.command, setting) }
    and every operand in line.operands { can_be_passed(operand) }
}

pub spec fn is_writable_setting(table: Table, command: Size?, setting: Setting) -> Bool {
  setting.option < table.options.size
    and table.options[setting.option].belongs_to(command)
    and is_writable_change(table.options[setting.option], setting.change)
}

pub spec fn is_writable_change(option: Option, change: Change) -> Bool {
  match change {
    :set(:unset) | :increment => false
    :set(:list(items)) => option.kind is :list and items.is_empty()
    :set(value) => option.allows(value)
    :append(item) => option.kind is :list and can_be_passed(item)
  }
}

// The subcommand, then the settings, then `--` if it's needed, and then the operands.
pub spec fn spells(table: Table, line: Line, arguments: [[u8]]) -> Bool {
  arguments.size == operands_start(table, line) + line.operands.size
    and (if line.command is some(command) {
      command < table.commands.size and arguments[0] == table.commands[command].bytes
    })
    and every i, setting in line.settings {
      spells_setting(table, setting, arguments[settings_start(line) + i])
    }
    and (if has_separator(table, line) { arguments[settings_end(line)] == "--".bytes })
    and every i, operand in line.operands { arguments[operands_start(table, line) + i] == operand }
}

pub spec fn settings_start(line: Line) -> Int {
  if line.command is none { 0 } else { 1 }
}

pub spec fn settings_end(line: Line) -> Int { settings_start(line) + line.settings.size }

pub spec fn operands_start(table: Table, line: Line) -> Int {
  settings_end(line) + if has_separator(table, line) { 1 } else { 0 }
}

pub spec fn has_separator(table: Table, line: Line) -> Bool {
  any operand in line.operands { not is_plainly_operand(table, line.command, operand) }
}

pub spec fn is_plainly_operand(table: Table, command: Size?, argument: [u8]) -> Bool {
  (argument.size < 2 or argument[0] != '-') and (command is not none or table.commands.is_empty())
}

pub spec fn spells_setting(table: Table, setting: Setting, argument: [u8]) -> Bool {
  opaque
  setting.option < table.options.size
    and argument == "--".bytes + body_of(table.options[setting.option], setting.change)
}

// What follows the two dashes.
pub spec fn body_of(option: Option, change: Change) -> [u8] {
  if value_text(option, change) is some(text) { return option.name.bytes + ['='] + text }
  if is_negation(change) { "no-".bytes + option.name.bytes } else { option.name.bytes }
}

pub spec fn is_negation(change: Change) -> Bool {
  change is :set(:flag(false)) | :set(:unset) | :set(:list(_))
}

// What follows the `=`, if there is one.
pub spec fn value_text(option: Option, change: Change) -> [u8]? {
  match change {
    :set(:number(number)) => signed_decimal(number)
    :set(:text(text)) | :append(text) => text
    :set(:choice(index)) if option.kind is :choice(words) and index < words.size =>
      words[index].bytes
    else => none
  }
}
