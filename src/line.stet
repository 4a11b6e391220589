// What an argument list says, apart from how it's spelled. A Line is the halfway point in both
// directions, between the arguments and the record.

import ./option { Option, Value, can_be_passed }
import ./table { Table }

// What one mention of an option does to it.
pub type Change =
  // Replaces the value. A list is only ever set to be empty.
  | set(Value)
  // Adds one to a count.
  | increment
  // Adds an item to a list.
  | append(List<u8>)

// `option` is an index into the table's options.
pub data Setting { option: Size, change: Change }

pub data Line { command: Size? = none, settings: List<Setting> = [], operands: List<List<u8>> = [] }

pub data HelpRequest {
  // The subcommand whose page is wanted, as an index into the table's, or none for the main page.
  command: Size?,
}

// Whether each part of a Line is one that the table allows.
pub spec fn is_sound(table: Table, line: Line) -> Bool {
  (if line.command is some(command) { command < table.commands.size })
    and every setting in line.settings { is_sound_setting(table, line.command, setting) }
    and every operand in line.operands { can_be_passed(operand) }
}

pub spec fn is_sound_setting(table: Table, command: Size?, setting: Setting) -> Bool {
  is_option_of(table, command, setting.option)
    and suits(table.options[setting.option], setting.change)
}

pub spec fn is_option_of(table: Table, command: Size?, index: Size) -> Bool {
  index < table.options.size and table.options[index].belongs_to(command)
}

pub spec fn suits(option: Option, change: Change) -> Bool {
  match change {
    :set(value) => option.allows(value)
    :increment => option.kind is :count(_)
    :append(item) => option.kind is :list and can_be_passed(item)
  }
}
