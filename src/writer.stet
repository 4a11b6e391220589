// Writes a Line as an argument list.
//
// Options are written with their full names, and each value is joined on with `=`. So no value can
// be mistaken for an option, and the list means the same to a program that has more options.

import /spec/plain
import ./line { Line, Setting }
import ./option { Option }
import ./reader { looks_like_option }
import ./table { Table }

pub fn write_line(table: Table, line: Line) -> List<List<u8>> {
  proved require plain.is_writable(table, line)
  claim plain.spells(table, line, result)

  var arguments = List<List<u8>>()
  if line.command is some(command) { arguments.push(copy table.commands[command].bytes) }
  for setting in line.settings { arguments.push(write_setting(table, setting)) }

  if needs_separator(table, line) { arguments.push(copy "--".bytes) }
  arguments.extend(line.operands)
  arguments
}

// Whether an operand would be read as an option or a subcommand, without `--` before it.
fn needs_separator(table: Table, line: Line) -> Bool {
  claim result == plain.has_separator(table, line)

  expects_command = line.command is none and not table.commands.is_empty()
  line.operands.any(operand => expects_command or looks_like_option(operand))
}

fn write_setting(table: Table, setting: Setting) -> List<u8> {
  proved require setting.option < table.options.size
  proved require plain.is_writable_change(table.options[setting.option], setting.change)
  claim plain.spells_setting(table, setting, result)

  option = table.options[setting.option]
  match setting.change {
    :set(:flag(true)) | :increment => concat(["--", option.name])
    :set(:flag(false)) | :set(:unset) | :set(:list(_)) => concat(["--no-", option.name])
    :set(:number(number)) => write_with_value(option, "{number}")
    :set(:text(text)) | :append(text) => write_with_value(option, text)
    :set(:choice(index)) => {
      :choice(words) = option.kind else panic("only a choice is set to a word")
      write_with_value(option, words[index])
    }
  }
}

fn write_with_value(option: Option, text: [u8]) -> List<u8> {
  concat(["--", option.name, "=", text])
}
