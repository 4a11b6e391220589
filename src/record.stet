// The typed result of parsing, and how it follows from a Line and gives one back.

import ./line { Line, Setting }
import ./lookup
import ./option { Option, Value, check_operand }
import ./problem { Problem }
import ./table { Table }

pub data Record {
  // The subcommand, if one was given, as an index into the table's.
  command: Size?,
  // One for each option, in the table's order. Those of other subcommands have their defaults.
  values: List<Value>,
  // The arguments that aren't options.
  operands: List<List<u8>>,
}

// ## From a Line

pub fn record_of(table: Table, take line: Line) -> Record fails Problem {
  var values = List<Value>()
  for index, option in table.options {
    value = value_after(option, line.settings.filter(setting => setting.option == index)) else {
      message = "--{option.name} is given too many times, since it needs {option.wanted()}"
      fail Problem { reason: :bad_value, message, option: index }
    }

    values.push(value)
  }

  check_conflicts(table, values)
  Record { command: line.command, values, operands: line.operands }
}

// Returns what an option holds after its own settings, or none if a count goes over its limit.
fn value_after(option: Option, settings: [Setting]) -> Value? {
  var value = option.default_value
  for at, setting in settings {
    match setting.change {
      :set(given) => value = given
      :increment => {
        :number(count) = value else panic("only a count is incremented")
        value = :number(try count.checked_add(1))
        if not option.allows(value) { return none }
      }
      // The first item replaces the default list, and doesn't add to it.
      :append(item) if at == 0 => value = :list([item])
      :append(item) => {
        :list(items) = edit value else panic("only a list is appended to")
        items.push(item)
      }
    }
  }

  value
}

// ## To a Line

// Fails if no argument list would parse to this record.
pub fn line_of(table: Table, record: Record) -> Line fails Problem {
  check_record(table, record)

  var settings = List<Setting>()
  for index, option in table.options {
    settings.append(settings_for(index, option, record.values[index]))
  }

  Line { command: record.command, settings, operands: record.operands }
}

fn settings_for(index: Size, option: Option, value: Value) -> List<Setting> {
  if value == option.default_value { return [] }
  if value is :list(items) and not items.is_empty() {
    return items.map(item => Setting { option: index, change: :append(item) })
  }

  [Setting { option: index, change: :set(value) }]
}

// ## Checks

pub fn check_record(table: Table, record: Record) fails Problem {
  check_shape(table, record.command, record.values.size)
  for index, value in record.values { check_value(table, record.command, index, value) }
  for operand in record.operands { check_operand(operand) }
  check_conflicts(table, record.values)
}

fn check_shape(table: Table, command: Size?, value_count: Size) fails Problem {
  if command is some(index) and index >= table.commands.size {
    fail Problem { reason: :bad_record, message: "the table has no subcommand {index}" }
  }

  if value_count != table.options.size {
    message = "the record has {value_count} values for {table.options.size} options"
    fail Problem { reason: :bad_record, message }
  }
}

fn check_value(table: Table, command: Size?, index: Size, value: Value) fails Problem {
  option = table.options[index]
  if not option.allows(value) {
    message = "--{option.name} needs {option.wanted()}"
    fail Problem { reason: :bad_value, message, option: index }
  }

  if value != option.default_value and not option.belongs_to(command) {
    fail lookup.misplaced_option(table, index)
  }
}

fn check_conflicts(table: Table, values: [Value]) fails Problem {
  for conflict in table.conflicts {
    first = table.options[conflict.first]
    second = table.options[conflict.second]
    if values[conflict.first] != first.default_value
        and values[conflict.second] != second.default_value {
      message = "--{second.name} can't be used with --{first.name}"
      fail Problem { reason: :conflict, message, option: conflict.second }
    }
  }
}
