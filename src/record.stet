// The typed result of parsing.

import ./line { Line, Setting }
import ./option { Option, Value }
import ./problem { Problem }
import ./table { Table }

pub data Record {
  // The subcommand, if one was given, as an index into the table's.
  command: Size?,
  // One for each option, in the table's order. Those of other subcommands have their defaults.
  values: List<Value>,
  // The arguments that aren't options.
  operands: List<List<u8>>,
}

pub fn record_of(table: Table, take line: Line) -> Record fails Problem {
  var values = List<Value>()
  for index, option in table.options {
    value = value_after(option, line.settings.filter(setting => setting.option == index)) else {
      message = "--{option.name} is given too many times, since it needs {option.wanted()}"
      fail Problem { reason: :bad_value, message, option: index }
    }

    values.push(value)
  }

  check_conflicts(table, values)
  Record { command: line.command, values, operands: line.operands }
}

fn check_conflicts(table: Table, values: [Value]) fails Problem {
  for conflict in table.conflicts {
    first = table.options[conflict.first]
    second = table.options[conflict.second]
    if values[conflict.first] != first.default_value
        and values[conflict.second] != second.default_value {
      message = "--{second.name} can't be used with --{first.name}"
      fail Problem { reason: :conflict, message, option: conflict.second }
    }
  }
}

// Returns what an option holds after its own settings, or none if a count goes over its limit.
fn value_after(option: Option, settings: [Setting]) -> Value? {
  var value = option.default_value
  for at, setting in settings {
    match setting.change {
      :set(given) => value = given
      :increment => {
        :number(count) = value else panic("only a count is incremented")
        value = :number(try count.checked_add(1))
        if not option.allows(value) { return none }
      }
      // The first item replaces the default list, and doesn't add to it.
      :append(item) if at == 0 => value = :list([item])
      :append(item) => {
        :list(items) = edit value else panic("only a list is appended to")
        items.push(item)
      }
    }
  }

  value
}
