// The typed result of parsing.

import ./line { Line, Setting }
import ./option { Option, Value }
import ./table { Table }

pub data Record {
  // One for each option, in the table's order.
  values: List<Value>,
  // The arguments that aren't options.
  operands: List<List<u8>>,
}

pub fn record_of(table: Table, take line: Line) -> Record {
  var values = List<Value>()
  for index, option in table.options {
    values.push(value_after(option, line.settings.filter(setting => setting.option == index)))
  }

  Record { values, operands: line.operands }
}

// Returns what an option holds after its own settings, in order.
fn value_after(option: Option, settings: [Setting]) -> Value {
  var value = option.default_value
  for setting in settings {
    match setting.change {
      :set(given) => value = given
    }
  }

  value
}
