// Laws about required options.

import /argot { parse_with_help, write }
import /spec/grammar
import /src/option { Value }
import /src/record { Record }
import /src/table { Table }

// A program is never handed a record in which a required option has no value, and the value comes
// from the arguments.
pub proof fn never_lacks_what_is_required(table: Table, arguments: [[u8]], index: Size) {
  require index < table.options.size, table.options[index].is_required

  claim if parse_with_help(table, arguments) returns :record(record)
      and table.options[index].belongs_to(record.command) {
    is_something(record.values[index])
      and grammar.reading_of(table, arguments) is some(reading)
      and any setting in reading.settings { setting.option == index }
  }
}

// Nor is a worker ever started without one.
pub proof fn writes_what_is_required(table: Table, record: Record, index: Size) {
  require index < table.options.size, table.options[index].is_required
  require table.options[index].belongs_to(record.command)

  claim if write(table, record) returns _ { is_something(record.values[index]) }
}

// No required option rules out another. Whatever values the required ones are given, any one other
// option can be given a value too, and there's an argument list that says so.
pub proof fn requiring_rules_nothing_out(table: Table, record: Record, chosen: Size) {
  require if record.command is some(command) { command < table.commands.size }
  require record.values.size == table.options.size, record.operands.is_empty()
  require every index, option in table.options {
    if option.belongs_to(record.command) and (option.is_required or index == chosen) {
      option.allows(record.values[index])
        and (if option.is_required { is_something(record.values[index]) })
    } else {
      record.values[index] == option.default_value
    }
  }

  claim write(table, record) succeeds
}

pub spec fn is_something(value: Value) -> Bool {
  match value {
    :unset => false
    :list(items) => items.size > 0
    :flag(_) | :number(_) | :text(_) | :choice(_) => true
  }
}
