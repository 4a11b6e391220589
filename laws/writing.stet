// Laws about the argument lists that `write` returns.

import /argot { parse, parse_with_help, write }
import /spec/plain
import /src/record { Record, line_of }
import /src/table { Table }

// **Round trip.** For every table and every record, what's written parses back to that record,
// and so asks for no help.
pub proof fn reads_back(table: Table, record: Record, arguments: [[u8]]) {
  claim if write(table, record) returns written and arguments == written {
    parse(table, arguments) == record and parse_with_help(table, arguments) == :record(record)
  }
}

// **Defaults.** What's written is the subcommand, the operands with any `--` that they need, and
// settings. None of those settings is for an option that has its default.
pub proof fn leaves_out_defaults(table: Table, record: Record) {
  claim if write(table, record) returns written {
    line_of(table, record) returns line
      and plain.spells(table, line, written)
      and every setting in line.settings {
        record.values[setting.option] != table.options[setting.option].default_value
      }
  }
}

// **Nothing is cut short.** C would end an argument at a zero byte.
pub proof fn writes_no_zero_byte(table: Table, record: Record) {
  claim if write(table, record) returns written {
    every argument in written { not argument.has(0) }
  }
}
