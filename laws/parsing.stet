// Laws about the records that parsing returns.

import /argot { parse, parse_with_help, write }
import /src/option { Option, Value }
import /src/record { Record }
import /src/table { Table }

// What's proved of the records from `parse` holds for those from `parse_with_help` too.
pub proof fn parses_records_alike(table: Table, arguments: [[u8]], record: Record) {
  claim if parse(table, arguments) returns found and found == record {
    parse_with_help(table, arguments) == :record(record)
  }

  claim if parse_with_help(table, arguments) returns :record(found) and found == record {
    parse(table, arguments) == record
  }
}

// A program can always relaunch itself with what it was given.
pub proof fn can_write_what_was_parsed(table: Table, arguments: [[u8]]) {
  claim if parse(table, arguments) returns record { write(table, record) succeeds }
}

// C reads each value's union by the kind that it declared, and indexes its own arrays with it.
pub proof fn parsed_values_are_safe_to_use(table: Table, arguments: [[u8]]) {
  claim if parse(table, arguments) returns record {
    record.values.size == table.options.size
      and every index, option in table.options { is_as_declared(option, record.values[index]) }
  }
}

pub spec fn is_as_declared(option: Option, value: Value) -> Bool {
  stays_unset = value is :unset and option.default_value is :unset
  match option.kind {
    :flag => value is :flag(_)
    :count(limit) => value is :number(count) and 0 <= count <= limit
    :number(bounds) => stays_unset or (value is :number(n) and bounds.min <= n <= bounds.max)
    :text => stays_unset or value is :text(_)
    :choice(words) => stays_unset or (value is :choice(index) and index < words.size)
    :list => value is :list(_)
  }
}
