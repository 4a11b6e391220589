// The rules in NOTES.md that take more than one call to state.

import ./argot { parse, write }
import ./src/record { Record }
import ./src/table { Table }

// **Round trip.** For every table and every record, what's written parses back to that record.
pub proof fn reads_back(table: Table, record: Record, arguments: [[u8]]) {
  claim if write(table, record) returns written and arguments == written {
    parse(table, arguments) == record
  }
}
