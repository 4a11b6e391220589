// Parses argument lists into typed records, and writes records back as short argument lists.

import ./src/problem { Problem }
import ./src/reader
import ./src/record { Record, record_of }
import ./src/table { Table }

// Parses a program's arguments, which don't include its own name.
export fn parse(table: Table, arguments: [[u8]]) -> Record fails Problem {
  record_of(table, reader.read_line(table, arguments))
}
