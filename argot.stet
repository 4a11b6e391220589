// Parses argument lists into typed records, and writes records back as short argument lists.

// A panic would abort the C program.
must not panic

import ./src/edits
import ./src/meaning { is_record_for }
import ./src/problem { Problem }
import ./src/reader
import ./src/record { Record, is_valid, line_of, record_of }
import ./src/suggest
import ./src/table { Table }
import ./src/writer

// Parses a program's arguments, which don't include its own name.
export fn parse(table: Table, arguments: [[u8]]) -> Record fails Problem {
  claim terminates
  claim if succeeds { is_valid(table, result) }
  claim if fails problem { problem.is_within(table.options.size, arguments.size) }

  // **Meaning.** It accepts just the lists that stand for a record, and returns that record.
  claim if succeeds { is_record_for(table, arguments, result) }
  claim every record: Record {
    if is_record_for(table, arguments, record) { succeeds and result == record }
  }

  // **Suggestions.** A parse that so much as looks for one ends in a refusal.
  claim if succeeds {
    suggest.with_likely_word never called and suggest.with_suggestion never called
  }

  record_of(table, reader.read_line(table, arguments))
}

// Writes arguments that parse back to this record, and leaves out each option that has its default.
// They don't include the program's name.
export fn write(table: Table, record: Record) -> List<List<u8>> fails Problem {
  claim terminates
  claim succeeds == is_valid(table, record)
  claim if fails problem { problem.is_within(table.options.size, 0) }

  writer.write_line(table, line_of(table, record))
}
