// Parses argument lists into typed records, and writes records back as short argument lists.

// A panic would abort the C program.
must not panic

import ./spec/meaning { is_record_for, is_request_for }
import ./src/edits
import ./src/line { HelpRequest }
import ./src/page
import ./src/problem { Problem }
import ./src/reader
import ./src/record { Record, is_valid, line_of, record_of }
import ./src/suggest
import ./src/table { Table }
import ./src/writer

pub type Parsed = record(Record) | help(HelpRequest)

// Parses a program's arguments, which don't include its own name. It refuses a request for help,
// so use `parse_with_help` for a table that has help.
export fn parse(table: Table, arguments: [[u8]]) -> Record fails Problem {
  claim terminates
  claim if succeeds { is_valid(table, result) }
  claim if fails problem { problem.is_within(table.options.size, arguments.size) }

  // **Meaning.** It accepts just the lists that stand for a record, and returns that record.
  claim if succeeds { is_record_for(table, arguments, result) }
  claim every record: Record {
    if is_record_for(table, arguments, record) { succeeds and result == record }
  }

  // **Suggestions.** A parse that so much as looks for one ends in a refusal.
  claim if succeeds {
    suggest.with_likely_word never called and suggest.with_suggestion never called
  }

  match take parse_with_help(table, arguments) {
    :record(record) => record
    :help(_) => fail Problem(:help_requested, "help was asked for")
  }
}

// Parses a program's arguments as `parse` does, unless they ask for help.
export fn parse_with_help(table: Table, arguments: [[u8]]) -> Parsed fails Problem {
  claim terminates
  claim if succeeds and result is :record(record) { is_valid(table, record) }
  claim if succeeds and result is :help(request) and request.command is some(index) {
    index < table.commands.size
  }

  claim if fails problem { problem.is_within(table.options.size, arguments.size) }

  // **Meaning.** It accepts just the lists that stand for a record or a request, and returns that.
  claim if succeeds and result is :record(record) { is_record_for(table, arguments, record) }
  claim every record: Record {
    if is_record_for(table, arguments, record) { succeeds and result == :record(record) }
  }

  claim every request: HelpRequest {
    is_request_for(table, arguments, request) == (succeeds and result == :help(request))
  }

  // **Suggestions.** Looking for one ends in neither a record nor help.
  claim if succeeds {
    suggest.with_likely_word never called and suggest.with_suggestion never called
  }

  match take reader.read_arguments(table, arguments) {
    :line(line) => :record(record_of(table, line))
    :help(request) => :help(request)
  }
}

// Writes arguments that parse back to this record, and leaves out each option that has its default.
// They don't include the program's name.
export fn write(table: Table, record: Record) -> List<List<u8>> fails Problem {
  claim terminates
  claim succeeds == is_valid(table, record)
  claim if fails problem { problem.is_within(table.options.size, 0) }

  writer.write_line(table, line_of(table, record))
}
