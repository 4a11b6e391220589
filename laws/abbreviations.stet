// The rule about abbreviations, as laws about `parse_with_help`, and so about `parse` too. Each is
// for an argument anywhere in a list, up to and including one that asks for help.

import /argot { parse, parse_with_help }
import /spec/grammar { Reading, after_long, reading_of, spelling_of, stays_refused }
import /spec/naming { fits, fits_only, full_word, is_in_full, is_rival, is_whole_name, means }
import /src/reader { read_arguments }
import /src/spelling { Spelling }
import /src/table { Table }

// Whether the argument at `at` is a long option, and not a value or an operand that looks like one.
// `command` is the subcommand before it, and the option is `--typed` or `--typed=value`.
pub spec fn is_long_option(
  table: Table,
  arguments: [[u8]],
  at: Size,
  command: Size?,
  typed: [u8],
) -> Bool {
  at < arguments.size
    and arguments[at].size > 2
    and arguments[at].starts_with("--")
    and arguments[at][2..].cut('=').0 == typed
    and reading_of(table, arguments[..at]) is some(before)
    and before.command == command
    and before.waiting is none
    and not before.options_ended
    and before.help is :not_asked
}

// A list is accepted only if each long option is a full spelling, or the start of exactly one.
pub proof fn fits_exactly_one(
  table: Table,
  arguments: [[u8]],
  at: Size,
  command: Size?,
  typed: [u8],
) {
  require is_long_option(table, arguments, at, command, typed)

  claim if parse_with_help(table, arguments) returns _ {
    spelling_of(table, command, typed) is some(spelling)
      and (is_in_full(table, spelling, typed) or fits_only(table, command, spelling, typed))
  }

  if spelling_of(table, command, typed) is none { stays_refused(table, arguments, at + 1) }
}

// The parser never guesses between two options.
pub proof fn never_guesses(
  table: Table,
  arguments: [[u8]],
  at: Size,
  command: Size?,
  typed: [u8],
  one: Spelling,
  other: Spelling,
) {
  require is_long_option(table, arguments, at, command, typed), not is_whole_name(table, typed)
  require is_rival(table, command, one), fits(table, one, typed)
  require is_rival(table, command, other), fits(table, other, typed)

  claim if parse_with_help(table, arguments) returns _ { one == other }

  fits_exactly_one(table, arguments, at, command, typed)
}

// Spelling an abbreviation out changes nothing. So it's accepted, and sets the option that it fits.
pub proof fn is_as_good_as_in_full(
  table: Table,
  short: [[u8]],
  long: [[u8]],
  at: Size,
  command: Size?,
  typed: [u8],
  spelling: Spelling,
) {
  require is_long_option(table, short, at, command, typed), means(table, command, typed, spelling)
  require long.size == short.size, long[..at] == short[..at], long[at + 1..] == short[at + 1..]
  require full_word(table, spelling) is some(full)
    and long[at] == "--".bytes + full + short[at][2 + typed.size..]

  claim if parse_with_help(table, short) returns parsed { parse_with_help(table, long) == parsed }
  claim if parse_with_help(table, long) returns parsed { parse_with_help(table, short) == parsed }

  spec word = full_word(table, spelling) else []

  // The full word has no `=`, so both arguments are cut before the same value.
  prove not word.has('=') and word.size > 0
  prove long[at][2..].cut('=').0 == word and long[at][2..].cut('=').1 == short[at][2..].cut('=').1

  // Both words mean the same spelling, so the two arguments are read alike.
  prove spelling_of(table, command, typed) == spelling
  prove every before: Reading {
    if before.command == command {
      after_long(table, before, long[at][2..]) == after_long(table, before, short[at][2..])
    }
  }

  reads_on_alike(table, short, long, at + 1)
}

// Two lists that read alike so far, and that end with the same arguments, read alike in full.
proof fn reads_on_alike(table: Table, a: [[u8]], b: [[u8]], count: Int) {
  require 0 <= count <= a.size, a.size == b.size, a[count..] == b[count..]
  require reading_of(table, a[..count]) == reading_of(table, b[..count])
  claim reading_of(table, a) == reading_of(table, b)
  decreases a.size - count

  if count < a.size { reads_on_alike(table, a, b, count + 1) }
}

// The laws above do apply to what people type. This says so without the grammar: an argument with
// two dashes is a long option after any list that could be parsed by itself and has no `--`.
pub proof fn applies_after_a_whole_list(table: Table, arguments: [[u8]], at: Size) {
  require at < arguments.size, arguments[at].size > 2, arguments[at].starts_with("--")
  require every argument in arguments[..at] { argument != "--" }

  // The next claim covers this one, which stays since it's the one about a call that C makes.
  claim if parse(table, arguments[..at]) returns before {
    is_long_option(table, arguments, at, before.command, arguments[at][2..].cut('=').0)
  }

  // That holds too if a required option is still to come, which the reader doesn't look for.
  claim if read_arguments(table, arguments[..at]) returns :line(before) {
    is_long_option(table, arguments, at, before.command, arguments[at][2..].cut('=').0)
  }

  only_two_dashes_end_options(table, arguments[..at])
}

proof fn only_two_dashes_end_options(table: Table, arguments: [[u8]]) {
  require every argument in arguments { argument != "--" }
  claim if reading_of(table, arguments) is some(reading) { not reading.options_ended }
}
