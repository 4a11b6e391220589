// Shorthands that the tests share. Their tables are in tables.tests.

import /argot { parse, parse_with_help }
import /src/option { Kind, Option, Value }
import /src/problem { Problem }
import /src/table { Program, Table }

pub fn flag(name: Str) -> Option { Option { name, kind: :flag, default_value: :flag(false) } }

pub fn unset_text(name: Str) -> Option { Option { name, kind: :text, default_value: :unset } }

pub fn required(name: Str, kind: Kind) -> Option {
  default_value: Value = if kind is :list { list([]) } else { :unset }
  Option { name, kind, default_value, is_required: true }
}

pub fn text(bytes: [u8]) -> Value { :text(bytes) }

pub fn list(items: [[u8]]) -> Value { :list(owned(items)) }

pub fn owned(items: [[u8]]) -> List<List<u8>> { items.map(item => copy item) }

pub fn with_help(options: [Option]) -> Table { Table.with_help(Program { name: "x" }, options) }

// Why these arguments are refused, which has to be the same for both calls that parse. It's none if
// they give a record or ask for help.
pub fn problem_of(table: Table, arguments: [[u8]]) -> Problem? {
  _ = parse_with_help(table, arguments) catch problem {
    expect parse(table, arguments) fails same and same == problem
    return problem
  }

  none
}

// The same, for arguments that have to be refused.
pub fn refusal(table: Table, arguments: [[u8]]) -> Problem {
  problem_of(table, arguments) else panic("the arguments were accepted")
}

// Reads quoted values with commas between them as a user would, and returns them and what follows.
pub fn read_values(shown: Str) -> (List<List<u8>>, Text) {
  var values = List<List<u8>>(), at = 0
  loop {
    expect shown[at] == '\''
    var value = List<u8>()
    at += 1
    while shown[at] != '\'' {
      if shown[at] != '\\' {
        value.push(shown[at])
        at += 1
      } else if shown[at + 1] == 'x' {
        value.push(u8(shown[at + 2..at + 4].parse_digits(16) else panic("two hex digits follow")))
        at += 4
      } else {
        expect shown[at + 1] is '\'' | '\\'
        value.push(shown[at + 1])
        at += 2
      }
    }

    values.push(value)
    if not shown[at..].starts_with("', '") { return (values, copy shown[at + 1..]) }
    at += 3
  }
}
