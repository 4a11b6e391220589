// Shorthands that the tests share. Their tables are in tables.tests.

import /argot { parse, parse_with_help }
import /src/option { Kind, Option, Value }
import /src/problem { Problem }
import /src/table { Program, Table }

pub fn flag(name: Str) -> Option { Option { name, kind: :flag, default_value: :flag(false) } }

pub fn unset_text(name: Str) -> Option { Option { name, kind: :text, default_value: :unset } }

pub fn required(name: Str, kind: Kind) -> Option {
  default_value: Value = if kind is :list { list([]) } else { :unset }
  Option { name, kind, default_value, is_required: true }
}

pub fn text(bytes: [u8]) -> Value { :text(bytes) }

pub fn list(items: [[u8]]) -> Value { :list(owned(items)) }

pub fn owned(items: [[u8]]) -> List<List<u8>> { items.map(item => copy item) }

pub fn with_help(options: [Option]) -> Table { Table.with_help(Program { name: "x" }, options) }

// Why these arguments are refused, which has to be the same for both calls that parse. It's none if
// they give a record or ask for help.
pub fn problem_of(table: Table, arguments: [[u8]]) -> Problem? {
  _ = parse_with_help(table, arguments) catch problem {
    expect parse(table, arguments) fails same and same == problem
    return problem
  }

  none
}

// The same, for arguments that have to be refused.
pub fn refusal(table: Table, arguments: [[u8]]) -> Problem {
  problem_of(table, arguments) else panic("the arguments were accepted")
}
