// A batch runner's table, and helpers for the tests that use it.

import /argot
import /src/option { Bounds, Kind, Option, Value }
import /src/problem { Problem }
import /src/record { Record }
import /src/table { Command, Conflict, Program, Table }

pub fn flag(name: Str) -> Option { Option { name, kind: :flag, default_value: :flag(false) } }

pub fn text(bytes: [u8]) -> Value { :text(bytes) }

pub fn list(items: [[u8]]) -> Value { :list(owned(items)) }

pub fn owned(items: [[u8]]) -> List<List<u8>> { items.map(item => copy item) }

pub fn batch_table() -> Table {
  any_int = Bounds { min: Int.min_value(), max: Int.max_value() }
  options = [
    Option { name: "verbose", letter: 'v', kind: :count(3), default_value: :number(0) },
    Option { ..flag("quiet"), letter: 'q' },
    Option { name: "color", kind: :flag, default_value: :flag(true) },
    Option {
      name: "jobs",
      letter: 'j',
      kind: :number(Bounds { min: 1, max: 64 }),
      default_value: :number(1),
    },
    Option { name: "offset", kind: :number(any_int), default_value: :unset },
    Option { name: "log", letter: 'l', kind: :text, default_value: :unset },
    Option { name: "log-level", kind: :choice(["info", "debug"]), default_value: :choice(0) },
    Option { name: "prefix", kind: :text, default_value: text("out-") },
    Option { name: "env", letter: 'e', kind: :list, default_value: list(["LANG=C"]) },
  ]

  Table(options, conflicts: [Conflict { first: 0, second: 1 }])
}

pub fn parse(arguments: [[u8]]) -> Record { argot.parse(batch_table(), arguments) }

pub fn index_of(name: Str) -> Size {
  batch_table().options.find_where(option => option.name == name) else panic("no option {name}")
}

// The value that these arguments give to an option.
pub fn value(name: Str, arguments: [[u8]]) -> Value { parse(arguments).values[index_of(name)] }

pub fn refusal(arguments: [[u8]]) -> Problem {
  _ = parse(arguments) catch problem { return problem }
  panic("the arguments were accepted")
}

// ## Tables with help

pub const run = 0
pub const work = 1

// The table in hosts/c/batch.c.
pub fn runner_table() -> Table {
  options = [
    Option {
      name: "verbose",
      letter: 'v',
      kind: :count(3),
      default_value: :number(0),
      description: "Say more.",
    },
    Option { ..flag("quiet"), letter: 'q', description: "Say nothing." },
    Option {
      name: "jobs",
      letter: 'j',
      kind: :number(Bounds { min: 1, max: 64 }),
      default_value: :number(1),
      commands: [run],
      description: "How many workers to start.",
    },
    Option {
      name: "shard",
      kind: :number(Bounds { min: 0, max: 63 }),
      default_value: :number(0),
      commands: [work],
      description: "Which worker this is.",
    },
    Option {
      name: "suffix",
      letter: 's',
      kind: :text,
      default_value: text(".out"),
      commands: [run, work],
      description: "What to add to each file's name.",
    },
    Option {
      name: "tag",
      letter: 't',
      kind: :list,
      default_value: list([]),
      commands: [run, work],
      description: "A label for each line.",
      value_word: "TAG",
    },
  ]
  commands = [
    Command { name: "run", description: "Start the workers.", operand_words: "FILE..." },
    Command { name: "work", operand_words: "FILE...", is_hidden: true },
  ]

  program = Program { name: "batch", description: "Divides files among workers." }
  Table.with_help(program, options, commands, [Conflict { first: 0, second: 1 }])
}

pub fn with_help(options: [Option]) -> Table { Table.with_help(Program { name: "x" }, options) }

// Each of these competes with help.
pub fn host_and_heap() -> List<Option> {
  [
    Option { name: "host", letter: 'h', kind: :text, default_value: :unset },
    Option { ..flag("heap"), is_hidden: true },
  ]
}

// ## Tables that require something

pub const make = 0

// Its subcommands are `make` and `list`.
pub fn conv_table(options: [Option] = conv_options()) -> Table {
  commands = [Command { name: "make" }, Command { name: "list" }]
  Table.with_help(Program { name: "conv" }, options, commands, [Conflict { first: 3, second: 0 }])
}

pub fn conv_options() -> List<Option> {
  [
    Option { ..flag("quiet"), letter: 'q' },
    Option {
      ..required("out", :text),
      letter: 'o',
      commands: [make],
      description: "Where to write.",
    },
    Option { ..required("size", :number(Bounds { min: 1, max: 9 })), commands: [make] },
    Option { name: "tag", kind: :list, default_value: list([]), commands: [make] },
  ]
}

pub fn required(name: Str, kind: Kind) -> Option {
  default_value: Value = if kind is :list { list([]) } else { :unset }
  Option { name, kind, default_value, is_required: true }
}
