// The tables that several files of tests use.

import /src/option { Bounds, Option }
import /src/table { Command, Conflict, Program, Table }
import ./helpers { flag, list, required, text }

// It has an option of every kind, and no subcommands or help.
pub const sample = sample_table()

fn sample_table() -> Table {
  any_int = Bounds { min: Int.min_value(), max: Int.max_value() }
  options = [
    Option { name: "verbose", letter: 'v', kind: :count(3), default_value: :number(0) },
    Option { ..flag("quiet"), letter: 'q' },
    Option { name: "color", kind: :flag, default_value: :flag(true) },
    Option {
      name: "jobs",
      letter: 'j',
      kind: :number(Bounds { min: 1, max: 64 }),
      default_value: :number(1),
    },
    Option { name: "offset", kind: :number(any_int), default_value: :unset },
    Option { name: "log", letter: 'l', kind: :text, default_value: :unset },
    Option { name: "log-level", kind: :choice(["info", "debug"]), default_value: :choice(0) },
    Option { name: "prefix", kind: :text, default_value: text("out-") },
    Option { name: "env", letter: 'e', kind: :list, default_value: list(["LANG=C"]) },
  ]

  Table(options, conflicts: [Conflict { first: 0, second: 1 }])
}

// Where an option is in `sample`.
pub fn index_of(name: Str) -> Size {
  sample.options.find_where(option => option.name == name) else panic("no option {name}")
}

// ## Tables with help

pub const run = 0
pub const work = 1

// The table in hosts/c/batch.c.
pub const runner = runner_table()

fn runner_table() -> Table {
  options = [
    Option {
      name: "verbose",
      letter: 'v',
      kind: :count(3),
      default_value: :number(0),
      description: "Say more.",
    },
    Option { ..flag("quiet"), letter: 'q', description: "Say nothing." },
    Option {
      name: "jobs",
      letter: 'j',
      kind: :number(Bounds { min: 1, max: 64 }),
      default_value: :number(1),
      commands: [run],
      description: "How many workers to start.",
    },
    Option {
      name: "shard",
      kind: :number(Bounds { min: 0, max: 63 }),
      default_value: :number(0),
      commands: [work],
      description: "Which worker this is.",
    },
    Option {
      name: "suffix",
      letter: 's',
      kind: :text,
      default_value: text(".out"),
      commands: [run, work],
      description: "What to add to each file's name.",
    },
    Option {
      name: "tag",
      letter: 't',
      kind: :list,
      default_value: list([]),
      commands: [run, work],
      description: "A label for each line.",
      value_word: "TAG",
    },
  ]
  commands = [
    Command { name: "run", description: "Start the workers.", operand_words: "FILE..." },
    Command { name: "work", operand_words: "FILE...", is_hidden: true },
  ]

  program = Program { name: "batch", description: "Divides files among workers." }
  Table.with_help(program, options, commands, [Conflict { first: 0, second: 1 }])
}

// Each of these competes with help.
pub fn host_and_heap() -> List<Option> {
  [
    Option { name: "host", letter: 'h', kind: :text, default_value: :unset },
    Option { ..flag("heap"), is_hidden: true },
  ]
}

// ## Tables that require something

pub const make = 0

// Its subcommands are `make` and `list`.
pub const conv = conv_with(conv_options())

pub fn conv_with(options: [Option]) -> Table {
  commands = [Command { name: "make" }, Command { name: "list" }]
  Table.with_help(Program { name: "conv" }, options, commands, [Conflict { first: 3, second: 0 }])
}

pub fn conv_options() -> List<Option> {
  [
    Option { ..flag("quiet"), letter: 'q' },
    Option {
      ..required("out", :text),
      letter: 'o',
      commands: [make],
      description: "Where to write.",
    },
    Option { ..required("size", :number(Bounds { min: 1, max: 9 })), commands: [make] },
    Option { name: "tag", kind: :list, default_value: list([]), commands: [make] },
  ]
}
