// Compares the parser with the one in model.tests, on generated argument lists and tables.

import /argot { Parsed, parse, parse_with_help, write }
import /src/option { Bounds, Option }
import /src/problem { Problem }
import /src/table { Conflict, Table }
import ./helpers { flag, list, text }
import ./model { model_parse, options_and_help }
import ./plans { Declared, Letter, Name, Plan, changing }

// Returns whether the arguments gave a record.
pub fn compare(declared: Declared, table: Table, arguments: [Str]) -> Bool {
  bytes = arguments.map(argument => argument.bytes)
  parsed: Parsed? = parse_with_help(table, bytes) catch _ { none }
  expect parsed == model_parse(declared, arguments)

  some(:record(record)) = parsed else {
    expect parse(table, bytes) fails Problem { .. }
    return false
  }

  expect parse(table, bytes) == record
  written = write(table, record)
  texts = written.map(argument => argument.utf8() else panic("the words are ASCII"))
  expect model_parse(declared, texts) == parsed
  true
}

// Most random lists are refused, so a word is kept only while the list is still acceptable.
fn compare_growing(declared: Declared, candidates: [Text]) {
  table = declared.table()
  var arguments = List<Str>()
  for candidate in candidates {
    arguments.push(candidate)
    if declared.has_help { _ = compare(declared, table, arguments + ["--help", "work"]) }
    if not compare(declared, table, arguments) and not compare(declared, table, arguments + ["1"]) {
      _ = arguments.pop()
    }
  }
}

fn compare_every_start(declared: Declared) {
  table = declared.table()
  for option in options_and_help(declared) {
    for full in ["--{option.name}x", "--no-{option.name}x"] {
      for size in 2..=full.size {
        for argument in [copy full[..size], "{full[..size]}=1"] {
          _ = compare(declared, table, [argument])
          for command in declared.commands { _ = compare(declared, table, [command, argument]) }
        }
      }
    }
  }
}

// ## A table made by hand

fn by_hand(has_help: Bool) -> Declared {
  options: List<Option> = [
    Option { name: "verbose", letter: 'v', kind: :count(3), default_value: :number(1) },
    Option { ..flag("notify"), letter: 'n' },
    Option { name: "log", letter: 'l', kind: :text, default_value: text("x") },
    Option { name: "log-level", kind: :choice(["1", "x"]), default_value: :unset },
    Option { name: "env", letter: 'e', kind: :list, default_value: list(["x"]) },
    Option {
      name: "jobs",
      letter: 'j',
      kind: :number(Bounds { min: -1, max: 9 }),
      default_value: :unset,
      commands: [0],
    },
    Option { ..flag("join"), letter: 'j', commands: [1] },
    Option { ..flag("verify"), commands: [0, 1] },
  ]

  conflicts: List<Conflict> = [Conflict { first: 0, second: 1 }]
  Declared { options, commands: ["run", "work"], conflicts, has_help }
}

const words: List<Text> = [
  "run", "work", "1", "x", "-", "--", "-1", "",
  "-v", "-vv", "-n", "-nv", "-l", "-vlx", "-e", "-e-", "-j", "-j1", "-jv",
  "--verbose", "--verbose=0", "--ver", "--verif", "--no-verb", "--notify", "--no-not",
  "--log", "--log=", "--log-=x", "--no-log-l", "--env", "--env=1", "--no-env",
  "--jo", "--jobs=-1", "--no-jo",
  "-h", "-vhx", "--he", "--help=",
]

type Pick = Int where 0 <= it < words.size

test "the parser agrees with the model on long lists" (picks: List<Pick>, has_help: Bool) {
  compare_growing(by_hand(has_help), picks.map(pick => words[pick]))
}

test "the parser agrees with the model on every pair of words" {
  declared = by_hand(each(false, true))
  table = declared.table()
  for first in words {
    for second in words {
      _ = compare(declared, table, [first, second])
      for command in declared.commands { _ = compare(declared, table, [command, first, second]) }
    }
  }
}

test "the parser agrees with the model on every start of every spelling" {
  compare_every_start(by_hand(each(false, true)))
}

// ## Generated tables

const plain_words: List<Text> = ["run", "work", "1", "x", "-", "--", "-1", "", "10"]

data Long { name: Name, is_negated: Bool, is_cut_short: Bool, value: u8? }

type Typed = long(Long) | letters(Letter, Letter?) | letter_and_value(Letter, u8) | plain(u8)

fn plain_word(pick: u8) -> Str { plain_words[Int(pick) % plain_words.size] }

fn Typed.argument(self) -> Text {
  match self {
    :long(long) => {
      full = if long.is_negated { "--no-{long.name.name}" } else { "--{long.name.name}" }
      start = if long.is_cut_short { full[..full.size - 1] } else { full[..] }
      if long.value is some(pick) { "{start}={plain_word(pick)}" } else { start }
    }
    :letters(first, none) => "-{first.name}"
    :letters(first, some(second)) => "-{first.name}{second.name}"
    :letter_and_value(letter, pick) => "-{letter.name}{plain_word(pick)}"
    :plain(pick) => plain_word(pick)
  }
}

test "the parser agrees with the model on any table and long lists" (
  plan: Plan,
  typed: List<Typed>,
) {
  declared = plan.declared()
  compare_growing(declared, typed.map(one => one.argument()))
  for command in declared.commands {
    compare_growing(declared, [command] + typed.map(one => one.argument()))
  }
}

test "the parser agrees with the model on any table and every start of a spelling" (plan: Plan) {
  compare_every_start(plan.declared())
}

test "the parser agrees with the model on any table and every pair of options" (plan: Plan) {
  declared = plan.declared()
  table = declared.table()
  mentions = declared.options.map(option => changing(option))
  for first in mentions {
    for second in mentions {
      _ = compare(declared, table, [first, second])
      for command in declared.commands { _ = compare(declared, table, [command, first, second]) }
    }
  }
}
