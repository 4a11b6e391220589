import /argot { parse, write }
import /src/option { Bounds, Option }
import /src/page { help_page }
import /src/problem { Problem }
import /src/table { Command, Conflict, Program, Table }
import ./helpers { flag, list, owned, refusal, required, text, with_help }
import ./tables { conv, host_and_heap, make, run, runner, work }

test "the main page has the subcommands and the global options" {
  expect help_page(runner, none, 80) == """
    Usage: batch [OPTION]... COMMAND

    Divides files among workers.

    Commands:
      run
          Start the workers.

    Options:
      -v, --verbose[=N], --no-verbose
          Say more.
          From 0 to 3.
      -q, --quiet, --no-quiet
          Say nothing.
      -h, --help
          Show this help.

    Not together:
      --verbose and --quiet

    """
}

test "a subcommand's page has its own options too" {
  expect help_page(runner, run, 80) == """
    Usage: batch run [OPTION]... FILE...

    Start the workers.

    Options:
      -v, --verbose[=N], --no-verbose
          Say more.
          From 0 to 3.
      -q, --quiet, --no-quiet
          Say nothing.
      -j, --jobs=N
          How many workers to start.
          From 1 to 64.
          Default: 1
      -s, --suffix=TEXT
          What to add to each file's name.
          Default: '.out'
      -t, --tag=TAG, --no-tag
          A label for each line.
          May be repeated.
      -h, --help
          Show this help.

    Not together:
      --verbose and --quiet

    """
}

test "a hidden subcommand has a page" {
  page = help_page(runner, work, 80)
  expect page.starts_with("Usage: batch work [OPTION]... FILE...\n\nOptions:\n")
  expect page.contains(
    "--shard=N\n      Which worker this is.\n      From 0 to 63.\n      Default: 0\n"
  )
  expect not page.contains("--jobs")
}

test "a page is refused for a subcommand that isn't the table's, or a table without help" {
  expect help_page(runner, each(2, -1), 80) fails Problem { reason: :unknown_command, .. }
  expect help_page(with_help([]), 0, 80) fails Problem { reason: :unknown_command, .. }
  expect help_page(Table([], ["run"]), each(none, some(0)), 80) fails Problem {
    reason: :bad_table,
    ..,
  }
}

test "a page without subcommands or descriptions, and with conflicts that aren't all shown" {
  options = [
    Option { name: "color", kind: :flag, default_value: :flag(true) },
    flag("json"),
    Option { name: "level", kind: :choice(["info", "warn"]), default_value: :unset },
    Option { name: "path", kind: :list, default_value: list(["a b", ""]) },
    Option { ..flag("trace"), is_hidden: true },
  ]
  conflicts = [(0, 1), (1, 4), (1, 0)].map(((first, second)) => Conflict { first, second })
  show = Table.with_help(Program { name: "show", operand_words: "[FILE]" }, options, [], conflicts)
  expect help_page(show, none, 80) == """
    Usage: show [OPTION]... [FILE]

    Options:
      --color, --no-color
          Default: on
      --json, --no-json
      --level=TEXT, --no-level
          One of 'info', 'warn'.
      --path=TEXT, --no-path
          May be repeated.
          Default: 'a b', ''
      -h, --help
          Show this help.

    Not together:
      --no-color and --json

    """
}

test "Not together names one spelling of a list, though its negation conflicts too" {
  options = [Option { name: "path", kind: :list, default_value: list(["a"]) }, flag("serial")]
  table = Table.with_help(Program { name: "x" }, options, [], [Conflict { first: 0, second: 1 }])
  expect help_page(table, none, 80).ends_with("\nNot together:\n  --path and --serial\n")
  expect refusal(table, ["--no-path", "--serial"]).message
    == "--serial can't be used with --no-path"
  expect write(table, parse(table, ["--path=a", "--serial"])) == owned(["--serial"])
}

test "help is listed without a letter that an option has, and what's hidden isn't listed" {
  expect help_page(with_help(host_and_heap()), none, 80) == """
    Usage: x [OPTION]...

    Options:
      -h, --host=TEXT, --no-host
      --help
          Show this help.

    """
}

test "Commands is left out if all of them are hidden, though one is still asked for" {
  program = Program { name: "x", description: " ", operand_words: "FILE" }
  table = Table.with_help(program, [], [Command { name: "work", is_hidden: true }])
  expect help_page(table, none, 80).starts_with("Usage: x [OPTION]... COMMAND\n\nOptions:\n")
  expect help_page(table, 0, 80).starts_with("Usage: x work [OPTION]...\n\nOptions:\n")
}

test "only descriptions are wrapped, and names and words are escaped" {
  program = Program { name: "my\ntool", description: "Does one thing." }
  commands = [Command { name: "go on ", description: "Goes on.", operand_words: "A\tB " }]
  options = [flag("a b "), Option { ..flag("\u{1b}"), kind: :list, default_value: list([]) }]
  table = Table.with_help(program, options, commands, [Conflict { first: 1, second: 0 }])
  expect help_page(table, 0, 1).lines()[0] == `Usage: my\x0atool go on\x20 [OPTION]... A\x09B`
  expect help_page(table, none, 12).lines() == [
    `Usage: my\x0atool [OPTION]... COMMAND`,
    "",
    "Does one",
    "thing.",
    "",
    "Commands:",
    `  go on\x20`,
    "      Goes",
    "      on.",
    "",
    "Options:",
    `  --a b\x20, --no-a b\x20`,
    `  --\x1b=TEXT, --no-\x1b`,
    "      May be",
    "      repeated.",
    "  -h, --help",
    "      Show",
    "      this",
    "      help.",
    "",
    "Not together:",
    `  --\x1b and --a b\x20`,
  ]
}

// ## One option

// An option's lines, with a | between each two, and without their indents.
fn entry(option: Option, width: Int) -> Text {
  page = help_page(with_help([option]), none, width)
  lines = page.cut_text("  -h, --help\n").0.lines()[3..]
  for index, line in lines {
    expect line.size - line.trim_start().size == if index == 0 { 2 } else { 6 }
  }

  lines.map(line => line.trim_start()).join("|")
}

test "the width counts characters and the indent, and never breaks a quoted value" {
  keep = Option {
    name: "keep",
    kind: :text,
    default_value: text("one two\nthree"),
    description: "Keep the café's oldest files",
  }

  expect entry(keep, 21) == `--keep=TEXT|Keep the café's|oldest files|Default:|'one two\x0athree'`
  expect entry(keep, 20) == `--keep=TEXT|Keep the|café's oldest|files|Default:|'one two\x0athree'`
}

test "a line feed in a description begins a line, and an escape byte is shown" {
  option = Option { ..flag("a"), description: "First.\nSecond\u{1b}[0m" }
  expect entry(option, 80) == `--a, --no-a|First.|Second\x1b[0m`
}

test "choices and items break between values, and keep their commas" {
  choice = Option { name: "a", kind: :choice(["b c", "", "d "]), default_value: :choice(2) }
  expect entry(choice, 80) == "--a=TEXT|One of 'b c', '', 'd '.|Default: 'd '"
  expect entry(choice, 18) == "--a=TEXT|One of|'b c', '',|'d '.|Default:|'d '"

  items = Option { name: "a", kind: :list, default_value: list(["b c", [0xff]]) }
  expect entry(items, 21) == `--a=TEXT, --no-a|May be|repeated.|Default: 'b c',|'\xff'`
}

test "only a count's default of 0 goes without saying" {
  count = Option { name: "a", kind: :count(3), default_value: :number(0) }
  expect entry(count, 80) == "--a[=N], --no-a|From 0 to 3."
  expect entry(Option { ..count, default_value: :number(2) }, 80).ends_with("|Default: 2")

  number = Option { ..count, kind: :number(Bounds { min: -5, max: 0 }) }
  expect entry(number, 80) == "--a=N|From -5 to 0.|Default: 0"
  expect entry(Option { ..count, kind: :text, default_value: text("") }, 80)
    == "--a=TEXT|Default: ''"
}

test "a value's word is shown only where there's a value" {
  named = Option { ..flag("a"), value_word: "A\nB" }
  expect entry(named, 80) == "--a, --no-a"
  expect entry(Option { ..named, kind: :count(1), default_value: :number(0) }, 80)
    == `--a[=A\x0aB], --no-a|From 0 to 1.`
}

test "Required comes after an option's description, and before its other lines" {
  expect help_page(conv, make, 80) == """
    Usage: conv make [OPTION]...

    Options:
      -q, --quiet, --no-quiet
      -o, --out=TEXT
          Where to write.
          Required.
      --size=N
          Required.
          From 1 to 9.
      --tag=TEXT, --no-tag
          May be repeated.
      -h, --help
          Show this help.

    Not together:
      --tag and --quiet

    """
  expect not help_page(conv, each(none, some(1)), 80).contains("Required")
}

test "a global option is required on the main page too, unless it's hidden" {
  options = [required("in", :list), Option { ..required("key", :text), is_hidden: true }]
  page = help_page(with_help(options), none, each(0, 80))
  expect page.contains("--in=TEXT\n      Required.\n      May") and page.count("Required") == 1
}

test "a required option's negation isn't offered, though it's still parsed" {
  table = with_help([
    Option { ..required("out", :text), letter: 'o' },
    required("input", :list),
    Option { name: "log", kind: :text, default_value: :unset },
  ])
  expect help_page(table, none, 80).lines().filter(line => line.starts_with("  -"))
    == ["  -o, --out=TEXT", "  --input=TEXT", "  --log=TEXT, --no-log", "  -h, --help"]

  expect parse(table, ["--no-out", "--out=x", "--input=a"]).values[0] == text("x")
  expect parse(table, ["--out=x", "--no-out", "--input=a"]) fails Problem {
    message: "--out is required",
    ..,
  }
}
