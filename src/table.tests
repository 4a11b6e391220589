import ./option { Bounds, Kind, Value }

fn flag(name: Str) -> Option { Option { name, kind: :flag, default_value: :flag(false) } }

fn accepts(kind: Kind, default_value: Value) -> Bool {
  _ = Table([Option { name: "x", kind, default_value }]) catch _ { return false }
  true
}

test "a table may be empty, and a name may be the start of another" {
  expect Table([]) succeeds
  expect Table([flag("log"), flag("log-level"), flag("no"), flag("größe")]) succeeds
}

test "a name that couldn't be typed, or would have two meanings, is refused" {
  name = each("", "-x", "a=b", "a\0", "no-cache", "first")
  expect Table([flag("first"), flag(name)]) fails Problem { reason: :bad_table, option: 1, .. }
}

test "a letter has to be printable, and to have one meaning" {
  first = Option { ..flag("first"), letter: '?' }
  expect Table([first, Option { ..flag("second"), letter: 'a' }]) succeeds
  letter: u8 = each(0, ' ', '-', 127, 0xe9, '?')
  expect Table([first, Option { ..flag("second"), letter }]) fails Problem { option: 1, .. }
}

test "a subcommand needs a name of its own" {
  expect Table([], ["run", each("", "-x", "a\0", "run")]) fails Problem { reason: :bad_table, .. }
}

test "options may look alike only if they share no subcommand" {
  commands: List<Text> = ["run", "work", "status"]
  first = Option { ..flag("force"), letter: 'f', commands: [0, 1] }
  second = each(flag("force"), Option { ..flag("fast"), letter: 'f' })
  expect Table([first, Option { ..second, commands: [2] }], commands) succeeds
  expect Table([first, Option { ..second, commands: [2, 1] }], commands) fails Problem { .. }
  expect Table([first, second], commands) fails Problem { .. }
  expect Table([second, first], commands) fails Problem { .. }
}

test "an option's subcommands have to be in the table" {
  expect Table([Option { ..flag("x"), commands: [1] }], ["run"]) fails Problem { option: 0, .. }
}

test "a conflict is between two of the table's options" {
  options = [flag("a"), flag("b")]
  expect Table(options, [], [Conflict { first: 1, second: 0 }]) succeeds
  (first, second) = each((0, 0), (0, 2), (2, 0))
  expect Table(options, [], [Conflict { first, second }]) fails Problem { reason: :bad_table, .. }
}

test "a table keeps every option, subcommand and conflict, in order" {
  options = [flag("c"), Option { ..flag("a"), letter: 'a', commands: [1, 0] }, flag("b")]
  commands: List<Text> = ["work", "run"]
  conflicts = [Conflict { first: 2, second: 0 }, Conflict { first: 0, second: 1 }]
  made = Table(options, commands, conflicts)
  expect made.options == options and made.commands == commands and made.conflicts == conflicts
}

const program = Program { name: "batch" }

test "a table with help keeps what it's given, and is checked like any other" {
  options = [Option { ..flag("a"), description: "First.", commands: [1] }, flag("b")]
  commands = [Command { name: "run" }, Command { name: "work", is_hidden: true }]
  conflicts = [Conflict { first: 1, second: 0 }]
  made = Table.with_help(program, options, commands, conflicts)
  expect made.options == options and made.commands == ["run", "work"]
  expect made.conflicts == conflicts and made.help == Help { program, commands, letter: 'h' }

  expect Table.with_help(program, options, commands[..1]) fails Problem { option: 0, .. }
  expect Table.with_help(program, [], [commands[0], commands[0]]) fails Problem { .. }
  expect Table.with_help(program, [], [], conflicts) fails Problem { .. }
}

test "an option may be named help only if help is off" {
  options = [flag("helper"), Option { ..flag("help"), commands: [0], is_hidden: each(false, true) }]
  expect Table(options, ["run"]).help is none
  expect Table.with_help(program, options, [Command { name: "run" }]) fails Problem {
    reason: :bad_table,
    message: "option 'help' has the name that asks for help",
    option: 1,
    ..,
  }
}

test "help has no letter if any option has h" {
  host = Option { ..flag("host"), letter: 'h', commands: [0], is_hidden: true }
  commands = [Command { name: "run" }]
  expect Table.with_help(program, [host], commands).help_letter() is none
  expect Table.with_help(program, [Option { ..host, letter: 'H' }], commands).help_letter() == 'h'
  expect Table([]).help_letter() is none
}

// What's wrong with a table that requires such an option.
fn flaw_if_required(kind: Kind, default_value: Value) -> Text {
  options = [flag("a"), Option { name: "x", kind, default_value, is_required: true }]
  made = Table(options) catch problem {
    expect problem.reason == :bad_table and problem.option == 1
    expect Table.with_help(program, options) fails same and same == problem
    return problem.message.trim_prefix("option 'x' ")
  }

  expect made.options == options and Table.with_help(program, options).options == options
  ""
}

const digit = Bounds { min: 0, max: 9 }

test flaw_if_required {
  :number(digit), :unset     => ""
  :text, :unset              => ""
  :choice(["a"]), :unset     => ""
  :list, :list([])           => ""
  :flag, :flag(false)        => "can't be required, since it's a flag or a count"
  :flag, :flag(true)         => "can't be required, since it's a flag or a count"
  :count(3), :number(0)      => "can't be required, since it's a flag or a count"
  :number(digit), :number(0) => "can't be required and have a default"
  :text, :text([])           => "can't be required and have a default"
  :choice(["a"]), :choice(0) => "can't be required and have a default"
  :list, :list([[]])         => "can't be required and have a default"
}

test accepts {
  :flag, :flag(true)                             => true
  :flag, :unset                                  => false
  :flag, :number(0)                              => false
  :count(3), :number(3)                          => true
  :count(3), :number(4)                          => false
  :count(3), :number(-1)                         => false
  :count(3), :unset                              => false
  :number(Bounds { min: 1, max: 1 }), :number(1) => true
  :number(Bounds { min: 1, max: 9 }), :number(0) => false
  :number(Bounds { min: 1, max: 9 }), :unset     => true
  :number(Bounds { min: 1, max: 0 }), :unset     => false
  :text, :text([])                               => true
  :text, :text([0])                              => false
  :choice(["a", ""]), :choice(1)                 => true
  :choice(["a", "b"]), :choice(2)                => false
  :choice(["a", "a"]), :unset                    => false
  :choice(["a\0"]), :unset                       => false
  :choice([]), :unset                            => false
  :list, :list([[], ['-']])                      => true
  :list, :list([[0]])                            => false
  :list, :unset                                  => false
}
