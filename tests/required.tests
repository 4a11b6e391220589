import /argot { Parsed, parse, parse_with_help, write }
import /src/edits { Edit, NewValue, edited }
import /src/line { HelpRequest }
import /src/option { Option }
import /src/problem { Problem }
import /src/table { Command, Conflict, Program, Table }
import ./comparison { compare }
import ./helpers { flag, list, owned, problem_of, refusal, required, text, with_help }
import ./model { first_missing }
import ./plans { Declared, Plan }
import ./tables { conv, conv_options, conv_with, make }

const out = 1
const size = 2

fn missing(name: Str, option: Size) -> Problem {
  Problem { reason: :missing_option, message: "--{name} is required", option }
}

fn conv_problem(arguments: [[u8]]) -> Problem? { problem_of(conv, arguments) }

test "any spelling gives a required option its value, which may be empty" {
  record = parse(conv, ["make", "-o", "x", "--si", "3", "a"])
  expect record.values[out] == text("x") and record.values[size] == :number(3)
  expect record.operands == owned(["a"])
  expect write(conv, record) == owned(["make", "--out=x", "--size=3", "a"])

  empty = parse(conv, ["make", "--size=3", "--out="])
  expect empty.values[out] == text("")
  expect write(conv, empty) == owned(["make", "--out=", "--size=3"])
}

test conv_problem {
  ["make", "a"]                           => missing("out", out)
  ["make", "--size=3", "--", "--out=x"]   => missing("out", out)
  ["make", "-o", "x"]                     => missing("size", size)
  ["make", "-o", "--size=3"]              => missing("size", size)
  ["list"]                                => none
  ["-q"]                                  => none
  []                                      => none
  ["--", "make"]                          => none
  ["make", "--size=3", "--no-out"]        => missing("out", out)
  ["make", "--size=3", "-ox", "--no-out"] => missing("out", out)
  ["make", "--size=3", "--no-out", "-ox"] => none
}

test "any other fault is reported first" {
  expect parse(conv, ["make", "--size=0"]) fails Problem { reason: :bad_value, option: 2, .. }
  expect parse(conv, ["make", "-q", "--tag=a"]) fails Problem { reason: :conflict, .. }
  expect parse(conv, ["make", "-o"]) fails Problem { reason: :missing_value, .. }
  expect parse(conv, ["make", "--outt=x", "--size=3"]) fails Problem {
    reason: :unknown_option,
    suggestion: "--out",
    ..,
  }

  verbose = Option { name: "verbose", letter: 'v', kind: :count(1), default_value: :number(0) }
  expect parse(conv_with(conv_options() + [verbose]), ["make", "-vv"]) fails Problem {
    reason: :bad_value,
    option: 4,
    ..,
  }
}

test "a missing option doesn't stop help" {
  request = Parsed.help(HelpRequest { command: make })
  expect parse_with_help(conv, ["make", "--help"]) == request
  expect parse_with_help(conv, ["-h", "make"]) == request
  expect parse(conv, ["make", "--help"]) fails Problem { reason: :help_requested, .. }
}

test "no flag but help is exempt from a global required option" {
  table = with_help([flag("version"), required("out", :text)])
  expect refusal(table, ["--version"]) == missing("out", 1)
  expect parse_with_help(table, ["--version", "--help"]) == :help(HelpRequest { command: none })
}

test "a required option's negation may be suggested" {
  table = with_help([flag("version"), required("out", :text)])
  expect refusal(table, ["--no-uot"]).suggestion == "--no-out"
}

fn input_problem(arguments: [[u8]]) -> Problem? {
  problem_of(Table([Option { ..required("input", :list), is_hidden: true }], ["run"]), arguments)
}

test input_problem {
  ["--input=a", "run"]              => none
  ["run", "--in", "a", "--in", "b"] => none
  ["run"]                           => missing("input", 0)
  []                                => missing("input", 0)
  ["--input="]                      => none
  ["--no-input"]                    => missing("input", 0)
  ["--in=a", "run", "--no-input"]   => missing("input", 0)
  ["--no-input", "run", "--in=a"]   => none
}

test "an option isn't required for having the name of another subcommand's" {
  mode = required("mode", :choice(["", "fast"]))
  options = [Option { ..mode, commands: [0], is_required: false }, Option { ..mode, commands: [1] }]
  table = Table(options, ["run", "work"])
  expect problem_of(table, ["run"]) is none and problem_of(table, ["work", "--mode="]) is none
  expect problem_of(table, ["work"]) == missing("mode", 1)
}

test "the message escapes the name" {
  expect problem_of(Table([required("a\nb", :text)]), []) == missing(`a\x0ab`, 0)
}

test "conv's table can't require a flag or a count" {
  var options = conv_options()
  options[0].is_required = true
  expect conv_with(options) fails Problem { reason: :bad_table, option: 0, .. }

  count = Option { name: "verbose", kind: :count(3), default_value: :number(0), is_required: true }
  expect conv_with(conv_options() + [count]) fails Problem { reason: :bad_table, option: 4, .. }
}

// ## Conflicts

// Why a table is refused, which has to be the same with help on and off.
fn table_problem(options: [Option], first: Size, second: Size) -> Problem? {
  conflicts = [Conflict { first, second }]
  commands = [Command { name: "make" }, Command { name: "list" }]
  _ = Table.with_help(Program { name: "x" }, options, commands, conflicts) catch problem {
    expect Table(options, ["make", "list"], conflicts) fails same and same == problem
    return problem
  }

  expect Table(options, ["make", "list"], conflicts) succeeds
  none
}

fn in_conflict(name: Str, option: Size) -> Problem {
  message = "option '{name}' can't be required and in a conflict"
  Problem { reason: :bad_table, message, option }
}

test "a required option can't be in a conflict, whatever the subcommands" {
  var options = [flag("stdout"), required("out", :text)]
  if each(false, true) {
    options[0].commands = [1]
    options[1].commands = [make]
  }

  (first, second) = each((0, 1), (1, 0))
  expect table_problem(options, first, second) == in_conflict("out", 1)

  options[1].is_required = false
  expect table_problem(options, first, second) is none
}

test "of two required options in a conflict, the first in the table is named" {
  expect table_problem([required("a", :text), required("b", :text)], 1, 0) == in_conflict("a", 0)
}

test "a table that requires one option may have a conflict between others" {
  expect table_problem([required("out", :text), flag("quiet"), flag("loud")], 1, 2) is none
}

// ## Writing and editing

test "a record that lacks a required option isn't written, since it wouldn't parse back" {
  var record = parse(conv, ["make", "-ox", "--size=3"])
  record.values[size] = :unset
  expect write(conv, record) fails problem and problem == missing("size", size)

  record.values[0] = :flag(true)
  record.values[3] = list(["a"])
  expect write(conv, record) fails Problem { reason: :conflict, .. }
}

test "edits have to leave what's required, but may lack it on the way" {
  table = conv
  record = parse(conv, ["make", "-ox", "--size=3"])
  set_out = Edit.set(NewValue { option: out, value: text("x") })
  set_size = Edit.set(NewValue { option: size, value: :number(3) })
  expect edited(table, record, [:reset(out)]) fails problem and problem == missing("out", out)
  expect edited(table, record, [:reset(out), set_out]) == record
  expect edited(table, record, [:set_command(1)]) == parse(conv, ["list"])

  expect edited(table, parse(conv, ["list"]), [:set_command(make), set_out]) fails lack
    and lack == missing("size", size)
  expect edited(table, parse(conv, ["list"]), [:set_command(make), set_out, set_size]) == record
}

// ## Generated tables

test "a table is refused for the first required option that's in a conflict" (
  plan: Plan,
  spared: u8,
) {
  lax = plan.declared()
  strict = Declared { ..lax, options: Declared { ..lax, conflicts: [] }.requiring(spared).options }
  for index, option in strict.options {
    if option.is_required and strict.is_in_conflict(index) {
      message = "option '{option.name}' can't be required and in a conflict"
      expect strict.table() fails problem
        and problem == Problem { reason: :bad_table, message, option: index }
      return
    }
  }

  expect strict.table() succeeds
}

fn mentions_of(option: Option) -> List<Text> {
  name = option.name
  ["--{name}=1", "--{name}=", "--{name}", "--no-{name}"]
}

type Picks = List<u8> where it.size <= 40

test "requiring options only refuses the records that lack one, and names the first" (
  plan: Plan,
  spared: u8,
  picks: Picks,
) {
  lax = plan.declared()
  strict = lax.requiring(spared)
  (lax_table, strict_table) = (lax.table(), strict.table())
  mentions = lax.options.flat_map(option => mentions_of(option)) + ["x", "--help"]
  one_each = lax.options.map(option => "--{option.name}=1")
  for start in ["-"] + lax.commands {
    var arguments = List<Str>()
    if start != "-" { arguments.push(start) }

    // An empty list, then one that comes to have all that's required, and then anything.
    _ = compare_requiring(strict, strict_table, lax_table, arguments)
    for word in one_each + picks.map(pick => mentions[Int(pick) % mentions.size]) {
      arguments.push(word)
      if not compare_requiring(strict, strict_table, lax_table, arguments) { _ = arguments.pop() }
    }
  }
}

// Returns whether the arguments give a record where nothing is required.
fn compare_requiring(strict: Declared, table: Table, lax_table: Table, arguments: [Str]) -> Bool {
  _ = compare(strict, table, arguments)
  bytes = arguments.map(argument => argument.bytes)
  problem = problem_of(table, bytes)
  record = parse(lax_table, bytes) catch _ {
    expect problem == problem_of(lax_table, bytes)
    return false
  }

  expect problem == first_missing(strict, record).map(option => Problem {
    reason: :missing_option,
    message: "--{strict.options[option].name} is required",
    option,
  })

  true
}
