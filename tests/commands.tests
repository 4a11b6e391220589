import /argot { parse }
import /src/option { Option }
import /src/problem { Problem }
import /src/table { Table }
import ./helpers { flag, owned, refusal, text }

const run = 0
const work = 1
const status = 2

const three_commands = three_commands_table()

fn three_commands_table() -> Table {
  options = [
    Option { ..flag("trace"), letter: 't' },
    Option { name: "timeout", kind: :text, default_value: :unset, commands: [run, work] },
    Option { ..flag("force"), letter: 'f', commands: [run] },
    Option { ..flag("force"), letter: 'f', commands: [work] },
    Option { ..flag("trace-all"), commands: [status] },
    Option { ..flag("time"), commands: [status] },
  ]
  Table(options, ["run", "work", "status"])
}

test "the first word is the subcommand, and the rest are operands" {
  record = parse(three_commands, ["work", "run"])
  expect record.command == work and record.operands == owned(["run"])
  expect parse(three_commands, ["-t"]).command is none
  expect parse(three_commands, ["run", "--timeout", "work"]).values[1] == text("work")
}

test "a word after -- is never a subcommand" {
  record = parse(three_commands, ["--", "run"])
  expect record.command is none and record.operands == owned(["run"])
}

test "a subcommand is given in full" {
  expect refusal(three_commands, [each("ru", "", "-", "file")]).reason == :unknown_command
}

test "a global option may come on either side of the subcommand" {
  expect parse(three_commands, ["-t", "run"]) == parse(three_commands, ["run", "--trace"])
}

test "each subcommand has its own meaning for a name or a letter" {
  force = each("--force", "--fo", "-f")
  expect parse(three_commands, ["run", force]).values[2..4] == [:flag(true), :flag(false)]
  expect parse(three_commands, ["work", force]).values[2..4] == [:flag(false), :flag(true)]
}

test "an option is refused before its subcommand, and after any other" {
  message = "--timeout has to follow the subcommand 'run' or 'work'"
  misplaced = Problem { reason: :misplaced_option, message, option: 1 }
  expect parse(three_commands, ["--timeout=1", "run"]) fails problem
    and problem == Problem { ..misplaced, argument: 0 }
  expect parse(three_commands, ["--timeo=1", "run"]) fails Problem {
    reason: :misplaced_option,
    option: 1,
    ..,
  }

  expect refusal(three_commands, ["status", each("--timeout=1", "-f")]).reason == :misplaced_option
}

test "an abbreviation competes with the whole table until there's a subcommand" {
  expect refusal(three_commands, ["--t", "run"]).reason == :ambiguous_option
  expect refusal(three_commands, ["--tr", "run"]).reason == :ambiguous_option
  expect parse(three_commands, ["run", "--tr"]) == parse(three_commands, ["run", "--trace"])
}

test "options of one name aren't offered as a choice" {
  expect parse(three_commands, ["--fo", "run"]) fails Problem {
    reason: :misplaced_option,
    option: none,
    ..,
  }
}

test "a name that several subcommands have is sent to each of them" {
  message = "--force has to follow the subcommand 'run' or 'work'"
  expect parse(three_commands, [each("--force", "--fo"), "work"]) fails problem
    and problem == Problem { reason: :misplaced_option, message, argument: 0 }
}

// `jobs` lists its subcommand twice, which a table may do.
fn with_shared_letter() -> Table {
  options = [
    Option { name: "jobs", letter: 'j', kind: :text, default_value: text("1"), commands: [0, 0] },
    Option { ..flag("join"), letter: 'j', commands: [work] },
  ]
  Table(options, ["run", "work"])
}

test "a letter that several subcommands have isn't taken for the first one's" {
  message = "-j has to follow the subcommand 'run' or 'work'"
  expect parse(with_shared_letter(), ["-j", "work"]) fails problem
    and problem == Problem { reason: :misplaced_option, message, argument: 0 }
}

test "a negation isn't sent to a subcommand that would refuse it too" {
  expect parse(with_shared_letter(), ["--no-jobs", "run"]) fails problem
    and problem.reason == :unknown_option
}

test "another subcommand's full name isn't an abbreviation" {
  expect refusal(three_commands, ["run", "--time", "1"]).reason == :misplaced_option
}

test "a subcommand is suggested, and only its own options are" {
  expect refusal(three_commands, [each("stat", "stauts")]).suggestion == "status"
  expect refusal(three_commands, ["run", "--froce"]).suggestion == "--force"
  expect refusal(three_commands, ["status", each("--froce", "-F")]).suggestion is none
}

test "a name that several subcommands have is suggested like any other" {
  dry_run = flag("dry-run")
  twice = Table(
    [Option { ..dry_run, commands: [0] }, Option { ..dry_run, commands: [1] }],
    ["run", "work"],
  )
  expect refusal(twice, ["-dry", "run"]).suggestion == "--dry-run"
}
