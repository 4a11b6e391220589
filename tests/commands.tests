import /argot
import /src/option { Option }
import /src/problem { Problem }
import /src/record { Record }
import /src/table { Table }
import ./sample { flag, owned, text }

const run = 0
const work = 1
const status = 2

fn with_commands() -> Table {
  options = [
    Option { ..flag("trace"), letter: 't' },
    Option { name: "timeout", kind: :text, default_value: :unset, commands: [run, work] },
    Option { ..flag("force"), letter: 'f', commands: [run] },
    Option { ..flag("force"), letter: 'f', commands: [work] },
    Option { ..flag("trace-all"), commands: [status] },
    Option { ..flag("time"), commands: [status] },
  ]
  Table(options, ["run", "work", "status"])
}

fn parse(arguments: [[u8]]) -> Record { argot.parse(with_commands(), arguments) }

test "the first word is the subcommand, and the rest are operands" {
  record = parse(["work", "run"])
  expect record.command == work and record.operands == owned(["run"])
  expect parse(["-t"]).command is none
  expect parse(["run", "--timeout", "work"]).values[1] == text("work")
}

test "a word after -- is never a subcommand" {
  record = parse(["--", "run"])
  expect record.command is none and record.operands == owned(["run"])
}

test "a subcommand is given in full" {
  expect parse([each("ru", "", "-", "file")]) fails Problem { reason: :unknown_command, .. }
}

test "a global option may come on either side of the subcommand" {
  expect parse(["-t", "run"]) == parse(["run", "--trace"])
}

test "each subcommand has its own meaning for a name or a letter" {
  force = each("--force", "--fo", "-f")
  expect parse(["run", force]).values[2..4] == [:flag(true), :flag(false)]
  expect parse(["work", force]).values[2..4] == [:flag(false), :flag(true)]
}

test "an option is refused before its subcommand, and after any other" {
  message = "--timeout has to follow the subcommand 'run' or 'work'"
  misplaced = Problem { reason: :misplaced_option, message, option: 1 }
  expect parse(["--timeout=1", "run"]) fails problem
    and problem == Problem { ..misplaced, argument: 0 }
  expect parse(["--timeo=1", "run"]) fails Problem { reason: :misplaced_option, option: 1, .. }
  expect parse(["status", each("--timeout=1", "-f")]) fails Problem {
    reason: :misplaced_option,
    ..,
  }
}

test "an abbreviation competes with the whole table until there's a subcommand" {
  expect parse(["--t", "run"]) fails Problem { reason: :ambiguous_option, .. }
  expect parse(["--tr", "run"]) fails Problem { reason: :ambiguous_option, .. }
  expect parse(["run", "--tr"]) == parse(["run", "--trace"])
}

test "options of one name aren't offered as a choice" {
  expect parse(["--fo", "run"]) fails Problem { reason: :misplaced_option, option: none, .. }
}

test "a name that several subcommands have is sent to each of them" {
  message = "--force has to follow the subcommand 'run' or 'work'"
  expect parse([each("--force", "--fo"), "work"]) fails problem
    and problem == Problem { reason: :misplaced_option, message, argument: 0 }
}

// `jobs` lists its subcommand twice, which a table may do.
fn with_shared_letter() -> Table {
  options = [
    Option { name: "jobs", letter: 'j', kind: :text, default_value: text("1"), commands: [0, 0] },
    Option { ..flag("join"), letter: 'j', commands: [work] },
  ]
  Table(options, ["run", "work"])
}

test "a letter that several subcommands have isn't taken for the first one's" {
  message = "-j has to follow the subcommand 'run' or 'work'"
  expect argot.parse(with_shared_letter(), ["-j", "work"]) fails problem
    and problem == Problem { reason: :misplaced_option, message, argument: 0 }
}

test "a negation isn't sent to a subcommand that would refuse it too" {
  expect argot.parse(with_shared_letter(), ["--no-jobs", "run"]) fails problem
    and problem.reason == :unknown_option
}

test "another subcommand's full name isn't an abbreviation" {
  expect parse(["run", "--time", "1"]) fails Problem { reason: :misplaced_option, .. }
}

test "a subcommand is suggested, and only its own options are" {
  expect parse([each("stat", "stauts")]) fails Problem { suggestion: "status", .. }
  expect parse(["run", "--froce"]) fails Problem { suggestion: "--force", .. }
  expect parse(["status", each("--froce", "-F")]) fails Problem { suggestion: none, .. }
}

test "a name that several subcommands have is suggested like any other" {
  dry_run = flag("dry-run")
  twice = Table(
    [Option { ..dry_run, commands: [0] }, Option { ..dry_run, commands: [1] }],
    ["run", "work"],
  )
  expect argot.parse(twice, ["-dry", "run"]) fails Problem { suggestion: "--dry-run", .. }
}
