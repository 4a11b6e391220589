import /argot { Parsed }
import /src/line { HelpRequest }
import /src/problem { Problem }
import /src/table { Table }
import ./sample { flag, host_and_heap, owned, run, runner_table, text, with_help, work }

fn parse(arguments: [[u8]]) -> Parsed { argot.parse_with_help(runner_table(), arguments) }

fn help_for(command: Size?) -> Parsed { :help(HelpRequest { command }) }

// The subcommand that help is asked for.
fn topic(arguments: [[u8]]) -> Size? {
  :help(request) = parse(arguments) else panic("the arguments didn't ask for help")
  request.command
}

test topic {
  ["--help"]               => none
  ["-h"]                   => none
  ["--he"]                 => none
  ["run", "--help"]        => run
  ["work", "--help"]       => work
  ["run", "-h", "work"]    => run
  ["--help", "run"]        => run
  ["--help", "work"]       => work
  ["-vh", "run"]           => run
  ["-h", "work2"]          => none
  ["-h", "ru"]             => none
  ["-h", "-v", "run"]      => none
  ["-h", "--", "run"]      => none
  ["run", "-j", "2", "-h"] => run
}

test "nothing is read after a request, even in its own bundle" {
  expect parse(["run", "a", "-h", each("--bogus", "-j", "--jobs=0", "\0")]) == help_for(run)
  expect parse([each("-hx", "-help", "-h=work", "-hs"), "run", "--bogus"]) == help_for(run)
}

test "a conflict, or a count that's given too often, doesn't stop help" {
  expect parse(["-v", "-q", "--help"]) == help_for(none)
  expect parse(["-vvvv", "--help"]) == help_for(none)
}

test "a fault in an earlier argument is refused as it is without help" {
  fault = each("--jobs=0", "--verbose=4", "--bogus", "--shard=1", "-x")
  expect parse(["run", fault]) fails alone
    and parse(["run", fault, "--help"]) fails problem
    and problem == alone
  expect parse(["-xh"]) fails Problem { reason: :unknown_option, .. }
  expect parse(["rnu", "-h"]) fails Problem { reason: :unknown_command, .. }
}

test "help takes no value" {
  expect parse([each("--help=run", "--help=", "--he=run")]) fails problem
    and problem
      == Problem { reason: :unexpected_value, message: "--help takes no value", argument: 0 }
}

test "help has no negation, and isn't taken for the start of another's" {
  table = each(runner_table(), with_help([flag("helper")]))
  expect argot.parse_with_help(table, ["--no-help"]) fails problem
    and problem
      == Problem { reason: :unknown_option, message: "--help can't be negated", argument: 0 }
  expect argot.parse_with_help(table, ["--help"]) == help_for(none)
  expect parse(["--no-he"]) fails Problem { reason: :unknown_option, .. }
}

test "a slip is refused, and help is only suggested" {
  expect parse([each("--hepl", "--HELP", "-Help")]) fails Problem { suggestion: "--help", .. }
  expect parse(["-H"]) fails Problem { suggestion: "-h", .. }
}

test "a value, or what follows --, asks for no help, and nor does it once it's written" {
  arguments = ["-v", "run", "-s", "--help", "-t", "-h", "--", "--help"].map(word => word.bytes)
  :record(record) = parse(arguments) else panic("the arguments asked for help")
  written = argot.write(runner_table(), record)
  expect written == owned(["run", "--verbose=1", "--suffix=--help", "--tag=-h", "--", "--help"])
  expect parse(written.map(argument => argument[..])) == :record(record)

  expect parse(["run", "-sh", "a"]) == parse(["run", "--suffix=h", "a"])
  expect parse(["run", "-sh", "a"]) is :record(_)
}

test "help gives up its letter, and competes for an abbreviation even with what's hidden" {
  table = with_help(host_and_heap())
  expect argot.parse(table, ["-h", "x"]).values == [text("x"), :flag(false)]
  expect argot.parse_with_help(table, ["--he"]) fails Problem {
    reason: :ambiguous_option,
    message: "'--he' could be --heap or --help",
    ..,
  }

  expect argot.parse_with_help(table, ["--hel"]) == help_for(none)
  expect argot.write(table, argot.parse(table, ["--hea"])) == owned(["--heap"])
}

test "with help off, --help is like any other word" {
  own = Table(host_and_heap() + [flag("help")])
  expect argot.parse_with_help(own, ["--help"]) is :record(record)
    and record.values[2] == :flag(true)
  expect argot.parse_with_help(Table([]), [each("--help", "-h", "--hepl", "-H")]) fails Problem {
    reason: :unknown_option,
    suggestion: none,
    ..,
  }
}

test "the call that only returns records refuses a request" {
  expect argot.parse(runner_table(), ["run", "-h"]) fails Problem { reason: :help_requested, .. }
}
