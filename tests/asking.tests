import /argot { Parsed, parse, parse_with_help, write }
import /src/line { HelpRequest }
import /src/problem { Problem }
import /src/table { Table }
import ./helpers { flag, owned, refusal, text, with_help }
import ./tables { host_and_heap, run, runner, work }

fn help_for(command: Size?) -> Parsed { :help(HelpRequest { command }) }

// The subcommand that help is asked for.
fn topic(arguments: [[u8]]) -> Size? {
  :help(request) =
    parse_with_help(runner, arguments) else panic("the arguments didn't ask for help")
  request.command
}

test topic {
  ["--help"]               => none
  ["-h"]                   => none
  ["--he"]                 => none
  ["run", "--help"]        => run
  ["work", "--help"]       => work
  ["run", "-h", "work"]    => run
  ["--help", "run"]        => run
  ["--help", "work"]       => work
  ["-vh", "run"]           => run
  ["-h", "work2"]          => none
  ["-h", "ru"]             => none
  ["-h", "-v", "run"]      => none
  ["-h", "--", "run"]      => none
  ["run", "-j", "2", "-h"] => run
}

test "nothing is read after a request, even in its own bundle" {
  expect parse_with_help(runner, ["run", "a", "-h", each("--bogus", "-j", "--jobs=0", "\0")])
    == help_for(run)
  expect parse_with_help(runner, [each("-hx", "-help", "-h=work", "-hs"), "run", "--bogus"])
    == help_for(run)
}

test "a conflict, or a count that's given too often, doesn't stop help" {
  expect parse_with_help(runner, ["-v", "-q", "--help"]) == help_for(none)
  expect parse_with_help(runner, ["-vvvv", "--help"]) == help_for(none)
}

test "a fault in an earlier argument is refused as it is without help" {
  fault = each("--jobs=0", "--verbose=4", "--bogus", "--shard=1", "-x")
  expect parse_with_help(runner, ["run", fault]) fails alone
    and parse_with_help(runner, ["run", fault, "--help"]) fails problem
    and problem == alone
  expect refusal(runner, ["-xh"]).reason == :unknown_option
  expect refusal(runner, ["rnu", "-h"]).reason == :unknown_command
}

test "help takes no value" {
  expect parse_with_help(runner, [each("--help=run", "--help=", "--he=run")]) fails problem
    and problem
      == Problem { reason: :unexpected_value, message: "--help takes no value", argument: 0 }
}

test "help has no negation, and isn't taken for the start of another's" {
  table = each(runner, with_help([flag("helper")]))
  expect parse_with_help(table, ["--no-help"]) fails problem
    and problem
      == Problem { reason: :unknown_option, message: "--help can't be negated", argument: 0 }
  expect parse_with_help(table, ["--help"]) == help_for(none)
  expect refusal(runner, ["--no-he"]).reason == :unknown_option
}

test "a slip is refused, and help is only suggested" {
  expect refusal(runner, [each("--hepl", "--HELP", "-Help")]).suggestion == "--help"
  expect refusal(runner, ["-H"]).suggestion == "-h"
}

test "a value, or what follows --, asks for no help, and nor does it once it's written" {
  arguments = ["-v", "run", "-s", "--help", "-t", "-h", "--", "--help"].map(word => word.bytes)
  :record(record) = parse_with_help(runner, arguments) else panic("the arguments asked for help")
  written = write(runner, record)
  expect written == owned(["run", "--verbose=1", "--suffix=--help", "--tag=-h", "--", "--help"])
  expect parse_with_help(runner, written.map(argument => argument[..])) == :record(record)

  expect parse_with_help(runner, ["run", "-sh", "a"])
    == parse_with_help(runner, ["run", "--suffix=h", "a"])
  expect parse_with_help(runner, ["run", "-sh", "a"]) is :record(_)
}

test "help gives up its letter, and competes for an abbreviation even with what's hidden" {
  table = with_help(host_and_heap())
  expect parse(table, ["-h", "x"]).values == [text("x"), :flag(false)]
  expect parse_with_help(table, ["--he"]) fails Problem {
    reason: :ambiguous_option,
    message: "'--he' could be --heap or --help",
    ..,
  }

  expect parse_with_help(table, ["--hel"]) == help_for(none)
  expect write(table, parse(table, ["--hea"])) == owned(["--heap"])
}

test "with help off, --help is like any other word" {
  own = Table(host_and_heap() + [flag("help")])
  expect parse_with_help(own, ["--help"]) is :record(record) and record.values[2] == :flag(true)
  expect parse_with_help(Table([]), [each("--help", "-h", "--hepl", "-H")]) fails Problem {
    reason: :unknown_option,
    suggestion: none,
    ..,
  }
}

test "the call that only returns records refuses a request" {
  expect parse(runner, ["run", "-h"]) fails Problem { reason: :help_requested, .. }
}
