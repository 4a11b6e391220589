import /src/problem { Problem }
import ./sample { batch_table, index_of, list, owned, parse, refusal, text, value }

test "with no arguments, every option has its default" {
  expect parse([]).values == batch_table().options.map(option => option.default_value)
  expect parse([]).operands.is_empty()
}

test "each kind of option has a value of its own type" {
  expect value("quiet", ["--quiet"]) == :flag(true)
  expect value("verbose", ["--verbose=2"]) == :number(2)
  expect value("jobs", ["--jobs=64"]) == :number(64)
  expect value("offset", ["--offset=-9223372036854775808"]) == :number(Int.min_value())
  expect value("log", ["--log=a=b"]) == text("a=b")
  expect value("log-level", ["--log-level=debug"]) == :choice(1)
  expect value("env", ["--env=A=1"]) == list(["A=1"])
}

test "the argument after an option is its value, whatever it looks like" {
  given = each("a", "", "-", "--", "-x", "--quiet")
  expect value("log", ["--log", given]) == text(given)
  expect parse(["--log", given]) == parse(["--log={given}"])
}

test "values and operands needn't be UTF-8" {
  expect value("log", ["--log", [0xff]]) == text([0xff])
  expect parse([[0xff]]).operands == owned([[0xff]])
}

test "operands may come between options, and everything after -- is one" {
  record = parse(["--", "--quiet", "--", ""])
  expect record.operands == owned(["--quiet", "--", ""]) and record.values == parse([]).values
  expect parse(["-", "--quiet", "b"]) == parse(["--quiet", "--", "-", "b"])
}

test "a problem says which argument and option it's about" {
  expect refusal(["--quiet", "--jobs", "65"]) == Problem {
    reason: :bad_value,
    message: "--jobs needs a whole number from 1 to 64, not '65'",
    option: index_of("jobs"),
    argument: 2,
  }

  expect refusal(["--quiet", "--jobs"]) == Problem {
    reason: :missing_value,
    message: "--jobs needs a value",
    option: index_of("jobs"),
    argument: 1,
  }

  expect refusal(["--zebra=1"])
    == Problem { reason: :unknown_option, message: "unknown option '--zebra'", argument: 0 }
}

test "a value that its option doesn't allow is refused" {
  argument = each(
    "--jobs=0",
    "--jobs=",
    "--jobs=4x",
    "--jobs= 4",
    "--offset=9223372036854775808",
    "--verbose=4",
    "--verbose=-1",
    "--log-level=deb",
    "--log=a\0b",
    "--env=\0",
    "\0",
  )
  expect refusal([argument]).reason == :bad_value
}

test "a flag takes no value" {
  expect refusal([each("--quiet=", "--quiet=true")]).reason == :unexpected_value
}
