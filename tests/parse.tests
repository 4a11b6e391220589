import /argot { parse }
import /src/option { Option, Value }
import /src/problem { Problem }
import /src/table { Conflict, Table }
import ./helpers { flag, list, owned, refusal, text }
import ./tables { index_of, sample }

// The value that these arguments give to one of the sample's options.
fn value(name: Str, arguments: [[u8]]) -> Value { parse(sample, arguments).values[index_of(name)] }

test "with no arguments, every option has its default" {
  expect parse(sample, []).values == sample.options.map(option => option.default_value)
  expect parse(sample, []).operands.is_empty()
}

test "each kind of option has a value of its own type" {
  expect value("quiet", ["--quiet"]) == :flag(true)
  expect value("verbose", ["--verbose=2"]) == :number(2)
  expect value("jobs", ["--jobs=64"]) == :number(64)
  expect value("offset", ["--offset=-9223372036854775808"]) == :number(Int.min_value())
  expect value("log", ["--log=a=b"]) == text("a=b")
  expect value("log-level", ["--log-level=debug"]) == :choice(1)
  expect value("env", ["--env=A=1"]) == list(["A=1"])
}

test "the argument after an option is its value, whatever it looks like" {
  given = each("a", "", "-", "--", "-x", "--quiet")
  expect value("log", ["--log", given]) == text(given)
  expect parse(sample, ["--log", given]) == parse(sample, ["--log={given}"])
}

test "values and operands needn't be UTF-8" {
  expect value("log", ["--log", [0xff]]) == text([0xff])
  expect parse(sample, [[0xff]]).operands == owned([[0xff]])
}

test "operands may come between options, and everything after -- is one" {
  record = parse(sample, ["--", "--quiet", "--", ""])
  expect record.operands == owned(["--quiet", "--", ""])
    and record.values == parse(sample, []).values
  expect parse(sample, ["-", "--quiet", "b"]) == parse(sample, ["--quiet", "--", "-", "b"])
}

test "a problem says which argument and option it's about" {
  expect refusal(sample, ["--quiet", "--jobs", "65"]) == Problem {
    reason: :bad_value,
    message: "--jobs needs a whole number from 1 to 64, not '65'",
    option: index_of("jobs"),
    argument: 2,
  }

  expect refusal(sample, ["--quiet", "--jobs"]) == Problem {
    reason: :missing_value,
    message: "--jobs needs a value",
    option: index_of("jobs"),
    argument: 1,
  }

  expect refusal(sample, ["--zebra=1"])
    == Problem { reason: :unknown_option, message: "unknown option '--zebra'", argument: 0 }
}

test "a problem's argument is counted from the start of the list" {
  before = List.filled(each(0..6), "a".bytes)
  expect refusal(sample, before + ["--jobs".bytes]).argument == before.size
  expect refusal(sample, before + ["--zebra".bytes, "--yak".bytes]).argument == before.size
  expect refusal(sample, before + ["-vj".bytes, "0".bytes, "b".bytes]).argument == before.size + 1
}

test "a value that its option doesn't allow is refused" {
  argument = each(
    "--jobs=0",
    "--jobs=",
    "--jobs=4x",
    "--jobs= 4",
    "--offset=9223372036854775808",
    "--verbose=4",
    "--verbose=-1",
    "--log-level=deb",
    "--log=a\0b",
    "--env=\0",
    "\0",
  )
  expect refusal(sample, [argument]).reason == :bad_value
}

test "a flag takes no value" {
  expect refusal(sample, [each("--quiet=", "--quiet=true")]).reason == :unexpected_value
}

// ## Repeats

test "the last of several values wins" {
  expect value("jobs", ["--jobs=2", "--jobs=3"]) == :number(3)
  expect value("log", ["--log=a", "--log="]) == text("")
  expect value("quiet", ["--quiet", "--quiet"]) == :flag(true)
}

test "a bad value is refused even if a later one would replace it" {
  expect refusal(sample, ["--jobs=0", "--jobs=3"]).argument == 0
}

test "a count goes up each time, as far as its limit" {
  expect value("verbose", ["--verbose", "--color", "--verbose"]) == :number(2)
  expect value("verbose", ["--verbose=2", "--verbose"]) == :number(3)
  expect refusal(sample, ["--verbose=3", "--verbose"]) == Problem {
    reason: :bad_value,
    message: "--verbose is given too many times, since it needs a count from 0 to 3",
    option: index_of("verbose"),
  }
}

test "a count starts from its default, and can't overflow" {
  most = Int.max_value()
  counts = Table([Option { name: "more", kind: :count(most), default_value: :number(most - 1) }])
  expect parse(counts, ["--more"]).values == [:number(most)]
  expect parse(counts, ["--more", "--more"]) fails Problem { reason: :bad_value, .. }
}

test "a list's items replace its default, and keep their order" {
  expect value("env", ["--env=b", "--quiet", "--env", "", "--env=b"]) == list(["b", "", "b"])
}

// ## Negations

test "a negation turns off, zeroes, empties or unsets" {
  expect value("color", ["--no-color"]) == :flag(false)
  expect value("color", ["--no-color", "--color"]) == :flag(true)
  expect value("verbose", ["--verbose=3", "--no-verbose", "--verbose"]) == :number(1)
  expect value("env", ["--no-env"]) == list([])
  expect value("env", ["--env=a", "--no-env", "--env=b"]) == list(["b"])
  expect value("log", ["--log=a", "--no-log"]) == :unset
}

test "an option that always has a value has no negation" {
  expect refusal(sample, [each("--no-jobs", "--no-prefix", "--no-no-color")]).reason
    == :unknown_option
  expect refusal(sample, ["--no-jobs"]).option == index_of("jobs")
}

test "a negation takes no value" {
  expect refusal(sample, [each("--no-color=", "--no-env=a")]).reason == :unexpected_value
}

// ## Letters

test "letters may be bundled" {
  expect parse(sample, ["-vqv", "--no-quiet"]) == parse(sample, ["--verbose=2"])
  expect parse(sample, ["-vqv", "--no-verbose"]) == parse(sample, ["--quiet"])
}

test "a letter's value is the rest of its bundle, or else the next argument" {
  expected = parse(sample, ["--verbose", "--jobs=4"])
  expect parse(sample, ["-vj4"]) == expected and parse(sample, ["-vj", "4"]) == expected
  expect value("log", ["-lvq"]) == text("vq")
  expect value("log", ["-l=a"]) == text("=a")
  expect value("log", ["-l", ""]) == text("")
  expect value("env", ["-e", "-v", "-e-q"]) == list(["-v", "-q"])
  expect refusal(sample, ["-vj"]).reason == :missing_value
}

test "an unknown letter is named by itself" {
  expect refusal(sample, ["-vxq"]).message == "unknown option '-x'"
  expect refusal(sample, ["-vé"]).message == "unknown option '-é'"
  expect refusal(sample, [['-', 0xff]]).message == `unknown option '-\xff'`
  expect refusal(sample, ["-5"]).reason == :unknown_option
}

// ## Abbreviations

test "an abbreviation that fits one option is accepted" {
  expect parse(sample, ["--j=4", "--verb", "--log-", "debug", "--no-c"])
    == parse(sample, ["--jobs=4", "--verbose", "--log-level=debug", "--no-color"])
}

test "an abbreviation that fits several is refused, and they're listed" {
  expect refusal(sample, ["--lo=a"]) == Problem {
    reason: :ambiguous_option,
    message: "'--lo' could be --log or --log-level",
    argument: 0,
  }

  expect refusal(sample, [each("--n", "--no", "--no-")]).reason == :ambiguous_option
}

test "a name and a negation compete for an abbreviation" {
  rivals = Table([flag("notify"), flag("color")])
  expect parse(rivals, ["--no"]) fails Problem { reason: :ambiguous_option, .. }
  expect parse(rivals, ["--not"]).values == [:flag(true), :flag(false)]
}

test "an option that has no negation doesn't compete for the start of one" {
  logs = Table([Option { name: "log", kind: :text, default_value: text("a") }, flag("log-all")])
  expect parse(logs, ["--log-all", "--no-lo"]).values == [text("a"), :flag(false)]
  expect refusal(logs, ["--lo"]).message == "'--lo' could be --log or --log-all"
}

test "a full name is never taken for an abbreviation" {
  expect value("log", ["--log=debug"]) == text("debug")

  logs = Table([flag("log-all"), Option { name: "log", kind: :text, default_value: text("a") }])
  expect parse(logs, ["--no-log"]) fails Problem { message: "--log can't be negated", .. }
}

test "nothing at all isn't an abbreviation" {
  single = Table([Option { name: "log", kind: :text, default_value: text("a") }])
  expect parse(single, ["--=b"]) fails Problem { reason: :unknown_option, .. }
}

// ## Conflicts

test "options that conflict are refused in either order" {
  expect refusal(sample, [each("-vq", "-qv")]) == Problem {
    reason: :conflict,
    message: "--quiet can't be used with --verbose",
    option: index_of("quiet"),
  }
}

test "a conflict with a negation names the negation" {
  color = Option { name: "color", kind: :flag, default_value: :flag(true) }
  two = Table([color, flag("json")], [], [Conflict { first: 0, second: 1 }])
  expect parse(two, ["--color", "--json"]) succeeds
  expect parse(two, ["--no-color", "--json"]) fails problem
    and problem.message == "--json can't be used with --no-color"
}

test "each of several conflicts is refused, and they don't chain" {
  conflicts = [Conflict { first: 0, second: 1 }, Conflict { first: 2, second: 1 }]
  three = Table([flag("a"), flag("b"), flag("c")], [], conflicts)
  expect parse(three, [each("--a", "--c"), "--b"]) fails Problem { reason: :conflict, .. }
  expect parse(three, ["--a", "--c"]) succeeds
}

test "an option that ends up at its default conflicts with nothing" {
  expect parse(sample, ["--verbose=0", "--quiet"]) == parse(sample, ["--quiet"])
  expect parse(sample, ["--quiet", "--verbose", "--no-quiet"]) == parse(sample, ["--verbose"])
}

test "a number that's typed as its default passes a conflict, unless the default is unset" {
  jobs = sample.options[index_of("jobs")]
  conflicts = [Conflict { first: 0, second: 1 }]
  expect parse(Table([jobs, flag("serial")], [], conflicts), ["--jobs=1", "--serial"]) succeeds

  strict = Table([Option { ..jobs, default_value: :unset }, flag("serial")], [], conflicts)
  expect parse(strict, ["--jobs=1", "--serial"]) fails Problem { reason: :conflict, .. }
}
