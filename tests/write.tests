import /argot { parse, write }
import /src/option { Option, Value }
import /src/problem { Problem }
import /src/record { Record }
import /src/table { Table }
import ./helpers { flag, list, owned, text }
import ./tables { index_of, sample }

// Parses the arguments and writes them again, with a space between each two.
fn rewritten(arguments: [[u8]]) -> Text {
  record = parse(sample, arguments)
  written = write(sample, record)
  expect parse(sample, written.map(argument => argument[..])) == record
  written.map(argument => argument.utf8_lossy()).join(" ")
}

test "defaults are left out, even if they were given" {
  expect rewritten([]) == ""
  expect rewritten(["-j1", "--color", "--prefix=out-", "-e", "LANG=C", "--no-log"]) == ""
}

test "what's left is written in full, in the table's order" {
  expect rewritten(["a", "--log-l=debug", "-vvj", "+04", "--no-c", "--offset", "-7", "b"])
    == "--verbose=2 --no-color --jobs=4 --offset=-7 --log-level=debug a b"
  expect rewritten(["-q"]) == "--quiet"
}

test "a value may be empty, begin with a dash or hold an =" {
  given = each("", "-", "--", "-v", "--quiet", "=", "a=b")
  expect rewritten(["--log", given, "--prefix", given, "-e", given])
    == "--log={given} --prefix={given} --env={given}"
}

test "a list is written item by item, or negated if it's empty" {
  expect rewritten(["-eLANG=C", "-eA=1"]) == "--env=LANG=C --env=A=1"
  expect rewritten(["--no-env"]) == "--no-env"
}

test "-- is written only if an operand needs it" {
  expect rewritten(["--", "a", "-", "", "b"]) == "a -  b"
  expect rewritten(["a", "--", "-v"]) == "-- a -v"
  expect rewritten(["--", "--"]) == "-- --"
}

const two_commands = Table([Option { ..flag("force"), commands: [0] }], ["run", "work"])

test "the subcommand comes first, and an operand can't pass for one" {
  record = Record { command: 0, values: [:flag(true)], operands: owned(["work"]) }
  expect write(two_commands, record) == owned(["run", "--force", "work"])
  expect write(two_commands, Record { ..record, command: none, values: [:flag(false)] })
    == owned(["--", "work"])
}

// ## Records that can't be written

fn write_with(name: Str, value: Value) -> List<List<u8>> {
  var record = parse(sample, ["-v"])
  record.values[index_of(name)] = value
  write(sample, record)
}

test "a value that its option doesn't allow is refused" {
  (name, value) = each(
    ("jobs", Value.number(65)),
    ("jobs", Value.unset),
    ("jobs", text("4")),
    ("log", text("a\0b")),
    ("log-level", Value.choice(2)),
    ("env", list(["a", "\0"])),
  )
  expect write_with(name, value) fails problem
    and problem.reason == :bad_value
    and problem.option == index_of(name)
}

test "the refusal says what the option needs" {
  expect write_with("quiet", :unset) fails Problem { message: "--quiet needs to be on or off", .. }
}

test "a conflict, or an operand that would be cut short, is refused" {
  expect write_with("quiet", :flag(true)) fails Problem { reason: :conflict, .. }
  expect write(sample, Record { ..parse(sample, []), operands: owned(["a\0b"]) }) fails Problem {
    reason: :bad_value,
    ..,
  }
}

test "another subcommand's option is refused, and not dropped" {
  record = Record { command: each(some(1), none), values: [:flag(true)], operands: [] }
  expect write(two_commands, record) fails Problem { reason: :misplaced_option, .. }
}

test "a record for some other table is refused" {
  record = each(parse(sample, []), Record { command: 2, values: [:flag(false)], operands: [] })
  expect write(two_commands, record) fails Problem { reason: :bad_record, .. }
}
