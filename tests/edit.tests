import /argot { parse, write }
import /src/edits { Edit, NewItem, NewValue, edited }
import /src/option { Option }
import /src/problem { Problem }
import /src/record { Record }
import /src/table { Table }
import ./helpers { flag, owned, unset_text }
import ./tables { index_of, run, sample, work }

fn after(arguments: [[u8]], changes: [Edit]) -> Record {
  edited(sample, parse(sample, arguments), changes)
}

test "edits change what they name, and nothing else" {
  changes: List<Edit> = [
    :set(NewValue { option: index_of("jobs"), value: :number(2) }),
    :reset(index_of("log")),
    :append(NewItem { option: index_of("env"), item: ['x'] }),
    :set_operands(owned(["-b"])),
  ]
  expect after(["-vj8", "-lfile", "a"], changes)
    == parse(sample, ["-vj2", "-eLANG=C", "-ex", "--", "-b"])
}

test "edits are made in order" {
  jobs = index_of("jobs")
  two = Edit.set(NewValue { option: jobs, value: :number(2) })
  expect after(["-j8"], [two, :reset(jobs)]) == parse(sample, [])
  expect after(["-j8"], [:reset(jobs), two]) == parse(sample, ["-j2"])
}

test "an item is appended even if the list already has it" {
  again = Edit.append(NewItem { option: index_of("env"), item: ['x'] })
  expect after(["-ex"], [again, again]) == parse(sample, ["-ex", "-ex", "-ex"])
}

test "the operands may be replaced with none" {
  expect after(["a", "b"], [:set_operands([])]) == parse(sample, [])
}

test "the operands outlast any change of subcommand" {
  two = Table([], ["run", "work"])
  command = each(none, some(0), some(1))
  expect edited(two, parse(two, ["run", "a"]), [:set_command(command)])
    == Record { command, values: [], operands: owned(["a"]) }
}

test "a record that couldn't be written is refused, even if the edits would mend it" {
  jobs = index_of("jobs")
  var record = parse(sample, [])
  record.values[jobs] = :number(65)
  expect edited(sample, record, [:reset(jobs)]) fails Problem { reason: :bad_value, .. }
}

test "only the outcome has to be free of conflicts" {
  hush = Edit.set(NewValue { option: index_of("quiet"), value: :flag(true) })
  expect after(["-v"], [hush]) fails Problem { reason: :conflict, .. }
  expect after(["-v"], [hush, :reset(index_of("verbose"))]) == parse(sample, ["-q"])
}

test "a new subcommand keeps the options that it shares with the old one" {
  options = [
    flag("global"),
    Option { ..flag("shared"), commands: [0, 1] },
    Option { ..flag("own"), commands: [0] },
  ]
  two = Table(options, ["run", "work"])
  record = parse(two, ["run", "--global", "--shared", "--own"])
  expect edited(two, record, [:set_command(1)]) == parse(two, ["work", "--global", "--shared"])
  expect edited(two, record, [:set_command(none)]) == parse(two, ["--global"])
}

test "a new subcommand's option doesn't get the value of another that has its name" {
  out = unset_text("out")
  apart =
    Table([Option { ..out, commands: [run] }, Option { ..out, commands: [work] }], ["run", "work"])
  record = parse(apart, ["run", "--out=x", "a"])
  expect write(apart, edited(apart, record, [:set_command(work)])) == owned(["work", "a"])
}

test "changing back to a subcommand doesn't restore its own options" {
  options = [
    Option { ..unset_text("out"), commands: [run, work] },
    Option { ..flag("force"), commands: [run] },
  ]
  two = Table(options, ["run", "work"])
  record = parse(two, ["run", "--out=x", "--force", "a"])
  expect write(two, edited(two, record, [:set_command(work)])) == owned(["work", "--out=x", "a"])
  expect write(two, edited(two, record, [:set_command(work), :set_command(run)]))
    == owned(["run", "--out=x", "a"])
}

test "an edit for what isn't in the table is refused" {
  change = each(
    Edit.set(NewValue { option: 9, value: :unset }),
    Edit.reset(9),
    Edit.append(NewItem { option: 9, item: [] }),
    Edit.set_command(0),
  )
  expect after([], [change]) fails Problem { reason: :bad_record, .. }
}

test "an edit of the wrong type is refused" {
  jobs = index_of("jobs")
  change = each(
    Edit.set(NewValue { option: jobs, value: :flag(true) }),
    Edit.append(NewItem { option: jobs, item: [] }),
  )
  expect after([], [change]) fails problem
    and problem.reason == :bad_value
    and problem.option == jobs
}
