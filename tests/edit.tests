import /argot
import /src/edits { Edit, NewItem, NewValue, edited }
import /src/option { Option }
import /src/problem { Problem }
import /src/record { Record }
import /src/table { Table }
import ./sample { batch_table, flag, index_of, owned, parse }

fn after(arguments: [[u8]], changes: [Edit]) -> Record {
  edited(batch_table(), parse(arguments), changes)
}

test "edits change what they name, and nothing else" {
  changes: List<Edit> = [
    :set(NewValue { option: index_of("jobs"), value: :number(2) }),
    :reset(index_of("log")),
    :append(NewItem { option: index_of("env"), item: ['x'] }),
    :set_operands(owned(["-b"])),
  ]
  expect after(["-vj8", "-lfile", "a"], changes) == parse(["-vj2", "-eLANG=C", "-ex", "--", "-b"])
}

test "only the outcome has to be free of conflicts" {
  hush = Edit.set(NewValue { option: index_of("quiet"), value: :flag(true) })
  expect after(["-v"], [hush]) fails Problem { reason: :conflict, .. }
  expect after(["-v"], [hush, :reset(index_of("verbose"))]) == parse(["-q"])
}

test "a new subcommand keeps the options that it shares with the old one" {
  options = [
    flag("global"),
    Option { ..flag("shared"), commands: [0, 1] },
    Option { ..flag("own"), commands: [0] },
  ]
  two = Table(options, ["run", "work"])
  record = argot.parse(two, ["run", "--global", "--shared", "--own"])
  expect edited(two, record, [:set_command(1)])
    == argot.parse(two, ["work", "--global", "--shared"])
  expect edited(two, record, [:set_command(none)]) == argot.parse(two, ["--global"])
}

test "an edit for what isn't in the table is refused" {
  change = each(
    Edit.set(NewValue { option: 9, value: :unset }),
    Edit.reset(9),
    Edit.append(NewItem { option: 9, item: [] }),
    Edit.set_command(0),
  )
  expect after([], [change]) fails Problem { reason: :bad_record, .. }
}

test "an edit of the wrong type is refused" {
  jobs = index_of("jobs")
  change = each(
    Edit.set(NewValue { option: jobs, value: :flag(true) }),
    Edit.append(NewItem { option: jobs, item: [] }),
  )
  expect after([], [change]) fails Problem { reason: :bad_value, .. }
}
