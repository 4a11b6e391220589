// What a list of edits makes of a record. It describes each part of the record by itself, looking
// back from the last edit.

import /src/edits { Edit }
import /src/option { Option, Value }
import /src/record { Record }
import /src/table { Table }

// Whether `after` is what these edits make of `before`.
pub spec fn is_outcome(table: Table, before: Record, edits: [Edit], after: Record) -> Bool {
  after.command == last_command(before, edits)
    and after.operands == last_operands(before, edits)
    and before.values.size == table.options.size
    and after.values.size == table.options.size
    and every index, option in table.options {
      agrees_with_history(after.values[index], history(option, index, before.values[index], edits))
    }
}

pub spec fn last_command(record: Record, edits: [Edit]) -> Size? {
  last = edits.last() else return record.command
  if last is :set_command(command) { return command }
  last_command(record, edits[..edits.size - 1])
}

pub spec fn last_operands(record: Record, edits: [Edit]) -> [[u8]] {
  last = edits.last() else return record.operands
  if last is :set_operands(operands) { return operands }
  last_operands(record, edits[..edits.size - 1])
}

// The last whole value that an option was given, and the items that were appended since.
pub spec data History { value: Value, appended: List<List<u8>> }

pub spec fn history(option: Option, index: Int, start: Value, edits: [Edit]) -> History {
  last = edits.last() else return History { value: start, appended: [] }
  earlier = history(option, index, start, edits[..edits.size - 1])
  back_to_default = History { value: option.default_value, appended: [] }
  match last {
    :set(new) if new.option == index => History { value: new.value, appended: [] }
    :reset(target) if target == index => back_to_default
    :set_command(command) if not option.belongs_to(command) => back_to_default
    :append(new) if new.option == index => History {
      ..earlier,
      appended: earlier.appended + [new.item],
    }
    else => earlier
  }
}

// Whether a value is the last whole one that was given, with the items that were appended since.
pub spec fn agrees_with_history(value: Value, past: History) -> Bool {
  if past.value is :list(first) {
    return value is :list(items) and items == first + past.appended
  }

  value == past.value and past.appended.is_empty()
}

// Whether each edit names one of the table's options, and appends only to what's then a list.
pub spec fn can_be_made(table: Table, record: Record, edits: [Edit]) -> Bool {
  last = edits.last() else return true
  earlier = edits[..edits.size - 1]
  can_be_made(table, record, earlier) and match last {
    :set(new) => new.option < table.options.size
    :reset(index) => index < table.options.size
    :append(new) => new.option < min(table.options.size, record.values.size)
      and history(table.options[new.option], new.option, record.values[new.option], earlier).value
        is :list(_)
    :set_operands(_) | :set_command(_) => true
  }
}
