// Changes to a record. C could make these by hand, but it would then have to keep track of which
// parts of the record were its own memory and which were the library's.

import /spec/outcome { can_be_made, is_outcome }
import ./option { Value }
import ./problem { Problem }
import ./record { Record, check_record, is_valid }
import ./refusals
import ./table { Table }

pub data NewValue { option: Size, value: Value }
pub data NewItem { option: Size, item: List<u8> }

pub type Edit =
  | set(NewValue)
  // Gives this option its default.
  | reset(Size)
  // Adds an item to the end of a list.
  | append(NewItem)
  | set_operands(List<List<u8>>)
  // Changes the subcommand, and resets each option that doesn't belong to the new one.
  | set_command(Size?)

// Returns a copy of a record with these edits made in order. It fails unless the records before and
// after are both ones that could be written. The edits may point into the original.
export fn edited(table: Table, record: Record, edits: [Edit]) -> Record fails Problem {
  claim terminates
  claim if succeeds { is_valid(table, record) and is_valid(table, result) }
  claim if fails problem { problem.is_within(table.options.size, 0) }

  // **Edits.** The result has every edit, made in order, and is otherwise the same.
  claim if succeeds {
    can_be_made(table, record, edits) and is_outcome(table, record, edits, result)
  }

  // Edits that can be made, and that end in a valid record, are never refused.
  claim every wanted: Record {
    if is_valid(table, record)
        and can_be_made(table, record, edits)
        and is_outcome(table, record, edits, wanted)
        and is_valid(table, wanted) {
      succeeds and result == wanted
    }
  }

  check_record(table, record)

  var changed = copy record
  for at, change in edits {
    invariant can_be_made(table, record, edits[..at])
      and is_outcome(table, record, edits[..at], changed)

    apply(table, edit changed, change)
  }

  check_record(table, changed)
  changed
}

fn apply(table: Table, edit record: Record, change: Edit) fails Problem {
  proved require record.values.size == table.options.size
  claim record.values.size == table.options.size

  match change {
    :set(new) => {
      check_index(table, new.option)
      record.values[new.option] = new.value
    }
    :reset(index) => {
      check_index(table, index)
      record.values[index] = table.options[index].default_value
    }
    :append(new) => {
      check_index(table, new.option)
      :list(items) = edit record.values[new.option]
        else fail refusals.about_option(table, new.option, :bad_value, "doesn't hold a list")

      items.push(new.item)
    }
    :set_operands(operands) => record.operands = operands
    :set_command(command) => {
      record.command = command
      for index, option in table.options {
        if not option.belongs_to(command) { record.values[index] = option.default_value }
      }
    }
  }
}

fn check_index(table: Table, index: Size) fails Problem {
  if index >= table.options.size { fail Problem(:bad_record, "the table has no option {index}") }
}
