// The record that an argument list stands for: what repeats and negations come to.

import /src/line { HelpRequest, Setting }
import /src/option { Option, Value }
import /src/record { Record, has_no_conflict, has_what_is_required, settings_of }
import /src/table { Table }
import ./grammar { reading_of }

pub spec fn is_record_for(table: Table, arguments: [[u8]], record: Record) -> Bool {
  reading_of(table, arguments) is some(reading)
    and reading.help is :not_asked
    and reading.waiting is none
    and record.command == reading.command
    and record.operands == reading.operands
    and are_values_of(table, reading.settings, record.values)
    and has_what_is_required(table, record.command, record.values)
}

// The settings aren't looked at, so no conflict, count or missing option can stop help.
pub spec fn is_request_for(table: Table, arguments: [[u8]], request: HelpRequest) -> Bool {
  reading_of(table, arguments) is some(reading)
    and reading.help is not :not_asked
    and request.command == reading.command
}

pub spec fn are_values_of(table: Table, settings: [Setting], values: [Value]) -> Bool {
  has_no_conflict(table, values) and every index, option in table.options {
    is_final_value(option, settings_of(settings, index), values[index])
  }
}

// Whether one option's settings leave it with this value.
pub spec fn is_final_value(option: Option, settings: [Setting], value: Value) -> Bool {
  last = settings.last() else return value == option.default_value
  match option.kind {
    :count(_) => value is :number(count) and count_after(option, settings) == count
    :list => value is :list(items) and items == items_after(settings)
    // The last wins.
    else => last.change is :set(given) and value == given
  }
}

// A count goes up from its default, or from what it was set to. It's none if it ever passes its
// limit.
pub spec fn count_after(option: Option, settings: [Setting]) -> Int? {
  :count(limit) = option.kind else return none
  last = settings.last() else {
    return if option.default_value is :number(start) { start } else { none }
  }

  earlier = try count_after(option, settings[..settings.size - 1])
  if last.change is :set(:number(count)) { return count }
  if earlier < limit { earlier + 1 } else { none }
}

// A list that's mentioned at all starts empty, and not from its default.
pub spec fn items_after(settings: [Setting]) -> [[u8]] {
  last = settings.last() else return []
  match last.change {
    :append(item) => items_after(settings[..settings.size - 1]) + [item]
    :set(:list(items)) => items
    else => []
  }
}

// No later setting makes up for a count that passed its limit.
pub proof fn stays_over_limit(option: Option, settings: [Setting], count: Int) {
  require 0 <= count <= settings.size, count_after(option, settings[..count]) is none
  claim count_after(option, settings) is none
}
