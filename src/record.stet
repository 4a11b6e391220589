// The typed result of parsing, and how it follows from a Line and gives one back.

import /spec/meaning { are_values_of, count_after, is_final_value, stays_over_limit }
import /spec/plain
import ./line { Line, Setting, is_sound, suits }
import ./option { Option, Value, can_be_passed, check_operand }
import ./problem { Problem }
import ./refusals
import ./table { Table }

pub data Record {
  // The subcommand, if one was given, as an index into the table's.
  command: Size?,
  // One for each option, in the table's order. Those of other subcommands have their defaults.
  values: List<Value>,
  // The arguments that aren't options.
  operands: List<List<u8>>,
}

// Whether a record makes sense for a table.
pub spec fn is_valid(table: Table, record: Record) -> Bool {
  (if record.command is some(command) { command < table.commands.size })
    and record.values.size == table.options.size
    and every index, value in record.values {
      is_valid_value(table.options[index], record.command, value)
    }
    and every operand in record.operands { can_be_passed(operand) }
    and has_no_conflict(table, record.values)
    and has_what_is_required(table, record.command, record.values)
}

pub spec fn is_valid_value(option: Option, command: Size?, value: Value) -> Bool {
  option.allows(value) and (value == option.default_value or option.belongs_to(command))
}

pub spec fn has_no_conflict(table: Table, values: [Value]) -> Bool {
  values.size == table.options.size and every conflict in table.conflicts {
    values[conflict.first] == table.options[conflict.first].default_value
      or values[conflict.second] == table.options[conflict.second].default_value
  }
}

pub spec fn has_what_is_required(table: Table, command: Size?, values: [Value]) -> Bool {
  values.size == table.options.size and every index, option in table.options {
    if option.is_required and option.belongs_to(command) { not values[index].is_absent() }
  }
}

// Whether a Line says what's in a record, in the way that `line_of` would.
pub spec fn stands_for(table: Table, line: Line, record: Record) -> Bool {
  line.command == record.command
    and line.operands == record.operands
    and record.values.size == table.options.size
    and every index, option in table.options {
      stand_for_value(settings_of(line.settings, index), option, record.values[index])
    }
}

pub spec fn settings_of(settings: [Setting], index: Int) -> [Setting] {
  settings.filter(setting => setting.option == index)
}

pub spec fn stand_for_value(settings: [Setting], option: Option, value: Value) -> Bool {
  if value == option.default_value { return settings.is_empty() }
  if value is :list(items) and not items.is_empty() {
    return settings.size == items.size
      and every i, setting in settings { setting.change is :append(item) and item == items[i] }
  }

  settings.size == 1 and settings[0].change is :set(given) and given == value
}

// ## From a Line

pub fn record_of(table: Table, take line: Line) -> Record fails Problem {
  proved require is_sound(table, line)
  claim if fails problem { problem.is_within(table.options.size, 0) }
  claim if succeeds { is_valid(table, result) }
  claim if succeeds {
    result.command == (old line).command
      and result.operands == (old line).operands
      and are_values_of(table, (old line).settings, result.values)
  }

  claim every record: Record {
    if are_values_of(table, (old line).settings, record.values)
        and has_what_is_required(table, (old line).command, record.values) {
      succeeds and result.values == record.values
    }
  }

  claim every record: Record {
    if is_valid(table, record) and stands_for(table, old line, record) {
      succeeds and result == record
    }
  }

  groups = group_by_option(line.settings, table.options.size)
  var values = List<Value>()
  for index, option in table.options {
    invariant values.size == index

    value = value_after(option, groups[index]) else {
      complaint = "is given too many times, since it needs {option.wanted()}"
      fail refusals.about_option(table, index, :bad_value, complaint)
    }

    values.push(value)
  }

  check_no_conflict(table, values)
  check_required(table, line.command, values)
  Record { command: line.command, values, operands: line.operands }
}

fn group_by_option(settings: [Setting], option_count: Size) -> List<List<Setting>> {
  proved require every setting in settings { setting.option < option_count }
  claim result.size == option_count
  claim every index, group in result { group == settings_of(settings, index) }

  var groups = List.filled(option_count, List<Setting>())
  for at, setting in settings {
    invariant every index, group in groups { group == settings_of(settings[..at], index) }

    groups[setting.option].push(setting)
  }

  groups
}

// Returns what an option holds after its own settings, or none if a count goes over its limit.
fn value_after(option: Option, settings: [Setting]) -> Value? {
  proved require option.allows(option.default_value)
  proved require every setting in settings { suits(option, setting.change) }
  claim if result is some(value) {
    option.allows(value) and is_final_value(option, settings, value)
  }

  claim every wanted: Value {
    if is_final_value(option, settings, wanted) { result == wanted }
  }

  claim if settings.is_empty() { result == option.default_value }
  claim every wanted: Value {
    if stand_for_value(settings, option, wanted) { result == wanted }
  }

  var value = option.default_value
  for at, setting in settings {
    // So a count always holds a number and a list its items, and neither panic below is reached.
    invariant option.allows(value)
    invariant is_final_value(option, settings[..at], value)
    invariant every wanted: Value {
      if at > 0 and stand_for_value(settings, option, wanted) {
        if wanted is :list(items) and not items.is_empty() {
          value is :list(so_far) and so_far == items[..at]
        } else {
          value == wanted
        }
      }
    }

    match setting.change {
      :set(given) => value = given
      :increment => {
        :number(count) = value else panic("only a count is incremented")
        prove if option.kind is :count(limit) and count == limit {
          count_after(option, settings) is none
        } by {
          stays_over_limit(option, settings, at + 1)
        }

        value = :number(try count.checked_add(1))
        if not option.allows(value) { return none }
      }
      // The first item replaces the default list, and doesn't add to it.
      :append(item) if at == 0 => value = :list([item])
      :append(item) => {
        :list(items) = edit value else panic("only a list is appended to")
        items.push(item)
      }
    }
  }

  value
}

// ## To a Line

// Fails if no argument list would parse to this record.
pub fn line_of(table: Table, record: Record) -> Line fails Problem {
  claim succeeds == is_valid(table, record)
  claim if succeeds {
    plain.is_writable(table, result) and stands_for(table, result, record)
  }

  check_record(table, record)

  var settings = List<Setting>()
  for index, option in table.options {
    invariant every setting in settings {
      setting.option < index and plain.is_writable_setting(table, record.command, setting)
    }

    invariant every i in 0..index {
      stand_for_value(settings_of(settings, i), table.options[i], record.values[i])
    }

    settings.append(settings_for(index, option, record.values[index]))
  }

  Line { command: record.command, settings, operands: record.operands }
}

fn settings_for(index: Size, option: Option, value: Value) -> List<Setting> {
  claim stand_for_value(result, option, value)
  claim every setting in result { setting.option == index }
  claim if option.allows(value) {
    every setting in result { plain.is_writable_change(option, setting.change) }
  }

  if value == option.default_value { return [] }
  if value is :list(items) and not items.is_empty() {
    return items.map(item => Setting { option: index, change: :append(item) })
  }

  [Setting { option: index, change: :set(value) }]
}

// ## Checks

pub fn check_record(table: Table, record: Record) fails Problem {
  claim if fails problem { problem.is_within(table.options.size, 0) }
  claim succeeds == is_valid(table, record)

  check_shape(table, record.command, record.values.size)
  for index, value in record.values { check_value(table, record.command, index, value) }
  for operand in record.operands { check_operand(operand) }
  check_no_conflict(table, record.values)
  check_required(table, record.command, record.values)
}

fn check_shape(table: Table, command: Size?, value_count: Size) fails Problem {
  if command is some(index) and index >= table.commands.size {
    fail Problem(:bad_record, "the table has no subcommand {index}")
  }

  if value_count != table.options.size {
    message = "the record has {value_count} values for {table.options.size} options"
    fail Problem(:bad_record, message)
  }
}

fn check_value(table: Table, command: Size?, index: Size, value: Value) fails Problem {
  proved require index < table.options.size

  option = table.options[index]
  if not option.allows(value) {
    fail refusals.about_option(table, index, :bad_value, "needs {option.wanted()}")
  }

  if value != option.default_value and not option.belongs_to(command) {
    fail refusals.misplaced_option(table, "--{option.name}", [index])
  }
}

fn check_no_conflict(table: Table, values: [Value]) fails Problem {
  proved require values.size == table.options.size
  claim if fails problem { problem.is_within(table.options.size, 0) }
  claim succeeds == has_no_conflict(table, values)

  for conflict in table.conflicts {
    first = table.options[conflict.first]
    second = table.options[conflict.second]
    if values[conflict.first] != first.default_value
        and values[conflict.second] != second.default_value {
      one = name_or_negation(first, values[conflict.first])
      other = name_or_negation(second, values[conflict.second])
      fail Problem(:conflict, "{other} can't be used with {one}", option: conflict.second)
    }
  }
}

fn check_required(table: Table, command: Size?, values: [Value]) fails Problem {
  proved require values.size == table.options.size
  claim if fails problem { problem.is_within(table.options.size, 0) }
  claim succeeds == has_what_is_required(table, command, values)

  for index, option in table.options {
    if option.is_required and option.belongs_to(command) and values[index].is_absent() {
      fail refusals.about_option(table, index, :missing_option, "is required")
    }
  }
}

// Whichever of the two gives an option this value, with its dashes.
fn name_or_negation(option: Option, value: Value) -> Text {
  if option.negation() == value { "--no-{option.name}" } else { "--{option.name}" }
}
