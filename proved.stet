// The rules in NOTES.md, as laws about the calls that C makes. Those about abbreviations are in
// src/abbreviations.stet, those about pages are in src/truth.stet, and others are claims on the
// calls themselves.

import ./argot { parse, parse_with_help, write }
import ./spec/grammar
import ./spec/plain
import ./src/abbreviations
import ./src/edits { Edit, edited }
import ./src/option { Option, Value, can_be_passed }
import ./src/page { help_page }
import ./src/problem { quoted }
import ./src/record { Record, line_of }
import ./src/table { Table }
import ./src/truth

// **Round trip.** For every table and every record, what's written parses back to that record,
// and so asks for no help.
pub proof fn reads_back(table: Table, record: Record, arguments: [[u8]]) {
  claim if write(table, record) returns written and arguments == written {
    parse(table, arguments) == record and parse_with_help(table, arguments) == :record(record)
  }
}

// **Defaults.** What's written is the subcommand, the operands with any `--` that they need, and
// settings. None of those settings is for an option that has its default.
pub proof fn leaves_out_defaults(table: Table, record: Record) {
  claim if write(table, record) returns written {
    line_of(table, record) returns line
      and plain.spells(table, line, written)
      and every setting in line.settings {
        record.values[setting.option] != table.options[setting.option].default_value
      }
  }
}

// **Nothing is cut short.** C would end an argument at a zero byte.
pub proof fn writes_no_zero_byte(table: Table, record: Record) {
  claim if write(table, record) returns written {
    every argument in written { not argument.has(0) }
  }
}

// What's proved of the records from `parse` holds for those from `parse_with_help` too.
pub proof fn parses_records_alike(table: Table, arguments: [[u8]], record: Record) {
  claim if parse(table, arguments) returns found and found == record {
    parse_with_help(table, arguments) == :record(record)
  }

  claim if parse_with_help(table, arguments) returns :record(found) and found == record {
    parse(table, arguments) == record
  }
}

// **Help.** A table that doesn't turn it on is never asked for it.
pub proof fn needs_help_turned_on(table: Table, arguments: [[u8]]) {
  require table.help is none
  claim if parse_with_help(table, arguments) returns parsed { parsed is :record(_) }

  grammar.asks_only_with_help(table, arguments)
}

// A request is for a page that the table has.
pub proof fn has_the_page_asked_for(table: Table, arguments: [[u8]], width: Int) {
  claim if parse_with_help(table, arguments) returns :help(request) {
    help_page(table, request.command, width) succeeds
  }

  if table.help is none { grammar.asks_only_with_help(table, arguments) }
}

// **Parsed records.** A program can always relaunch itself with what it was given.
pub proof fn can_write_what_was_parsed(table: Table, arguments: [[u8]]) {
  claim if parse(table, arguments) returns record { write(table, record) succeeds }
}

// C reads each value's union by the kind that it declared, and indexes its own arrays with it.
pub proof fn parsed_values_are_safe_to_use(table: Table, arguments: [[u8]]) {
  claim if parse(table, arguments) returns record {
    record.values.size == table.options.size
      and every index, option in table.options { is_as_declared(option, record.values[index]) }
  }
}

spec fn is_as_declared(option: Option, value: Value) -> Bool {
  stays_unset = value is :unset and option.default_value is :unset
  match option.kind {
    :flag => value is :flag(_)
    :count(limit) => value is :number(count) and 0 <= count <= limit
    :number(bounds) => stays_unset or (value is :number(n) and bounds.min <= n <= bounds.max)
    :text => stays_unset or value is :text(_)
    :choice(words) => stays_unset or (value is :choice(index) and index < words.size)
    :list => value is :list(_)
  }
}

// **Required options.** A program is never handed a record in which one has no value, and the value
// comes from the arguments.
pub proof fn never_lacks_what_is_required(table: Table, arguments: [[u8]], index: Size) {
  require index < table.options.size, table.options[index].is_required

  claim if parse_with_help(table, arguments) returns :record(record)
      and table.options[index].belongs_to(record.command) {
    is_something(record.values[index])
      and grammar.reading_of(table, arguments) is some(reading)
      and any setting in reading.settings { setting.option == index }
  }
}

// Nor is a worker ever started without one.
pub proof fn writes_what_is_required(table: Table, record: Record, index: Size) {
  require index < table.options.size, table.options[index].is_required
  require table.options[index].belongs_to(record.command)

  claim if write(table, record) returns _ { is_something(record.values[index]) }
}

// No required option rules out another. Whatever values the required ones are given, any one other
// option can be given a value too, and there's an argument list that says so.
pub proof fn requiring_rules_nothing_out(table: Table, record: Record, chosen: Size) {
  require if record.command is some(command) { command < table.commands.size }
  require record.values.size == table.options.size, record.operands.is_empty()
  require every index, option in table.options {
    if option.belongs_to(record.command) and (option.is_required or index == chosen) {
      option.allows(record.values[index])
        and (if option.is_required { is_something(record.values[index]) })
    } else {
      record.values[index] == option.default_value
    }
  }

  claim write(table, record) succeeds
}

spec fn is_something(value: Value) -> Bool {
  match value {
    :unset => false
    :list(items) => items.size > 0
    :flag(_) | :number(_) | :text(_) | :choice(_) => true
  }
}

// **Quoting.** Two different values are never quoted alike.
pub proof fn quotes_each_value_differently(one: [u8], other: [u8]) {
  require one != other
  claim quoted(one) != quoted(other)
}

// **Edits.** A worker doesn't lose an option or an operand that no edit was about.
pub proof fn keeps_unedited_option(table: Table, record: Record, edits: [Edit], index: Size) {
  require index < table.options.size
  require every change in edits { leaves_alone(change, table.options[index], index) }

  claim if edited(table, record, edits) returns changed {
    changed.values[index] == record.values[index]
  }
}

pub proof fn keeps_unedited_operands(table: Table, record: Record, edits: [Edit]) {
  require every change in edits { change is not :set_operands(_) }

  claim if edited(table, record, edits) returns changed { changed.operands == record.operands }
}

spec fn leaves_alone(change: Edit, option: Option, index: Size) -> Bool {
  match change {
    :set(new) => new.option != index
    :reset(target) => target != index
    :append(new) => new.option != index
    :set_operands(_) => true
    :set_command(command) => option.belongs_to(command)
  }
}

// ## The helpers that the code and its claims share
// A slip in one of these would change both alike, so each is held to what README.md says.

pub proof fn allows_just_what_was_declared(option: Option, value: Value) {
  claim option.allows(value) == (is_as_declared(option, value) and has_no_zero_byte(value))
}

spec fn has_no_zero_byte(value: Value) -> Bool {
  match value {
    :text(text) => not text.has(0)
    :list(items) => every item in items { not item.has(0) }
    else => true
  }
}

pub proof fn is_absent_only_if_unset_or_without_items(value: Value) {
  claim value.is_absent() == not is_something(value)
}

pub proof fn passes_any_byte_but_zero(bytes: [u8]) {
  claim can_be_passed(bytes) == every byte in bytes { byte != 0 }
}

pub proof fn is_global_or_in_its_own_commands(option: Option, command: Size?) {
  claim option.belongs_to(command)
    == (option.commands.size == 0 or any own in option.commands { command == own })
}

pub proof fn negates_as_documented(option: Option) {
  claim (option.negation() == :flag(false)) == (option.kind is :flag)
  claim (option.negation() == :number(0)) == (option.kind is :count(_))
  claim (option.negation() == :list([])) == (option.kind is :list)
  claim if option.kind is :number(_) | :text | :choice(_) {
    if option.default_value is :unset {
      option.negation() == :unset
    } else {
      option.negation() is none
    }
  }
}
