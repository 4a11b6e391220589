// Tables for tests to generate. A test takes a Plan, and `declared` makes a usable table of any.

import /src/option { Bounds, Kind, Option, Value }
import /src/table { Command, Conflict, Program, Table }
import ./helpers { list, text }

// What a caller passes to make a table. The model reads this, and never the Table.
pub data Declared {
  options: List<Option>,
  commands: List<Text>,
  conflicts: List<Conflict>,
  has_help: Bool,
}

pub fn Declared.table(self) -> Table {
  if not @has_help { return Table(@options, @commands, @conflicts) }
  commands = @commands.map(name => Command { name })
  Table.with_help(Program { name: "x" }, @options, commands, @conflicts)
}

pub fn Declared.is_in_conflict(self, index: Size) -> Bool {
  @conflicts.any(conflict => conflict.first == index or conflict.second == index)
}

// Marks the options that may be required, apart from those whose bit is set in `spared`.
pub fn Declared.requiring(self, spared: u8) -> Declared {
  var options = @options
  for index, option in @options {
    may_be_required = (option.default_value is :unset or option.default_value == list([]))
      and not @is_in_conflict(index)
    options[index].is_required = may_be_required and ((spared >> (index % 8)) & 1) == 0
  }

  Declared { ..self, options }
}

// ## Plans

// There are few names, and they begin alike, so that they often compete for an abbreviation.
pub type Name = a | ab | abc | abd | b | n | no | now | he | help | helper
pub type Letter = p | q | r | h

pub type Shape =
  | off
  | on
  | counter
  | number
  | no_number
  | word
  | no_word
  | choice
  | no_choice
  | items
  | no_items

pub data Row {
  name: Name,
  letter: Letter?,
  shape: Shape,
  in_run: Bool,
  in_work: Bool,
  is_hidden: Bool,
}

// Each index wraps around the options that there turn out to be.
pub data Plan { rows: List<Row>, has_commands: Bool, has_help: Bool, conflicts: List<(u8, u8)> }

const digit = Bounds { min: -1, max: 9 }

fn kind_and_default(shape: Shape) -> (Kind, Value) {
  match shape {
    :off => (:flag, :flag(false))
    :on => (:flag, :flag(true))
    :counter => (:count(3), :number(1))
    :number => (:number(digit), :number(1))
    :no_number => (:number(digit), :unset)
    :word => (:text, text("x"))
    :no_word => (:text, :unset)
    :choice => (:choice(["1", "x", ""]), :choice(1))
    :no_choice => (:choice(["1", "xx"]), :unset)
    :items => (:list, list(["x"]))
    :no_items => (:list, list([]))
  }
}

// A row is left out if it clashes with an earlier one, or with help.
pub fn Plan.declared(self) -> Declared {
  commands: List<Text> = if @has_commands { ["run", "work"] } else { [] }
  var options = List<Option>()
  for row in @rows {
    if @has_help and row.name is :help { continue }
    (kind, default_value) = kind_and_default(row.shape)
    var option = Option {
      name: row.name.name,
      letter: row.letter.map(letter => letter.name[0]),
      kind,
      default_value,
      is_hidden: row.is_hidden,
    }

    if @has_commands and row.in_run { option.commands.push(0) }
    if @has_commands and row.in_work { option.commands.push(1) }
    options.push(option)
    _ = Table(options, commands) catch _ { _ = options.pop() }
  }

  var conflicts = List<Conflict>()
  if not options.is_empty() {
    for (first, second) in @conflicts.first_items(3) {
      conflict = Conflict { first: Int(first) % options.size, second: Int(second) % options.size }
      if conflict.first != conflict.second { conflicts.push(conflict) }
    }
  }

  Declared { options, commands, conflicts, has_help: @has_help }
}

// The argument that takes one of a plan's options off its default, spelled as Not together would.
pub fn changing(option: Option) -> Text {
  match option.default_value {
    :flag(true) => "--no-{option.name}"
    :flag(false) => "--{option.name}"
    else => "--{option.name}={if option.kind is :count(_) | :number(_) { 2 } else { 1 }}"
  }
}
