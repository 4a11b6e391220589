// One row of a caller's table, and the values that it may hold.

import ./escaping { quoted }
import ./problem { Problem }

// The numbers from `min` to `max`, including both.
pub data Bounds { min: Int, max: Int }

pub type Kind =
  // On or off.
  | flag
  // A number from 0 to this limit, which goes up by one each time that the option is given.
  | count(Int)
  | number(Bounds)
  // Any bytes but zero. They needn't be UTF-8, since file names aren't.
  | text
  // One of these words.
  | choice(List<Text>)
  // A text for each time that the option is given.
  | list

pub type Value =
  // No number, text or choice. An option may be unset only if that's its default.
  | unset
  | flag(Bool)
  // The value of a number or a count.
  | number(Int)
  | text(List<u8>)
  // An index into the option's words.
  | choice(Size)
  | list(List<List<u8>>)

pub data Option {
  // The long name, without its dashes.
  name: Text,
  // The short name, if it has one.
  letter: u8? = none,
  kind: Kind,
  default_value: Value,
  // The subcommands that it belongs to, as indexes into the table's. If there are none, the option
  // is global, and may come before or after any subcommand.
  commands: List<Size> = [],
  // This and the next two are only for help pages.
  description: Text = "",
  // What stands for its value. If this is empty, that's N for a number or a count, or else TEXT.
  value_word: Text = "",
  // Whether pages leave it out. It's parsed and written like any other.
  is_hidden: Bool = false,
  // Whether it has to be given a value wherever it belongs. It can't then be a flag or a count, or
  // be in a conflict, and its default has to be unset, or no items.
  is_required: Bool = false,
}

// Whether this is the lack of a value. An empty text is a value.
pub fn Value.is_absent(self) -> Bool {
  self is :unset or (self is :list(items) and items.is_empty())
}

pub fn Option.belongs_to(self, command: Size?) -> Bool {
  @commands.is_empty() or (command is some(index) and @commands.has(index))
}

// A C string ends at its first zero byte, so an argument that had one would be cut short.
pub fn can_be_passed(bytes: [u8]) -> Bool { not bytes.has(0) }

pub fn check_operand(operand: [u8]) fails Problem {
  if not can_be_passed(operand) {
    fail Problem(:bad_value, "operand {quoted(operand)} has a zero byte")
  }
}

pub fn Option.allows(self, value: Value) -> Bool {
  match value {
    :unset => @default_value is :unset and @kind is :number(_) | :text | :choice(_)
    :flag(_) => @kind is :flag
    :number(number) => match @kind {
      :count(limit) => 0 <= number <= limit
      :number(bounds) => bounds.min <= number <= bounds.max
      else => false
    }
    :text(text) => @kind is :text and can_be_passed(text)
    :choice(index) => @kind is :choice(words) and index < words.size
    :list(items) => @kind is :list and items.all(item => can_be_passed(item))
  }
}

// The value that `--no-NAME` gives, or none if the option has no negation.
pub fn Option.negation(self) -> Value? {
  match @kind {
    :flag => :flag(false)
    :count(_) => :number(0)
    :list => :list([])
    :number(_) | :text | :choice(_) => if @default_value is :unset { :unset } else { none }
  }
}

// What the option allows, worded for a message.
pub fn Option.wanted(self) -> Text {
  match @kind {
    :flag => "to be on or off"
    :count(limit) => "a count from 0 to {limit}"
    :number(bounds) => "a whole number from {bounds.min} to {bounds.max}"
    :text => "text with no zero byte"
    :list => "items with no zero byte"
    :choice(words) => "one of {words.map(word => quoted(word)).join(", ")}"
  }
}
