// The one failure that the library's calls have.

import ./escaping { escaped, is_safe_to_print }

pub type Reason =
  // The table can't be used.
  | bad_table
  | unknown_option
  // An abbreviation fits more than one spelling.
  | ambiguous_option
  // An option is used without a subcommand that it belongs to.
  | misplaced_option
  | unknown_command
  | missing_value
  // A flag or a negation was given a value.
  | unexpected_value
  // A value isn't of its option's type, or is out of range.
  | bad_value
  // Two options that exclude each other both differ from their defaults.
  | conflict
  // A record or an edit has options or a subcommand that aren't the table's.
  | bad_record
  // The arguments ask for help, and were given to `parse`, which only returns records.
  | help_requested
  // A required option has no value.
  | missing_option

// A text with no line ending, other control character or change of direction.
pub type Message = Text where is_safe_to_print(it)

// A table's names may have any characters, so the whole of a message is escaped.
pub fn message_of(words: Str) -> Message {
  // allow(slow-guard): It's proved, and is one more pass over the message of a call that failed.
  escaped(words)
}

// Why a call was refused.
pub data Problem {
  reason: Reason,
  // One line that's safe to print, whatever was typed and whatever the table's names are.
  message: Message,
  // The option, subcommand or choice that was likely meant, as it would be typed. So it isn't
  // escaped, as it is where the message mentions it.
  suggestion: Text? = none,
  // The option that it's about, if there's just one, as an index into the table's options.
  option: Size? = none,
  // The argument that it's about, as an index into the list that was parsed.
  argument: Size? = none,
}

pub fn Problem.new(reason: Reason, message: Str, option: Size? = none) -> Problem {
  Problem { reason, message: message_of(message), option }
}

// Whether C may index its own arrays with a problem's `option` and `argument`.
pub spec fn Problem.is_within(self, option_count: Int, argument_count: Int) -> Bool {
  (if @option is some(index) { index < option_count })
    and (if @argument is some(at) { at < argument_count })
}
