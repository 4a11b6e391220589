// The one failure that the library's calls have, and the quoting for its messages.

pub type Reason =
  // The table can't be used.
  | bad_table
  | unknown_option
  // An abbreviation fits more than one spelling.
  | ambiguous_option
  // An option is used without a subcommand that it belongs to.
  | misplaced_option
  | unknown_command
  | missing_value
  // A flag or a negation was given a value.
  | unexpected_value
  // A value isn't of its option's type, or is out of range.
  | bad_value
  // Two options that exclude each other both differ from their defaults.
  | conflict
  // A record or an edit has options or a subcommand that aren't the table's.
  | bad_record

// Why a call was refused.
pub data Problem {
  reason: Reason,
  // One line that's safe to print, whatever bytes it quotes.
  message: Text,
  // The option, subcommand or choice that was likely meant. The message mentions it too.
  suggestion: Text? = none,
  // The option that it's about, as an index into the table's options.
  option: Size? = none,
  // The argument that it's about, as an index into the list that was parsed.
  argument: Size? = none,
}

// Quotes outside bytes for a message. Those that aren't UTF-8, or that a terminal would act on, are
// written as \xNN.
pub fn quoted(bytes: [u8]) -> Text {
  var text = "'", at = 0
  while at < bytes.size {
    if bytes.decode_char(at) is some((char, size))
        and not char.is_unsafe_to_print()
        and char >= ' ' {
      text.push_char(char)
      at += size
    } else {
      text.add("\\x{bytes[at].hex(2)}")
      at += 1
    }
  }

  text + "'"
}

test quoted {
  ""             => "''"
  "café"         => "'café'"
  "a\nb\tc"      => `'a\x0ab\x09c'`
  [0x1b, '[', 0] => `'\x1b[\x00'`
  [0xff, 0xc3]   => `'\xff\xc3'`
  [0xc2, 0x9b]   => `'\xc2\x9b'`
}
