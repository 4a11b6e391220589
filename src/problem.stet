// The one failure that the library's calls have, and the quoting for its messages.

import /spec/unquoting { unescaped }

pub type Reason =
  // The table can't be used.
  | bad_table
  | unknown_option
  // An abbreviation fits more than one spelling.
  | ambiguous_option
  // An option is used without a subcommand that it belongs to.
  | misplaced_option
  | unknown_command
  | missing_value
  // A flag or a negation was given a value.
  | unexpected_value
  // A value isn't of its option's type, or is out of range.
  | bad_value
  // Two options that exclude each other both differ from their defaults.
  | conflict
  // A record or an edit has options or a subcommand that aren't the table's.
  | bad_record
  // The arguments ask for help, and were given to `parse`, which only returns records.
  | help_requested
  // A required option has no value.
  | missing_option

// A text with no line ending, other control character or change of direction.
pub type Message = Text where is_safe_to_print(it)

fn is_safe_to_print(text: Str) -> Bool { text.chars.all(char => not char.is_unsafe_to_print()) }

// Why a call was refused.
pub data Problem {
  reason: Reason,
  // One line that's safe to print, whatever was typed and whatever the table's names are.
  message: Message,
  // The option, subcommand or choice that was likely meant, as it would be typed. So it isn't
  // escaped, as it is where the message mentions it.
  suggestion: Text? = none,
  // The option that it's about, if there's just one, as an index into the table's options.
  option: Size? = none,
  // The argument that it's about, as an index into the list that was parsed.
  argument: Size? = none,
}

// Words a problem. A table's names may have any characters, so the whole message is escaped.
pub fn Problem.new(reason: Reason, message: Str, option: Size? = none) -> Problem {
  Problem { reason, message: escaped(message), option }
}

// Whether C may index its own arrays with a problem's `option` and `argument`.
pub spec fn Problem.is_within(self, option_count: Int, argument_count: Int) -> Bool {
  (if @option is some(index) { index < option_count })
    and (if @argument is some(at) { at < argument_count })
}

// Quotes outside bytes for a message or a page.
pub fn quoted(bytes: [u8]) -> Text {
  claim unquoting.unquoted(result.bytes) == bytes

  "'{escaped(bytes, is_quoted: true)}'"
}

// Writes the bytes that aren't UTF-8, or that a terminal would act on, as \xNN. In quotation marks,
// a backslash also goes before each mark or backslash, which could pass for the end or an escape.
pub fn escaped(bytes: [u8], is_quoted: Bool = false) -> Message {
  claim never panics
  claim terminates
  claim if is_quoted { unescaped(result.bytes) == bytes }

  var text = "", at = 0
  while at < bytes.size {
    invariant is_safe_to_print(text)

    // What's been written so far reads back as what's been passed.
    invariant if is_quoted { unescaped(text.bytes) == bytes[..at] }

    if bytes.decode_char(at) is some((char, size)) and not char.is_unsafe_to_print() {
      prove utf8_of(Int(char)) == bytes[at..at + size]
      add_char(edit text, char, is_quoted)
      at += size
    } else {
      add_escape(edit text, bytes[at])
      at += 1
    }
  }

  // allow(slow-guard): It's proved, and is one more pass over the message of a call that failed.
  text
}

fn add_char(edit text: Text, char: Char, is_quoted: Bool) {
  spec before = (old text).bytes
  claim if is_quoted and unescaped(before) is some(read) {
    unescaped(text.bytes) == read + utf8_of(Int(char))
  }

  if is_quoted and char is '\'' | '\\' { text.push_char('\\') }
  text.push_char(char)
  proof unquoting.reads_plainly(utf8_of(Int(char)))
  proof unquoting.reads_on(before, text.bytes[before.size..])
}

fn add_escape(edit text: Text, byte: u8) {
  spec before = (old text).bytes
  claim if unescaped(before) is some(read) { unescaped(text.bytes) == read + [byte] }

  for char in ['\\', 'x', hex_digit(byte / 16), hex_digit(byte % 16)] { text.push_char(char) }
  prove unescaped(text.bytes[before.size..]) == [byte]
  proof unquoting.reads_on(before, text.bytes[before.size..])
}

fn hex_digit(n: u8) -> Char {
  require n < 16

  Char(if n < 10 { '0' + n } else { 'a' + (n - 10) })
}

test quoted {
  ""             => "''"
  "café"         => "'café'"
  "日本🙂"       => "'日本🙂'"
  "\u{2028}"     => `'\xe2\x80\xa8'`
  "a\nb\tc"      => `'a\x0ab\x09c'`
  [0x1b, '[', 0] => `'\x1b[\x00'`
  [0xff, 0xc3]   => `'\xff\xc3'`
  [0xc2, 0x9b]   => `'\xc2\x9b'`
}
