// Makes outside bytes safe to print, in a message or on a page.

import /spec/unquoting { unescaped }

// Whether a text has no line ending, other control character or change of direction.
pub fn is_safe_to_print(text: Str) -> Bool { text.chars.all(char => not char.is_unsafe_to_print()) }

// Writes the bytes that aren't UTF-8, or that a terminal would act on, as \xNN.
pub fn escaped(bytes: [u8]) -> Text {
  claim never panics
  claim terminates
  claim is_safe_to_print(result)

  var text = "", at = 0
  while at < bytes.size {
    invariant is_safe_to_print(text)

    if safe_char_at(bytes, at) is some((char, size)) {
      text.push_char(char)
      at += size
    } else {
      add_escape(edit text, bytes[at])
      at += 1
    }
  }

  text
}

// Puts bytes in quotation marks, with the same escapes. A backslash also goes before each mark or
// backslash among them, which could pass for the end or an escape.
pub fn quoted(bytes: [u8]) -> Text {
  claim never panics
  claim terminates
  claim is_safe_to_print(result)
  claim unquoting.unquoted(result.bytes) == bytes

  var text = "", at = 0
  while at < bytes.size {
    invariant is_safe_to_print(text)

    // What's been written so far reads back as what's been passed.
    invariant unescaped(text.bytes) == bytes[..at]

    if safe_char_at(bytes, at) is some((char, size)) {
      prove utf8_of(Int(char)) == bytes[at..at + size]
      add_quoted_char(edit text, char)
      at += size
    } else {
      add_escape(edit text, bytes[at])
      at += 1
    }
  }

  "'{text}'"
}

// The character that begins at `at` and its size, or none if that byte has to be escaped.
fn safe_char_at(bytes: [u8], at: Int) -> (Char, Int)? {
  (char, size) = try bytes.decode_char(at)
  if char.is_unsafe_to_print() { none } else { (char, size) }
}

fn add_quoted_char(edit text: Text, char: Char) {
  spec before = (old text).bytes
  claim if unescaped(before) is some(read) { unescaped(text.bytes) == read + utf8_of(Int(char)) }

  if char is '\'' | '\\' { text.push_char('\\') }
  text.push_char(char)
  proof unquoting.reads_plainly(utf8_of(Int(char)))
  proof unquoting.reads_on(before, text.bytes[before.size..])
}

fn add_escape(edit text: Text, byte: u8) {
  spec before = (old text).bytes
  claim if unescaped(before) is some(read) { unescaped(text.bytes) == read + [byte] }

  for char in ['\\', 'x', hex_digit(byte / 16), hex_digit(byte % 16)] { text.push_char(char) }
  prove unescaped(text.bytes[before.size..]) == [byte]
  proof unquoting.reads_on(before, text.bytes[before.size..])
}

fn hex_digit(n: u8) -> Char {
  require n < 16

  Char(if n < 10 { '0' + n } else { 'a' + (n - 10) })
}

test quoted {
  ""             => "''"
  "café"         => "'café'"
  "日本🙂"       => "'日本🙂'"
  "\u{2028}"     => `'\xe2\x80\xa8'`
  "a\nb\tc"      => `'a\x0ab\x09c'`
  [0x1b, '[', 0] => `'\x1b[\x00'`
  [0xff, 0xc3]   => `'\xff\xc3'`
  [0xc2, 0x9b]   => `'\xc2\x9b'`
}

test escaped {
  `it's C:\tmp` => `it's C:\tmp`
  "日本\n"      => `日本\x0a`
  "\u{202e}"    => `\xe2\x80\xae`
  [0xff, 0xc3]  => `\xff\xc3`
}
