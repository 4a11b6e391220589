// The bytes that a reader takes a quoted text to stand for.

pub spec fn unquoted(text: [u8]) -> [u8]? {
  if text.size < 2 or text[0] != '\'' or text[text.size - 1] != '\'' { return none }
  unescaped(text[1..text.size - 1])
}

// Reads what's between the marks. It's none if that has a broken escape, or a mark that would seem
// to end it.
pub spec fn unescaped(text: [u8]) -> [u8]? {
  if text.is_empty() { return [] }
  (byte, size) = try first_byte(text)
  [byte] + try unescaped(text[size..])
}

// The first byte that a text stands for, and how much of the text that takes.
spec fn first_byte(text: [u8]) -> (u8, Int)? {
  match text {
    ['\\', 'x', high, low, ..] => (u8(16 * (try high.to_digit(16)) + (try low.to_digit(16))), 4)
    ['\\', '\\', ..] => ('\\', 2)
    ['\\', '\'', ..] => ('\'', 2)
    [byte, ..] if byte != '\\' and byte != '\'' => (byte, 1)
    else => none
  }
}

pub proof fn reads_plainly(text: [u8]) {
  claim if every byte in text { byte != '\'' and byte != '\\' } { unescaped(text) == text }
}

pub proof fn reads_on(text: [u8], more: [u8]) {
  claim if unescaped(text) is some(start) and unescaped(more) is some(rest) {
    unescaped(text + more) == start + rest
  }

  if first_byte(text) is some((_, size)) { reads_on(text[size..], more) }
}
