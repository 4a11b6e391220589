fn filled(description: Str, width: Int) -> Text {
  var page = Page(width)
  page.add_description("  ", description)
  page.text
}

test filled {
  "ab cd ef", 10         => "  ab cd ef\n"
  "ab cd ef", 9          => "  ab cd\n  ef\n"
  "é日 🙂", 6            => "  é日 🙂\n"
  "é日 🙂", 5            => "  é日\n  🙂\n"
  "a overlong b", 5      => "  a\n  overlong\n  b\n"
  "a b", 0               => "  a\n  b\n"
  "a b", Int.min_value() => "  a\n  b\n"
  "a b", Int.max_value() => "  a b\n"
  "a\n\nb\n", 80         => "  a\n\n  b\n\n"
  " a  b  \n \nc", 80    => "   a  b\n\n  c\n"
  "   ab    cd", 6       => "  ab\n  cd\n"
  "'a b'", 5             => "  'a\n  b'\n"
  "a\tb\r\n\u{202e}", 80 => "  a\\x09b\\x0d\n  \\xe2\\x80\\xae\n"
  "a \t", 8              => "  a \\x09\n"
  "a \t", 7              => "  a\n  \\x09\n"
  "", 80                 => ""
  "  ", 80               => ""
}

test "a word isn't broken at its own spaces" {
  var page = Page(4)
  page.add_words("", ["a", "'b  c'", "d"])
  expect page.text == "a\n'b  c'\nd\n"
}

test "a line that isn't filled is escaped, and loses the spaces at its end" {
  var page = Page(1)
  page.add_line(" a b\nc  ")
  expect page.text == " a b\\x0ac\n"
}

type Width = Int where -2 <= it <= 30

test "filling keeps every word, and breaks a line just where the next wouldn't fit" (
  sizes: List<u8>,
  width: Width,
) {
  description = sizes.map(size => "é".repeat(Int(size) % 9 + 1)).join(" ")
  lines = filled(description, width).lines()
  expect lines.map(line => copy line[2..]).join(" ") == description
  for index, line in lines {
    expect line.char_count() <= width or not line[2..].has(' ')
    if lines.get(index + 1) is some(next) {
      expect line.char_count() + 1 + next[2..].cut(' ').0.char_count() > width
    }
  }
}
