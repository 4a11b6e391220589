// Lays out a page's lines. Every line goes through `add_line`, which makes it safe to print.

import ./escaping { escaped }

pub type Page { width: Int, pub readonly text: Text = "" }
  claim is_safe_page(@text)

pub spec fn is_safe_page(text: Str) -> Bool {
  every char in text.chars { char == '\n' or not char.is_unsafe_to_print() }
}

pub fn Page.new(width: Int) -> Page { Page { width } }

// Adds a line that isn't wrapped, however long it is.
pub fn Page.add_line(edit self, line: Str) {
  @text.add(escaped(line).trim_end_chars(" "))
  @text.push_char('\n')
}

// Fills lines with words, each of which is kept whole even if it has spaces. An empty word stands
// for one more space between its neighbors.
pub fn Page.add_words(edit self, indent: Str, words: [Text]) {
  var line = copy indent, gap = 0, used = indent.size
  for at, word in words {
    invariant 0 <= gap <= at and 0 <= used <= line.size

    if word.is_empty() {
      gap += 1
      continue
    }

    shown = escaped(word)
    length = shown.char_count()
    if used + gap + length > @width {
      if line.size > indent.size { @add_line(line) }
      line = indent
      used = indent.size
      gap = 0
    }

    line.add(" ".repeat(gap))
    line.add(shown)
    used += gap + length
    gap = 1
  }

  @add_line(line)
}

// Fills lines with a caller's text, in which a line feed begins a new line.
pub fn Page.add_description(edit self, indent: Str, description: Str) {
  if has_only_spaces(description) { return }
  for line in description.split('\n') { @add_words(indent, words_of(line)) }
}

pub fn words_of(line: Str) -> List<Text> { line.split(' ').map(word => copy word) }

pub fn has_only_spaces(text: Str) -> Bool { text.bytes.all(byte => byte == ' ') }
