// Suggested spellings. This module only ever adds one to a Problem, and gives nothing back that a
// parser could act on.

import unicode
import ./escaping { quoted }
import ./problem { Problem, message_of }

// Suggests the word that was likely meant, if there is one. `dashes` goes before it.
pub fn with_likely_word(
  take problem: Problem,
  typed: [u8],
  words: [Text],
  dashes: Str = "",
) -> Problem {
  index = likely_word(typed, words) else return problem
  with_suggestion(problem, dashes + words[index])
}

pub fn with_suggestion(take problem: Problem, suggestion: Str) -> Problem {
  message = message_of("{problem.message} (did you mean {quoted(suggestion)}?)")
  Problem { ..problem, message, suggestion }
}

// Whether no suggestion has been looked for in this call.
pub spec fn is_unused() -> Bool {
  with_likely_word never called and with_suggestion never called
}

// That's the only word that begins with what was typed, or else one that's a slip or two away.
fn likely_word(typed: [u8], words: [Text]) -> Size? {
  claim every word in words {
    if not typed.is_empty() and is_only_completion(word, typed, words) {
      result is some(index) and words[index] == word
    }
  }

  if typed.is_empty() { return none }
  if words.find_where(word => word.bytes.starts_with(typed)) is some(first)
      and words.all(word => word == words[first] or not word.bytes.starts_with(typed)) {
    return first
  }

  characters = characters_of(typed)
  index = try words.find_min_by(word => near_slips(characters, word) else max_slips + 1)
  if near_slips(characters, words[index]) is none { none } else { index }
}

// A word may be listed more than once, since several subcommands may each have an option of one
// name.
spec fn is_only_completion(word: Text, typed: [u8], words: [Text]) -> Bool {
  every other in words { other.bytes.starts_with(typed) == (other == word) }
}

// A byte that isn't UTF-8 counts as a character, and is none here, since no word has one.
fn characters_of(typed: [u8]) -> List<Char?> {
  var characters = List<Char?>(), at = 0
  while at < typed.size {
    if typed.decode_char(at) is some((char, size)) {
      characters.push(char)
      at += size
    } else {
      characters.push(none)
      at += 1
    }
  }

  characters
}

// With more slips than this, a suggestion is more likely to mislead than to help.
const max_slips = 2

// Returns the slips between the two, or none if there are too many for a word of that length.
fn near_slips(typed: [Char?], word: Str) -> Int? {
  length = word.char_count()
  allowed = min(length / 3, max_slips)

  // This also saves comparing a huge argument with every word.
  if (typed.size - length).abs() > allowed { return none }
  count = slips(typed, word.char_list())
  if count <= allowed { count } else { none }
}

// Counts the characters to add, remove or change, and the neighbors to swap, to turn `a` into `b`.
fn slips(a: [Char?], b: [Char]) -> Int {
  // After pass i, `row[j]` is the count for `a[..i + 1]` and `b[..j]`.
  var row = List.filled_by(b.size + 1, j => j), older = copy row
  for i in 0..a.size {
    invariant row.size == b.size + 1 and older.size == b.size + 1
    invariant every count in row { 0 <= count <= i + b.size }
    invariant every count in older { 0 <= count <= i + b.size }

    var next = List.filled(b.size + 1, i + 1)
    for j in 0..b.size {
      invariant next.size == b.size + 1
      invariant every count in next { 0 <= count <= i + 1 + b.size }

      changed = row[j] + if is_alike(a[i], b[j]) { 0 } else { 1 }
      next[j + 1] = min(changed, min(row[j + 1], next[j]) + 1)
      if i > 0 and j > 0 and is_alike(a[i], b[j - 1]) and is_alike(a[i - 1], b[j]) {
        next[j + 1] = min(next[j + 1], older[j - 1] + 1)
      }
    }

    older = replace(edit row, next)
  }

  row[b.size]
}

// The wrong case isn't counted as a slip, and nor is an underscore for a dash.
fn is_alike(typed: Char?, b: Char) -> Bool {
  a = typed else return false
  match (a, b) {
    ('_', '-') => true
    // Folding leaves out the dotless and the dotted i of Turkish.
    ('I', 'ı') | ('ı', 'I') | ('İ', 'i') | ('i', 'İ') => true
    else => unicode.fold_char(a) == unicode.fold_char(b)
  }
}
