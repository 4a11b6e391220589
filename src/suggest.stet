// Suggested spellings. This module only ever adds one to a Problem, and gives nothing back that a
// parser could act on.

import spelling
import ./problem { Problem, quoted }

// Suggests the word that was likely meant, if there is one. `dashes` goes before it.
pub fn with_likely_word(
  take problem: Problem,
  typed: [u8],
  words: [Text],
  dashes: Str = "",
) -> Problem {
  index = likely_word(typed, words) else return problem
  with_suggestion(problem, dashes + words[index])
}

pub fn with_suggestion(take problem: Problem, suggestion: Str) -> Problem {
  message = "{problem.message} (did you mean {quoted(suggestion)}?)"
  Problem { ..problem, message, suggestion }
}

// That's the only word that begins with what was typed, or else one that's a slip or two away.
fn likely_word(typed: [u8], words: [Text]) -> Size? {
  if typed.is_empty() { return none }
  if words.count(word => word.bytes.starts_with(typed)) == 1 {
    return words.find_where(word => word.bytes.starts_with(typed))
  }

  // A text that's many times as long as any word is no slip, and would be slow to compare.
  if words.all(word => typed.size > 4 * word.size) { return none }
  spelling.likely_meant(typed.utf8_lossy(), words.map(word => word[..]))
}
