// Finds what a typed word names.

import ./problem { Problem, quoted }
import ./table { Table }

// Finds the option for what was typed between `--` and any `=`.
pub fn find_option(table: Table, typed: [u8]) -> Size fails Problem {
  table.options.find_where(option => option.name.bytes == typed) else fail Problem {
    reason: :unknown_option,
    message: "unknown option {quoted(concat(["--", typed]))}",
  }
}
