// What's in quotation marks, on a page or in a message.

import /argot
import /src/option { Kind, Option, Value }
import /src/page { help_page }
import /src/problem { Problem }
import /src/table { Table }
import ./sample { flag, list, text, with_help }

// What follows `start` in the line of an option's page that begins with it.
fn detail(option: Option, start: Str) -> Text {
  page = help_page(with_help([option]), none, Int.max_value())
  rest = page.cut_text("\n      {start}").1 else panic("the page has no such line")
  copy rest.cut('\n').0
}

fn shown_default(default_value: Value) -> Text {
  kind: Kind = if default_value is :list(_) { :list } else { :text }
  detail(Option { name: "a", kind, default_value }, "Default: ")
}

test shown_default {
  list(["a', 'b"]) => `'a\', \'b'`
  list(["a", "b"]) => `'a', 'b'`
  text("\n")       => `'\x0a'`
  text(`\x0a`)     => `'\\x0a'`
  text(`C:\tmp`)   => `'C:\\tmp'`
}

test "what isn't quoted is shown as it is" {
  option = Option { ..flag(`it's\`), description: `Don't use C:\tmp.` }
  expect help_page(with_help([option]), none, 80)
    .contains("\n  --it's\\, --no-it's\\\n      Don't use C:\\tmp.\n")
}

test "a message quotes choices, what was typed and a suggestion alike" {
  table = Table([Option { name: "mood", kind: :choice(["it's", "calm"]), default_value: :unset }])
  expect argot.parse(table, ["--mood=its"]) fails Problem {
    message: `--mood needs one of 'it\'s', 'calm', not 'its' (did you mean 'it\'s'?)`,
    suggestion: "it's",
    ..,
  }

  expect argot.parse(table, [`--mood=a\b`]) fails Problem {
    message: `--mood needs one of 'it\'s', 'calm', not 'a\\b'`,
    ..,
  }
}
