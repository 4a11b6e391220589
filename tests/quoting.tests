// What's in quotation marks, on a page or in a message.

import /argot { parse }
import /src/option { Kind, Option, Value }
import /src/page { help_page }
import /src/problem { Problem }
import /src/table { Table }
import ./helpers { flag, list, owned, read_values, refusal, text, with_help }

// What follows `start` in the line of an option's page that begins with it.
fn detail(option: Option, start: Str) -> Text {
  page = help_page(with_help([option]), none, Int.max_value())
  rest = page.cut_text("\n      {start}").1 else panic("the page has no such line")
  copy rest.cut('\n').0
}

fn shown_default(default_value: Value) -> Text {
  kind: Kind = if default_value is :list(_) { :list } else { :text }
  detail(Option { name: "a", kind, default_value }, "Default: ")
}

test shown_default {
  list(["a', 'b"]) => `'a\', \'b'`
  list(["a", "b"]) => `'a', 'b'`
  text("\n")       => `'\x0a'`
  text(`\x0a`)     => `'\\x0a'`
  text(`C:\tmp`)   => `'C:\\tmp'`
}

test "what isn't quoted is shown as it is" {
  option = Option { ..flag(`it's\`), description: `Don't use C:\tmp.` }
  expect help_page(with_help([option]), none, 80)
    .contains("\n  --it's\\, --no-it's\\\n      Don't use C:\\tmp.\n")
}

test "a message quotes choices, what was typed and a suggestion alike" {
  table = Table([Option { name: "mood", kind: :choice(["it's", "calm"]), default_value: :unset }])
  expect parse(table, ["--mood=its"]) fails Problem {
    message: `--mood needs one of 'it\'s', 'calm', not 'its' (did you mean 'it\'s'?)`,
    suggestion: "it's",
    ..,
  }

  expect parse(table, [`--mood=a\b`]) fails Problem {
    message: `--mood needs one of 'it\'s', 'calm', not 'a\\b'`,
    ..,
  }
}

test "a bad table's names, and a bad operand, are quoted in the same way" {
  expect Table([], ["it's", "it's"]) fails twice
    and twice.message == `subcommand 'it\'s' is listed twice`
  expect Table([flag(`a\b`), flag(`a\b`)]) fails clash
    and clash.message == `option 'a\\b' has the name or the letter of an earlier option`
    and clash.option == 1
  expect refusal(Table([]), ["it's\0"]).message == `operand 'it\'s\x00' has a zero byte`
}

// ## Reading back

// The values that a problem's message quotes just after the first `start`.
fn quoted_after(start: Str, problem: Problem) -> List<List<u8>> {
  read_values(problem.message.cut_text(start).1 else panic("{problem.message}")).0
}

// Values are made of what could pass for an escape, or for the end of one value and the next's
// start.
table Piece | spelled: Str {
  mark      | "'"
  backslash | `\`
  comma     | ", "
  escape    | "x0a"
  line_feed | "\n"
  accent    | "é"
  direction | "\u{202e}"
}

fn joined(pieces: [Piece]) -> Text { pieces.map(piece => piece.spelled).join("") }

test "a page's defaults and choices read back as they were declared" (
  first: List<Piece>,
  others: List<List<Piece>>,
  raw: List<u8>,
) {
  words = Set.of([joined(first)] + others.map(pieces => joined(pieces))).keys()
  values = words.map(word => copy word.bytes)
  choice = Option { name: "a", kind: :choice(words), default_value: :choice(0) }
  expect read_values(detail(choice, "One of ")) == (values, ".")
  expect read_values(detail(choice, "Default: ")) == (values[..1], "")

  items = values + [raw.filter(byte => byte != 0) + values[0]]
  expect read_values(shown_default(:list(items))) == (items, "")
  for item in items {
    expect read_values(shown_default(:text(item))) == ([item], "")
  }
}

test "whatever a message quotes reads back as it was declared or typed" (
  pieces: List<Piece>,
  raw: List<u8>,
) {
  word = "name" + joined(pieces)
  typed = concat([word, "?", raw.filter(byte => byte != '=')])
  options = [
    Option { name: "a", kind: :choice([word, word + "'"]), default_value: :unset },
    Option { ..flag(word + "1"), commands: [0] },
    flag(word + "2"),
  ]
  table = Table(options, [word])
  (choice, long) = (concat(["--a=", typed]), concat(["--", typed]))
  expect quoted_after("one of ", refusal(table, [choice])) == owned([word, word + "'"])
  expect quoted_after(", not ", refusal(table, [choice])) == [typed]
  expect quoted_after("unknown option ", refusal(table, [long])) == [long]
  expect quoted_after("unknown subcommand ", refusal(table, [typed])) == [typed]
  expect quoted_after("did you mean ", refusal(table, [word + "?"])) == owned([word])
  expect quoted_after("the subcommand ", refusal(table, ["--{word}1"])) == owned([word])
  expect quoted_after("", refusal(table, ["--{word}"])) == owned(["--{word}"])
}
