import /argot { parse, write }
import /src/edits { NewItem, edited }
import /src/option { Option }
import /src/problem { Problem }
import /src/record { Record }
import /src/table { Conflict, Table }
import ./helpers { flag, refusal, text }

// Each name has something that a terminal would act on.
fn hostile() -> Table {
  options = [
    Option { name: "a\nb", letter: 'a', kind: :text, default_value: text("x") },
    Option { name: "a\u{1b}c", letter: 'c', kind: :count(1), default_value: :number(0) },
    Option { ..flag("f\u{202e}"), letter: 'f', commands: [0] },
    Option { name: "m\u{9b}", letter: 'm', kind: :choice(["on\r"]), default_value: :unset },
  ]
  Table(options, ["run\t"], [Conflict { first: 0, second: 1 }])
}

fn hostile_message(arguments: [[u8]]) -> Text { refusal(hostile(), arguments).message }

test hostile_message {
  ["-a"]        => `--a\x0ab needs a value`
  ["--no-a\nb"] => `--a\x0ab can't be negated`
  ["--a"]       => `'--a' could be --a\x0ab or --a\x1bc`
  ["-cc"]       => `--a\x1bc is given too many times, since it needs a count from 0 to 1`
  ["-c", "-ay"] => `--a\x1bc can't be used with --a\x0ab`
  ["-f"]        => `-f has to follow the subcommand 'run\x09'`
  ["--f"]       => `--f\xe2\x80\xae has to follow the subcommand 'run\x09'`
  ["-mon"]      => `--m\xc2\x9b needs one of 'on\x0d', not 'on' (did you mean 'on\x0d'?)`
}

test "a name is escaped when a record or an edit is refused too" {
  record = parse(hostile(), [])
  expect edited(hostile(), record, [:append(NewItem { option: 0, item: [] })]) fails problem
    and problem.message == `--a\x0ab doesn't hold a list`

  all_unset = Record { ..record, values: record.values.map(_ => :unset) }
  expect write(hostile(), all_unset) fails unwritten
    and unwritten.message == `--a\x0ab needs text with no zero byte`
}

test "a suggestion is as it would be typed, and only the message escapes it" {
  expect parse(hostile(), ["run"]) fails Problem {
    message: `unknown subcommand 'run' (did you mean 'run\x09'?)`,
    suggestion: "run\t",
    ..,
  }
}
