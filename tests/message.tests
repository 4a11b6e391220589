// What a refusal tells the user.

import /argot { parse, write }
import /src/edits { NewItem, edited }
import /src/option { Option }
import /src/problem { Problem }
import /src/record { Record }
import /src/table { Conflict, Table }
import ./helpers { flag, problem_of, refusal, text }
import ./model { is_here, meaning, options_and_help }
import ./plans { Declared, Plan }

// ## Names that need escaping

// Each name has something that a terminal would act on.
fn hostile() -> Table {
  options = [
    Option { name: "a\nb", letter: 'a', kind: :text, default_value: text("x") },
    Option { name: "a\u{1b}c", letter: 'c', kind: :count(1), default_value: :number(0) },
    Option { ..flag("f\u{202e}"), letter: 'f', commands: [0] },
    Option { name: "m\u{9b}", letter: 'm', kind: :choice(["on\r"]), default_value: :unset },
  ]
  Table(options, ["run\t"], [Conflict { first: 0, second: 1 }])
}

fn hostile_message(arguments: [[u8]]) -> Text { refusal(hostile(), arguments).message }

test hostile_message {
  ["-a"]        => `--a\x0ab needs a value`
  ["--no-a\nb"] => `--a\x0ab can't be negated`
  ["--a"]       => `'--a' could be --a\x0ab or --a\x1bc`
  ["-cc"]       => `--a\x1bc is given too many times, since it needs a count from 0 to 1`
  ["-c", "-ay"] => `--a\x1bc can't be used with --a\x0ab`
  ["-f"]        => `-f has to follow the subcommand 'run\x09'`
  ["--f"]       => `--f\xe2\x80\xae has to follow the subcommand 'run\x09'`
  ["-mon"]      => `--m\xc2\x9b needs one of 'on\x0d', not 'on' (did you mean 'on\x0d'?)`
}

test "a name is escaped when a record or an edit is refused too" {
  record = parse(hostile(), [])
  expect edited(hostile(), record, [:append(NewItem { option: 0, item: [] })]) fails problem
    and problem.message == `--a\x0ab doesn't hold a list`

  all_unset = Record { ..record, values: record.values.map(_ => :unset) }
  expect write(hostile(), all_unset) fails unwritten
    and unwritten.message == `--a\x0ab needs text with no zero byte`
}

test "a suggestion is as it would be typed, and only the message escapes it" {
  expect parse(hostile(), ["run"]) fails Problem {
    message: `unknown subcommand 'run' (did you mean 'run\x09'?)`,
    suggestion: "run\t",
    ..,
  }
}

// ## Generated tables

// The option that one argument would name after this subcommand, going by the model.
fn option_meant(options: [Option], argument: Str, command: Size) -> Size? {
  if argument.strip_prefix("--") is some(word) { return (try meaning(options, word, command)).0 }
  options.find_where(option => option.letter == argument[1] and is_here(option, command))
}

// An option's letter, and every start of its name and of its negation.
fn ways_to_type(option: Option) -> List<Text> {
  var ways = List<Text>()
  if option.letter is some(letter) { ways.push("-{Char(letter)}") }
  for full in ["--{option.name}", "--no-{option.name}"] {
    for size in 3..=full.size { ways.push(full[..size]) }
  }

  ways
}

test "a misplaced option is sent to just the subcommands that know it" (plan: Plan) {
  commands: List<Text> = ["run", "work", "status"]
  declared = Declared { ..Plan { ..plan, has_commands: true }.declared(), commands, conflicts: [] }
  options = options_and_help(declared)
  table = declared.table()
  for argument in options.flat_map(option => ways_to_type(option)) {
    for problem in [problem_of(table, [argument]), problem_of(table, ["status", argument])] {
      some(refused) = problem else continue
      if refused.reason != :misplaced_option { continue }

      var meant = List<Size>()
      for command, name in commands {
        found = option_meant(options, argument, command)
        expect refused.message.count("'{name}'") == if found is none { 0 } else { 1 }
        if found is some(index) { meant.push_unique(index) }
      }

      expect not meant.is_empty()
      expect refused.option == if meant.size == 1 { meant.first() } else { none }
    }
  }
}

// Each way to give an option in full that takes it off its default.
fn ways_to_change(table: Table, index: Size) -> List<Text> {
  option = table.options[index]
  ways: List<Text> = [
    "--{option.name}",
    "--no-{option.name}",
    "--{option.name}=1",
    "--{option.name}=2",
  ]
  ways.filter(way => {
    record = parse(table, [way.bytes]) catch _ { return false }
    record.values[index] != option.default_value
  })
}

test "a conflict's message names the two spellings that were typed" (plan: Plan) {
  options = Plan { ..plan, has_commands: false }.declared().options
  for second in 1..options.size {
    first = second - 1
    table = Table(options, [], [Conflict { first, second }])
    for one in ways_to_change(table, first) {
      for other in ways_to_change(table, second) {
        expect problem_of(table, [one, other])?.message
          == "{other.cut('=').0} can't be used with {one.cut('=').0}"
      }
    }
  }
}
