// Compares the parser with a slow, plain one that shares none of its code, on generated argument
// lists. The proofs cover the lists that the library writes, and this covers those that people
// type.

import /argot
import /src/option { Bounds, Option, Value }
import /src/record { Record }
import /src/table { Conflict, Table }
import ./sample { flag, list, text }

const commands: List<Text> = ["run", "work"]

// The first two conflict.
fn options() -> List<Option> {
  digit = Bounds { min: -1, max: 9 }
  [
    Option { name: "verbose", letter: 'v', kind: :count(3), default_value: :number(1) },
    Option { ..flag("notify"), letter: 'n' },
    Option { name: "log", letter: 'l', kind: :text, default_value: text("x") },
    Option { name: "log-level", kind: :choice(["1", "x"]), default_value: :unset },
    Option { name: "env", letter: 'e', kind: :list, default_value: list(["x"]) },
    Option {
      name: "jobs",
      letter: 'j',
      kind: :number(digit),
      default_value: :unset,
      commands: [0],
    },
    Option { ..flag("join"), letter: 'j', commands: [1] },
    Option { ..flag("verify"), commands: [0, 1] },
  ]
}

fn model_table() -> Table {
  Table(options(), commands, [Conflict { first: 0, second: 1 }])
}

// ## The model. Its functions return none to refuse.

fn is_here(option: Option, command: Size?) -> Bool {
  option.commands.is_empty() or option.commands.any(each_one => command == each_one)
}

fn off_value(option: Option) -> Value? {
  if option.kind is :flag { return :flag(false) }
  if option.kind is :count(_) { return :number(0) }
  if option.kind is :list { return :list([]) }
  if option.default_value is :unset { :unset } else { none }
}

// Returns the option that a long word means, and whether it's negated.
fn meaning(word: Str, command: Size?) -> (Size, Bool)? {
  var in_full = List<(Size, Bool)>(), begun = List<(Size, Bool)>(), is_a_name = false
  for index, option in options() {
    for is_negated in [false, true] {
      full = if is_negated { "no-{option.name}" } else { option.name }
      if full == word { is_a_name = true }
      if is_negated and off_value(option) is none { continue }
      if full == word and is_here(option, command) { in_full.push((index, is_negated)) }
      if full.starts_with(word) and (command is none or is_here(option, command)) {
        begun.push((index, is_negated))
      }
    }
  }

  candidates = if is_a_name { in_full } else { begun }
  [only] = candidates else return none
  if is_here(options()[only.0], command) { only } else { none }
}

fn takes_value(option: Option) -> Bool { option.kind is not :flag and option.kind is not :count(_) }

// Returns an option's new value. `so_far` is none if this is its first mention.
fn mentioned(option: Option, so_far: Value?, given: Str?) -> Value? {
  match option.kind {
    :flag => if given is none { :flag(true) } else { none }
    :count(limit) => {
      :number(before) = (so_far else option.default_value) else return none
      count = if given is some(digits) { try digits.to_int() } else { before + 1 }
      if 0 <= count <= limit { :number(count) } else { none }
    }
    :number(bounds) => {
      number = try (try given).to_int()
      if bounds.min <= number <= bounds.max { :number(number) } else { none }
    }
    :text => text(try given)
    :choice(choices) => :choice(try choices.find_where(word => given == word[..]))
    :list => {
      var items = List<List<u8>>()
      if so_far is some(:list(earlier)) { items = earlier }
      items.push(copy (try given).bytes)
      :list(items)
    }
  }
}

fn model(arguments: [Str]) -> Record? {
  all = options()
  var given: List<Value?> = all.map(_ => none)
  var command: Size? = none, operands = List<List<u8>>(), at = 0
  while at < arguments.size {
    argument = arguments[at]
    at += 1
    if argument == "--" {
      for rest in arguments[at..] { operands.push(copy rest.bytes) }
      break
    }

    if argument.strip_prefix("--") is some(body) {
      (word, attached) = body.cut('=')
      (index, is_negated) = try meaning(word, command)
      var value = attached
      if is_negated {
        if value is not none { return none }
        given[index] = off_value(all[index])
        continue
      }

      if value is none and takes_value(all[index]) {
        value = try arguments.get(at)
        at += 1
      }

      given[index] = try mentioned(all[index], given[index], value)
    } else if argument.starts_with("-") and argument != "-" {
      var rest = argument[1..]
      while not rest.is_empty() {
        index = try all.find_where(option => option.letter == rest[0] and is_here(option, command))
        rest = rest[1..]
        var value: Str? = none
        if takes_value(all[index]) {
          value = if rest.is_empty() { try arguments.get(at) } else { rest }
          if rest.is_empty() { at += 1 }
          rest = ""
        }

        given[index] = try mentioned(all[index], given[index], value)
      }
    } else if command is none {
      command = try commands.find_where(name => name == argument)
    } else {
      operands.push(copy argument.bytes)
    }
  }

  values = List.filled_by(all.size, i => given[i] else all[i].default_value)
  if values[0] != all[0].default_value and values[1] != all[1].default_value { return none }
  Record { command, values, operands }
}

// ## The comparison

// Returns whether the arguments were accepted.
fn compare(table: Table, arguments: [Str]) -> Bool {
  parsed: Record? = argot.parse(table, arguments.map(argument => argument.bytes)) catch _ { none }
  expect parsed == model(arguments)

  record = parsed else return false
  written = argot.write(table, record)
  expect model(written.map(argument => argument.utf8() else panic("the words are ASCII"))) == record
  true
}

const words: List<Text> = [
  "run", "work", "1", "x", "-", "--", "-1", "",
  "-v", "-vv", "-n", "-nv", "-l", "-vlx", "-e", "-e-", "-j", "-j1", "-jv",
  "--verbose", "--verbose=0", "--ver", "--verif", "--no-verb", "--notify", "--no-not",
  "--log", "--log=", "--log-=x", "--no-log-l", "--env", "--env=1", "--no-env",
  "--jo", "--jobs=-1", "--no-jo",
]

type Pick = Int where 0 <= it < 36

// Most random lists are refused, so a word is kept only while the list is still acceptable.
test "the parser agrees with the model on long lists" (picks: List<Pick>) {
  table = model_table()
  var arguments = List<Str>()
  for pick in picks {
    arguments.push(words[pick])
    if not compare(table, arguments) and not compare(table, arguments + ["1"]) {
      _ = arguments.pop()
    }
  }
}

test "the parser agrees with the model on every pair of words" {
  table = model_table()
  for first in words {
    for second in words {
      _ = compare(table, [first, second])
      for command in commands { _ = compare(table, [command, first, second]) }
    }
  }
}

test "the parser agrees with the model on every start of every spelling" {
  table = model_table()
  for option in options() {
    for full in ["--{option.name}x", "--no-{option.name}x"] {
      for size in 3..=full.size {
        for argument in [copy full[..size], "{full[..size]}=1"] {
          _ = compare(table, [argument])
          for command in commands { _ = compare(table, [command, argument]) }
        }
      }
    }
  }
}
