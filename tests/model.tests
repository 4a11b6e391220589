// Compares the parser with a slow, plain one that shares none of its code, on generated argument
// lists and tables. It was written apart from src/grammar.stet, so it checks that too.

import /argot { Parsed, parse, parse_with_help, write }
import /src/line { HelpRequest }
import /src/option { Bounds, Kind, Option, Value }
import /src/problem { Problem }
import /src/record { Record }
import /src/table { Command, Conflict, Program, Table }
import ./helpers { flag, list, problem_of, text }

// What a caller passes to make a table. The model reads this, and never the Table.
pub data Declared {
  options: List<Option>,
  commands: List<Text>,
  conflicts: List<Conflict>,
  has_help: Bool,
}

pub fn Declared.table(self) -> Table {
  if not @has_help { return Table(@options, @commands, @conflicts) }
  commands = @commands.map(name => Command { name })
  Table.with_help(Program { name: "x" }, @options, commands, @conflicts)
}

// To the model, help is one more option, which comes last. It has a kind that has no negation.
fn Declared.options_and_help(self) -> List<Option> {
  if not @has_help { return @options }
  letter: u8? = if @options.all(option => option.letter != 'h') { 'h' } else { none }
  @options + [Option { name: "help", letter, kind: :text, default_value: text("") }]
}

const digit = Bounds { min: -1, max: 9 }

fn by_hand(has_help: Bool) -> Declared {
  options: List<Option> = [
    Option { name: "verbose", letter: 'v', kind: :count(3), default_value: :number(1) },
    Option { ..flag("notify"), letter: 'n' },
    Option { name: "log", letter: 'l', kind: :text, default_value: text("x") },
    Option { name: "log-level", kind: :choice(["1", "x"]), default_value: :unset },
    Option { name: "env", letter: 'e', kind: :list, default_value: list(["x"]) },
    Option {
      name: "jobs",
      letter: 'j',
      kind: :number(digit),
      default_value: :unset,
      commands: [0],
    },
    Option { ..flag("join"), letter: 'j', commands: [1] },
    Option { ..flag("verify"), commands: [0, 1] },
  ]

  conflicts: List<Conflict> = [Conflict { first: 0, second: 1 }]
  Declared { options, commands: ["run", "work"], conflicts, has_help }
}

// ## The model. Its functions return none to refuse.

fn is_here(option: Option, command: Size?) -> Bool {
  option.commands.is_empty() or option.commands.any(each_one => command == each_one)
}

fn off_value(option: Option) -> Value? {
  if option.kind is :flag { return :flag(false) }
  if option.kind is :count(_) { return :number(0) }
  if option.kind is :list { return :list([]) }
  if option.default_value is :unset { :unset } else { none }
}

// Returns the option that a long word means, and whether it's negated.
fn meaning(options: [Option], word: Str, command: Size?) -> (Size, Bool)? {
  if word == "" { return none }

  var in_full = List<(Size, Bool)>(), begun = List<(Size, Bool)>(), is_a_name = false
  for index, option in options {
    for is_negated in [false, true] {
      full = if is_negated { "no-{option.name}" } else { option.name }
      if full == word { is_a_name = true }
      if is_negated and off_value(option) is none { continue }
      if full == word and is_here(option, command) { in_full.push((index, is_negated)) }
      if full.starts_with(word) and (command is none or is_here(option, command)) {
        begun.push((index, is_negated))
      }
    }
  }

  candidates = if is_a_name { in_full } else { begun }
  [only] = candidates else return none
  if is_here(options[only.0], command) { only } else { none }
}

fn takes_value(option: Option) -> Bool { option.kind is not :flag and option.kind is not :count(_) }

// Returns an option's new value. `so_far` is none if this is its first mention. A count may be left
// over its limit, since that doesn't stop help.
fn mentioned(option: Option, so_far: Value?, given: Str?) -> Value? {
  match option.kind {
    :flag => if given is none { :flag(true) } else { none }
    :count(limit) => {
      :number(before) = (so_far else option.default_value) else return none
      count = if given is some(digits) { try digits.to_int() } else { before + 1 }
      if given is none or 0 <= count <= limit { :number(count) } else { none }
    }
    :number(bounds) => {
      number = try (try given).to_int()
      if bounds.min <= number <= bounds.max { :number(number) } else { none }
    }
    :text => text(try given)
    :choice(choices) => :choice(try choices.find_where(word => given == word[..]))
    :list => {
      var items = List<List<u8>>()
      if so_far is some(:list(earlier)) { items = earlier }
      items.push(copy (try given).bytes)
      :list(items)
    }
  }
}

fn is_too_often(option: Option, value: Value?) -> Bool {
  option.kind is :count(limit) and value is some(:number(count)) and count > limit
}

fn request(declared: Declared, before: Size?, next: Str?) -> Parsed {
  :help(HelpRequest { command: before else declared.commands.find_where(name => next == name[..]) })
}

fn model(declared: Declared, arguments: [Str]) -> Parsed? {
  all = declared.options_and_help()
  help = declared.options.size
  var given: List<Value?> = all.map(_ => none)
  var command: Size? = none, operands = List<List<u8>>(), at = 0, was_too_often = false
  while at < arguments.size {
    argument = arguments[at]
    at += 1
    if argument == "--" {
      for rest in arguments[at..] { operands.push(copy rest.bytes) }
      break
    }

    if argument.strip_prefix("--") is some(body) {
      (word, attached) = body.cut('=')
      (index, is_negated) = try meaning(all, word, command)
      if index == help {
        return if attached is none { request(declared, command, arguments.get(at)) } else { none }
      }

      var value = attached
      if is_negated {
        if value is not none { return none }
        given[index] = off_value(all[index])
        continue
      }

      if value is none and takes_value(all[index]) {
        value = try arguments.get(at)
        at += 1
      }

      given[index] = try mentioned(all[index], given[index], value)
    } else if argument.starts_with("-") and argument != "-" {
      var rest = argument[1..]
      while not rest.is_empty() {
        index = try all.find_where(option => option.letter == rest[0] and is_here(option, command))
        if index == help { return request(declared, command, arguments.get(at)) }
        rest = rest[1..]
        var value: Str? = none
        if takes_value(all[index]) {
          value = if rest.is_empty() { try arguments.get(at) } else { rest }
          if rest.is_empty() { at += 1 }
          rest = ""
        }

        given[index] = try mentioned(all[index], given[index], value)
      }
    } else if command is none and not declared.commands.is_empty() {
      command = try declared.commands.find_where(name => name == argument)
    } else {
      operands.push(copy argument.bytes)
    }

    for index, option in all {
      if is_too_often(option, given[index]) { was_too_often = true }
    }
  }

  if was_too_often { return none }
  values = List.filled_by(declared.options.size, i => given[i] else all[i].default_value)
  for conflict in declared.conflicts {
    if [conflict.first, conflict.second].all(i => values[i] != all[i].default_value) { return none }
  }

  record = Record { command, values, operands }
  if first_missing(declared, record) is none { :record(record) } else { none }
}

// A required option has no default, so it has a value unless it's as its negation would leave it.
fn first_missing(declared: Declared, record: Record) -> Size? {
  for index, option in declared.options {
    if not option.is_required or not is_here(option, record.command) { continue }
    if off_value(option) == record.values[index] { return index }
  }

  none
}

// ## The comparison

// Returns whether the arguments gave a record.
fn compare(declared: Declared, table: Table, arguments: [Str]) -> Bool {
  bytes = arguments.map(argument => argument.bytes)
  parsed: Parsed? = parse_with_help(table, bytes) catch _ { none }
  expect parsed == model(declared, arguments)

  some(:record(record)) = parsed else {
    expect parse(table, bytes) fails Problem { .. }
    return false
  }

  expect parse(table, bytes) == record
  written = write(table, record)
  expect model(declared, written.map(argument => argument.utf8() else panic("the words are ASCII")))
    == parsed
  true
}

const words: List<Text> = [
  "run", "work", "1", "x", "-", "--", "-1", "",
  "-v", "-vv", "-n", "-nv", "-l", "-vlx", "-e", "-e-", "-j", "-j1", "-jv",
  "--verbose", "--verbose=0", "--ver", "--verif", "--no-verb", "--notify", "--no-not",
  "--log", "--log=", "--log-=x", "--no-log-l", "--env", "--env=1", "--no-env",
  "--jo", "--jobs=-1", "--no-jo",
  "-h", "-vhx", "--he", "--help=",
]

type Pick = Int where 0 <= it < 40

// Most random lists are refused, so a word is kept only while the list is still acceptable.
fn compare_growing(declared: Declared, candidates: [Text]) {
  table = declared.table()
  var arguments = List<Str>()
  for candidate in candidates {
    arguments.push(candidate)
    if declared.has_help { _ = compare(declared, table, arguments + ["--help", "work"]) }
    if not compare(declared, table, arguments) and not compare(declared, table, arguments + ["1"]) {
      _ = arguments.pop()
    }
  }
}

test "the parser agrees with the model on long lists" (picks: List<Pick>, has_help: Bool) {
  compare_growing(by_hand(has_help), picks.map(pick => words[pick]))
}

test "the parser agrees with the model on every pair of words" {
  declared = by_hand(each(false, true))
  table = declared.table()
  for first in words {
    for second in words {
      _ = compare(declared, table, [first, second])
      for command in declared.commands { _ = compare(declared, table, [command, first, second]) }
    }
  }
}

fn compare_every_start(declared: Declared) {
  table = declared.table()
  for option in declared.options_and_help() {
    for full in ["--{option.name}x", "--no-{option.name}x"] {
      for size in 2..=full.size {
        for argument in [copy full[..size], "{full[..size]}=1"] {
          _ = compare(declared, table, [argument])
          for command in declared.commands { _ = compare(declared, table, [command, argument]) }
        }
      }
    }
  }
}

test "the parser agrees with the model on every start of every spelling" {
  compare_every_start(by_hand(each(false, true)))
}

// ## Generated tables

// There are few names, and they begin alike, so that they often compete for an abbreviation.
pub type Name = a | ab | abc | abd | b | n | no | now | he | help | helper
pub type Letter = p | q | r | h

pub type Shape =
  | off
  | on
  | counter
  | number
  | no_number
  | word
  | no_word
  | choice
  | no_choice
  | items
  | no_items

pub data Row {
  name: Name,
  letter: Letter?,
  shape: Shape,
  in_run: Bool,
  in_work: Bool,
  is_hidden: Bool,
}

// Each index wraps around the options that there turn out to be.
pub data Plan { rows: List<Row>, has_commands: Bool, has_help: Bool, conflicts: List<(u8, u8)> }

fn kind_and_default(shape: Shape) -> (Kind, Value) {
  match shape {
    :off => (:flag, :flag(false))
    :on => (:flag, :flag(true))
    :counter => (:count(3), :number(1))
    :number => (:number(digit), :number(1))
    :no_number => (:number(digit), :unset)
    :word => (:text, text("x"))
    :no_word => (:text, :unset)
    :choice => (:choice(["1", "x", ""]), :choice(1))
    :no_choice => (:choice(["1", "xx"]), :unset)
    :items => (:list, list(["x"]))
    :no_items => (:list, list([]))
  }
}

// A row is left out if it clashes with an earlier one, or with help.
pub fn Plan.declared(self) -> Declared {
  commands: List<Text> = if @has_commands { ["run", "work"] } else { [] }
  var options = List<Option>()
  for row in @rows {
    if @has_help and row.name is :help { continue }
    (kind, default_value) = kind_and_default(row.shape)
    var option = Option {
      name: row.name.name,
      letter: row.letter.map(letter => letter.name[0]),
      kind,
      default_value,
      is_hidden: row.is_hidden,
    }

    if @has_commands and row.in_run { option.commands.push(0) }
    if @has_commands and row.in_work { option.commands.push(1) }
    options.push(option)
    _ = Table(options, commands) catch _ { _ = options.pop() }
  }

  var conflicts = List<Conflict>()
  if not options.is_empty() {
    for (first, second) in @conflicts.first_items(3) {
      conflict = Conflict { first: Int(first) % options.size, second: Int(second) % options.size }
      if conflict.first != conflict.second { conflicts.push(conflict) }
    }
  }

  Declared { options, commands, conflicts, has_help: @has_help }
}

const plain_words: List<Text> = ["run", "work", "1", "x", "-", "--", "-1", "", "10"]

data Long { name: Name, is_negated: Bool, is_cut_short: Bool, value: u8? }

type Typed = long(Long) | letters(Letter, Letter?) | letter_and_value(Letter, u8) | plain(u8)

fn plain_word(pick: u8) -> Str { plain_words[Int(pick) % plain_words.size] }

fn Typed.argument(self) -> Text {
  match self {
    :long(long) => {
      full = if long.is_negated { "--no-{long.name.name}" } else { "--{long.name.name}" }
      start = if long.is_cut_short { full[..full.size - 1] } else { full[..] }
      if long.value is some(pick) { "{start}={plain_word(pick)}" } else { start }
    }
    :letters(first, none) => "-{first.name}"
    :letters(first, some(second)) => "-{first.name}{second.name}"
    :letter_and_value(letter, pick) => "-{letter.name}{plain_word(pick)}"
    :plain(pick) => plain_word(pick)
  }
}

test "the parser agrees with the model on any table and long lists" (
  plan: Plan,
  typed: List<Typed>,
) {
  declared = plan.declared()
  compare_growing(declared, typed.map(one => one.argument()))
  for command in declared.commands {
    compare_growing(declared, [command] + typed.map(one => one.argument()))
  }
}

test "the parser agrees with the model on any table and every start of a spelling" (plan: Plan) {
  compare_every_start(plan.declared())
}

test "the parser agrees with the model on any table and every pair of options" (plan: Plan) {
  declared = plan.declared()
  table = declared.table()
  mentions = declared.options.map(option => match option.default_value {
    :flag(true) => "--no-{option.name}"
    :flag(false) => "--{option.name}"
    else => "--{option.name}={if option.kind is :count(_) | :number(_) { 2 } else { 1 }}"
  })

  for first in mentions {
    for second in mentions {
      _ = compare(declared, table, [first, second])
      for command in declared.commands { _ = compare(declared, table, [command, first, second]) }
    }
  }
}

// ## What a refusal tells the user

// The option that one argument would name after this subcommand, going by the model.
fn option_meant(options: [Option], argument: Str, command: Size) -> Size? {
  if argument.strip_prefix("--") is some(word) { return (try meaning(options, word, command)).0 }
  options.find_where(option => option.letter == argument[1] and is_here(option, command))
}

// An option's letter, and every start of its name and of its negation.
fn ways_to_type(option: Option) -> List<Text> {
  var ways = List<Text>()
  if option.letter is some(letter) { ways.push("-{Char(letter)}") }
  for full in ["--{option.name}", "--no-{option.name}"] {
    for size in 3..=full.size { ways.push(full[..size]) }
  }

  ways
}

test "a misplaced option is sent to just the subcommands that know it" (plan: Plan) {
  commands: List<Text> = ["run", "work", "status"]
  declared = Declared { ..Plan { ..plan, has_commands: true }.declared(), commands, conflicts: [] }
  options = declared.options_and_help()
  table = declared.table()
  for argument in options.flat_map(option => ways_to_type(option)) {
    for problem in [problem_of(table, [argument]), problem_of(table, ["status", argument])] {
      some(refused) = problem else continue
      if refused.reason != :misplaced_option { continue }

      var meant = List<Size>()
      for command, name in commands {
        found = option_meant(options, argument, command)
        expect refused.message.count("'{name}'") == if found is none { 0 } else { 1 }
        if found is some(index) { meant.push_unique(index) }
      }

      expect not meant.is_empty()
      expect refused.option == if meant.size == 1 { meant.first() } else { none }
    }
  }
}

// Each way to give an option in full that takes it off its default.
fn ways_to_change(table: Table, index: Size) -> List<Text> {
  option = table.options[index]
  ways: List<Text> = [
    "--{option.name}",
    "--no-{option.name}",
    "--{option.name}=1",
    "--{option.name}=2",
  ]
  ways.filter(way => {
    record = parse(table, [way.bytes]) catch _ { return false }
    record.values[index] != option.default_value
  })
}

test "a conflict's message names the two spellings that were typed" (plan: Plan) {
  options = Plan { ..plan, has_commands: false }.declared().options
  for second in 1..options.size {
    first = second - 1
    table = Table(options, [], [Conflict { first, second }])
    for one in ways_to_change(table, first) {
      for other in ways_to_change(table, second) {
        expect problem_of(table, [one, other])?.message
          == "{other.cut('=').0} can't be used with {one.cut('=').0}"
      }
    }
  }
}

// ## Required options

fn Declared.is_in_conflict(self, index: Size) -> Bool {
  @conflicts.any(conflict => conflict.first == index or conflict.second == index)
}

// Marks the options that may be required, apart from those whose bit is set in `spared`.
pub fn Declared.requiring(self, spared: u8) -> Declared {
  var options = @options
  for index, option in @options {
    may_be_required = takes_value(option)
      and off_value(option) == option.default_value
      and not @is_in_conflict(index)
    options[index].is_required = may_be_required and ((spared >> (index % 8)) & 1) == 0
  }

  Declared { ..self, options }
}

test "a table is refused for the first required option that's in a conflict" (
  plan: Plan,
  spared: u8,
) {
  lax = plan.declared()
  strict = Declared { ..lax, options: Declared { ..lax, conflicts: [] }.requiring(spared).options }
  for index, option in strict.options {
    if option.is_required and strict.is_in_conflict(index) {
      message = "option '{option.name}' can't be required and in a conflict"
      expect strict.table() fails problem
        and problem == Problem { reason: :bad_table, message, option: index }
      return
    }
  }

  expect strict.table() succeeds
}

fn mentions_of(option: Option) -> List<Text> {
  name = option.name
  ["--{name}=1", "--{name}=", "--{name}", "--no-{name}"]
}

type Picks = List<u8> where it.size <= 40

test "requiring options only refuses the records that lack one, and names the first" (
  plan: Plan,
  spared: u8,
  picks: Picks,
) {
  lax = plan.declared()
  strict = lax.requiring(spared)
  (lax_table, strict_table) = (lax.table(), strict.table())
  mentions = lax.options.flat_map(option => mentions_of(option)) + ["x", "--help"]
  one_each = lax.options.map(option => "--{option.name}=1")
  for start in ["-"] + lax.commands {
    var arguments = List<Str>()
    if start != "-" { arguments.push(start) }

    // An empty list, then one that comes to have all that's required, and then anything.
    _ = compare_requiring(strict, strict_table, lax_table, arguments)
    for word in one_each + picks.map(pick => mentions[Int(pick) % mentions.size]) {
      arguments.push(word)
      if not compare_requiring(strict, strict_table, lax_table, arguments) { _ = arguments.pop() }
    }
  }
}

// Returns whether the arguments give a record where nothing is required.
fn compare_requiring(strict: Declared, table: Table, lax_table: Table, arguments: [Str]) -> Bool {
  _ = compare(strict, table, arguments)
  bytes = arguments.map(argument => argument.bytes)
  problem = problem_of(table, bytes)
  record = parse(lax_table, bytes) catch _ {
    expect problem == problem_of(lax_table, bytes)
    return false
  }

  expect problem == first_missing(strict, record).map(option => Problem {
    reason: :missing_option,
    message: "--{strict.options[option].name} is required",
    option,
  })

  true
}
