// A slow, plain parser that shares none of the library's code. It was written apart from the
// grammar that the proofs use, so it checks that too. comparison.tests runs both parsers on the
// same lists.
//
// Its functions return none to refuse.

import /argot { Parsed }
import /src/line { HelpRequest }
import /src/option { Option, Value }
import /src/record { Record }
import ./helpers { text }
import ./plans { Declared }

// To the model, help is one more option, which comes last. It has a kind that has no negation.
pub fn options_and_help(declared: Declared) -> List<Option> {
  if not declared.has_help { return declared.options }
  letter: u8? = if declared.options.all(option => option.letter != 'h') { 'h' } else { none }
  declared.options + [Option { name: "help", letter, kind: :text, default_value: text("") }]
}

pub fn is_here(option: Option, command: Size?) -> Bool {
  option.commands.is_empty() or option.commands.any(each_one => command == each_one)
}

fn off_value(option: Option) -> Value? {
  if option.kind is :flag { return :flag(false) }
  if option.kind is :count(_) { return :number(0) }
  if option.kind is :list { return :list([]) }
  if option.default_value is :unset { :unset } else { none }
}

// Returns the option that a long word means, and whether it's negated.
pub fn meaning(options: [Option], word: Str, command: Size?) -> (Size, Bool)? {
  if word == "" { return none }

  var in_full = List<(Size, Bool)>(), begun = List<(Size, Bool)>(), is_a_name = false
  for index, option in options {
    for is_negated in [false, true] {
      full = if is_negated { "no-{option.name}" } else { option.name }
      if full == word { is_a_name = true }
      if is_negated and off_value(option) is none { continue }
      if full == word and is_here(option, command) { in_full.push((index, is_negated)) }
      if full.starts_with(word) and (command is none or is_here(option, command)) {
        begun.push((index, is_negated))
      }
    }
  }

  candidates = if is_a_name { in_full } else { begun }
  [only] = candidates else return none
  if is_here(options[only.0], command) { only } else { none }
}

fn takes_value(option: Option) -> Bool { option.kind is not :flag and option.kind is not :count(_) }

// Returns an option's new value. `so_far` is none if this is its first mention. A count may be left
// over its limit, since that doesn't stop help.
fn mentioned(option: Option, so_far: Value?, given: Str?) -> Value? {
  match option.kind {
    :flag => if given is none { :flag(true) } else { none }
    :count(limit) => {
      :number(before) = (so_far else option.default_value) else return none
      count = if given is some(digits) { try digits.to_int() } else { before + 1 }
      if given is none or 0 <= count <= limit { :number(count) } else { none }
    }
    :number(bounds) => {
      number = try (try given).to_int()
      if bounds.min <= number <= bounds.max { :number(number) } else { none }
    }
    :text => text(try given)
    :choice(choices) => :choice(try choices.find_where(word => given == word[..]))
    :list => {
      var items = List<List<u8>>()
      if so_far is some(:list(earlier)) { items = earlier }
      items.push(copy (try given).bytes)
      :list(items)
    }
  }
}

fn is_too_often(option: Option, value: Value?) -> Bool {
  option.kind is :count(limit) and value is some(:number(count)) and count > limit
}

fn request(declared: Declared, before: Size?, next: Str?) -> Parsed {
  :help(HelpRequest { command: before else declared.commands.find_where(name => next == name[..]) })
}

pub fn model_parse(declared: Declared, arguments: [Str]) -> Parsed? {
  all = options_and_help(declared)
  help = declared.options.size
  var given: List<Value?> = all.map(_ => none)
  var command: Size? = none, operands = List<List<u8>>(), at = 0, was_too_often = false
  while at < arguments.size {
    argument = arguments[at]
    at += 1
    if argument == "--" {
      for rest in arguments[at..] { operands.push(copy rest.bytes) }
      break
    }

    if argument.strip_prefix("--") is some(body) {
      (word, attached) = body.cut('=')
      (index, is_negated) = try meaning(all, word, command)
      if index == help {
        return if attached is none { request(declared, command, arguments.get(at)) } else { none }
      }

      var value = attached
      if is_negated {
        if value is not none { return none }
        given[index] = off_value(all[index])
        continue
      }

      if value is none and takes_value(all[index]) {
        value = try arguments.get(at)
        at += 1
      }

      given[index] = try mentioned(all[index], given[index], value)
    } else if argument.starts_with("-") and argument != "-" {
      var rest = argument[1..]
      while not rest.is_empty() {
        index = try all.find_where(option => option.letter == rest[0] and is_here(option, command))
        if index == help { return request(declared, command, arguments.get(at)) }
        rest = rest[1..]
        var value: Str? = none
        if takes_value(all[index]) {
          value = if rest.is_empty() { try arguments.get(at) } else { rest }
          if rest.is_empty() { at += 1 }
          rest = ""
        }

        given[index] = try mentioned(all[index], given[index], value)
      }
    } else if command is none and not declared.commands.is_empty() {
      command = try declared.commands.find_where(name => name == argument)
    } else {
      operands.push(copy argument.bytes)
    }

    for index, option in all {
      if is_too_often(option, given[index]) { was_too_often = true }
    }
  }

  if was_too_often { return none }
  values = List.filled_by(declared.options.size, i => given[i] else all[i].default_value)
  for conflict in declared.conflicts {
    if [conflict.first, conflict.second].all(i => values[i] != all[i].default_value) { return none }
  }

  record = Record { command, values, operands }
  if first_missing(declared, record) is none { :record(record) } else { none }
}

// A required option has no default, so it has a value unless it's as its negation would leave it.
pub fn first_missing(declared: Declared, record: Record) -> Size? {
  for index, option in declared.options {
    if not option.is_required or not is_here(option, record.command) { continue }
    if off_value(option) == record.values[index] { return index }
  }

  none
}
