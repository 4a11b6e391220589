// Reads an argument list into a Line, unless it asks for help.

import /spec/grammar { Reading }
import /spec/meaning { is_request_for }
import /spec/plain
import ./escaping { quoted }
import ./line { Change, HelpRequest, Line, Setting, is_option_of, is_sound, suits }
import ./lookup
import ./option { Option, Value, can_be_passed, check_operand }
import ./problem { Problem }
import ./refusals
import ./suggest
import ./table { Table, are_words }

pub type LineOrHelp = line(Line) | help(HelpRequest)

type Reader {
  line: Line = Line {},
  // The option whose value is the next argument, whatever that looks like.
  waiting: Size? = none,
  // Whether `--` has been seen.
  options_ended: Bool = false,
  asks_for_help: Bool = false,
}

spec fn Reader.is_sound_for(self, table: Table) -> Bool {
  is_sound(table, @line)
    and (if @waiting is some(index) { is_option_of(table, @line.command, index) })
}

spec fn Reader.reading(self) -> Reading {
  Reading {
    command: @line.command,
    settings: @line.settings,
    operands: @line.operands,
    waiting: @waiting,
    options_ended: @options_ended,
    help: if @asks_for_help { :just_asked } else { :not_asked },
  }
}

pub fn read_arguments(table: Table, arguments: [[u8]]) -> LineOrHelp fails Problem {
  claim if fails problem { problem.is_within(table.options.size, arguments.size) }
  claim succeeds
    == (grammar.reading_of(table, arguments) is some(reading) and reading.waiting is none)
  claim if succeeds and result is :line(line) {
    grammar.reading_of(table, arguments) is some(reading)
      and reading.help is :not_asked
      and line.command == reading.command
      and line.settings == reading.settings
      and line.operands == reading.operands
  }

  claim if succeeds and result is :help(request) { is_request_for(table, arguments, request) }
  claim if succeeds and result is :help(request) and request.command is some(index) {
    index < table.commands.size
  }

  claim if succeeds and result is :line(line) { is_sound(table, line) }
  claim every line: Line {
    if plain.is_writable(table, line) and plain.spells(table, line, arguments) {
      succeeds and result == :line(line)
    }
  }

  var reader = Reader {}
  for at, argument in arguments {
    invariant grammar.reading_of(table, arguments[..at]) == reader.reading()
    invariant not reader.asks_for_help
    invariant every line: Line {
      if plain.is_writable(table, line) and plain.spells(table, line, arguments) {
        has_read(reader, table, line, at)
      }
    }

    reader.read(table, argument) catch problem {
      proof grammar.stays_refused(table, arguments, at + 1)
      fail Problem { ..problem, argument: at }
    }

    if reader.asks_for_help {
      proof grammar.stays_a_request(table, arguments, at + 1)
      command = reader.line.command else command_at(table, arguments, at + 1)
      return :help(HelpRequest { command })
    }
  }

  if reader.waiting is some(index) {
    problem = refusals.about_option(table, index, :missing_value, "needs a value")
    fail Problem { ..problem, argument: arguments.size - 1 }
  }

  :line(reader.line)
}

// The subcommand whose name is the argument at `at`, if there's such an argument.
fn command_at(table: Table, arguments: [[u8]], at: Int) -> Size? {
  argument = try arguments.get(at)
  table.commands.find_where(name => name.bytes == argument)
}

// Whether the reader holds just what's in the first `count` arguments of a Line's plain spelling.
spec fn has_read(reader: Reader, table: Table, line: Line, count: Int) -> Bool {
  reader.waiting is none
    and reader.line.command == (if count == 0 { none } else { line.command })
    and reader.line.settings
      == line.settings[..(count - plain.settings_start(line)).clamp(0, line.settings.size)]
    and reader.options_ended
      == (plain.has_separator(table, line) and count > plain.settings_end(line))
    and reader.line.operands
      == line.operands[..(count - plain.operands_start(table, line)).clamp(0, line.operands.size)]
}

// Whether the reader has gained this setting, and is otherwise as it was.
spec fn has_added(before: Reader, after: Reader, setting: Setting) -> Bool {
  after.line.settings == before.line.settings + [setting]
    and after.line.command == before.line.command
    and after.line.operands == before.line.operands
    and after.waiting == before.waiting
    and after.options_ended == before.options_ended
    and after.asks_for_help == before.asks_for_help
}

fn Reader.read(edit self, table: Table, argument: [u8]) fails Problem {
  proved require @is_sound_for(table), not @asks_for_help

  spec before = old self
  spec is_open = before.waiting is none and not before.options_ended

  claim if fails problem { problem.is_within(table.options.size, 0) }
  claim if succeeds { @is_sound_for(table) }
  claim if succeeds and @asks_for_help { @waiting is none }
  claim grammar.after_argument(table, before.reading(), argument)
    == if succeeds { @reading() } else { none }

  // Each kind of argument in a plain spelling has the effect that was meant.
  claim every command, name in table.commands {
    if is_open and before.line.command is none and argument == name.bytes {
      succeeds and self == Reader { ..before, line: Line { ..before.line, command } }
    }
  }

  claim every setting: Setting {
    if is_open
        and plain.is_writable_setting(table, before.line.command, setting)
        and plain.spells_setting(table, setting, argument) {
      succeeds and has_added(before, self, setting)
    }
  }

  claim if is_open and argument == "--" {
    succeeds and self == Reader { ..before, options_ended: true }
  }

  claim if before.waiting is none
      and can_be_passed(argument)
      and (before.options_ended or plain.is_plainly_operand(table, before.line.command, argument)) {
    succeeds
      and @line.operands == before.line.operands + [argument]
      and @line.command == before.line.command
      and @line.settings == before.line.settings
      and @waiting is none
      and @options_ended == before.options_ended
      and not @asks_for_help
  }

  if @waiting is some(index) {
    @line.settings.push(read_value(table, index, argument))
    @waiting = none
  } else if @options_ended {
    @read_operand(argument)
  } else if not looks_like_option(argument) {
    if @line.command is none and not table.commands.is_empty() {
      @line.command = lookup.find_command(table, argument)
    } else {
      @read_operand(argument)
    }
  } else if argument == "--" {
    @options_ended = true
  } else if argument[1] == '-' {
    @read_long(table, argument[2..])
  } else {
    @read_letters(table, argument)
  }
}

// A dash by itself is an operand, which usually stands for standard input.
pub fn looks_like_option(argument: [u8]) -> Bool { argument.size >= 2 and argument[0] == '-' }

fn Reader.read_operand(edit self, operand: [u8]) fails Problem {
  check_operand(operand)
  @line.operands.push(operand)
}

// Reads `name`, `no-name` or `name=value`.
fn Reader.read_long(edit self, table: Table, body: [u8]) fails Problem {
  proved require @is_sound_for(table)
  claim if succeeds { @is_sound_for(table) }
  claim grammar.after_long(table, (old self).reading(), body)
    == if succeeds { @reading() } else { none }
  claim every setting: Setting {
    if plain.is_writable_setting(table, old @line.command, setting)
        and body == plain.body_of(table.options[setting.option], setting.change) {
      succeeds and has_added(old self, self, setting)
    }
  }

  (name, value) = body.cut('=')
  spelling = lookup.find_spelling(table, @line.command, name)
  index = spelling.option() else {
    if value is not none {
      fail refusals.about_help(:unexpected_value, "takes no value")
    }

    @asks_for_help = true
    return
  }

  if spelling is :negation(_) {
    if value is not none {
      fail refusals.about_option(table, index, :unexpected_value, "takes no value when negated")
    }

    negation =
      table.options[index].negation() else panic("only what has a negation is found as one")
    @line.settings.push(Setting { option: index, change: :set(negation) })
  } else if value is some(text) {
    @line.settings.push(read_value(table, index, text))
  } else {
    @read_bare(table, index)
  }
}

// Reads a bundle such as `-vqj4`. The first letter that needs a value takes the rest as that.
fn Reader.read_letters(edit self, table: Table, bundle: [u8]) fails Problem {
  proved require @is_sound_for(table)
  proved require @waiting is none, not @asks_for_help
  claim if succeeds { @is_sound_for(table) }
  claim if succeeds and @asks_for_help { @waiting is none }
  spec whole = grammar.after_letters(table, (old self).reading(), bundle, 1)
  claim whole == if succeeds { @reading() } else { none }

  for at in 1..bundle.size {
    invariant whole == grammar.after_letters(table, @reading(), bundle, at)
    invariant not @asks_for_help and (if at < bundle.size { @waiting is none })

    if table.help_letter() == bundle[at] {
      @asks_for_help = true
      return
    }

    index = lookup.find_letter(table, @line.command, bundle, at)
    if bare_change(table.options[index]) is none and at + 1 < bundle.size {
      @line.settings.push(read_value(table, index, bundle[at + 1..]))
      return
    }

    // One step of the grammar, which the prover doesn't always find for itself.
    spec next = grammar.after_bare(@reading(), index, table.options[index])
    prove whole == grammar.after_letters(table, next, bundle, at + 1) by {
      unfold grammar.after_letters(table, @reading(), bundle, at)
    }

    @read_bare(table, index)
    prove @reading() == next
  }
}

// Reads an option that has no value attached.
fn Reader.read_bare(edit self, table: Table, index: Size) {
  proved require index < table.options.size

  if bare_change(table.options[index]) is some(change) {
    @line.settings.push(Setting { option: index, change })
  } else {
    @waiting = index
  }
}

// What an option does when it's given alone, or none if it needs a value.
fn bare_change(option: Option) -> Change? {
  match option.kind {
    :flag => :set(:flag(true))
    :count(_) => :increment
    :number(_) | :text | :choice(_) | :list => none
  }
}

fn read_value(table: Table, index: Size, text: [u8]) -> Setting fails Problem {
  proved require index < table.options.size
  claim if succeeds { suggest.is_unused() }

  option = table.options[index]
  if option.kind is :flag {
    fail refusals.about_option(table, index, :unexpected_value, "takes no value")
  }

  change = change_for(option, text) else fail bad_value(table, index, text)
  Setting { option: index, change }
}

// Returns none if the option doesn't allow the value that `text` spells.
fn change_for(option: Option, text: [u8]) -> Change? {
  claim result == grammar.change_of(option, text)
  claim if result is some(change) { suits(option, change) }
  claim every change: Change {
    if (if option.kind is :choice(words) { are_words(words) })
        and plain.is_writable_change(option, change)
        and plain.value_text(option, change) is some(written)
        and written == text {
      result == change
    }
  }

  value: Value = match option.kind {
    :flag => return none
    :count(_) | :number(_) => :number(try text.to_int())
    :text => :text(text)
    :choice(words) => :choice(try words.find_where(word => word.bytes == text))
    :list => return if can_be_passed(text) { :append(text) } else { none }
  }

  if option.allows(value) { :set(value) } else { none }
}

fn bad_value(table: Table, index: Size, text: [u8]) -> Problem {
  proved require index < table.options.size

  option = table.options[index]
  problem =
    refusals.about_option(table, index, :bad_value, "needs {option.wanted()}, not {quoted(text)}")
  :choice(words) = option.kind else return problem
  suggest.with_likely_word(problem, text, words)
}
