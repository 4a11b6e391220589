// Help pages, which are made from the same table that arguments are parsed with.

import ./escaping { quoted }
import ./layout { Page, has_only_spaces, is_safe_page, words_of }
import ./option { Option }
import ./problem { Problem }
import ./table { Command, Conflict, Help, Table, help_name }

const entry_indent = "  "
const detail_indent = "      "

// Returns the page for a subcommand, or the main page if `command` is none. Each line ends in a
// line feed. Descriptions, and the lines under an option, are filled to `width` characters.
export fn help_page(table: Table, command: Int?, width: Int) -> Text fails Problem {
  claim terminates
  claim succeeds
    == (table.help is not none and (if command is some(index) { 0 <= index < table.commands.size }))
  claim if fails problem { problem.is_within(0, 0) }
  claim if succeeds { is_safe_page(result) }

  help = table.help else fail Problem(:bad_table, "the table has no help")
  topic: Size? = match command {
    none => none
    some(index) if 0 <= index < table.commands.size => index
    some(index) => fail Problem(:unknown_command, "the table has no subcommand {index}")
  }

  var page = Page(width)
  add_introduction(edit page, help, topic)
  if topic is none { add_commands(edit page, help.commands) }
  add_options(edit page, table, topic)
  add_conflicts(edit page, table, topic)
  page.text
}

fn add_introduction(edit page: Page, help: Help, command: Size?) {
  proved require if command is some(index) { index < help.commands.size }

  program = help.program
  var name = shown_name(program.name), description = program.description
  var operand_words = if help.commands.is_empty() { program.operand_words } else { "COMMAND" }
  if command is some(index) {
    name.add(" {shown_name(help.commands[index].name)}")
    description = help.commands[index].description
    operand_words = help.commands[index].operand_words
  }

  page.add_line("Usage: {name} [OPTION]... {operand_words}")
  if not has_only_spaces(description) {
    page.add_line("")
    page.add_description("", description)
  }
}

fn add_commands(edit page: Page, commands: [Command]) {
  if commands.all(command => command.is_hidden) { return }

  add_title(edit page, "Commands:")
  for command in commands {
    if not command.is_hidden {
      add_entry(edit page, shown_name(command.name), command.description)
    }
  }
}

fn add_options(edit page: Page, table: Table, command: Size?) {
  // Each listed option gets one entry, and no other gets any.
  claim add_option.calls.size == table.options.count(option => is_listed(option, command))
  claim every listed in table.options {
    if is_listed(listed, command) { add_option(option: listed) called }
  }

  claim before add_option(_, option) { is_listed(option, command) }

  add_title(edit page, "Options:")
  for option in table.options {
    if is_listed(option, command) { add_option(edit page, option) }
  }

  add_entry(edit page, "{letter_prefix(table.help_letter())}--{help_name}", "Show this help.")
}

fn add_conflicts(edit page: Page, table: Table, command: Size?) {
  var seen = Set<(Size, Size)>()
  for Conflict { first, second } in table.conflicts {
    one = table.options[first]
    other = table.options[second]
    if not is_listed(one, command) or not is_listed(other, command) { continue }

    if seen.is_empty() { add_title(edit page, "Not together:") }
    if seen.add((min(first, second), max(first, second))) {
      page.add_line("{entry_indent}{name_in_conflict(one)} and {name_in_conflict(other)}")
    }
  }
}

pub fn is_listed(option: Option, command: Size?) -> Bool {
  claim if option.is_hidden { not result }

  not option.is_hidden and option.belongs_to(command)
}

// A flag that's on by default only conflicts once it's turned off.
fn name_in_conflict(option: Option) -> Text {
  name = shown_name(option.name)
  if option.default_value is :flag(true) { "--no-{name}" } else { "--{name}" }
}

fn add_title(edit page: Page, title: Str) {
  page.add_line("")
  page.add_line(title)
}

fn add_entry(edit page: Page, heading: Str, description: Str) {
  page.add_line(entry_indent + heading)
  page.add_description(detail_indent, description)
}

// A line can't end in a space, and a name that lost one could be another option's.
fn shown_name(name: Str) -> Text {
  if name.strip_suffix(" ") is some(start) { start + `\x20` } else { name }
}

// ## One option

fn add_option(edit page: Page, option: Option) {
  proved require option.allows(option.default_value)

  add_entry(edit page, heading(option), option.description)
  if option.is_required { page.add_line(detail_indent + "Required.") }
  if limit_words(option) is some(words) { page.add_words(detail_indent, words) }
  if default_words(option) is some(words) {
    page.add_words(detail_indent, words_of("Default:") + words)
  }
}

fn heading(option: Option) -> Text {
  name = shown_name(option.name)

  // A list that ended with a required option's negation would be refused.
  negation = if option.negation() is none or option.is_required { "" } else { ", --no-{name}" }
  "{letter_prefix(option.letter)}--{name}{value_suffix(option)}{negation}"
}

fn letter_prefix(letter: u8?) -> Text {
  if letter is some(byte) { "-{Char(byte)}, " } else { "" }
}

fn value_suffix(option: Option) -> Text {
  usual = if option.kind is :count(_) | :number(_) { "N" } else { "TEXT" }
  word = if option.value_word.is_empty() { usual } else { option.value_word[..] }
  match option.kind {
    :flag => ""
    :count(_) => "[={word}]"
    :number(_) | :text | :choice(_) | :list => "={word}"
  }
}

fn limit_words(option: Option) -> List<Text>? {
  match option.kind {
    :flag | :text => none
    :count(limit) => words_of("From 0 to {limit}.")
    :number(bounds) => words_of("From {bounds.min} to {bounds.max}.")
    :choice(words) => words_of("One of") + with_commas(words.map(word => quoted(word)), ".")
    :list => words_of("May be repeated.")
  }
}

// Returns none for a default that goes without saying.
fn default_words(option: Option) -> List<Text>? {
  proved require option.allows(option.default_value)

  match option.default_value {
    :unset | :flag(false) => none
    :flag(true) => ["on"]
    :number(0) if option.kind is :count(_) => none
    :number(number) => ["{number}"]
    :text(text) => [quoted(text)]
    :choice(index) => {
      :choice(words) = option.kind else panic("only a choice has a word as its default")
      [quoted(words[index])]
    }
    :list(items) if items.is_empty() => none
    :list(items) => with_commas(items.map(item => quoted(item)), "")
  }
}

// Puts a comma after each value but the last, which gets `ending`.
fn with_commas(values: [Text], ending: Str) -> List<Text> {
  List.filled_by(values.size, i => values[i] + if i + 1 < values.size { "," } else { ending })
}
