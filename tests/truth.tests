// Reads the pages of generated tables as a user would, and tries what they say on the parser.

import /argot { parse, parse_with_help, write }
import /src/line { HelpRequest }
import /src/option { Option, Value }
import /src/page { help_page }
import /src/record { Record }
import /src/table { Command, Conflict, Program, Table }
import ./helpers { list, read_values, text }
import ./plans { Plan, changing }

// A page, and the place in an argument list that it describes.
data Place { table: Table, command: Size?, page: Text }

fn places(plan: Plan) -> List<Place> {
  places_in(Plan { ..plan, has_help: true }.declared().table())
}

fn places_in(table: Table) -> List<Place> {
  var commands: List<Size?> = [none]
  for index, _ in table.commands { commands.push(index) }
  commands.map(command => Place { table, command, page: help_page(table, command, 80) })
}

fn Place.arguments(self, words: [Text]) -> List<[u8]> {
  var arguments = List<[u8]>()
  if @command is some(index) { arguments.push(@table.commands[index].bytes) }
  for word in words { arguments.push(word.bytes) }
  arguments
}

fn Place.record(self, words: [Text]) -> Record? {
  parse(@table, @arguments(words)) catch _ { none }
}

// The lines under a title, without their first two spaces.
fn Place.part(self, title: Str) -> List<Text> {
  rest = @page.cut_text("\n{title}:\n").1 else return []
  rest.cut_text("\n\n").0.lines().map(line => copy line[2..])
}

data Entry { spellings: List<Text>, details: List<Text> }

fn Place.entries(self) -> List<Entry> {
  var entries = List<Entry>()
  for line in @part("Options") {
    if line.strip_prefix("    ") is some(detail) {
      entries[entries.size - 1].details.push(detail)
    } else {
      entries.push(Entry { spellings: line.split_text(", ").map(word => copy word), details: [] })
    }
  }

  entries
}

// What follows `start` in the line that begins with it.
fn Entry.detail(self, start: Str) -> Text? {
  copy (try @details.first_where(line => line.starts_with(start)))[start.size..]
}

// The options that a user could find to be accepted here, by setting each in a record.
fn Place.accepted(self) -> List<Size> {
  var accepted = List<Size>()
  for index, option in @table.options {
    var record = @record([]) else panic("a subcommand is accepted by itself")
    record.values[index] = other_value(option)
    _ = write(@table, record) catch _ { continue }
    accepted.push(index)
  }

  accepted
}

// A value that isn't the default, for any of the plan's shapes.
fn other_value(option: Option) -> Value {
  match option.kind {
    :flag => :flag(option.default_value != :flag(true))
    :count(_) | :number(_) => :number(2)
    :text => text("1")
    :choice(_) => :choice(0)
    :list => list(["1"])
  }
}

// Expects these words to be accepted, and to give one option a value and leave the others alone.
fn Place.expect_sets(self, words: [Text], index: Size, value: Value) {
  var wanted = @record([]) else panic("a subcommand is accepted by itself")
  wanted.values[index] = value
  expect @record(words) == wanted
}

fn Place.check_spellings(self, entry: Entry, index: Size) {
  option = @table.options[index]
  var spellings = List<Text>()
  if option.letter is some(letter) { spellings.push("-{Char(letter)}") }
  spellings.push("--{option.name}")
  for spelling in spellings {
    match option.kind {
      :flag => @expect_sets([spelling], index, :flag(true))
      :count(_) => @expect_sets([spelling], index, :number(2))
      :number(_) => @expect_sets([spelling, "2"], index, :number(2))
      :text | :choice(_) | :list => @expect_sets([spelling, "1"], index, other_value(option))
    }
  }

  // A value is shown as needed, optional or absent, as the parser finds it.
  is_fine_alone = @record(["--{option.name}"]) is not none
  takes_value = @record(["--{option.name}=1"]) is not none
  word = if option.kind is :count(_) | :number(_) { "N" } else { "TEXT" }
  if takes_value {
    spellings[spellings.size - 1].add(if is_fine_alone { "[={word}]" } else { "={word}" })
  }

  if @record(["--no-{option.name}"]) is not none {
    spellings.push("--no-{option.name}")
    @expect_sets(["--no-{option.name}"], index, option.negation() else panic("it was accepted"))
  }

  expect entry.spellings == spellings
}

fn Place.check_limits(self, entry: Entry, index: Size) {
  option = @table.options[index]
  expect (entry.detail("From ") is not none) == (option.kind is :count(_) | :number(_))
  if entry.detail("From ") is some(range) {
    [least, most] = range.trim_suffix(".").split_text(" to ").filter_map(digits => digits.to_int())
      else panic("a range has two ends")
    for number in least - 2..=most + 2 {
      expect (@record(["--{option.name}={number}"]) is not none) == (least <= number <= most)
    }
  }

  choices = entry.detail("One of ").map(shown => read_values(shown))
  if option.kind is :choice(words) {
    expect choices == (words.map(word => copy word.bytes), ".")
  } else {
    expect choices is none
  }

  expect entry.details.has("May be repeated.") == (option.kind is :list)
}

// Typing the default that's shown, or the negation if none is, changes nothing.
fn Place.check_default(self, entry: Entry, index: Size) {
  name = @table.options[index].name
  words: List<Text> = match entry.detail("Default: ") {
    none => ["--no-{name}"]
    some("on") => ["--{name}"]
    some(values) if values.starts_with("'") =>
      read_values(values).0.map(value => "--{name}={value.utf8_lossy()}")
    some(number) => ["--{name}={number}"]
  }

  expect @record(words) == @record([])
}

test "a page lists each unhidden option that's accepted there, as the parser takes it" (
  plan: Plan,
) {
  for place in places(plan) {
    var entries = place.entries()
    help = entries.pop() else panic("help is listed")
    for spelling in help.spellings {
      expect parse_with_help(place.table, place.arguments([spelling]))
        == :help(HelpRequest { command: place.command })
    }

    listed = place.accepted().filter(index => not place.table.options[index].is_hidden)
    expect entries.size == listed.size
    for at, entry in entries {
      place.check_spellings(entry, listed[at])
      place.check_limits(entry, listed[at])
      place.check_default(entry, listed[at])
    }
  }
}

test "a page says Required, and drops the negation, for just the options that can't be left out" (
  plan: Plan,
  spared: u8,
) {
  lax = Plan { ..plan, has_help: true, conflicts: [] }.declared()
  lax_places = places_in(lax.table())
  for at, place in places_in(lax.requiring(spared).table()) {
    var wanted = lax_places[at].page
    options = lax_places[at].accepted().map(index => lax.options[index])
    for listed in options.filter(option => not option.is_hidden) {
      others = options.filter(option => option != listed).map(option => changing(option))
      expect place.record(others + [changing(listed)]) is not none
      if place.record(others) is none {
        wanted = wanted.replace(", --no-{listed.name}\n", "\n      Required.\n")
      }
    }

    expect place.page == wanted
  }
}

test "a page offers just the spellings that a whole list can end with, whatever is required" (
  plan: Plan,
  spared: u8,
) {
  declared = Plan { ..plan, has_help: true, conflicts: [] }.declared().requiring(spared)
  for place in places_in(declared.table()) {
    options = declared.options.filter(option => option.belongs_to(place.command))
    whole = options.map(option => changing(option))
    entries = place.entries()
    for position, option in options.filter(option => not option.is_hidden) {
      spellings: List<Text> = ["--{option.name}", "--no-{option.name}"]
      tried = if option.letter is some(letter) {
        ["-{Char(letter)}"] + spellings
      } else {
        spellings
      }

      usable = tried.filter(spelling => {
        place.record(whole + [spelling]) is not none
          or place.record(whole + [spelling, "1"]) is not none
      })

      expect entries[position].spellings.map(shown => copy shown.cut('=').0.trim_suffix("["))
        == usable
    }
  }
}

test "Not together has just the listed pairs that the parser refuses, once each" (plan: Plan) {
  repeats = plan.conflicts.first_items(2).flat_map(((a, b)) => List.filled(1, (a, b)) + [(b, a)])
  for place in places(Plan { ..plan, conflicts: repeats }) {
    options = place.accepted().map(index => place.table.options[index])
    arguments = options.filter(option => not option.is_hidden).map(option => changing(option))
    lines = place.part("Not together")
    var refused = 0
    for at, one in arguments {
      for other in arguments[..at] {
        if place.record([one, other]) is not none { continue }
        refused += 1
        (a, b) = (one.cut('=').0, other.cut('=').0)
        expect lines.has("{a} and {b}") or lines.has("{b} and {a}")
      }
    }

    expect lines.size == refused
    expect place.page.contains("Not together:") == (refused > 0)
  }
}

test "a page is safe to print, and no line ends in a space, whatever its texts are" (
  name: Text,
  description: Text,
  word: Text,
  item: List<u8>,
  width: Int,
) {
  usable = "a" + name.replace("=", " ").replace("\0", " ")
  value = list([item.filter(byte => byte != 0), " ".bytes])
  options = [
    Option { name: usable, kind: :list, default_value: value, description, value_word: word },
    Option { name: usable + " ", kind: :text, default_value: text(""), value_word: word + " " },
  ]
  table = Table.with_help(
    Program { name, description, operand_words: word },
    options,
    [Command { name: usable, description: description + " ", operand_words: word }],
    [Conflict { first: 0, second: 1 }],
  )
  for page in [help_page(table, none, width), help_page(table, 0, width)] {
    expect page.ends_with("\n") and not page.contains(" \n")
    expect page.chars.all(char => char == '\n' or not char.is_unsafe_to_print())
  }
}
