// A caller's table of options, checked once so that every spelling has one meaning.

import ./option { Option, can_be_passed }
import ./problem { Problem, quoted }

pub type Table { pub readonly options: List<Option> }

// Checks and copies a table. A record's values are in the order of `options`.
export fn Table.new(options: [Option]) -> Table fails Problem {
  for index, option in options {
    if option_flaw(option) is some(flaw) { fail bad_option(index, option, flaw) }
    if options[..index].any(earlier => earlier.name == option.name) {
      fail bad_option(index, option, "has the same name as an earlier option")
    }

    if option.letter is not none
        and options[..index].any(earlier => earlier.letter == option.letter) {
      fail bad_option(index, option, "has the same letter as an earlier option")
    }
  }

  Table { options }
}

fn option_flaw(option: Option) -> Str? {
  if not is_name(option.name) {
    return "needs a name that has no = or zero byte, and doesn't begin with a dash"
  }

  if option.name.starts_with("no-") { return "can't begin with no-, which is for negations" }
  if option.letter is some(letter) and (letter == '-' or not '!' <= letter <= '~') {
    return "needs a letter that's printable ASCII, and not a space or a dash"
  }

  if option.kind is :number(bounds) and bounds.min > bounds.max { return "has an empty range" }
  if option.kind is :choice(words) and not are_choices(words) {
    return "needs one or more different words, with no zero byte"
  }

  if not option.allows(option.default_value) { return "doesn't allow its own default" }
  none
}

fn is_name(name: Str) -> Bool {
  not name.is_empty() and name[0] != '-' and not name.has('=') and can_be_passed(name)
}

fn are_choices(words: [Text]) -> Bool {
  for index, word in words {
    if not can_be_passed(word) or words[..index].has(word) { return false }
  }

  not words.is_empty()
}

fn bad_option(index: Size, option: Option, flaw: Str) -> Problem {
  Problem { reason: :bad_table, message: "option {quoted(option.name)} {flaw}", option: index }
}
