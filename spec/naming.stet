// Which spelling a typed word stands for, in full or as an abbreviation.

import /src/option { Option }
import /src/spelling { Spelling }
import /src/table { Table }

pub spec fn word_of(option: Option, is_negated: Bool) -> [u8] {
  if is_negated { "no-".bytes + option.name.bytes } else { option.name.bytes }
}

// A spelling without its two dashes, or none if it isn't for anything in the table.
pub spec fn full_word(table: Table, spelling: Spelling) -> [u8]? {
  match spelling {
    :name(index) => word_of(try table.options.get(index), false)
    :negation(index) => word_of(try table.options.get(index), true)
    :help => if table.help is none { none } else { "help".bytes }
  }
}

// Whether the table has this spelling, and it may be used after `command`.
pub spec fn is_accepted(table: Table, command: Size?, spelling: Spelling) -> Bool {
  is_rival(table, command, spelling)
    and (if spelling.option() is some(index) { table.options[index].belongs_to(command) })
}

// Whether the table has this spelling, and an abbreviation has to be told apart from it.
pub spec fn is_rival(table: Table, command: Size?, spelling: Spelling) -> Bool {
  index = spelling.option() else return table.help is not none
  index < table.options.size
    and (command is none or table.options[index].belongs_to(command))
    and (spelling is :name(_) or table.options[index].negation() is not none)
}

pub spec fn is_in_full(table: Table, spelling: Spelling, typed: [u8]) -> Bool {
  full_word(table, spelling) is some(word) and word == typed
}

pub spec fn fits(table: Table, spelling: Spelling, typed: [u8]) -> Bool {
  full_word(table, spelling) is some(word) and word.starts_with(typed)
}

pub spec fn fits_only(table: Table, command: Size?, spelling: Spelling, typed: [u8]) -> Bool {
  fits(table, spelling, typed) and every other: Spelling {
    if is_rival(table, command, other) and fits(table, other, typed) { other == spelling }
  }
}

// Whether a word is a whole name, or that after `no-`, even if it can't be used here.
pub spec fn is_whole_name(table: Table, typed: [u8]) -> Bool {
  (table.help is not none and (typed == "help" or typed == "no-help"))
    or any option in table.options {
      word_of(option, false) == typed or word_of(option, true) == typed
    }
}

// Whether what was typed stands for this spelling, in full or as an abbreviation.
pub spec fn means(table: Table, command: Size?, typed: [u8], spelling: Spelling) -> Bool {
  is_accepted(table, command, spelling)
    and if is_whole_name(table, typed) {
      is_in_full(table, spelling, typed)
    } else {
      not typed.is_empty() and fits_only(table, command, spelling, typed)
    }
}
