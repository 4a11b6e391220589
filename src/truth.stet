// The rule that a page tells the truth, as laws about the spellings that it has for each option.
// `add_options` in page.stet claims which options those are.

import /spec/grammar { spelling_of }
import /spec/naming { word_of }
import ./lookup { find_letter }
import ./page { is_listed }
import ./table { Table }

// A listed option's name, negation and letter each mean that option there, and never ask for help.
pub proof fn lists_what_is_accepted(table: Table, command: Size?, index: Size) {
  require index < table.options.size, is_listed(table.options[index], command)

  spec option = table.options[index]

  claim spelling_of(table, command, word_of(option, false)) == :name(index)
  claim if option.negation() is not none {
    spelling_of(table, command, word_of(option, true)) == :negation(index)
  }

  claim if option.letter is some(letter) {
    table.help_letter() != letter and find_letter(table, command, ['-', letter], 1) == index
  }
}

// An unhidden option is listed wherever any word means it.
pub proof fn leaves_out_only_what_is_hidden(table: Table, command: Size?, typed: [u8]) {
  claim if spelling_of(table, command, typed) is some(spelling)
      and spelling.option() is some(index) {
    table.options[index].is_hidden or is_listed(table.options[index], command)
  }
}

// Every page lists `--help`, so no option may take that spelling over.
pub proof fn help_is_accepted_everywhere(table: Table, command: Size?) {
  require table.help is not none
  claim spelling_of(table, command, "help") == :help
}
