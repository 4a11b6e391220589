// Laws about asking for help, and about what a page lists.

import /argot { parse_with_help }
import /spec/grammar { spelling_of }
import /spec/naming { word_of }
import /src/lookup { find_letter }
import /src/page { help_page, is_listed }
import /src/table { Table }

// ## Requests

// A table that doesn't turn help on is never asked for it.
pub proof fn needs_help_turned_on(table: Table, arguments: [[u8]]) {
  require table.help is none
  claim if parse_with_help(table, arguments) returns parsed { parsed is :record(_) }

  grammar.asks_only_with_help(table, arguments)
}

// A request is for a page that the table has.
pub proof fn has_the_page_asked_for(table: Table, arguments: [[u8]], width: Int) {
  claim if parse_with_help(table, arguments) returns :help(request) {
    help_page(table, request.command, width) succeeds
  }

  if table.help is none { grammar.asks_only_with_help(table, arguments) }
}

// ## A page tells the truth
// These are about the spellings that it has for each option. `add_options` in src/page.stet claims
// which options those are.

// A listed option's name, negation and letter each mean that option there, and never ask for help.
pub proof fn lists_what_is_accepted(table: Table, command: Size?, index: Size) {
  require index < table.options.size, is_listed(table.options[index], command)

  spec option = table.options[index]

  claim spelling_of(table, command, word_of(option, false)) == :name(index)
  claim if option.negation() is not none {
    spelling_of(table, command, word_of(option, true)) == :negation(index)
  }

  claim if option.letter is some(letter) {
    table.help_letter() != letter and find_letter(table, command, ['-', letter], 1) == index
  }
}

// An unhidden option is listed wherever any word means it.
pub proof fn leaves_out_only_what_is_hidden(table: Table, command: Size?, typed: [u8]) {
  claim if spelling_of(table, command, typed) is some(spelling)
      and spelling.option() is some(index) {
    table.options[index].is_hidden or is_listed(table.options[index], command)
  }
}

// Every page lists `--help`, so no option may take that spelling over.
pub proof fn help_is_accepted_everywhere(table: Table, command: Size?) {
  require table.help is not none
  claim spelling_of(table, command, "help") == :help
}
