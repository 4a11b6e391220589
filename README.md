# Argot
A library for C programs that parses argument lists into typed records, and writes records back as short argument lists, so that a program can relaunch itself with changes. It can also answer `--help` from the same table. Starting the process is left to the caller.

## Build and try it
    stet release --lib c argot.stet -o dist/c
    cc -Iinclude -Idist/c hosts/c/batch.c dist/c/libargot.a -pthread -o dist/batch
    dist/batch -v run -j2 --suf '' -t -x -- a -b

hosts/c/batch.c is a small batch runner. That command starts two workers, and prints their arguments:

    starting: work --verbose=1 --suffix= --tag=-x a
    starting: work --verbose=1 --shard=1 --suffix= --tag=-x -- -b

`dist/batch --help` and `dist/batch run --help` print its help pages.

`stet release` proves the claims and runs the tests, which takes a minute or two the first time. While you edit, `stet build` takes the same arguments and is quicker, since it skips those. So its header lists every claim as "not proved", which only means that this build didn't try.

## Call it
This program prints the arguments for running itself again with `--jobs` doubled, so `-j4 --color` gives `--jobs=8`. It builds as batch.c does.

```c
#include <stdio.h>
#include "argot_main.h"

enum { JOBS, COLOR };

static const argot_Option options[] = {
  [JOBS] = {.name = ARGOT_NAME("jobs"), .letter = ARGOT_LETTER('j'),
            .kind = ARGOT_KIND_NUMBER(1, 64), .default_value = ARGOT_NUMBER(1)},
  [COLOR] = {.name = ARGOT_NAME("color"), .kind = ARGOT_KIND_FLAG, .default_value = ARGOT_FLAG(true)},
};

static void quit(const argot_Problem *problem) {
  fprintf(stderr, "%.*s\n", (int)problem->message.size, problem->message.data);
  exit(2);
}

int main(int argc, char *argv[]) {
  argot_TableOrProblem table =  // It has no subcommands and no conflicts.
    argot_Table_new((argot_OptionSlice)ARGOT_ALL(options), (argot_TextSlice){0}, (argot_ConflictSlice){0});
  if (table.kind == argot_TableOrProblem_failed) quit(&table.failed);

  argot_RecordOrProblem parsed = argot_parse_argv(&table.ok, argc, argv);
  if (parsed.kind == argot_RecordOrProblem_failed) quit(&parsed.failed);

  argot_Edit edits[] = {ARGOT_SET(JOBS, ARGOT_NUMBER(2 * parsed.ok.values.data[JOBS].number))};
  argot_RecordOrProblem edited = argot_edited(&table.ok, &parsed.ok, (argot_EditSlice)ARGOT_ALL(edits));
  if (edited.kind == argot_RecordOrProblem_failed) quit(&edited.failed);

  argot_U8ListListOrProblem written = argot_write(&table.ok, &edited.ok);
  if (written.kind == argot_U8ListListOrProblem_failed) quit(&written.failed);

  char **next = argot_to_argv(argv[0], &written.ok);  // This is ready for execvp.
  for (int i = 1; next[i]; i++) puts(next[i]);

  free(next);
  argot_drop_U8ListList(&written.ok);
  argot_drop_Record(&edited.ok);
  argot_drop_Record(&parsed.ok);
  argot_drop_Table(&table.ok);
}
```

include/argot_main.h has the macros, and the generated dist/c/argot.h describes each type and call.
- A record has the subcommand, the operands, and one value for each option in the table's order. Its strings have a size, and no zero byte at the end.
- A problem has a reason, a message and sometimes a suggestion. It says which option and argument it's about, where there is just one. A conflict, a count that's given too often or a missing option is found after the whole list is read, and has no argument.
- Drop each `ok` or `failed` once. Change a record's strings and lists with `argot_edited`. Its numbers, flags and choices may also be assigned in place, as whole values: `record.values.data[JOBS] = (argot_Value)ARGOT_NUMBER(4)`.
- If an option's default is unset, test its value's `kind` before you read it. An unset value's `.number` or `.choice` means nothing, and assigning only that leaves the option unset.
- A call aborts if memory runs out, or if C passes a value that its type can't hold, such as a negative index or a name that isn't UTF-8.
- **A written list can outgrow the system's limit** on arguments, even if what was typed was within it, since it uses full names and joins each value on with `=`. So 150,000 `-ta` can start a program whose written list is too long to start another. Check for `E2BIG` when you start the process.

## Require an option
Set `.is_required = true` on a number, a text, a choice or a list, with help on or off. **It can't have a default,** so use `ARGOT_UNSET`, or `ARGOT_EMPTY_LIST` for a list, or the table is refused.

**It can't be in a conflict** either, since the other option could never be used. For one or the other, such as `--out` or `--stdout`, put them in a conflict, require neither, and check in the record that one was given.

An argument list that leaves it without a value is refused with `argot_Reason_missing_option` and a message such as "--out is required". So is a record that lacks it, when it's written or edited. A subcommand's option is only required with that subcommand, and may be unset in any other record. A help page says "Required." under it, and leaves out its negation.

## Answer --help
Help is off unless you turn it on. hosts/c/batch.c does all three of these steps.
1. Make the table with `argot_Table_with_help`. It takes an `argot_Program`, with the program's name, and an `argot_Command` for each subcommand.
2. Parse with `argot_parse_argv_with_help`. The `kind` of its `ok` is `argot_Parsed_record` or `argot_Parsed_help`. Drop either with `argot_drop_Parsed`.
3. For a request, pass its `command` and a width to `argot_help_page`, print the text, and drop it with `argot_drop_Text`. `ARGOT_MAIN_PAGE` and `ARGOT_PAGE_OF(command)` name a page without a request.

These fields only affect the pages. Leave out any that you don't need, so that it's zero.

| Field | Of | What it's for |
|-|-|-|
| `description` | the program, a subcommand or an option | text that's filled to the width |
| `operand_words` | the program or a subcommand | the end of the usage line, such as `FILE...` |
| `value_word` | an option | what stands for its value, in place of N or TEXT |
| `is_hidden` | a subcommand or an option | keeping it from being listed, though it's still accepted |

NOTES.md has the rules for asking, and for what a page shows.

## What it accepts
| Kind | Given as | Repeated | `--no-NAME` |
|-|-|-|-|
| flag | `--quiet`, `-q` | the last wins | turns it off |
| count | `-vvv`, `--verbose=3` | adds one, and fails past its limit | makes it 0 |
| number, text, choice | `--jobs=4`, `--jobs 4`, `-j4`, `-j 4` | the last wins | unsets it, and exists only if the default is unset |
| list | the same | adds an item | empties it |

- Letters may be bundled, as in `-vj4`. The argument after an option that needs a value is that value, whatever it looks like.
- A long option may be abbreviated to any start that fits exactly one. Subcommands and choices have to be given in full.
- If the table has subcommands, the first word that isn't an option has to be one. A global option may come on either side of it, and any other has to follow a subcommand that it belongs to.
- Operands may come between options, and everything after `--` is one. Values and operands are any bytes but zero.
- Two options in a conflict can't both differ from their defaults. **What was typed doesn't count,** so if `--jobs` conflicts with `--serial` and its default is 1, `--jobs=1 --serial` is accepted. To refuse that, make the default unset.

A mistyped option, subcommand or choice is refused, and may get a suggestion. That's the only word that begins with what was typed, or else the nearest one within these limits.

| The word's length, in characters | Slips allowed |
|-|-|
| six or more | two |
| three to five | one |
| one or two | none |

A slip is a character that's added, left out or changed, or two neighbors that are swapped. A character is a code point, or a byte that isn't UTF-8. Case is no slip in any alphabet, where one letter matches one letter, and nor is `_` for `-`. An accent is a slip.

## What's proved
**Tables.** `argot_Table_new` keeps every option, subcommand and conflict that it's given, in order. It accepts exactly the tables that meet the rules at the top of src/table.stet. So does `argot_Table_with_help`, except that it refuses an option named `help`. The rest holds for every table that either accepts.

No required option rules out another option. Whatever values the required ones have, any one other option that belongs there can be given any value that it allows, in a list that parses.

**Writing.**
- A written argument list never asks for help, and parses back to the same record, even when values are empty or begin with a dash.
- It leaves out each option that has its default, and has no zero byte that would cut an argument short.
- A record is never written if a required option is unset or has no items, unless that option is only for other subcommands.
- A record is refused only if a value isn't of its declared type and range, a value or an operand has a zero byte, options conflict, a required option has no value, an option is set outside its subcommands, or the record's subcommand or number of values doesn't fit the table.

**Parsing.** `argot_parse` and `argot_parse_with_help` return the same records for the same arguments. Only the second returns requests for help.
- An abbreviation is accepted only if it fits exactly one spelling, and then means the same as that spelling in full. A negation counts as a spelling, and after a subcommand, the other subcommands' options don't count. A full name is never taken for an abbreviation.
- The parser accepts exactly the argument lists that spec/grammar.stet and spec/meaning.stet describe, and returns the record or the request that they describe. That covers bundles, values in the next argument, `--`, negations, repeats, conflicts, required options and which page is asked for. Letters, subcommands and choices have to be exact.
- A parsed record has a value of the declared type and range for every option, has no conflict, and can be written.
- In a parsed record, each required option has a value that was given in the arguments, unless that option is only for other subcommands. A missing option never stops a request for help.
- A suggested spelling is never applied. A parse that looks for one always ends in a refusal.
- If just one candidate begins with what was typed, it's picked as the suggestion. Finding the candidates, and putting the pick in the problem, are only tested.

**Help.**
- A table without help never gives a request for help, and a request is always for a page that the table has.
- A page is refused just when the table has no help, or doesn't have the subcommand.
- The options chosen for a subcommand's page, or the main page, are exactly the unhidden ones that are accepted there. The parser takes each one's name, letter and negation to mean that option, and `--help` to mean help. That the page you get is for the subcommand you asked for, and prints those options correctly, is only tested.
- A page has no control character but its line feeds, and no change of text direction.

**Editing.**
- An edited record has every edit, made in order, as spec/outcome.stet describes, and can be written.
- An option keeps its value unless an edit names it or changes to a subcommand that doesn't have it. The operands stay unless an edit replaces them.
- Edits are refused only if one names an option that isn't in the table or appends to what isn't a list, or if the record couldn't be written before them or after them.

**Every call.**
- A problem's message has no line ending, other control character or change of text direction, whatever was typed and whatever the table's names are. That doesn't cover its `suggestion` field, which has the table's word as it is.
- Two different values are never quoted alike, and what's between the marks reads back as the value, with `\'`, `\\` and `\xNN` as its only escapes. That each page and message prints its values that way, singly or in a list, is only tested.
- If a problem has an `option` or an `argument`, that index is within the table's options or the list that was parsed.
- Each call ends, and none crashes unless memory runs out or C passes a value that its type can't hold. Nothing is proved about how long it takes.

The proofs are about the Stet source. They stop at the generated C interface, and assume that the caller passes true sizes and frees each value once.

## What's checked on every call
The values that C passes in are tested for bad tags, negative indexes, and names or descriptions that aren't UTF-8, and a bad one aborts. A message is also tested again for unsafe characters, though that's proved never to fail.

## What's only tested
- That the grammar, and the descriptions of tables and edits, say what this page and NOTES.md say. There are examples of each. The parser is also compared with a separate plain model, on generated lists and tables.
- Which reason, option and argument a problem names, the wording of its message, and which spelling is suggested for a slip. Generated slips are tried in several alphabets, and every letter against its other case. The messages for a misplaced option, a conflict and a missing option are also checked on generated tables. So is the rule that a missing option is reported after any other fault, and is the first in the table, and which required option a table is refused for when several are in conflicts.
- A page's text: its layout, filling and order, the spellings, limits, defaults, conflicts and "Required." lines that it prints, and that no line ends in a space. There are examples, and tests/truth.tests reads the pages of generated tables and tries what they say on the parser.
- include/argot_main.h and the C callers. The scripts in test/ run them, under Valgrind if it's installed. One parses 200,000 arguments against 1,000 options, which takes a second or two if every one is abbreviated. It makes a page with a million words and 100,000 conflicts too, and another checks that the batch runner's lines come out whole in a file, in a pipe and on a terminal.
- This page's build commands and its C example, by slow/readme.sh, which has to be run by hand.
