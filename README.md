# Argot
Argot is a library for C programs that have to start themselves again with nearly the same options, as a batch runner does for its workers. You describe your options once, in a table. Argot then **parses** an argument list into a *record* of typed values, lets you **edit** the record, and **writes** it back as a short argument list. It can also answer `--help` from the same table. Starting the process is left to you.

The library is written in Stet, a language whose compiler can prove rules about a program. The main one here is that a written list always parses back to the same record, even when values are empty or begin with a dash.

## Build and try it
You need `stet` and a C compiler. Run these in this folder, to build the library and hosts/c/batch.c, which is a small batch runner.

```sh
stet release --lib c argot.stet -o dist/c
cc -Iinclude -Idist/c hosts/c/batch.c dist/c/libargot.a -pthread -o dist/batch
```

This command divides two files, `a` and `-b`, between two workers.

```sh
dist/batch -v run -j2 --suf '' -t -x -- a -b
```

The runner prints the arguments that it wrote for each worker, and each worker prints what it got. They run at the same time, so the order of the lines may vary.

```text
starting: work --verbose=1 --suffix= --tag=-x a
starting: work --verbose=1 --shard=1 --suffix= --tag=-x -- -b
shard 0: a -> a [-x]
shard 1: -b -> -b [-x]
```

`dist/batch --help` and `dist/batch run --help` print its help pages.

`stet release` runs the proofs and the tests, which takes a few minutes the first time. While you edit, `stet build` takes the same arguments and is quicker, since it skips those. Its header then lists every rule as "not proved", which only means that this build didn't try.

## Call it
This program prints the arguments for running itself again with `--jobs` doubled. It makes a table, and then parses, edits and writes.

```c
#include <stdio.h>
#include "argot_main.h"

enum { JOBS, COLOR };

static const argot_Option options[] = {
  [JOBS] = {.name = ARGOT_NAME("jobs"), .letter = ARGOT_LETTER('j'),
            .kind = ARGOT_KIND_NUMBER(1, 64), .default_value = ARGOT_NUMBER(1)},
  [COLOR] = {.name = ARGOT_NAME("color"), .kind = ARGOT_KIND_FLAG, .default_value = ARGOT_FLAG(true)},
};

static void quit(const argot_Problem *problem) {
  fprintf(stderr, "%.*s\n", (int)problem->message.size, problem->message.data);
  exit(2);
}

int main(int argc, char *argv[]) {
  argot_TableOrProblem table =  // It has no subcommands and no conflicts.
    argot_Table_new((argot_OptionSlice)ARGOT_ALL(options), (argot_TextSlice){0}, (argot_ConflictSlice){0});
  if (table.kind == argot_TableOrProblem_failed) quit(&table.failed);

  argot_RecordOrProblem parsed = argot_parse_argv(&table.ok, argc, argv);
  if (parsed.kind == argot_RecordOrProblem_failed) quit(&parsed.failed);

  argot_Edit edits[] = {ARGOT_SET(JOBS, ARGOT_NUMBER(2 * parsed.ok.values.data[JOBS].number))};
  argot_RecordOrProblem edited = argot_edited(&table.ok, &parsed.ok, (argot_EditSlice)ARGOT_ALL(edits));
  if (edited.kind == argot_RecordOrProblem_failed) quit(&edited.failed);

  argot_U8ListListOrProblem written = argot_write(&table.ok, &edited.ok);
  if (written.kind == argot_U8ListListOrProblem_failed) quit(&written.failed);

  char **next = argot_to_argv(argv[0], &written.ok);  // This is ready for execvp.
  for (int i = 1; next[i]; i++) puts(next[i]);

  free(next);
  argot_drop_U8ListList(&written.ok);
  argot_drop_Record(&edited.ok);
  argot_drop_Record(&parsed.ok);
  argot_drop_Table(&table.ok);
}
```

Save it as dist/double.c, and then build and run it.

```sh
cc -Wall -Wextra -Iinclude -Idist/c dist/double.c dist/c/libargot.a -pthread -o dist/double
dist/double -j4 --color
```

It leaves out `--color`, since that's on by default.

```text
--jobs=8
```

include/argot_main.h has the macros, and the generated dist/c/argot.h describes each type and call. A call that can be refused returns either an `ok` or a `failed`, which is a *problem*. Drop whichever you get, once. A call aborts if memory runs out, or if you pass a value that its type can't hold, such as a negative index or a name that isn't UTF-8.

A problem has a reason, a message and sometimes a suggested spelling. It says which option and argument it's about, where there is just one. A conflict, a count that's given too often or a missing option is found after the whole list is read, and has no argument.

### Parse
`argot_parse_argv` returns a record, which has the subcommand, the operands (the arguments that aren't options), and one value for each option in the table's order. Its strings have a size, and no zero byte at the end.

If an option's default is unset, test its value's `kind` before you read it. An unset value's `.number` or `.choice` means nothing.

### Edit
`argot_edited` makes a list of edits in order, and returns a new record. The original stays as it was, so you can edit it again for each worker.

| Edit | What it does |
|-|-|
| `ARGOT_SET(option, value)` | It gives the option that value. |
| `ARGOT_RESET(option)` | It gives the option its default. |
| `ARGOT_APPEND(option, string)` | It adds an item to a list, and keeps what the list has, even if that's its default. |
| `ARGOT_SET_OPERANDS(items, count)` | It replaces the operands. |
| `ARGOT_SET_COMMAND(command)` or `ARGOT_CLEAR_COMMAND` | It changes the subcommand, and resets each option that doesn't belong to the new one. Changing back doesn't restore them. |

The record has to be one that could be written both before and after the edits, but not between them. So edits that change to a subcommand have to set what it requires.

You may also assign a number, a flag or a choice in place, as in `record.values.data[JOBS] = (argot_Value)ARGOT_NUMBER(4)`. Assign the whole value, since assigning only `.number` or `.choice` leaves an unset option unset. Change strings and lists only with `argot_edited`.

### Write
`argot_write` returns the subcommand, then each option that differs from its default, and then the operands, with `--` before them if they need it. It uses full names, as in `--jobs=4`, and never letters or abbreviations, so the list keeps its meaning if the table later gains an option. `argot_to_argv` turns that list into an `argv` for `execvp` or `posix_spawn`.

A record is written in full or refused. These are the only reasons for refusing one.
- A value isn't of its option's type, or is out of range.
- A value or an operand has a zero byte.
- Two options conflict.
- A required option has no value.
- An option is set outside its subcommands.
- The record's subcommand, or its number of values, doesn't fit the table.

## Require an option
Set `.is_required = true` on a number, a text, a choice or a list, with help on or off. A table that requires a flag or a count is refused. **A required option can't have a default,** since a written list would leave it out. So use `ARGOT_UNSET`, or `ARGOT_EMPTY_LIST` for a list, or the table is refused.

**It can't be in a conflict** either, since the other option could never be used. For one or the other, such as `--out` or `--stdout`, put them in a conflict, require neither, and check in the record that one was given.

An argument list that leaves it without a value is refused with `argot_Reason_missing_option` and a message such as "--out is required". So is a record that lacks it, when it's written or edited. A subcommand's option is only required with that subcommand, and may be unset in any other record. A help page says "Required." under it, and leaves out its negation.

## Answer --help
Help is off unless you turn it on. hosts/c/batch.c does all three of these steps.
1. Make the table with `argot_Table_with_help`. It takes an `argot_Program`, with the program's name, and an `argot_Command` for each subcommand. It refuses an option named `help`.
2. Parse with `argot_parse_argv_with_help`. The `kind` of its `ok` is `argot_Parsed_record` or `argot_Parsed_help`. Drop either with `argot_drop_Parsed`.
3. For a request, pass its `command` and a width to `argot_help_page`, print the text, and drop it with `argot_drop_Text`. `ARGOT_MAIN_PAGE` and `ARGOT_PAGE_OF(command)` name a page without a request.

These fields only affect the pages. Leave out any that you don't need, so that it's zero.

| Field | Of | What it's for |
|-|-|-|
| `description` | the program, a subcommand or an option | text that's filled to the width |
| `operand_words` | the program or a subcommand | the end of the usage line, such as `FILE...` |
| `value_word` | an option | what stands for its value, in place of N or TEXT |
| `is_hidden` | a subcommand or an option | keeping it from being listed, though it's still accepted |

NOTES.md has the rules for asking, and for what a page shows.

## What it accepts
| Kind | Given as | Repeated | `--no-NAME` |
|-|-|-|-|
| flag | `--quiet`, `-q` | the last wins | turns it off |
| count | `-vvv`, `--verbose=3` | adds one, and fails past its limit | makes it 0 |
| number, text, choice | `--jobs=4`, `--jobs 4`, `-j4`, `-j 4` | the last wins | unsets it, and exists only if the default is unset |
| list | the same | adds an item | empties it |

- Letters may be bundled, as in `-vj4`. The argument after an option that needs a value is that value, whatever it looks like.
- A long option may be abbreviated to any start that fits exactly one. Subcommands and choices have to be given in full.
- If the table has subcommands, the first word that isn't an option has to be one. A global option may come on either side of it, and any other has to follow a subcommand that it belongs to.
- Operands may come between options, and everything after `--` is one. Values and operands are any bytes but zero.
- Two options in a conflict can't both differ from their defaults. **What was typed doesn't count,** so if `--jobs` conflicts with `--serial` and its default is 1, `--jobs=1 --serial` is accepted. To refuse that, make the default unset.

A mistyped option, subcommand or choice is refused, and may get a suggestion. That's the only word that begins with what was typed, or else the nearest one within these limits.

| The word's length, in characters | Slips allowed |
|-|-|
| six or more | two |
| three to five | one |
| one or two | none |

A slip is a character that's added, left out or changed, or two neighbors that are swapped. A character is a code point, or a byte that isn't UTF-8. Case is no slip in any alphabet, where one letter matches one letter, and nor is `_` for `-`. An accent is a slip.

## Limits
- **A change of subcommand keeps a value only if that one option belongs to both.** Another option of the same name doesn't get it. So if `run` and `work` each have their own `--out`, then `run --out=x a`, edited to `work`, is written as `work a`. To keep the value, declare one option with `ARGOT_COMMANDS(RUN, WORK)`.
- **A global required option refuses a flag such as `--version` by itself.** Only help is exempt.
- **A written list can outgrow the system's limit** on arguments, even if what was typed was within it, since it uses full names and joins each value on with `=`. So 150,000 `-ta` can start a program whose written list is too long to start another. Check for `E2BIG` when you start the process.
- On a help page, "Not together" names one spelling for each option, though its negation may conflict too. If the list `--path` has a default item, the page may say "--path and --serial", and `--no-path --serial` is refused as well.
- The header is for C, and not C++.
- The batch runner prints nothing about a worker that a signal killed. It only exits with 1.

## What's proved
A test tries some inputs, but a proof covers all of them. The rules below are proved for every table that the library accepts, and for every argument list and record. The proofs are about the Stet source, and not about the C that calls it. They assume that you pass true sizes and drop each value once.

**Writing.**
- What's written parses back to the same record, even when values are empty or begin with a dash, and it never asks for help.
- It leaves out each option that has its default, and has no zero byte that would cut an argument short.
- A record is refused only for the reasons under Write, above. It's never written if an option that's required there is unset or has no items.

**Editing.**
- The new record has every edit, made in order, and can be written.
- An option keeps its value unless an edit names it, or changes to a subcommand that doesn't have it. The operands stay unless an edit replaces them.
- Edits are refused only if one names an option that isn't in the table or appends to what isn't a list, or if the record couldn't be written before them or after them.

**Parsing.**
- A parsed record has a value of the declared type and range for every option, has no conflict, and can be written. Each option that's required there has a value that came from the arguments.
- An abbreviation is accepted only if it fits exactly one name or negation, and then means the same as that word in full. After a subcommand, the other subcommands' options don't count. A full name is never taken for an abbreviation.
- A suggested spelling is never applied. If the parser so much as looks for one, the list is refused.
- If just one of the words that could be suggested begins with what was typed, that one is picked. Finding those words, and putting the pick in the problem, are only tested.
- The parser accepts just the lists that a separate, formal description of the syntax allows, and gives them the meaning that it does. That covers bundled letters, values, `--`, negations, repeats, conflicts, required options and which help page is asked for. That the description agrees with this page is only tested.
- Parsing with `argot_parse` or with `argot_parse_with_help` gives the same records.

**Tables.**
- A table keeps every option, subcommand and conflict that you pass, in order.
- A table is accepted just when it meets a formal list of rules, such as that two options that are used together can't share a name or a letter. That the list agrees with this page and NOTES.md is only tested.
- No required option rules out another option. Whatever values the required ones have, any one other option that belongs there can still be given any value that it allows.

**Help.**
- A table without help is never asked for it, and a missing option never stops a request. A request is always for a page that the table has, and a page is refused only if the table has no help or no such subcommand.
- The options chosen for a page are exactly those that are accepted there and aren't hidden. The parser takes each one's name, letter and negation to mean that option, and `--help` to mean help. That you get the page you asked for, and that it prints those options correctly, is only tested.
- A page has no control character but its line feeds, and no change of text direction.

**Problems and crashes.**
- A problem's message is one line, with no control character or change of text direction, whatever was typed and whatever the table's names are. That doesn't cover its `suggestion` field, which has the table's word as it is.
- Two different values are never put in quotation marks alike. What's between the marks reads back as the value, with `\'`, `\\` and `\xNN` as its only escapes. That each page and message prints its values that way is only tested.
- If a problem has an `option` or an `argument`, that index is within the table's options or the list that was parsed.
- Each call ends, and none crashes unless memory runs out or you pass a value that its type can't hold. Nothing is proved about how long a call takes.

## What's checked on every call
The values that you pass in are checked for a `kind` that doesn't exist, a negative index, and a name or a description that isn't UTF-8. A bad one aborts the program. A problem's message is also checked again for unsafe characters, though that's proved never to fail.

## What's only tested
- The formal descriptions of syntax, tables and edits are checked against this page and NOTES.md by examples. The parser is also compared with a separate plain one, on generated lists and tables.
- Examples check which reason, option and argument a problem names, and the wording of its message. Generated tables also check the messages for a misplaced option, a conflict and a missing option, that a missing option is reported after any other fault, and which required option is named when several are at fault.
- Which spelling is suggested is tested with generated slips in several alphabets, and with every letter against its other case.
- Examples check a page's layout, order and text, and that no line ends in a space. Another test reads the pages of generated tables, and tries what they say on the parser.
- include/argot_main.h and the batch runner are tested from C, under Valgrind if it's installed. The runner's lines are checked to come out whole in a file, in a pipe and on a terminal.
- The largest tests parse 200,000 arguments against 1,000 options, which takes a second or two if every one is abbreviated, and make a page with a million words and 100,000 conflicts.
- slow/readme.sh runs this page's examples, and compares what they print with what's shown. It has to be run by hand.

## Work on it
Run `stet prove --thorough` for the proofs, and `stet test --thorough --scripts` for the tests. NOTES.md has the rules that must always hold, and the finer rules that this page leaves out.

| Where | What's there |
|-|-|
| argot.stet | It has the calls that parse and write. The others are in src/table.stet, src/edits.stet and src/page.stet. |
| src/ | This is the code that runs. Each function's `claim` lines say what's proved of it, and the rules for a table are at the top of src/table.stet. |
| spec/ | These are the formal descriptions that the code is proved to follow, such as grammar.stet and meaning.stet for parsing, and outcome.stet for edits. They never run. |
| laws/ | These are the proved rules about whole calls, such as the round trip, in a file for each subject. They never run either, and proved.stet lists them. |
| tests/ | These are the tests in Stet, apart from a few beside their modules in src/. They share helpers.tests, tables.tests, plans.tests and model.tests. |
| include/, hosts/c/ | These have the header, the batch runner and the tests in C. |
| test/ | These scripts build and run what's in hosts/c. |
