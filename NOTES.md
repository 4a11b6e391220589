# Notes

## Open questions
None.

## Rules that must always hold
1. A written argument list never asks for help, and parses back to the same record, even when values are empty or begin with a dash.
2. A written argument list leaves out every option that has its default.
3. A record is written in full or refused. Nothing in it is dropped or cut short on its way to a worker.
4. An abbreviation is accepted only if it fits exactly one option.
5. A suggested spelling is never applied automatically, even if it's `--help`.
6. A parsed record has a value of the right type and range for every option, and no conflict, so it can always be written again.
7. An accepted table has every option, subcommand and conflict that the caller passed.
8. An edited record has every edit, made in order, and is otherwise the same as the original.
9. A problem's message is one line that's safe to print, whatever was typed and whatever the table's names are.
10. A page tells the truth. Each spelling listed under Options is accepted there and means that option, and every unhidden option accepted there is listed once, with its real limits and default. It doesn't offer to unset a required option.
11. A page has no unsafe character but its line feeds, and no line that ends in a space.
12. A program is never handed a parsed record when an option that's required there wasn't given.
13. A table that requires nothing gets the same answers and pages as it would if no option could be required.
14. In an accepted table, no required option rules out another option.
15. Two different values are never quoted alike, on a page or in a message.

## Other rules
- A written list uses full names, as in `--jobs=4`, and never letters or abbreviations, so it keeps its meaning if the table later gains an option.
- A full name isn't an abbreviation, so `--log` is accepted when the table also has `--log-level`.
- An abbreviation has to fit one spelling. So with `--log`, which has no negation, and `--log-all`, `--no-lo` turns off `--log-all`, though `--lo` is ambiguous.
- If `--color` is on by default and conflicts with `--json`, `--color --json` is accepted and `--no-color --json` is refused.
- A subcommand can't have subcommands.
- A list's first item replaces its default, but a count goes up from its default.
- An edit that appends to a list keeps what the list has, even if that's its default.
- A record has to be valid before and after its edits, but not between them. A change of subcommand resets the options that don't belong to the new one, and changing back doesn't restore them.
- A bad value is refused even if a later one would replace it.
- As with getopt, `-l=a` gives the value `=a`, and `-5` is a letter and not an operand.
- Negations count as spellings, so `--no` is ambiguous between `--notify` and `--no-color`, and it means `--no-color` if that's the only spelling that it fits. `--no-NAME` for an option that has no negation is refused, even if it's the start of another's.
- Before the subcommand, an abbreviation competes with every option in the table. After it, it competes with the global options and that subcommand's. The full name of another subcommand's option is refused, and never taken for an abbreviation.
- An option that's typed in the wrong place is refused with every subcommand that has that spelling or letter. A negation that none of them has is an unknown option.
- Hiding only affects pages, so a message or a suggestion may name a hidden option or subcommand.
- A conflict's message says `--no-NAME` for an option that's off, zero or empty.
- An empty name, as in `--=x`, abbreviates nothing, even if the table has only one option.
- A word after `--` is an operand, even if it's a subcommand's name.
- A table is refused if a name is empty, begins with a dash, or has `=` or a zero byte. An option's name can't begin with `no-` either: declare `cache` with a default of on, to get `--no-cache`.
- A name may have control characters. A message shows them as `\xNN`, but a problem's `suggestion` has them as they are.
- Wherever a page or a message puts something in quotation marks, a `'` in it is shown as `\'`, a backslash as `\\` and an unsafe character as `\xNN`. In what isn't quoted, such as a description or a page's spellings, only unsafe characters are escaped.
- Two options may have the same name or letter only if they share no subcommand.
- A suggestion is the only word that begins with what was typed, or else the nearest within the limits that README.md gives. Of two that are as near, it's the earlier in the table. A word's length leaves out an option's two dashes.
- Case is compared by Unicode's simple folding, so `ς` matches `Σ`, but `ß` doesn't match `SS`. `I` also matches `ı`, and `İ` matches `i`, as they do in Turkish.
- A subcommand is never required, and nor is an operand. The caller checks for those.
- The batch runner starts its workers by its own `argv[0]`, looking in PATH if that has no slash. It exits with 1 if one of them can't start, fails or can't write its output.
- Each line of up to 4,096 bytes with its line feed, from the batch runner or a worker, comes out whole in a file, in a pipe and on a terminal. So that it can't land inside a longer one, they take turns at a pipe by locking it, where the system allows that, as Linux does.

### Required options
- A number, a text, a choice or a list may be required, with help on or off. A table that requires a flag or a count is refused. So is one whose required option has a default, since a written list would leave it out.
- Any accepted spelling gives a required option its value, and an empty text is a value. Its negation is still accepted, though no page lists it, and leaves it with none. So `--out=x --no-out` is refused as missing, and `--no-out --out=x` is accepted.
- A global option is required with or without a subcommand, and any other only with a subcommand that it belongs to, even if it's hidden.
- A missing one is refused with `missing_option` and "--NAME is required". The problem names the first that's missing in the table's order, and has no argument and no suggestion.
- Any other fault is reported first, including a conflict or a count that's given too often.
- A record that lacks one is refused in the same way when it's written or edited. So edits that change to a subcommand have to set what it requires.
- A table in which a required option is in a conflict is refused with `bad_table` and "option 'NAME' can't be required and in a conflict", even if the two share no subcommand. The problem names the first such option in the table's order.

### Asking for help
- `--help` and `-h` are global, take no value and have no negation. They're abbreviated, bundled and suggested like any other option, and ask for nothing as an option's value or after `--`.
- A table with help can't have an option named `help`. If any option has the letter `h`, even a hidden one or another subcommand's, help has no letter.
- A request is for the subcommand that came before it. If none did, and the next argument is exactly a subcommand's name, it's for that one. Nothing further is read, not even the rest of a bundle, so `-hx`, `-help` and `-h=run` all ask for help.
- A fault in an earlier argument is refused, but a conflict, a count that's given too often or a missing option doesn't stop help.
- A problem with `--help` itself names no `option`. The call that only returns records, `argot_parse`, refuses a request with the reason `help_requested`.
- The batch runner prints the page that was asked for at width 80, starts nothing and exits with 0, or with 1 if it can't write the page. Given no subcommand, it prints the main page as an error and exits with 2. It hides `work`.

### Pages
- A page has the usage line, the description, Commands (on the main page), Options and Not together, and leaves out an empty part. The program's operand words replace COMMAND only if the table has no subcommands, hidden or not.
- Options has the unhidden ones that are accepted there, in the table's order, and then help. Each shows its letter, its name with a word for its value (N or TEXT, unless it has its own), and its negation if it has one and isn't required.
- Under an option come its description, "Required." if it is, its range, its choices or "May be repeated.", and its default, unless that's off, unset, no items or a count of 0.
- Not together has each conflict whose options are both on the page, once, as it was first declared. A flag that's on by default is named by its negation.
- Descriptions and the lines under an option are filled to the width, which counts the indent, and counts code points after escaping. They break at spaces, and never inside a word or a quoted value. Any width is accepted, and one that's too small gives a word to a line.
- A description keeps its spaces, except where a line breaks or ends, and one that has only spaces is left out. Each line feed in it begins a new line, and quotation marks in it are ordinary characters.
- Any other unsafe character is shown as `\xNN`. So is a space that ends a name, since dropping it would show some other name.
- A page is refused with `bad_table` if the table has no help, and with `unknown_command` for an index that isn't one of its subcommands. A hidden subcommand has a page.
