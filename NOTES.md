# Notes

## Rules that must always hold
1. A written argument list never asks for help, and parses back to the same record, even when values are empty or begin with a dash.
2. A written argument list leaves out every option that has its default.
3. A record is written in full or refused. Nothing in it is dropped or cut short on its way to a worker.
4. An abbreviation is accepted only if it fits exactly one option.
5. A suggested spelling is never applied automatically, even if it's `--help`.
6. A parsed record has a value of the right type and range for every option, and no conflict, and each option that's required there was given. So it can always be written again.
7. An accepted table has every option, subcommand and conflict that the caller passed.
8. In an accepted table, no required option rules out another option.
9. An edited record has every edit, made in order, and is otherwise the same as the original.
10. A page tells the truth. Each spelling listed under Options is accepted there and means that option, and every unhidden option accepted there is listed once, with its real limits and default. It doesn't offer to unset a required option.
11. Messages and pages are safe to print, whatever was typed and whatever the table's names are. A message is one line. A page has no unsafe character but its line feeds, and no line that ends in a space.
12. Two different values are never quoted alike, on a page or in a message.

## Other rules
These are the ones that neither SPEC.md nor README.md gives.

### Tables
- A table is refused if a name is empty, begins with a dash, or has `=` or a zero byte. Any other control character is allowed. An option's name can't begin with `no-`: declare `cache` with a default of on, to get `--no-cache`.
- Two options may have the same name or letter only if they share no subcommand.
- A subcommand can't have subcommands.
- A required option that's in a conflict is refused with `bad_table` and "option 'NAME' can't be required and in a conflict", even if the two share no subcommand. The problem names the first such option in the table's order.

### Abbreviations and negations
- Each name and each negation is a spelling, and an abbreviation has to fit just one. So `--no` is ambiguous between `--notify` and `--no-color`, and means `--no-color` if that's all that it fits. With `--log`, which has no negation, and `--log-all`, `--no-lo` turns off `--log-all`, though `--lo` is ambiguous.
- Before the subcommand, an abbreviation competes with every option in the table. After it, it competes with the global options and that subcommand's.
- A full name, with or without `no-`, is never an abbreviation. So `--log` is accepted beside `--log-level`. Another subcommand's option, or `--no-NAME` for an option that has no negation, is refused even if it's the start of another spelling.
- An empty name, as in `--=x`, abbreviates nothing, even if the table has only one option.

### Values
- A list's first item replaces its default, but a count goes up from its default.
- A bad value is refused even if a later one would replace it.
- As with getopt, `-l=a` gives the value `=a`, and `-5` is a letter and not an operand.

### Missing options
- Any accepted spelling gives a required option its value, and an empty text is a value. Its negation is accepted, and leaves it with none. So `--out=x --no-out` is refused as missing, and `--no-out --out=x` is accepted.
- A global option is required with or without a subcommand, and hiding an option doesn't make it any less required. A subcommand or an operand is never required, so the caller checks for those.
- In parsing, writing and editing alike, a missing option is reported only if there's no other fault, such as a conflict or a count that's given too often. The problem names the first that's missing in the table's order, and has no suggestion.

### Messages and suggestions
- An option that's typed in the wrong place is refused with every subcommand that has that spelling or letter. A negation that none of them has is an unknown option.
- A conflict's message says `--no-NAME` for an option that's off, zero or empty.
- A message or a suggestion may name a hidden option or subcommand.
- Of two words that are as near to what was typed, the earlier in the table is suggested. A word's length leaves out an option's two dashes.
- Case is compared by Unicode's simple folding, so `ς` matches `Σ`, but `ß` doesn't match `SS`. `I` also matches `ı`, and `İ` matches `i`, as they do in Turkish.

### Escaping
- A page or a message shows an unsafe character as `\xNN`. In what it puts in quotation marks, it also shows `'` as `\'` and a backslash as `\\`, but not elsewhere, such as in a description or a page's spellings. A page shows a space that ends a name as `\x20`, since dropping it would show some other name.

### Asking for help
- `--help` and `-h` are global, take no value and have no negation. They're abbreviated, bundled and suggested like any other option, and ask for nothing as an option's value or after `--`.
- If any option has the letter `h`, even a hidden one or another subcommand's, help has no letter.
- A request is for the subcommand that came before it. If none did, and the next argument is exactly a subcommand's name, it's for that one. Nothing further is read, not even the rest of a bundle, so `-hx`, `-help` and `-h=run` all ask for help.
- A fault in an earlier argument is refused, but a conflict, a count that's given too often or a missing option doesn't stop help.
- A problem with `--help` itself names no `option`. The call that only returns records, `argot_parse`, refuses a request with the reason `help_requested`.

### Pages
- A page has the usage line, the description, Commands (on the main page), Options and Not together, and leaves out an empty part. The program's operand words replace COMMAND only if the table has no subcommands, hidden or not.
- Options are listed in the table's order, and then help. Each shows its letter, its name with a word for its value, and any negation that it may offer.
- Under an option come its description, "Required." if it is, its range, its choices or "May be repeated.", and its default, unless that's off, unset, no items or a count of 0.
- Not together has each conflict whose options are both on the page, once, as it was first declared. A flag that's on by default is named by its negation.
- Descriptions and the lines under an option are filled to the width, which counts the indent, and counts code points after escaping. They break at spaces, and never inside a word or a quoted value. Any width is accepted, and one that's too small gives a word to a line.
- A description keeps its spaces, except where a line breaks or ends, and one that has only spaces is left out. Each line feed in it begins a new line, and quotation marks in it are ordinary characters.
- A page is refused with `bad_table` if the table has no help, and with `unknown_command` for an index that isn't one of its subcommands. A hidden subcommand has a page.

### The batch runner
- It starts its workers by its own `argv[0]`, looking in PATH if that has no slash. It exits with 1 if one of them can't start, fails or can't write its output.
- Each line of up to 4,096 bytes with its line feed, from the runner or a worker, comes out whole in a file, in a pipe and on a terminal. So that it can't land inside a longer one, they take turns at a pipe by locking it, where the system allows that, as Linux does.
- It prints the page that was asked for at width 80, starts nothing and exits with 0, or with 1 if it can't write the page. Given no subcommand, it prints the main page as an error and exits with 2. It hides `work`.
