# Notes

## Open questions
- **Does "short" ask for letters?** It's taken to mean that defaults are left out. A written list uses full names, as in `--jobs=4`, and never letters or abbreviations, so it keeps its meaning if the table later gains an option. The cost is that it can be longer than what was typed. Linux starts a runner with 150,000 `-ta`, or with a 131,070-byte value in an argument of its own, but refuses the written list as too long. Letters, and values in their own arguments, would fit.
- **Is `--log` an abbreviation when the table has both `--log` and `--log-level`?** It's taken as a full name and accepted, since `--log` could otherwise never be given.
- **Does `--no-lo` fit one option when the table has `--log`, which has no negation, and `--log-all`?** It's taken to, since it fits one spelling, so it turns off `--log-all`. Yet `--lo` is ambiguous and `--no-log` is refused. The stricter rule would have every name compete after `no-`, and would refuse `--n` and `--no`, which have no part of a name.
- **When do two options conflict?** When both end up different from their defaults. A record doesn't say what was typed, so a rule about typing couldn't be applied to an edited one. So if `--color` is on by default and conflicts with `--json`, `--color --json` is accepted and `--no-color --json` is refused.
- **May subcommands have subcommands?** The spec doesn't ask for that, and there's one level.

## Rules that must always hold
1. A written argument list parses back to the same record, even when values are empty or begin with a dash.
2. A written argument list leaves out every option that has its default.
3. A record is written in full or refused. Nothing in it is dropped or cut short on its way to a worker.
4. An abbreviation is accepted only if it fits exactly one option.
5. A suggested spelling is never applied automatically.
6. A parsed record has a value of the right type and range for every option, and no conflict, so it can always be written again.
7. An accepted table has every option, subcommand and conflict that the caller passed.
8. An edited record has every edit, made in order, and is otherwise the same as the original.
9. A problem's message is one line that's safe to print, whatever was typed and whatever the table's names are.

## Other rules
- A list's first item replaces its default, but a count goes up from its default.
- An edit that appends to a list keeps what the list has, even if that's its default.
- A record has to be valid before and after its edits, but not between them. A change of subcommand resets the options that don't belong to the new one, and changing back doesn't restore them.
- A bad value is refused even if a later one would replace it.
- As with getopt, `-l=a` gives the value `=a`, and `-5` is a letter and not an operand.
- Negations count as spellings, so `--no` is ambiguous between `--notify` and `--no-color`, and it means `--no-color` if that's the only spelling that it fits. `--no-NAME` for an option that has no negation is refused, even if it's the start of another's.
- Before the subcommand, an abbreviation competes with every option in the table. After it, it competes with the global options and that subcommand's. The full name of another subcommand's option is refused, and never taken for an abbreviation.
- An option that's typed in the wrong place is refused with every subcommand that has that spelling or letter. A negation that none of them has is an unknown option.
- A conflict's message says `--no-NAME` for an option that's off, zero or empty.
- An empty name, as in `--=x`, abbreviates nothing, even if the table has only one option.
- A word after `--` is an operand, even if it's a subcommand's name.
- A table is refused if a name is empty, begins with a dash, or has `=` or a zero byte. An option's name can't begin with `no-` either: declare `cache` with a default of on, to get `--no-cache`.
- A name may have control characters. A message shows them as `\xNN`, but a problem's `suggestion` has them as they are.
- Two options may have the same name or letter only if they share no subcommand.
- A suggestion is the only word that begins with what was typed, or else the nearest within two slips (one for a word under six bytes, and none under three). Case, and `_` for `-`, don't count as slips.
- A subcommand is never required, and nor is an option or an operand. The caller checks for those.
- The batch runner starts its workers by its own `argv[0]`, looking in PATH if that has no slash. It exits with 1 if one of them can't start, fails or can't write its output. Their lines may mix if they're over 4 KB.
