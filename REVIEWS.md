# Reviews

## 2027-01-07, at 3114d86
No bug was found in the library. There's one small one in the batch runner.

### What was tried
- A C caller, compared with a separate model written for this review, on 35,000 generated tables and a million argument lists. That covered records, requests for help, reasons for refusal, edits, the round trip, and 60,000 whole pages at widths from the least to the greatest. Names were alike, non-ASCII or had control characters, and values were empty, began with a dash or weren't UTF-8. Both `stet build` and the README's release were used.
- Memory: the caller overwrote and freed all that it lent after each call, and some runs were under Valgrind. Four threads shared one table and one record, also under Helgrind.
- The ticket's cases for `conv`, common typing slips, and every Unicode character in a message.
- Sizes: 40,000 options, 40,000 choices, 500 subcommands of 30 options, 400,000 items or edits, and an argument of 2 MB. The slowest call took 5 s, to check the table of 40,000 options.
- The batch runner with 100,000 files and 64 workers, through a link, and printing to a pipe and to a terminal.

### Bugs
1. **On a terminal, the batch runner's lines mix from about 1 KB.** This is minor, and only affects the sample caller.
   - Input: `dist/batch run -j8 -t $(printf %01100d 0) $(seq 2000)`, typed at a terminal or run by `script -qc`.
   - Right answer: 2,000 whole lines of about 1,130 bytes, since NOTES.md says that lines may mix only "if they're over 4 KB". It gives those through a pipe.
   - What it did: over 1,000 lines were garbled, such as `shard 1: 251 -> 251.out [000…shard 0: 9 -> 9.out [000…]`. With a tag of 990 bytes, none was.

### For the owner to decide
Each of these was seen, and looks deliberate.
1. **A required option can make another unusable.** With `--out` required and in a conflict with `--stdout`, the table is accepted and the page lists both. But `--stdout` gets "--out is required", and adding `--out=x` gets "--stdout can't be used with --out". If both are required, no list gives a record. A caller who means "one or the other" isn't warned. Should such a table be refused?
2. **A required option can't have a default** (open in NOTES.md). A required `--jobs` that's 1 by default gets `bad_table`, though the ticket only refuses a flag or a count.
3. **A page offers `--no-out` for a required `--out`,** though `--out=x --no-out` gets "--out is required" (open in NOTES.md). That spelling only works if a later argument undoes it. Should the page leave it out?
4. **"Not together" can leave out a spelling that conflicts.** If the list `--path` has a default item and conflicts with `--serial`, the page says "--path and --serial", but `--no-path --serial` is refused too. It's the same for a count whose default isn't 0.
5. **Text that isn't UTF-8 aborts the program when it makes its table.** README.md says so of names, and it's also true of descriptions. A caller that takes the program's name from `argv[0]` would abort if it were started as `caf\xe9`. Should that be `bad_table`?
6. **A page can show two different defaults alike.** The one item `a', 'b` and the two items `a` and `b` are both shown as `'a', 'b'`. A line feed and the four characters `\x0a` also look the same.

Three more gaps behave as the documents say, and the first two were settled by an earlier ticket: `--jobs=1 --serial` passes their conflict, 150,000 `-ta` make a written list too long to start a worker (the runner says so and exits with 1), and a problem's `suggestion` isn't escaped.
