# Reviews

## 2027-01-07, at 3114d86
No bug was found in the library. There's one small one in the batch runner.

### What was tried
- A C caller, compared with a separate model written for this review, on 35,000 generated tables and a million argument lists. That covered records, requests for help, reasons for refusal, edits, the round trip, and 60,000 whole pages at widths from the least to the greatest. Names were alike, non-ASCII or had control characters, and values were empty, began with a dash or weren't UTF-8. Both `stet build` and the README's release were used.
- Memory: the caller overwrote and freed all that it lent after each call, and some runs were under Valgrind. Four threads shared one table and one record, also under Helgrind.
- The ticket's cases for `conv`, common typing slips, and every Unicode character in a message.
- Sizes: 40,000 options, 40,000 choices, 500 subcommands of 30 options, 400,000 items or edits, and an argument of 2 MB. The slowest call took 5 s, to check the table of 40,000 options.
- The batch runner with 100,000 files and 64 workers, through a link, and printing to a pipe and to a terminal.

### Bugs
1. **On a terminal, the batch runner's lines mix from about 1 KB.** This is minor, and only affects the sample caller.
   - Input: `dist/batch run -j8 -t $(printf %01100d 0) $(seq 2000)`, typed at a terminal or run by `script -qc`.
   - Right answer: 2,000 whole lines of about 1,130 bytes, since NOTES.md says that lines may mix only "if they're over 4 KB". It gives those through a pipe.
   - What it did: over 1,000 lines were garbled, such as `shard 1: 251 -> 251.out [000…shard 0: 9 -> 9.out [000…]`. With a tag of 990 bytes, none was.

### For the owner to decide
Each of these was seen, and looks deliberate.
1. **A required option can make another unusable.** With `--out` required and in a conflict with `--stdout`, the table is accepted and the page lists both. But `--stdout` gets "--out is required", and adding `--out=x` gets "--stdout can't be used with --out". If both are required, no list gives a record. A caller who means "one or the other" isn't warned. Should such a table be refused?
2. **A required option can't have a default** (open in NOTES.md). A required `--jobs` that's 1 by default gets `bad_table`, though the ticket only refuses a flag or a count.
3. **A page offers `--no-out` for a required `--out`,** though `--out=x --no-out` gets "--out is required" (open in NOTES.md). That spelling only works if a later argument undoes it. Should the page leave it out?
4. **"Not together" can leave out a spelling that conflicts.** If the list `--path` has a default item and conflicts with `--serial`, the page says "--path and --serial", but `--no-path --serial` is refused too. It's the same for a count whose default isn't 0.
5. **Text that isn't UTF-8 aborts the program when it makes its table.** README.md says so of names, and it's also true of descriptions. A caller that takes the program's name from `argv[0]` would abort if it were started as `caf\xe9`. Should that be `bad_table`?
6. **A page can show two different defaults alike.** The one item `a', 'b` and the two items `a` and `b` are both shown as `'a', 'b'`. A line feed and the four characters `\x0a` also look the same.

Three more gaps behave as the documents say, and the first two were settled by an earlier ticket: `--jobs=1 --serial` passes their conflict, 150,000 `-ta` make a written list too long to start a worker (the runner says so and exits with 1), and a problem's `suggestion` isn't escaped.

## 2027-01-07, at ecff0c1
This review looked where the one above didn't, at the same code. It found two small bugs, and no wrong record, argument list or page.

### What was tried
All of it used the README's release, called through the C interface.
- 40,000 generated tables, over half of them faulty, against a separate model of which are refused and which option is blamed. On the others, 460,000 lists, mostly mistyped, for a problem's `argument` and `option`, and 110,000 of those against a model of suggestions for ASCII names.
- 150,000 records built by hand, some with wrong types, ranges, sizes or zero bytes. Those that were written parsed back, and 79,000 were also parsed after the table had gained an option.
- Rule 13, against a build from before required options (155d284). The answers to 455,000 lists and 52,000 requests for a page were the same.
- Every list of up to four of 36 awkward arguments, 1.7 million in all, against glibc's `getopt_long`. None differed.
- Numbers at and past the limits of 64 bits, or with signs, leading zeros and other bases. Slips in names that aren't ASCII.
- Edits that point into the original, under Valgrind, and results that outlive their table. An `argc` of 0, a thread with a 16 KB stack, and failing each of 700 allocations in turn, which always aborted, as README.md says.
- The C callers as C99, C11 and C2x, static, with LTO and with sanitizers, and the library inside a shared object.
- 50,000 abbreviations against 300 options that each belong to 300 subcommands, which took 1.3 s, and one name in 3,000 subcommands.
- The batch runner with 444 splits of files among workers, a slow reader, a closed standard error, a limit on file size, a worker that crashes, and both outputs sent to one place.

### Bugs
1. **With `-v`, the batch runner's lines mix however short they are.** This is minor, and only affects the sample caller. Unlike the bug above, it needs neither long lines nor a terminal.
   - Input: `dist/batch -v run -j8 $(seq 1000) >log 2>&1`, and then `grep -c '.shard [0-9]*:' log`.
   - Right answer: 0. The log should have 8 whole `starting:` lines and 1,000 whole `shard` lines, since none is near the 4 KB at which NOTES.md lets lines mix.
   - What it did: about 240 `shard` lines landed inside `starting:` lines, as in `starting:shard 0: 3 -> 3.out`. All 100 runs had some. With 100 files, where no line is over 80 bytes, it happened in 74 of 200 runs through a pipe, and 27 of 50 on a terminal. Without `-v`, no line was mixed in a pipe or a file.
2. **A name that isn't ASCII can miss its suggestion.** This is minor, since the argument is still refused.
   - Input: a table with the options `limit`, `вывод`, `été` and `出力形式`, and each of `--ВЫВОД`, `--ÉTÉ` and `--出力式`.
   - Right answer: the suggestions `--вывод`, `--été` and `--出力形式`. NOTES.md says that case doesn't count as a slip, and it allows two slips, where the last has left out one character. It doesn't limit either rule to ASCII.
   - What it did: "unknown option" with no suggestion for all three, though `--LIMIT` and `--lmit` each get `--limit`. It's the same for the subcommand `старт` typed as `СТАРТ`, and the choice `да` typed as `ДА`.

### For the owner to decide
Each of these was seen, and none is ruled out by the documents.
1. **A global required option blocks `--version`.** With `--out` required, the flag `--version` by itself gets "--out is required", and the caller has no record in which to see the flag. Only help is exempt. Should a table be able to exempt another option?
2. **A change of subcommand can drop a value that the new one seems to take.** If `run` and `work` each have their own row named `out`, `run --out=x a` edited by `ARGOT_SET_COMMAND(WORK)` is written as `work a`, with no warning. The value is only kept if one row belongs to both. Should README.md warn of that?
3. **Assigning only `.number` to an unset option is lost silently,** as README.md warns. After `values.data[LIMIT].number = 4`, the write succeeds and has no `--limit`. The same line works whenever the user did give `--limit`, so a caller's tests could miss it. Should README.md stop offering assignment in place?
4. **The batch runner can start some other program as its workers,** since it goes by `argv[0]`, as NOTES.md says. With another `batch` in PATH that exits with 0, `bash -c 'exec -a batch dist/batch run -j2 a b'` handles no file, prints nothing and exits with 0. `execl(path, "batch", …)` passes the same `argv[0]`. Should the runner find its own file some other way?
5. **A worker that's killed by a signal isn't reported.** After `ulimit -f 1`, `dist/batch run -j2 $(seq 2000) >log` exits with 1, as NOTES.md says, but prints no message, so the user can't tell which files were missed. Should it name the worker?
6. **include/argot_main.h doesn't compile as C++.** g++ refuses lines 77 and 110. SPEC.md only asks for C. Is C++ wanted?
