#!/bin/sh
# Checks the batch runner's answers to --help. The pages that it has to print are in test/pages.
. test/common.sh

compile batch

# Runs the batch runner with all but the first argument, which names the page that it has to print.
# It has to print nothing else, and exit with 0.
expect_page() {
  page=$1
  shift
  checked "$out/batch" "$@" >"$out/batch.out" 2>"$out/batch.err" </dev/null || echo "exit $?" >>"$out/batch.err"
  diff -u /dev/null "$out/batch.err"
  diff -u "test/pages/$page.txt" "$out/batch.out"
}

expect_page main --help
expect_page main -h
expect_page main --he
expect_page main -h work2
expect_page main -v -q --help
expect_page main -vvvv --help
expect_page run run --help
expect_page run --help run
expect_page run -vh run
expect_page run run a -h --bogus
expect_page work work --help

# Without a subcommand, the main page is an error.
{ echo "exit 2"; cat test/pages/main.txt; } | expect_batch
{ echo "exit 2"; cat test/pages/main.txt; } | expect_batch -v
diff -u /dev/null "$out/batch.out"

expect_batch run --jobs=0 --help <<'END'
exit 2
batch: --jobs needs a whole number from 1 to 64, not '0'
END

expect_batch --help=run <<'END'
exit 2
batch: --help takes no value
END

expect_batch --no-help <<'END'
exit 2
batch: --help can't be negated
END

expect_batch --hepl <<'END'
exit 2
batch: unknown option '--hepl' (did you mean '--help'?)
END
