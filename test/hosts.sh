#!/bin/sh
# Builds the library, and runs its callers in C. It runs in the package's folder.
set -eu

stet build --lib c argot.stet -o dist/c

compile() {
  cc -O2 -g -Wall -Wextra -Werror -Iinclude -Idist/c "hosts/c/$1.c" dist/c/libargot.a -pthread -o "dist/$1"
}

# Valgrind, where there is one, fails the run if memory is leaked or misused.
checked() {
  if command -v valgrind >/dev/null; then
    valgrind --quiet --error-exitcode=99 --leak-check=full --errors-for-leak-kinds=all "$@"
  else
    "$@"
  fi
}

compile test_argot
checked dist/test_argot

compile test_large
dist/test_large

# Runs the batch runner, and compares its exit code, its messages and its workers' sorted output
# with standard input.
expect_batch() {
  status=0
  checked dist/batch "$@" >dist/batch.out 2>dist/batch.err </dev/null || status=$?
  { echo "exit $status"; cat dist/batch.err; LC_ALL=C sort dist/batch.out; } >dist/batch.actual
  diff -u - dist/batch.actual
}

compile batch

expect_batch -v run -j2 --suf '' -t -x -t '' -- a -b c <<'END'
exit 0
starting: work --verbose=1 --suffix= --tag=-x --tag= a
starting: work --verbose=1 --shard=1 --suffix= --tag=-x --tag= -- -b c
shard 0: a -> a [-x] []
shard 1: -b -> -b [-x] []
shard 1: c -> c [-x] []
END

expect_batch run --jobs 64 --suffix=.out '' work <<'END'
exit 0
shard 0:  -> .out
shard 1: work -> work.out
END

expect_batch run <<'END'
exit 0
END

expect_batch -q run -j2 a b <<'END'
exit 0
END

expect_batch run --jbos=2 a <<'END'
exit 2
batch: unknown option '--jbos' (did you mean '--jobs'?)
END

expect_batch work --s=1 a <<'END'
exit 2
batch: '--s' could be --shard or --suffix
END

expect_batch -vq run a <<'END'
exit 2
batch: --quiet can't be used with --verbose
END

cat >dist/main.page <<'END'
Usage: batch [OPTION]... COMMAND

Divides files among workers.

Commands:
  run
      Start the workers.

Options:
  -v, --verbose[=N], --no-verbose
      Say more.
      From 0 to 3.
  -q, --quiet, --no-quiet
      Say nothing.
  -h, --help
      Show this help.

Not together:
  --verbose and --quiet
END

cat >dist/run.page <<'END'
Usage: batch run [OPTION]... FILE...

Start the workers.

Options:
  -v, --verbose[=N], --no-verbose
      Say more.
      From 0 to 3.
  -q, --quiet, --no-quiet
      Say nothing.
  -j, --jobs=N
      How many workers to start.
      From 1 to 64.
      Default: 1
  -s, --suffix=TEXT
      What to add to each file's name.
      Default: '.out'
  -t, --tag=TAG, --no-tag
      A label for each line.
      May be repeated.
  -h, --help
      Show this help.

Not together:
  --verbose and --quiet
END

cat >dist/work.page <<'END'
Usage: batch work [OPTION]... FILE...

Options:
  -v, --verbose[=N], --no-verbose
      Say more.
      From 0 to 3.
  -q, --quiet, --no-quiet
      Say nothing.
  --shard=N
      Which worker this is.
      From 0 to 63.
      Default: 0
  -s, --suffix=TEXT
      What to add to each file's name.
      Default: '.out'
  -t, --tag=TAG, --no-tag
      A label for each line.
      May be repeated.
  -h, --help
      Show this help.

Not together:
  --verbose and --quiet
END

# Runs the batch runner with all but the first argument, which names the page that it has to print.
# It has to print nothing else, and exit with 0.
expect_page() {
  page=$1
  shift
  checked dist/batch "$@" >dist/batch.out 2>dist/batch.err </dev/null || echo "exit $?" >>dist/batch.err
  diff -u /dev/null dist/batch.err
  diff -u "dist/$page.page" dist/batch.out
}

expect_page main --help
expect_page main -h
expect_page main --he
expect_page main -h work2
expect_page main -v -q --help
expect_page main -vvvv --help
expect_page run run --help
expect_page run --help run
expect_page run -vh run
expect_page run run a -h --bogus
expect_page work work --help

# Without a subcommand, the main page is an error.
{ echo "exit 2"; cat dist/main.page; } | expect_batch
{ echo "exit 2"; cat dist/main.page; } | expect_batch -v
diff -u /dev/null dist/batch.out

expect_batch run --jobs=0 --help <<'END'
exit 2
batch: --jobs needs a whole number from 1 to 64, not '0'
END

expect_batch --help=run <<'END'
exit 2
batch: --help takes no value
END

expect_batch --no-help <<'END'
exit 2
batch: --help can't be negated
END

expect_batch --hepl <<'END'
exit 2
batch: unknown option '--hepl' (did you mean '--help'?)
END

expect_batch -v run -s --help -t -h -- --help <<'END'
exit 0
starting: work --verbose=1 --suffix=--help --tag=-h -- --help
shard 0: --help -> --help--help [-h]
END

expect_batch run -sh a <<'END'
exit 0
shard 0: a -> ah
END

# A batch whose output is lost has failed, and says so.
expect_lost_output() {
  how=$1
  shift
  status=0
  dist/batch "$@" 2>dist/batch.err || status=$?
  if [ "$status" != 1 ] || ! grep -q "^batch: can't write the output: " dist/batch.err; then
    echo "FAILED: batch $* exited with $status when its output was $how" >&2
    exit 1
  fi
}

expect_lost_output closed run -j2 a b c >&-
expect_lost_output closed --help >&-
if [ -c /dev/full ]; then
  expect_lost_output "on a full disk" run -j2 a b c >/dev/full
  expect_lost_output "on a full disk" --help >/dev/full
fi

# A supervisor that ignores SIGCHLD passes that on to what it starts. Of the shells, bash can do so.
if command -v bash >/dev/null && ! bash -c "trap '' CHLD; exec dist/batch run -j2 a b" >/dev/null; then
  echo "FAILED: batch failed when it was started with SIGCHLD ignored" >&2
  exit 1
fi

compile capture

zeros() { printf "%0$1d" 0; }

# Prints the lines that `batch run -j8` should, given "-v" or "", a tag or "", and the files.
wanted_lines() {
  verbose=$1 tag=$2
  shift 2
  printf '%s\n' "$@" | awk -v verbose="$verbose" -v tag="$tag" '
    { files[NR - 1] = $0 }
    END {
      for (shard = 0; shard < 8; shard++) {
        starting = "starting: work --verbose=1" (shard ? " --shard=" shard : "") (tag == "" ? "" : " --tag=" tag)
        for (i = int(NR * shard / 8); i < int(NR * (shard + 1) / 8); i++) {
          starting = starting " " files[i]
          print "shard " shard ": " files[i] " -> " files[i] ".out" (tag == "" ? "" : " [" tag "]")
        }
        if (verbose != "") print starting
      }
    }'
}

# Takes the same arguments, and expects just those lines, in any order, wherever they're sent.
# Mixing is a matter of timing, so each place gets a few runs.
expect_whole_lines() {
  wanted_lines "$@" | LC_ALL=C sort >dist/lines.wanted
  verbose=$1 tag=$2
  shift 2
  for place in file pipe terminal; do
    for _ in 1 2 3; do
      dist/capture $place dist/batch $verbose run -j8 ${tag:+-t "$tag"} "$@" >dist/lines.out
      if ! LC_ALL=C sort dist/lines.out | cmp -s dist/lines.wanted -; then
        echo "FAILED: lines mixed in a $place: batch $verbose run with $# files and a tag of ${#tag} bytes" >&2
        exit 1
      fi
    done
  done
}

expect_whole_lines -v '' $(seq 1000)
expect_whole_lines '' "$(zeros 1100)" $(seq 2000)
expect_whole_lines '' "$(zeros 4000)" $(seq 2000)

# A worker's line here has 29 bytes besides its tag. These are the sizes at which a buffer fills.
for size in 511 512 513 1023 1024 1025 2047 2048 2049 4095 4096; do
  expect_whole_lines '' "$(zeros $((size - 29)))" $(seq 1000 1399)
  expect_whole_lines -v "$(zeros $((size - 29)))" $(seq 1000 1399)
done

# A short line isn't whole if it lands inside a long one, whether that's the runner's or a worker's.
expect_whole_lines -v '' $(seq 20000)
expect_whole_lines '' '' $(seq 2000 | sed "s/^.*00\$/&$(zeros 40000)/")
