#!/bin/sh
# Builds the library, and runs its callers in C. It runs in the package's folder.
set -eu

stet build --lib c argot.stet -o dist/c

compile() {
  cc -O2 -g -Wall -Wextra -Werror -Iinclude -Idist/c "hosts/c/$1.c" dist/c/libargot.a -pthread -o "dist/$1"
}

# Valgrind, where there is one, fails the run if memory is leaked or misused.
checked() {
  if command -v valgrind >/dev/null; then
    valgrind --quiet --error-exitcode=99 --leak-check=full --errors-for-leak-kinds=all "$@"
  else
    "$@"
  fi
}

compile test_argot
checked dist/test_argot

compile test_large
dist/test_large

# Runs the batch runner, and compares its exit code, its messages and its workers' sorted output
# with standard input.
expect_batch() {
  status=0
  checked dist/batch "$@" >dist/batch.out 2>dist/batch.err </dev/null || status=$?
  { echo "exit $status"; cat dist/batch.err; LC_ALL=C sort dist/batch.out; } >dist/batch.actual
  diff -u - dist/batch.actual
}

compile batch

expect_batch -v run -j2 --suf '' -t -x -t '' -- a -b c <<'END'
exit 0
starting: work --verbose=1 --suffix= --tag=-x --tag= a
starting: work --verbose=1 --shard=1 --suffix= --tag=-x --tag= -- -b c
shard 0: a -> a [-x] []
shard 1: -b -> -b [-x] []
shard 1: c -> c [-x] []
END

expect_batch run --jobs 64 --suffix=.out '' work <<'END'
exit 0
shard 0:  -> .out
shard 1: work -> work.out
END

expect_batch run --jbos=2 a <<'END'
exit 2
batch: unknown option '--jbos' (did you mean '--jobs'?)
END

expect_batch work --s=1 a <<'END'
exit 2
batch: '--s' could be --shard or --suffix
END

expect_batch -vq run a <<'END'
exit 2
batch: --quiet can't be used with --verbose
END

expect_batch <<'END'
exit 2
usage: batch [-v | -q] run [-j JOBS] [-s SUFFIX] [-t TAG]... FILE...
END

# A batch whose output is lost has failed, and says so.
expect_lost_output() {
  status=0
  dist/batch run -j2 a b c 2>dist/batch.err || status=$?
  if [ "$status" != 1 ] || ! grep -q "^batch: can't write the output: " dist/batch.err; then
    echo "FAILED: batch exited with $status when its output was $1" >&2
    exit 1
  fi
}

expect_lost_output closed >&-
if [ -c /dev/full ]; then expect_lost_output "on a full disk" >/dev/full; fi

# A supervisor that ignores SIGCHLD passes that on to what it starts. Of the shells, bash can do so.
if command -v bash >/dev/null && ! bash -c "trap '' CHLD; exec dist/batch run -j2 a b" >/dev/null; then
  echo "FAILED: batch failed when it was started with SIGCHLD ignored" >&2
  exit 1
fi
