#!/bin/sh
# Checks what the batch runner starts and prints, and how it exits.
. test/common.sh

compile batch

expect_batch -v run -j2 --suf '' -t -x -t '' -- a -b c <<'END'
exit 0
starting: work --verbose=1 --suffix= --tag=-x --tag= a
starting: work --verbose=1 --shard=1 --suffix= --tag=-x --tag= -- -b c
shard 0: a -> a [-x] []
shard 1: -b -> -b [-x] []
shard 1: c -> c [-x] []
END

expect_batch run --jobs 64 --suffix=.out '' work <<'END'
exit 0
shard 0:  -> .out
shard 1: work -> work.out
END

expect_batch run <<'END'
exit 0
END

expect_batch -q run -j2 a b <<'END'
exit 0
END

expect_batch run --jbos=2 a <<'END'
exit 2
batch: unknown option '--jbos' (did you mean '--jobs'?)
END

expect_batch work --s=1 a <<'END'
exit 2
batch: '--s' could be --shard or --suffix
END

expect_batch -vq run a <<'END'
exit 2
batch: --quiet can't be used with --verbose
END

expect_batch -v run -s --help -t -h -- --help <<'END'
exit 0
starting: work --verbose=1 --suffix=--help --tag=-h -- --help
shard 0: --help -> --help--help [-h]
END

expect_batch run -sh a <<'END'
exit 0
shard 0: a -> ah
END

# A batch whose output is lost has failed, and says so.
expect_lost_output() {
  how=$1
  shift
  status=0
  "$out/batch" "$@" 2>"$out/batch.err" || status=$?
  if [ "$status" != 1 ] || ! grep -q "^batch: can't write the output: " "$out/batch.err"; then
    echo "FAILED: batch $* exited with $status when its output was $how" >&2
    exit 1
  fi
}

expect_lost_output closed run -j2 a b c >&-
expect_lost_output closed --help >&-
if [ -c /dev/full ]; then
  expect_lost_output "on a full disk" run -j2 a b c >/dev/full
  expect_lost_output "on a full disk" --help >/dev/full
fi

# A supervisor that ignores SIGCHLD passes that on to what it starts. Of the shells, bash can do so.
if command -v bash >/dev/null && ! bash -c "trap '' CHLD; exec '$out/batch' run -j2 a b" >/dev/null; then
  echo "FAILED: batch failed when it was started with SIGCHLD ignored" >&2
  exit 1
fi
