# Each script here begins by reading this, from the package's folder. It builds the library into
# $out, which is the script's own folder, since the scripts run side by side.
set -eu

out=tmp/$(basename "$0" .sh)
mkdir -p "$out"
stet build --lib c argot.stet -o "$out/c"

# Builds hosts/c/NAME.c as $out/NAME.
compile() {
  cc -O2 -g -Wall -Wextra -Werror -Iinclude -I"$out/c" "hosts/c/$1.c" "$out/c/libargot.a" -pthread -o "$out/$1"
}

# Valgrind, where there is one, fails the run if memory is leaked or misused.
checked() {
  if command -v valgrind >/dev/null; then
    valgrind --quiet --error-exitcode=99 --leak-check=full --errors-for-leak-kinds=all "$@"
  else
    "$@"
  fi
}

# Runs the batch runner, and compares its exit code, its messages and its workers' sorted output
# with standard input.
expect_batch() {
  status=0
  checked "$out/batch" "$@" >"$out/batch.out" 2>"$out/batch.err" </dev/null || status=$?
  { echo "exit $status"; cat "$out/batch.err"; LC_ALL=C sort "$out/batch.out"; } >"$out/batch.actual"
  diff -u - "$out/batch.actual"
}
