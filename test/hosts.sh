#!/bin/sh
# Builds the library, and runs its callers in C. It runs in the package's folder.
set -eu

stet build --lib c argot.stet -o dist/c

compile() {
  cc -O2 -g -Wall -Wextra -Werror -Iinclude -Idist/c "hosts/c/$1.c" dist/c/libargot.a -pthread -o "dist/$1"
}

# Valgrind, where there is one, fails the run if memory is leaked or misused.
checked() {
  if command -v valgrind >/dev/null; then
    valgrind --quiet --error-exitcode=99 --leak-check=full --errors-for-leak-kinds=all "$@"
  else
    "$@"
  fi
}

compile test_argot
checked dist/test_argot
