#!/bin/sh
# Follows README.md's build commands, checks that the header calls its claims proved, and runs both
# of its examples. Run it from the package's folder. It's here since a first release takes a minute.
set -eu

sed -n '/^## Build and try it/,/^$/s/^    //p' README.md >"${commands:=$(mktemp)}"
trap 'rm -f "$commands"' EXIT
sh -e "$commands"

grep -q 'Claims proved' dist/c/argot.h
if grep 'not proved' dist/c/argot.h; then exit 1; fi

sed -n '/^```c$/,/^```$/{/^```/!p;}' README.md >dist/example.c
cc -Wall -Wextra -Werror -Iinclude -Idist/c dist/example.c dist/c/libargot.a -pthread -o dist/example
test "$(dist/example -j4 --color)" = --jobs=8

echo "README.md's commands and example passed."
