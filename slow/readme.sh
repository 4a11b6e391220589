#!/bin/sh
# Follows README.md's examples in order, and checks that the header calls its claims proved. Run it
# from the package's folder. It's here since a first release takes minutes.
set -eu

blocks=$(mktemp -d)
printed=$(mktemp)
trap 'rm -rf "$blocks" "$printed"' EXIT

# Each fenced block becomes a file such as 01.sh, named for its position and its language.
awk -v folder="$blocks" '
  /^```./ { file = sprintf("%s/%02d.%s", folder, ++count, substr($0, 4)); next }
  /^```$/ { file = "" }
  file { print > file }' README.md

# A block of text is all that the commands before it print, in any order.
for block in "$blocks"/*; do
  case $block in
    *.sh) sh -e "$block" >"$printed" 2>&1 || { cat "$printed"; exit 1; } ;;
    *.text) sort -o "$block" "$block"; sort "$printed" | diff -u "$block" - ;;
    *.c) cp "$block" dist/double.c ;;
  esac
done

grep -q 'Claims proved' dist/c/argot.h
if grep 'not proved' dist/c/argot.h; then exit 1; fi

echo "README.md's examples ran as shown."
