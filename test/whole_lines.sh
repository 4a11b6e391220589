#!/bin/sh
# Checks that the lines of the batch runner and its workers never mix.
. test/common.sh

compile batch
compile capture

zeros() { printf "%0$1d" 0; }

# Prints the lines that `batch run -j8` should, given "-v" or "", a tag or "", and the files.
wanted_lines() {
  verbose=$1 tag=$2
  shift 2
  printf '%s\n' "$@" | awk -v verbose="$verbose" -v tag="$tag" '
    { files[NR - 1] = $0 }
    END {
      for (shard = 0; shard < 8; shard++) {
        starting = "starting: work --verbose=1" (shard ? " --shard=" shard : "") (tag == "" ? "" : " --tag=" tag)
        for (i = int(NR * shard / 8); i < int(NR * (shard + 1) / 8); i++) {
          starting = starting " " files[i]
          print "shard " shard ": " files[i] " -> " files[i] ".out" (tag == "" ? "" : " [" tag "]")
        }
        if (verbose != "") print starting
      }
    }'
}

# Takes the same arguments, and expects just those lines, in any order, wherever they're sent.
# Mixing is a matter of timing, so each place gets a few runs.
expect_whole_lines() {
  wanted_lines "$@" | LC_ALL=C sort >"$out/lines.wanted"
  verbose=$1 tag=$2
  shift 2
  for place in file pipe terminal; do
    for _ in 1 2 3; do
      "$out/capture" $place "$out/batch" $verbose run -j8 ${tag:+-t "$tag"} "$@" >"$out/lines.out"
      if ! LC_ALL=C sort "$out/lines.out" | cmp -s "$out/lines.wanted" -; then
        echo "FAILED: lines mixed in a $place: batch $verbose run with $# files and a tag of ${#tag} bytes" >&2
        exit 1
      fi
    done
  done
}

expect_whole_lines -v '' $(seq 1000)
expect_whole_lines '' "$(zeros 1100)" $(seq 2000)
expect_whole_lines '' "$(zeros 4000)" $(seq 2000)

# A worker's line here has 29 bytes besides its tag. These are the sizes at which a buffer fills.
for size in 511 512 513 1023 1024 1025 2047 2048 2049 4095 4096; do
  expect_whole_lines '' "$(zeros $((size - 29)))" $(seq 1000 1399)
  expect_whole_lines -v "$(zeros $((size - 29)))" $(seq 1000 1399)
done

# A short line isn't whole if it lands inside a long one, whether that's the runner's or a worker's.
expect_whole_lines -v '' $(seq 20000)
expect_whole_lines '' '' $(seq 2000 | sed "s/^.*00\$/&$(zeros 40000)/")
