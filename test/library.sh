#!/bin/sh
# Runs the tests that call the library from C, on small inputs and on the largest.
. test/common.sh

compile test_argot
checked "$out/test_argot"

compile test_large
"$out/test_large"
