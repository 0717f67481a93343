#!/bin/sh
# Tests the output and exit codes of the built program, $PROGRAM. It runs in an empty folder.
set -e

printf 'yarn . #ffffff left\nyarn x #1d3557 right\nchart\n.x.x.\nxx...\n' > stars
"$PROGRAM" split - -o passes < stars 2> summary
test "$(cat summary)" = '5 x 2 stitches, 4 passes, 0 empty moves'
test "$(head -c 8 passes)" = KNITPASS
"$PROGRAM" replay passes | cmp - stars
"$PROGRAM" --help | grep -q usage

# The chart is safe even if it comes by redirection.
code=0
"$PROGRAM" split - -o stars < stars 2> error || code=$?
test $code = 2
test "$(cat error)" = 'knitpass: --out is the chart itself'
grep -q '^chart$' stars
