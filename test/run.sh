#!/bin/sh
# Tests the output and exit codes of the built program, $PROGRAM. It runs in an empty folder.
set -e

printf 'yarn . #ffffff left\nyarn x #1d3557 right\nchart\n.x.x.\nxx...\n' > stars
test "$("$PROGRAM" split - < stars)" = '5 x 2 stitches'
"$PROGRAM" --help | grep -q usage
