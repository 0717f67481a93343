#!/bin/sh
# Splits, replays and lists a panel of a million rows, 420 stitches wide.
set -e

across() { yes "$1" | tr -d '\n' | head -c 420; }
band=$(for motif in . .x '..x#x..' 'o*^.' '^^*' 'x#o#x...#'; do across "$motif"; echo; done; across '#')
{
  for symbol in . x '#' o '*' ^; do echo "yarn $symbol #804020 left"; done
  echo chart
  yes "$band" | head -1000000
} > chart

"$PROGRAM" split chart -o passes --backing checks 2> summary
grep -q '^420 x 1000000 stitches' summary
"$PROGRAM" replay passes | cmp - chart
test "$("$PROGRAM" list passes | grep '^row' | tail -1)" = 'row 1000000'
