#!/bin/sh
# Splits, replays and lists a panel of a million rows, 420 stitches wide, and then a shaped one.
set -e

across() { yes "$1" | tr -d '\n' | head -c 420; }
band=$(for motif in . .x '..x#x..' 'o*^.' '^^*' 'x#o#x...#'; do across "$motif"; echo; done; across '#')
{
  for symbol in . x '#' o '*' ^; do echo "yarn $symbol #804020 left"; done
  echo chart
  yes "$band" | head -1000000
} > chart

"$PROGRAM" split chart -o passes --backing checks 2> summary
grep -q '^420 x 1000000 stitches' summary
"$PROGRAM" replay passes | cmp - chart
test "$("$PROGRAM" list passes | grep '^row' | tail -1)" = 'row 1000000'

# Every row of this one casts some needles on or off, and most have a neck.
band=$(echo "$band" | sed -E '1~2s/^.{9}/---------/; 2~5s/.{5}$/-----/; 2,6s/^(.{200}).{20}/\1--------------------/')
{
  head -6 chart
  printf 'gap -\nchart\n'
  yes -- "$band" | head -1000000
} > shaped
rm chart

"$PROGRAM" split shaped -o passes 2> summary
grep -q '^420 x 1000000 stitches' summary
"$PROGRAM" replay passes | cmp - shaped
test "$("$PROGRAM" list passes | grep -c '^  set')" = 1000000
