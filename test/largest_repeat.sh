#!/bin/sh
# Repeats motifs to exactly 100,000,000 stitches, and compares each piece with a pasted chart.
set -e

legend='yarn a #ffffff left
yarn b #000000 right
yarn c #804020 left
gap .
chart'

# Takes the motif's rows, and how many times it goes across and up.
check() {
  band=$(for row in $1; do yes "$row" | head -$2 | tr -d '\n'; echo; done)
  { echo "$legend"; for _ in $(seq $3); do echo "$band"; done; } > pasted
  "$PROGRAM" split pasted -o expected --backing checks 2> expected_summary

  { echo "$legend"; printf '%s\n' $1; } > motif
  cat motif | "$PROGRAM" split - -o passes --backing checks --repeat $2x$3 2> summary
  cmp passes expected
  cmp summary expected_summary
  "$PROGRAM" replay passes | cmp - pasted
}

check 'ab.cc abbca a..ca bbbbb ccb.a' 10000 400
grep -q '^50000 x 2000 stitches' summary

check "$(yes aabca | head -2000 | tr -d '\n')" 1 10000
grep -q '^10000 x 10000 stitches' summary

# A piece that's a little larger is refused, and the old passes stay.
tail -1 motif > row
code=0
cat motif row | "$PROGRAM" split - -o passes --repeat 1x5001 2> error || code=$?
test $code = 2
grep -q 'too large' error
cmp passes expected

# A chart that's knitted once has no limit.
cat row >> pasted
"$PROGRAM" split pasted -o passes --repeat 1x1 2> summary
grep -q '^10000 x 10001 stitches' summary
"$PROGRAM" replay passes | cmp - pasted

# That goes for one that has to be read whole, too.
sed '7s/$/  /' pasted | "$PROGRAM" split - -o untidy --repeat 1x1 2> summary
cmp untidy passes
