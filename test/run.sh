#!/bin/sh
# Tests the output and exit codes of the built program, $PROGRAM. It runs in an empty folder.
set -e

printf 'yarn . #ffffff left\nyarn x #1d3557 right\nchart\n.x.x.\nxx...\n' > stars
"$PROGRAM" split - -o passes < stars 2> summary
test "$(cat summary)" = '5 x 2 stitches, 4 passes, 0 empty moves'
test "$(head -c 8 passes)" = KNITPASS
"$PROGRAM" replay passes | cmp - stars
"$PROGRAM" --help | grep -q usage

# The chart is safe even if it comes by redirection.
code=0
"$PROGRAM" split - -o stars < stars 2> error || code=$?
test $code = 2
test "$(cat error)" = 'knitpass: --out is the chart itself'
grep -q '^chart$' stars

# A file that standard output leads to is judged like any other, even if it's only added to.
echo 'Order more navy.' > notes
code=0
"$PROGRAM" split stars -o /dev/stdout >> notes 2> error || code=$?
test $code = 2
test "$(cat error)" = 'knitpass: --out would overwrite a file that is neither passes nor a PNG'
test "$(cat notes)" = 'Order more navy.'

# A long chart is saved as it's split. A mistake that's found late still leaves the old passes, and
# is reported before any trouble with the output.
{ head -3 stars; yes '.x.x.xx...xxx.x..x.x.xx...xxx.x..' | head -200000; } > long
"$PROGRAM" split long -o passes 2> summary
"$PROGRAM" replay passes | cmp - long
cp passes kept
sed '5s/x/?/' long > bad
for out in passes no/folder /dev/stdout; do
  code=0
  "$PROGRAM" split bad -o $out > printed 2> error || code=$?
  test $code = 1
  test "$(cat error)" = 'knitpass: bad: line 5: no yarn has the symbol in column 2'
  test ! -s printed
done
cmp passes kept

# That goes for a section on air too, near the top of a long shaped chart.
{ echo 'gap -'; sed '5s/./-/4; 6s/./-/g; 6s/-$/x/' long; } > bad
code=0
"$PROGRAM" split bad -o passes 2> error || code=$?
test $code = 1
test "$(cat error)" = 'knitpass: bad: line 6: the section that starts in column 1 has no stitch beneath it'
cmp passes kept

# A long chart is split the same if it's untidy, or if it comes and goes by pipes.
sed '5s/$/  /' long > untidy
"$PROGRAM" split untidy -o passes 2> summary
cmp passes kept
cat long | "$PROGRAM" split - -o /dev/stdout 2> summary | cmp - kept
cat kept | "$PROGRAM" replay - | cmp - long

# Nothing is printed of a long file that's damaged at its end.
echo >> kept
for command in replay list; do
  code=0
  "$PROGRAM" $command kept > printed 2> error || code=$?
  test $code = 1
  test ! -s printed
done

# Output that's lost is reported, and a reader that stops early ends the program quietly.
code=0
"$PROGRAM" list passes > /dev/full 2> error || code=$?
test $code = 3
test "$(cat error)" = 'knitpass: "standard output": the disk is full'
{ "$PROGRAM" list passes 2> error || echo $? > code; } | head -1 > printed
test "$(cat code)" = 141
test ! -s error
