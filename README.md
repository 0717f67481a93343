# knitpass

Splits a multicolor sweater chart into packed needle selections, one for each pass of a yarn, with a patterned backing woven in. It orders the yarns for the fewest empty moves, and draws both faces of the fabric by replaying what it wrote.

    stet build -o tmp/knitpass
    tmp/knitpass split examples/winter.chart --out tmp/winter.passes --preview tmp/winter.png
    tmp/knitpass list tmp/winter.passes           # each move, and the needles that it selects
    tmp/knitpass replay tmp/winter.passes         # the chart that the passes knit
    tmp/knitpass replay tmp/winter.passes --back  # its backing

`--backing` is `birdseye` (the default), `stripes` or `checks`. An input can be `-`, for standard input. The exit code is 1 for a bad chart or pass file, 2 for a bad command line or unreadable input, and 3 if output couldn't be written.

## A chart
    # Comments may come before the line "chart".
    yarn o #f4efe2 left
    yarn x #24467a left
    chart
    oxoxo
    xxooo

Each yarn has a symbol, which is any visible ASCII character, and a color. If it has no starting side, the first yarn starts on the left, the second on the right, and so on. The bottom row is knitted first. `list` shows that chart's passes as:

    row 1
      > o b.BfB
      < empty
      > x fB.b.
    row 2
      < o fbfbf
      > empty
      < x bfbfb

`f` is a front needle, `b` a back needle and `B` both. Starting x on the right would save both empty moves.

## The machine
It has a front and a back row of needles, and one carriage, which starts on the left. In a pass, the carriage takes one yarn across and leaves it on the far side. If every yarn that it still needs is on the other side, it crosses empty.

A selection has a bit for each needle, in the order that the pass meets them: front, back, front, back from the left, and the exact reverse on the way home. [src/pass_file.stet](src/pass_file.stet) describes the file, and [src/needles.stet](src/needles.stet) has the vector code.

## Speed
On four cores, with the text going to a file:

| | `split` | `replay` | `list` | Memory |
|-|-|-|-|-|
| A sweater panel, with its preview | 5 to 9 ms | 2 to 3 ms | 2 to 3 ms | 3 MB |
| A million rows of 420 stitches, with none | 0.3 s | 0.3 s | 0.5 s | 18 MB |

Most of a panel's time goes on starting the program and waiting for the disk, and most of the long chart's on writing.

Long files are handled in pieces, on all cores. Input from a pipe is held in memory, and so is a chart whose rows don't all end alike, as when some have trailing spaces. So are the passes, if they get a preview or don't go straight to an ordinary file. The preview is compressed from its stitches, without drawing its pixels ([src/bands.stet](src/bands.stet)).

## What's proved
These are about the code that the program runs, for any width and any number of yarns. `stet prove --list-claims` has their exact words.

**Splitting**
- The yarns that are found in a row are just those that it shows. The search gives up exactly when one of its stitches isn't a listed yarn ([src/yarn_set.stet](src/yarn_set.stet)).
- Each of a row's yarns makes exactly one pass, which starts with the carriage on the side where that yarn last stopped, and no other yarn moves ([src/planner.stet](src/planner.stet)).
- From the chart's starting sides, no other order of those passes has fewer empty moves, in a row or over a whole chart, however its rows are cut into batches ([src/schedule.stet](src/schedule.stet)).
- The backing gives every back needle one of the row's yarns: the one whose turn it is in the pattern ([src/backing.stet](src/backing.stet)).
- A selection has exactly its yarn's needles, front and back, in both directions, and no bit is set after the last needle's ([src/needles.stet](src/needles.stet)).
- The bytes that are packed for a batch of rows are just its planned moves, with those selections. So if no two yarns share a symbol, a row's selections take every needle exactly once ([src/packer.stet](src/packer.stet)).

**The simulated machine, which checks every split and every replay** ([src/machine.stet](src/machine.stet))
- Its test of a move passes exactly when the carriage, and the yarn if there is one, are on the side where the move starts.
- It only accepts a row if each pass starts where that yarn last stopped, and each move, empty or not, where the carriage did. It only reports that the carriage is on the other side if some move doesn't.
- It only accepts a row whose passes select every needle exactly once, and only reports a missed or a doubled needle if the row has one.
- A long file is checked in pieces, each on a guess of where the carriage and its yarns start. That guess is accepted exactly when it was right.

**Replaying**
- In a row that the machine accepted, each stitch is given the yarn of the pass that selects its needle, on either bed ([src/fabric.stet](src/fabric.stet)).

**Where the proofs stop.** There's no proof that replaying a whole file reproduces its chart. The proofs cover a row or a batch of rows, in memory, and say nothing of a call that panics. They don't cover:
- reading the legend, and finding the rows in the text
- sharing the batches among the cores, and putting them back in order
- that the machine starts with each yarn on its listed side, is given every row of a file, and accepts every good row
- that the packer and the machine agree on how a row's bytes are laid out, which is checked on every split
- the header and the checksum, laying out the replayed rows as text, and saving.

## What's checked as it runs
The simulated machine knits each batch of every split before it's written. If any of these is false, the program panics and saves no pass file.
- The header reads back, every needle is knitted exactly once in each row, and the carriage and every yarn start where they stopped, from one batch to the next too.
- The front equals the rows that were read from the chart.
- No row has a needless pass or a needless empty move.
- The back of each batch's first row is the pattern that was asked for. The other rows' backs are left to the proof, since comparing them all would slow a long split by about 7%.
- The moves that the machine made of what's written add up to the plan's. The summary has the machine's counts.

## What's only tested
All that the proofs don't cover, and also refusing a bad chart or a damaged file with the place of the fault, the listing, the preview, never overwriting a chart, noticing an input that changes while it's read, and saving safely through a crash.

The tests compare the passes, the printed text, the faults and the preview's pixels with those of plain versions ([src/plain.tests](src/plain.tests), [src/preview.tests](src/preview.tests)), on real, generated and damaged input. They compare the number of moves with a search of every order of four yarns. Scripts also knit the built program's files with a separate reader, in Python, and run a million rows through it.
