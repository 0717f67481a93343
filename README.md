# knitpass

Splits a multicolor sweater chart into packed needle selections, one for each pass of a yarn, with a patterned backing woven in. It orders the yarns for the fewest empty moves, and draws both faces of the fabric by replaying what it wrote.

    stet build -o tmp/knitpass
    tmp/knitpass split examples/winter.chart --out tmp/winter.passes --preview tmp/winter.png
    tmp/knitpass list tmp/winter.passes           # each move, and the needles that it selects
    tmp/knitpass replay tmp/winter.passes         # the chart that the passes knit
    tmp/knitpass replay tmp/winter.passes --back  # its backing

`--backing` is `birdseye` (the default), `stripes` or `checks`. An input can be `-`, for standard input. The exit code is 1 for a bad chart or pass file, 2 for a bad command line or unreadable input, and 3 if output couldn't be written.

## A chart
    # Comments may come before the line "chart".
    yarn o #f4efe2 left
    yarn x #24467a left
    chart
    oxoxo
    xxooo

Each yarn has a symbol, which is any visible ASCII character, and a color. If it has no starting side, the first yarn starts on the left, the second on the right, and so on. The bottom row is knitted first. `list` shows that chart's passes as:

    row 1
      > o b.BfB
      < empty
      > x fB.b.
    row 2
      < o fbfbf
      > empty
      < x bfbfb

`f` is a front needle, `b` a back needle and `B` both. Starting x on the right would save both empty moves.

## The machine
It has a front and a back row of needles, and one carriage, which starts on the left. In a pass, the carriage takes one yarn across and leaves it on the far side. If every yarn that it still needs is on the other side, it crosses empty.

A selection has a bit for each needle, in the order that the pass meets them: front, back, front, back from the left, and the exact reverse on the way home. [src/pass_file.stet](src/pass_file.stet) describes the file, and [src/needles.stet](src/needles.stet) has the vector code.

## Speed
On four cores, with the text going to a file:

| | `split` | `replay` | `list` | Memory |
|-|-|-|-|-|
| A sweater panel, with its preview | 5 to 9 ms | 2 to 3 ms | 2 to 3 ms | 3 MB |
| A million rows of 420 stitches, with none | 0.3 s | 0.3 s | 0.5 s | 18 MB |

Most of a panel's time goes on starting the program and waiting for the disk, and most of the long chart's on writing.

Long files are handled in pieces, on all cores. Input from a pipe is held in memory, and so is a chart whose rows don't all end alike, as when some have trailing spaces. So are the passes, if they get a preview or don't go straight to an ordinary file. The preview is compressed from its stitches, without drawing its pixels ([src/bands.stet](src/bands.stet)).

## What's proved
- The planner sorts a row's yarns, and no others, into those that last stopped beside the carriage and those across from it. It plans the next row with just those yarns on the other side, and the carriage where the row's number of moves leaves it.
- The simulated machine accepts a pass exactly when its yarn and the carriage are on the side where it starts.
- Where rows were checked apart from the rest, on a guess of where the carriage and their yarns start, the machine takes them exactly when that guess was right.

These are proved of plain versions, which the program doesn't run. That its fast code agrees with them is only tested.
- In a row's plan, each yarn that it's given makes exactly one pass, which starts with the carriage on the side where that yarn last stopped.
- From where a row starts, no other order would knit it in fewer moves.
- The backing gives every back needle one of the row's yarns.

The code that finds a row's yarns, lays out its moves and packs the selections isn't proved. Instead, **every split is checked as it runs:** the simulated machine knits each batch of rows before it's written. Every needle has to be knitted exactly once in each row, every yarn has to start where it stopped, and the front has to equal the chart.

## What's only tested
That a selection has exactly its yarn's needles, reading charts, refusing damaged files, the checksums, the machine's count of stitches, the backing's patterns, the replayed chart, the listing, the preview, and saving safely through a crash. So is the rule that no order needs fewer moves over a whole chart, which is compared with a search of every order of four yarns.

The tests compare the passes, the printed text, the faults and the preview's pixels with those of plain versions ([src/plain.tests](src/plain.tests), [src/preview.tests](src/preview.tests)), on real, generated and damaged input. Scripts also knit the built program's files with a separate reader, in Python, and run a million rows through it.
