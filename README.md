# knitpass

Splits a multicolor sweater chart into packed needle selections, one for each pass of a yarn, with a patterned backing woven in. It orders the yarns for the fewest empty moves, and draws both faces of the fabric by replaying what it wrote.

    stet build -o tmp/knitpass
    tmp/knitpass split examples/winter.chart --out tmp/winter.passes --preview tmp/winter.png
    tmp/knitpass list tmp/winter.passes           # each move, and the needles that it selects
    tmp/knitpass replay tmp/winter.passes         # the chart that the passes knit
    tmp/knitpass replay tmp/winter.passes --back  # its backing

`--backing` is `birdseye` (the default), `stripes` or `checks`. An input can be `-`, for standard input. The exit code is 1 for a bad chart or pass file, 2 for a bad command line or unreadable input, and 3 if output couldn't be written.

## A chart
    # Comments may come before the line "chart".
    yarn o #f4efe2 left
    yarn x #24467a left
    chart
    oxoxo
    xxooo

Each yarn has a symbol, which is any visible ASCII character, and a color. If it has no starting side, the first yarn starts on the left, the second on the right, and so on. The bottom row is knitted first. `list` shows that chart's passes as:

    row 1
      > o b.BfB
      < empty
      > x fB.b.
    row 2
      < o fbfbf
      > empty
      < x bfbfb

`f` is a front needle, `b` a back needle and `B` both. Starting x on the right would save both empty moves.

## The machine
It has a front and a back row of needles, and one carriage, which starts on the left. In a pass, the carriage takes one yarn across and leaves it on the far side. If every yarn that it still needs is on the other side, it crosses empty.

A selection has a bit for each needle, in the order that the pass meets them: front, back, front, back from the left, and the exact reverse on the way home. [src/pass_file.stet](src/pass_file.stet) describes the file, and [src/needles.stet](src/needles.stet) has the vector code.

A sweater front of 200 by 300 stitches takes 3 ms, or 0.1 s with its preview. A chart of 100 million stitches in six colors takes 0.4 s and 450 MB, or 2.6 s with its preview.

## What's proved
- Given a row's front and back, a selection picks a needle exactly if its stitch has that yarn's color, in either direction.
- In a row's plan, each yarn that it's given makes exactly one pass, which starts with the carriage on the side where that yarn last stopped. The next row is planned from where this one ends.
- From where a row starts, no other order would knit it in fewer moves.
- The backing gives every back needle one of the row's yarns.
- The simulated machine accepts a pass exactly when its yarn and the carriage are on the side where it starts.

The code that finds a row's yarns, joins these parts and writes the file isn't proved. Instead, **every split is checked as it runs:** before anything is saved, the simulated machine replays the file. Every needle has to be knitted exactly once in each row, every yarn has to start where it stopped, and the front has to equal the chart.

## What's only tested
Reading charts, refusing damaged files, the machine's count of stitches, the backing's patterns, the listing, the preview, and saving safely through a crash. So is the rule that no order needs fewer moves over a whole chart, which is compared with a search of every order of four yarns. A script also knits the built program's files with a separate reader, in Python.
