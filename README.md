# knitpass

knitpass turns a color chart for a sweater into instructions for a knitting machine that has a front and a back row of needles. The machine knits one yarn at a time, so each row of the chart becomes several *passes*, and each pass selects the needles for one yarn. The front needles knit the chart, and the back ones knit a patterned backing. knitpass orders the yarns so that the machine's carriage makes the fewest empty moves.

## A first chart
This is [examples/first.chart](examples/first.chart). It lists two yarns, and then has a symbol for each stitch.

    # Two rows of five stitches, in cream and navy.
    yarn o #f4efe2 left
    yarn x #24467a left
    chart
    oxoxo
    xxooo

From the project's folder, build the program with `stet build -o tmp/knitpass`. Then `split` saves the chart's passes, draws both faces of the fabric as a PNG, and prints a summary:

    $ tmp/knitpass split examples/first.chart --out tmp/first.passes --preview tmp/first.png
    5 x 2 stitches, 4 passes, 2 empty moves

`list` shows each move of the carriage, starting with the bottom row, which is knitted first:

    $ tmp/knitpass list tmp/first.passes
    yarn o #f4efe2 left
    yarn x #24467a left
    row 1
      > o b.BfB
      < empty
      > x fB.b.
    row 2
      < o fbfbf
      > empty
      < x bfbfb

A pass has its direction, its yarn and a mark for each column. The mark is `f` if it knits the front needle, `b` for the back one, `B` for both and `.` for neither. Starting x on the right would save both empty moves.

`replay` knits the passes on a simulated machine, and prints the chart that comes out:

    $ tmp/knitpass replay tmp/first.passes
    yarn o #f4efe2 left
    yarn x #24467a left
    chart
    oxoxo
    xxooo

Add `--back` to see the backing instead. For a larger chart, try [examples/winter.chart](examples/winter.chart).

## How far you can trust it
For the rows that were read from the chart, it's proved that the passes select the right needles, that a yarn always starts where it stopped, and that no other order of the yarns has fewer empty moves. Every split is also knitted on the simulated machine before it's saved. Reading the chart, saving files, the listing and the preview are only tested, and there's no proof that replaying a whole file reproduces its chart. The last three sections, from [What's proved](#whats-proved) on, have the details.

## Options and exit codes
`split --backing` chooses the pattern on the back, which is `birdseye` (the default), `stripes` or `checks`. A preview is only drawn if `--preview` is given. Any command's input can be `-`, for standard input.

The exit code is 1 for a bad chart or pass file. It's 2 for a bad command line, unreadable input or a repeat that's too large, and 3 if output couldn't be written.

## Writing a chart
Each yarn has a symbol, which is any visible ASCII character, and a color. It may also name the side where it starts. If it has none, the first yarn starts on the left, the second on the right, and so on. A comment starts with `#`, and may come anywhere before the line `chart`.

**A chart that's cut off after a row knits a shorter piece,** with no error, since a chart doesn't state its height. Check the size in the summary.

## Shaping
A line `gap SYMBOL`, anywhere before `chart`, names the symbol for "no stitch here". It isn't a yarn, and doesn't count when starting sides alternate. Rows still all have one width. This is [examples/sweater_front.chart](examples/sweater_front.chart):

    # A doll's sweater front, with armholes and a neck.
    yarn o #f4efe2
    yarn x #24467a
    yarn r #c23b32
    gap .
    chart
    ....xxxxxx...........rrrrrr....
    ....xxxxxx...........rrrrrr....
    ....xxxxxx...........rrrrrr....
    ....xxxxxx...........rrrrrr....
    ....oooooo...........oooooo....
    ....ooooooo.........ooooooo....
    ....oooxooox.......xoooxooo....
    ....ooooooooo.....ooooooooo....
    ....ooooooooooooooooooooooo....
    ....ooooooooooooooooooooooo....
    ....oooxoooxoooxoooxoooxooo....
    ...ooooooooooooooooooooooooo...
    ..ooooooooooooooooooooooooooo..
    ooooooooooooooooooooooooooooooo
    oxoxoxoxoxoxoxoxoxoxoxoxoxoxoxo
    ooooooooooooooooooooooooooooooo
    ooorooooorooooorooooorooooorooo
    oorrrooorrrooorrrooorrrooorrroo
    orrrrrorrrrrorrrrrorrrrrorrrrro
    oorrrooorrrooorrrooorrrooorrroo
    ooorooooorooooorooooorooooorooo
    ooooooooooooooooooooooooooooooo
    oxoxoxoxoxoxoxoxoxoxoxoxoxoxoxo
    ooooooooooooooooooooooooooooooo
    xxxxxxxxxxxxxxxxxxxxxxxxxxxxxxx
    xxxxxxxxxxxxxxxxxxxxxxxxxxxxxxx

A *section* is an unbroken run of stitches in a row, so a neck has two. Every row needs a stitch, and every section above the bottom row needs one directly beneath at least one of its own.

Each section is backed only by the yarns that it shows, so shoulders that have their own yarns, like the top four rows here, have no strand across the neck. The patterns count from the chart's left edge and bottom row, gaps included, so narrowing doesn't shift them. `replay` shows the gap's symbol at each gap, and the preview shows the background. `list` shows where the neck begins as:

    row 19
      set .............-----.............
      > o ....BBBBBBBBB.....BBBBBBBBB....

`-` is a column that's cast off, and `+` one that's cast on.

The preview's background is the gray `#8a8d91`. From about 1,150 by 1,150 stitches, each stitch is one pixel with no shading. If such a chart has a gap line and lists a yarn near that gray, it gets a background that's near none of its yarns. Colors are *near* if their red, green and blue each differ by less than 32.

## Repeating a motif
`split --repeat AxU` knits the chart A times across and U times up, as one piece. A and U are from 1 to 10000. This is [examples/motif.chart](examples/motif.chart):

    # A small motif, to try with --repeat.
    yarn o #f4efe2
    yarn x #24467a
    yarn r #c23b32
    chart
    ooo
    oxr
    xxo

After `tmp/knitpass split examples/motif.chart --out tmp/swatch.passes --repeat 3x2`, `replay` shows these rows:

    ooooooooo
    oxroxroxr
    xxoxxoxxo
    ooooooooo
    oxroxroxr
    xxoxxoxxo

The passes, the summary and the preview are what you'd get by pasting the copies into one chart. So gaps repeat like stitches, stitches that meet at a join are in one section, and the backing's pattern runs on over the joins.

The chart has to be good by itself, and a mistake is reported where you wrote it. The piece's width times its height may be at most 100,000,000. `--repeat 1x1` is the same as leaving the option out, and has no limit.

**To be repeated up, a shaped motif has to stand on its own top row.** Each section of its bottom row needs a stitch of the top row beneath it, or it would be knitted on air. If one has none, `split` names it and exits with 1.

## The machine and the pass file
The machine has a front and a back row of needles, and one carriage, which starts on the left. In a pass, the carriage takes one yarn across and leaves it on the far side. If every yarn that it still needs is on the other side, it crosses empty.

A shaped piece starts with no needles in work. Before a row's moves, the machine casts on each column that gains a stitch and casts off each that loses one, on both beds, with no move and no yarn. A pass still crosses the whole machine, and the top row stays on the needles.

A selection has a bit for each needle, in the order that the pass meets them: front, back, front, back from the left, and the exact reverse on the way home. [src/pass_file.stet](src/pass_file.stet) describes the file, and [src/needles.stet](src/needles.stet) has the vector code.

A shaped piece's file lists the gap after the yarns, as its symbol, three zeros and `G`. Versions from before shaping refuse that as an impossible yarn. A row that casts anything on or off begins with `=` and two bits for each column from the left, which are 1 for on, 2 for off and 0 for neither.

## Your files
**An output only replaces a file that's empty, a pass file or a PNG.** Those two are known by their first bytes, so a damaged one can be replaced. For any other file, `split` exits with 2 and saves neither output. It looks before it starts, and again just before each output takes its name. Pipes and devices are simply written to.

**Splits to the same `--out` and `--preview` may run at once.** When they've all ended with 0, the passes and the picture are from one of them. None waits for another, and there's no lock file. A split that finds that just one of its two files has been replaced saves that one again.

**Ctrl-C, SIGTERM and SIGHUP leave no temporary file,** and each output is the old one or a whole new one. So new passes may be left beside an old preview. The program ends by that signal within about a second, unless the signal is ignored, as under `nohup`.

A harder kill also leaves each output old or whole, but may leave a hidden file beside it, named like `.NAME.….saving~` and as large as the output. That goes for SIGKILL, Ctrl-\, a crash, a power cut, and a second Ctrl-C before the first has taken effect. It's safe to delete once no split is running, and the next split to that name usually does.

**Let a chart finish saving before you split it.** If a file's size or time changes while `split` reads it, `split` stops with 2 and saves nothing, or reads it again if it's no more than 4 KB. But nothing in a chart says that it's half saved, and one long write in place sets the time only as it begins. So a write that's already under way when `split` starts can be missed, and then old and new rows are knitted as a mix, with exit code 0. So can one in the same tick of the disk's clock as the write before it, and one that puts the time back. Saving under another name and then renaming is always safe.

## Speed and memory
These times were measured on four cores, with the text going to a file.

| | `split` | `replay` | `list` | Memory |
|-|-|-|-|-|
| A sweater panel, with its preview | 5 to 9 ms | 2 to 3 ms | 2 to 3 ms | 3 MB |
| A million rows of 420 stitches, with none | 0.3 s | 0.3 s | 0.5 s | 18 MB |
| The same with a neck, casting on or off in every row | 0.7 s | 0.3 s | 0.6 s | 19 MB |
| A motif that's repeated to 10,000 by 10,000 | 0.15 s | 0.1 s | 0.5 s | 200 MB |

Most of a panel's time goes on starting the program and waiting for the disk, and most of the long chart's on writing. Each section takes some time of its own, so a million rows of lace, with 140 in each, take 2 s to split.

Long files are handled in parts, on all cores. Input from a pipe is held in memory, and so is a repeated piece. So is a chart whose rows don't all end alike, as when some have trailing spaces, or all have more than one byte before the line feed, such as two spaces, or a space and CR LF. For 300,000 rows, that takes 261 MB instead of 14 MB.

The passes are held in memory if they get a preview, don't go to an ordinary file, or have rows so wide that splitting them would hold up Ctrl-C (from about 2 million stitches in two yarns, or 240,000 in 93). The preview is compressed from its stitches, without drawing its pixels ([src/bands.stet](src/bands.stet)).

## What's proved
These are about the code that the program runs, for any width and any number of yarns. `stet prove --list-claims` has their exact words. A *batch* is some rows that are split together, and a *casting* is the columns that a row casts on and off.

**Repeating** ([src/tiling.stet](src/tiling.stet))
- A good motif's repeat is refused for just two reasons, and always for those: the piece is over the limit, or the motif is repeated up and can't stand on its own top row.
- Otherwise the piece that's laid out has the motif's legend, and its stitches and gaps exactly A times across and U times up. None of its sections is on air.

**Splitting**
- The yarns that are found in a row are just those that it shows. The search gives up exactly when one of its stitches is neither a listed yarn nor a gap ([src/yarn_set.stet](src/yarn_set.stet)).
- Each of a row's yarns makes exactly one pass, which starts with the carriage on the side where that yarn last stopped, and no other yarn moves ([src/planner.stet](src/planner.stet)).
- From the chart's starting sides, no other order of those passes has fewer empty moves, in a row or over a whole chart, however its rows are cut into batches ([src/schedule.stet](src/schedule.stet)).
- If a row has sections with no stitch beneath them, the search finds the leftmost. Otherwise it finds none ([src/outline.stet](src/outline.stet)).
- The backing gives every stitch's back needle one of the yarns that its section shows: the one whose turn it is in the pattern. With no gap line, the section is the row ([src/backing.stet](src/backing.stet), [src/shaper.stet](src/shaper.stet)).
- A selection has exactly its yarn's needles, front and back, in both directions, and no bit is set after the last needle's ([src/needles.stet](src/needles.stet)).
- A batch's bytes are just its planned moves, with those selections, and its castings. A row casts on just the columns that gain a stitch, and casts off just those that lose one ([src/packer.stet](src/packer.stet)).
- So a row's selections take each stitch's two needles exactly once, and none at a gap, provided that no symbol is in the legend twice.

**The simulated machine, which checks every split and every replay** ([src/machine.stet](src/machine.stet))
- Its test of a move passes exactly when the carriage, and the yarn if there is one, are on the side where the move starts.
- It only accepts a row if each pass starts where that yarn last stopped, and each move, empty or not, where the carriage did. It only reports that the carriage is on the other side if some move doesn't.
- It only accepts a row whose passes select every needle in work exactly once, and no other. It only reports a needle that's missed, doubled or out of work if the row has one.
- Only a row's casting changes the needles in work. A row is refused if it casts on a needle in work, casts off one that isn't, or leaves none in work. Above the bottom row, it's also refused if one of its sections has no stitch beneath it ([src/in_work.stet](src/in_work.stet)).
- A long file is checked in parts, each on a guess of where the carriage and its yarns start, and of which needles are in work. The test of that guess passes exactly when it's right.

**Replaying**
- In a row that the machine accepted, each stitch is given the yarn of the pass that selects its needle, on either bed. In a shaped piece, a needle that no pass selects is given the gap ([src/fabric.stet](src/fabric.stet)).

**Where the proofs stop.** There's no proof that replaying a whole file reproduces its chart. Each proof covers one step, in memory, and says nothing of a call that panics. They don't cover:
- reading the chart: its legend, its rows and their order, and refusing a bad one, which includes trying every row against the one beneath
- reading `--backing` and `--repeat`, and handing them on
- handing a repeated piece to the splitter as text, and the line and column that are named for a join on air
- sharing the batches among the cores, and putting them back in order
- that the machine starts with each yarn on its listed side and a shaped piece's needles out of work, is given every row of a file, and accepts every good row
- that the packer and the machine agree on how a row's bytes are laid out, which is checked on every split
- the header and the checksum, laying out the replayed rows as text, and saving.

## What's checked as it runs
The simulated machine knits each batch of every split before it's written. If any of these is false, the program panics and saves no pass file.
- The header reads back, every casting can be made, just the needles in work are knitted in each row, once each, and the carriage and every yarn start where they stopped, from one batch to the next too.
- The front equals the rows that were read from the chart, gaps included. So the needles in work are exactly the charted stitches. With `--repeat`, it's compared with the piece that the splitter was handed, and not with the motif.
- No row has a needless pass or a needless empty move.
- The back of each batch's first row is the pattern that was asked for. The other rows' backs are left to the proof, since comparing them all would slow a long split by about 7%.
- The moves that the machine made of what's written add up to the plan's. The summary has the machine's counts.

## What's only tested
All that the proofs don't cover is only tested. So is refusing a bad chart or a damaged file with the place of the fault, and so are the listing, the preview, which files may be replaced, splits that run at once, stopping at a signal, noticing an input that changes while it's read, and saving safely through a crash.

The tests compare the passes, the printed text, the faults and the preview's pixels with those of plain versions ([src/plain.tests](src/plain.tests), [src/preview.tests](src/preview.tests), [src/test_only/carriage.stet](src/test_only/carriage.stet)), on real, generated and damaged input. They compare a repeat's passes, summary and preview with those of the pasted chart. They compare the number of moves with a search of every order of four yarns. Scripts also knit the built program's files with a separate reader, in Python, and run a million rows through it, with and without shaping, and repeats of the largest size.

On a simulated machine, a split is paused before each of its file operations, to run another split, send a signal, or put a file at its output's name. Scripts try splits at once, and signals, on the built program too.

`stet prove` checks the proofs, and `stet test --scripts` runs the tests and the scripts.
