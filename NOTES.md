# Notes

## Open questions about the spec
- **May `-o /dev/stdout >> notes.txt` add to a file that's neither passes nor a PNG?** It doesn't replace the file, but it would spoil a chart just as well. So for now, a file that such a name leads to is judged like any other, and refused.

## Rules that must always hold
1. Every front stitch is knitted exactly once, in its charted color.
2. A yarn always starts a pass on the side where it last stopped, and the carriage is there to take it.
3. Replaying the passes reproduces the chart, gaps included. With `--repeat AxU`, it shows the chart exactly A times across and U times up.
4. No loop is dropped, and nothing is knitted on air. In each row, the needles in work are exactly the charted stitches, and each is knitted once on each bed.
5. No other order of the yarns would need fewer empty moves.
6. A chart with a mistake in its form, or a damaged pass file, is refused with the place of the fault, and never knitted as something else.
7. `split` never replaces a file unless it's empty, a pass file or a PNG, and I never get half a pass file.
8. A chart with no gap line gives the same passes, text and picture as it did before pieces could be shaped, as fast.
9. Every chart gives the same passes and text as it did in earlier versions, as fast. Its picture is the same too, but for the background that keeps a gray yarn from looking like a gap.
10. Once splits to the same `--out` and `--preview` have all ended with 0, the passes and the picture are from one of them. None fails because of another.
11. After Ctrl-C, SIGTERM or SIGHUP, no temporary file stays, and each output is the old one or a whole new one.

## Other rules
- Only the yarns that a row shows on the front make a pass in it. Each makes one, across the whole machine, and "fewest empty moves" is among the orders of those passes.
- An empty move carries no yarn, and casting on or off takes no move and no yarn.
- Each section is backed only by the yarns that it shows. The patterns count from the chart's left edge and bottom row, gaps included.
- Yarns that wait on the same side take their passes in the order of the legend, and the backing's turns go in that order too. A section of one color has a plain back.
- Starting sides are taken as given, and aren't searched for the best choice.
- A yarn that the chart lists and never uses makes no pass.
- A chart is refused for a malformed or second gap line, for a symbol that's both a yarn's and the gap's (at the later line), and for a row with only gaps.
- A section above the bottom row needs a stitch directly beneath one of its own. That's only reported if the chart has no other fault, for the topmost and then the leftmost such section, with the column of its first stitch.
- A repeated piece is knitted as if its copies had been pasted into one chart. So sections run on over the joins, and the backing's pattern counts from the whole piece's left edge and bottom row.
- With `--repeat`, the chart's own mistakes are reported first (exit code 1), even one that a neighboring copy would mend. Next comes a piece that's too large (2), whose gaps count toward its size. Last is a section on air where two copies meet (1), with the line of the chart's bottom row and the column in the chart of the leftmost such section.
- The numbers in `--repeat` may have leading zeros, so `01x01` is `1x1`.
- Spaces at the end of a line, blank lines after the last row, CR LF and a byte-order mark are ignored. A blank line among the rows is refused.
- `split` only draws a preview if `--preview` is given. It saves the passes first, so if the preview fails, they're still saved and the exit code isn't 0, and an older preview stays. Its summary goes to standard error.
- `split` won't write over a file that it can't read (exit code 3).
- If a file that may not be replaced turns up at the preview's name once the passes are being saved, it's refused as usual, but the passes stay saved.
- The preview shows the back turned over, and `replay --back` charts it as seen through the front. A large fabric is drawn with smaller stitches, down to one pixel each.
- The preview shows the background at each gap, and the stitches along a shaped edge are whole. It and the summary have the chart's full width.
- A preview is its picture: the size, the palette and every pixel. How it's compressed may change between versions.
- If an input file's size or time changes while it's being read in parts, the command stops with exit code 2, and `split` saves nothing. A write that began before the command did, or in the same tick of the disk's clock as the one before it, can be missed.
- `replay` and `list` check the whole file before they print any of it, and then read it again. If its bytes have changed by then, they stop in the same way, and may have printed a part.
- `replay` and `list` print the gap line after the yarns, even if no row has a gap. Versions from before shaping refuse any file that has one.
- `replay` refuses a file that casts on a needle in work, casts off one that isn't, or has an outline that `split` would refuse, and names the byte where that row starts. For a needle that's missed, doubled or selected out of work, it names the byte where the row ends.
- `list` checks a file's format and checksum, but not the machine's rules, so that it can show a file that `replay` refuses. It then exits with 0, and shows a needle that's selected out of work like any other. To both, a file that's too short to hold even one pass is cut short.
- If a pass's symbol is a space or a control character, which no yarn's can be, `list` shows its number, as in `\x1b`.
