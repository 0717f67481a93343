# Notes

## Open questions about the spec
There are none.

## Rules that must always hold
1. No loop is dropped, and nothing is knitted on air. In each row, the needles in work are exactly the charted stitches. Each is knitted exactly once on each bed, and on the front in its charted color.
2. A yarn always starts a pass on the side where it last stopped, and the carriage is there to take it.
3. Replaying the passes reproduces the chart, gaps included. With `--repeat AxU`, it shows the chart exactly A times across and U times up.
4. Each yarn that a row shows on the front makes one pass in it, across the whole machine, and no other yarn does. No other order of those passes would need fewer empty moves. Starting sides are taken as given, and aren't searched for the best choice.
5. A chart with a mistake in its form, or a damaged pass file, is refused with the place of the fault, and never knitted as something else.
6. `split` never replaces a file unless it's empty, a pass file or a PNG.
7. However a split ends, each output file is the old one or a whole new one. After Ctrl-C, SIGTERM or SIGHUP, no temporary file stays either.
8. Once splits to the same `--out` and `--preview` have all ended with 0, the passes and the picture are from one of them. None fails because of another.

## Other rules
These are the ones that neither SPEC.md nor README.md gives.

### Charts
- Spaces at the end of a line, blank lines after the last row, CR LF and a byte-order mark are ignored. A blank line among the rows is refused.
- A chart is refused for a malformed or second gap line, and for a symbol that's both a yarn's and the gap's (at the later line).
- A section with no stitch beneath it is only reported if the chart has no other fault. The topmost and then the leftmost is named, by the column of its first stitch.
- With `--repeat`, the chart's own mistakes are reported first (exit code 1), even one that a neighboring copy would mend. Next comes a piece that's too large (2), whose gaps count toward its size. Last is a section on air where two copies meet (1), with the line of the chart's bottom row and the column in the chart of the leftmost such section.
- The numbers in `--repeat` may have leading zeros, so `01x01` is `1x1`.
- Yarns that wait on the same side take their passes in the order of the legend, and the backing's turns go in that order too. A section of one color has a plain back.

### Saving
- `split` won't write over a file that it can't read (exit code 3). A file that `/dev/stdout` leads to is judged like any other, so `-o /dev/stdout >> notes.txt` is refused unless that file is empty, a pass file or a PNG.
- `split` saves the passes before the preview. If the preview then fails, the exit code isn't 0, but the new passes stay, and so does an older preview. That also goes for a file that may not be replaced, and turns up at the preview's name once the passes are being saved.
- The summary goes to standard error.

### The preview
- The preview shows the back turned over, and `replay --back` charts it as seen through the front. A large fabric is drawn with smaller stitches.
- The stitches along a shaped edge are whole. The preview and the summary have the chart's full width.
- A preview is its picture: the size, the palette and every pixel. How it's compressed may change between versions.

### `replay` and `list`
- Both check the whole file before they print any of it, and then read it again. If its size, time or bytes change while it's read in parts, they stop with exit code 2, and may have printed some of it. They can miss the same writes that README.md says `split` can. To both, a file that's too short to hold even one pass is cut short.
- Both print the gap line after the yarns, even if no row has a gap.
- `replay` refuses a file that casts on a needle in work, casts off one that isn't, or has an outline that `split` would refuse, and names the byte where that row starts. For a needle that's missed, doubled or selected out of work, it names the byte where the row ends.
- `list` checks a file's format and checksum, but not the machine's rules, so that it can show a file that `replay` refuses. It then exits with 0, and shows a needle that's selected out of work like any other.
- If a pass's symbol is a space or a control character, which no yarn's can be, `list` shows its number, as in `\x1b`.
