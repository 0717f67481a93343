# Notes

## Open questions about the spec
The spec is a short brief and the machine is invented, so these were decided here.
- **Which yarns make a pass in a row?** Only those that the row shows on the front, and they share its backing. The other reading, where every yarn of the chart knits in every row, would make a thicker fabric and many more passes.
- **What does an empty move carry?** Nothing. There's one carriage, and it crosses alone to fetch a yarn that's parked on the far side. No yarn moves without knitting.
- **May a yarn make two passes in a row to save an empty move?** No. Each of a row's yarns makes one, and "fewest empty moves" is among the orders of those passes. An extra pass would cross the machine just as the empty move does.
- **Are pieces shaped?** No. A chart is a rectangle, since the brief gives the machine no way to add or drop a stitch.
- **Is a preview its picture, or its file's bytes?** Its picture: the size, the palette and every pixel. How it's compressed may change between versions.

## Rules that must always hold
1. Every front stitch is knitted exactly once, in its charted color.
2. A yarn always starts a pass on the side where it last stopped, and the carriage is there to take it.
3. Replaying the passes reproduces the chart.
4. The backing has no holes and no doubled stitches: every back needle is knitted exactly once in each row.
5. No other order of the yarns would need fewer empty moves.
6. A chart with a mistake in its form, or a damaged pass file, is refused with the place of the fault, and never knitted as something else.
7. My chart is never overwritten, and I never get half a pass file.

## Other rules
- Yarns that wait on the same side take their passes in the order of the legend, and the backing's turns go in that order too. A row of one color has a plain back.
- Starting sides are taken as given, and aren't searched for the best choice.
- A yarn that the chart lists and never uses makes no pass.
- Spaces at the end of a line, blank lines after the last row, CR LF and a byte-order mark are ignored. A blank line among the rows is refused.
- `split` only draws a preview if `--preview` is given. It saves the passes first, so if the preview fails, they're still saved and the exit code isn't 0. Its summary goes to standard error.
- `split` won't write over a file that has the line `chart`, unless it's a pass file or a PNG, nor over one that it can't read. It replaces any other.
- The preview shows the back turned over, and `replay --back` charts it as seen through the front. A large fabric is drawn with smaller stitches, down to one pixel each.
- If an input file's size or time changes while it's being read in parts, the command stops with exit code 2, and `split` saves nothing. A write that began before the command did, or in the same tick of the disk's clock as the one before it, can be missed.
- `replay` and `list` check the whole file before they print any of it, and then read it again. If its bytes have changed by then, they stop in the same way, and may have printed a part.
- `list` checks a file's format and checksum, but not the machine's rules, so that it can show a file that `replay` refuses. To both, a file that's too short to hold even one pass is cut short.
- If a pass's symbol is a space or a control character, which no yarn's can be, `list` shows its number, as in `\x1b`.
