# Notes

## Open questions about the spec
The spec is a short brief and the machine is invented, so these were decided here.
- **Which yarns make a pass in a row?** Only those that the row shows on the front, and they share its backing. The other reading, where every yarn of the chart knits in every row, would make a thicker fabric and many more passes.
- **What does an empty move carry?** Nothing. There's one carriage, and it crosses alone to fetch a yarn that's parked on the far side. No yarn moves without knitting.
- **Are pieces shaped?** No. A chart is a rectangle, since the brief gives the machine no way to add or drop a stitch.

## Rules that must always hold
1. Every front stitch is knitted exactly once, in its charted color.
2. A yarn always starts a pass on the side where it last stopped, and the carriage is there to take it.
3. Replaying the passes reproduces the chart.
4. The backing has no holes and no doubled stitches: every back needle is knitted exactly once in each row.
5. No other order of the yarns would need fewer empty moves.
6. A damaged chart or pass file is refused with the place of the fault, and is never knitted as something else.
7. My chart is never overwritten, and I never get half a pass file.
