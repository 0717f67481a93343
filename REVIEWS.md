# Reviews

## Independent review, 2027-01-07

### Put to the owner
Each of these was tried, and the owner has since settled it as the program behaves now.
- **A chart that's cut off after a row is knitted as a shorter one.** `head -n 30 examples/winter.chart | knitpass split - -o p` exits with 0, and the piece lacks its bottom 31 rows. Only the summary's size shows it. A chart could be made to state its height, or to close with a line of its own.
- **If the preview can't be saved, an older one stays beside the new passes.** The exit code says so, but the picture then shows another fabric. The old one could be removed, or the passes kept back.
- **`list` exits with 0 for a file that the machine can't knit,** and doesn't mark the bad move. Only `replay` says whether a file is safe to knit.
- **Starting sides aren't searched,** so "fewest empty moves" is for the sides that the chart gives. README.md's sample has two that another threading would save. The summary could suggest better sides.

### What was tried
- About 3,400 generated charts, against a model in Python: 1 to 94 yarns, 1 to 250,000 stitches wide, up to 6 MB, with each line ending, trailing spaces and byte-order marks. The front, the back of every row, the fewest empty moves and samples of the preview's pixels all agreed. So nothing was found in the gaps that README.md names: whole files, and the backs that aren't checked as it runs.
- Three damaged copies of each pass file were all refused, and none caused a panic once its checksum was mended. A wrong stitch in each chart was reported at its line and column.
- Odd legends and control characters, a chart within a chart, 20 million stitches across and 10 million rows. None took over 2 s.
- Links, named pipes, devices, closed streams, partly read input, a failed write, Ctrl-C, one core, and the program piped into itself.
- The claims, against what README.md says of them, and the list of guards.

### Bugs, worst first
All four were fixed in the commits that follow the review.

1. **A chart can be overwritten.** `cat c | knitpass split - -o c` and `knitpass split <(cat c) -o c` replace the chart with its passes, and `-p c` with its preview. `knitpass split -o *.chart`, in a folder of two charts, replaces the first. All exit with 0. They should be refused, by rule 7 of NOTES.md.
2. **A chart that's saved during a split is knitted as a mix of old and new.** Split 400,000 rows of `a`, and 20 ms later overwrite the file in place with as many rows of `b`. It exited with 0, and the passes had 294,723 rows of `a` and 105,276 of `b`, and one of both. They should knit one version or be refused, by rule 3.
3. **A whole pass file is called cut short if enough of its rows have no pass.** Take one that's 40 wide, with one good row, two rows of no moves and the right checksum. `replay` and `list` both said "byte 49: the file is cut short". `replay` should name the missed needles at byte 43, by rule 6, and `list` should show the file, as NOTES.md says.
4. **`list` prints a pass's symbol as it is, even if that's a control character.** With the right checksum, a symbol of 0x0a split its move over two lines, and 0x1b and 0x9b reached the terminal as escape codes. Each move should be one line of visible text, since such a file is what `list` is for.
