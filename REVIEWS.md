# Reviews

## Second review of shaping and `--repeat`, 2027-01-07
No bug was found. This one looked where the review below didn't, and that one's three questions were still open.

### For the owner to decide
No rule forbade any of these, and each was seen. The first three have since been fixed.
- **Two splits at once can leave one's passes beside the other's preview.** Split examples/winter.chart with `--backing stripes` and with `checks` at the same time, to the same `-o` and `-p`. Both always exited with 0 and both files were whole, but in 57 tries of 200 the picture showed the backing that the passes don't knit. Splits to one file could take turns.
- **An interrupted split leaves a large hidden file.** Ctrl-C, 0.08 s into a million rows of 420 stitches, left 190 MB in `.p.af63ed4c8602096f.saving~`, beside `-o p`. SIGTERM and SIGHUP did likewise. The next split to `p` removed it, but one to another name didn't. It could be removed on the way out.
- **In a large preview, a yarn of the background's gray looks like a gap.** From about 1,150 by 1,150 stitches, each is one pixel with no shading, so `#8a8d91` is exactly the background. The background could be chosen to differ from the yarns.
- **A long chart is held in memory even if its rows all end alike, when each has two trailing spaces.** One of 121 MB took 254 MB, where 401 MB with none took 14 MB. README.md only warns of rows that end in different ways.

### What was tried
- Every pixel of 1,500 previews, and their palettes and checksums, against a renderer in Python. They had all four sizes of stitch, up to 93 yarns, ragged outlines, and widths and patterns on either side of the compressor's reach. Splitting each one's replay gave the same pass file again.
- 60,000 charts of up to 4 MB, against a parser in Python. Most had bytes changed at a row's end, at the edge of a batch, or where the first and last reads stop. Each was replayed exactly, or refused at the right line and column.
- A further 500 previews and 10,000 charts with the release build, and as many with AVX2 turned off. All agreed.
- Rules 8 and 9's "as fast", on seven charts, against the versions from before shaping and before `--repeat`. The times were much the same. The clearest loss was 3 to 8% since before shaping, for a preview of 200,000 random rows in 12 yarns.
- 710 runs with errors injected into the program's system calls, and input that wasn't in the disk's cache. Each output file was the old one or a whole new one, and no run lost output and exited with 0.
- Sockets, a terminal, pipes that don't block, and pipes that stall for 200 s. Outputs named by a descriptor, a dangling link, 255 bytes or bytes that aren't UTF-8. A replaced file kept its mode and owner.
- A chart of 5.9 GB, whose pass file of 4.5 GB replayed exactly, and was refused with one bit changed past 4 GB.
- Repeats at the size limit with previews, one stitch wide, square and one row high, with up to 93 yarns. The worst was one row of 100 million columns of lace in 93 yarns: 27 s to split and draw, and 11 GB of memory to list.

## Independent review of shaping and `--repeat`, 2027-01-07
No bug was found.

### For the owner to decide
NOTES.md allowed each of these, and each was seen. The first has since been fixed, and the owner has settled the others as the program behaves now.
- **A chart whose line `chart` isn't recognized can be overwritten.** With two charts in a folder, `knitpass split -o *.chart` replaces the first with passes, and exits with 0, if that one has `Chart` for `chart`, was saved as UTF-16, or ends its lines with CR alone. `split` would refuse to knit such a chart, but it's still someone's drawing. It could replace only pass files, PNGs and empty files.
- **A chart that's already being saved in place can be knitted as a mix.** Overwrite a million rows of `a`, 420 wide, with as many of `b` in one write, and start `split` 2 ms later. In six tries of six it exited with 0, and about a third of the rows were `a`. A chart of 300 rows was never mixed. It could read the chart a second time before it saves, at some cost in speed.
- **A shaped motif that can't stand on its own top row isn't repeated up.** That's the open question in NOTES.md. The refusals, with their lines and columns, agreed with the outline of the pasted chart.

### What was tried
- About 11,000 generated charts, plain and shaped, with and without `--repeat`, against a model in Python: 1 to 93 yarns, each backing, each line ending, and symbols that resemble the file's own marks. The pass file's bytes, the summary, the listing, both faces and samples of each stitch's pixels, at all four sizes, agreed.
- About 51,000 pass files, most of them damaged and given the right checksum, some of several MB. `replay` and `list` accepted and refused the same ones as a separate reader, at the same byte. About 10,000 charts with a mistake were refused in the same words with `--repeat` as without.
- 300 charts with no gap line gave the same passes and picture as the version from before shaping, which refuses a shaped file.
- Odd values of `--repeat`, and shaped pieces at its limit: a square, one row of lace and two columns. None took over 4 s.
- A chart that's changed or renamed over during a split, two splits to one file, a kill, a failed write, links, one core, a chart twice over, and the program piped into itself. The pass file was always the old one or a whole new one.

## Independent review, 2027-01-07

### Put to the owner
Each of these was tried, and the owner has since settled it as the program behaves now.
- **A chart that's cut off after a row is knitted as a shorter one.** `head -n 30 examples/winter.chart | knitpass split - -o p` exits with 0, and the piece lacks its bottom 31 rows. Only the summary's size shows it. A chart could be made to state its height, or to close with a line of its own.
- **If the preview can't be saved, an older one stays beside the new passes.** The exit code says so, but the picture then shows another fabric. The old one could be removed, or the passes kept back.
- **`list` exits with 0 for a file that the machine can't knit,** and doesn't mark the bad move. Only `replay` says whether a file is safe to knit.
- **Starting sides aren't searched,** so "fewest empty moves" is for the sides that the chart gives. README.md's sample has two that another threading would save. The summary could suggest better sides.

### What was tried
- About 3,400 generated charts, against a model in Python: 1 to 94 yarns, 1 to 250,000 stitches wide, up to 6 MB, with each line ending, trailing spaces and byte-order marks. The front, the back of every row, the fewest empty moves and samples of the preview's pixels all agreed. So nothing was found in the gaps that README.md names: whole files, and the backs that aren't checked as it runs.
- Three damaged copies of each pass file were all refused, and none caused a panic once its checksum was mended. A wrong stitch in each chart was reported at its line and column.
- Odd legends and control characters, a chart within a chart, 20 million stitches across and 10 million rows. None took over 2 s.
- Links, named pipes, devices, closed streams, partly read input, a failed write, Ctrl-C, one core, and the program piped into itself.
- The claims, against what README.md says of them, and the list of guards.

### Bugs, worst first
All four were fixed in the commits that follow the review.

1. **A chart can be overwritten.** `cat c | knitpass split - -o c` and `knitpass split <(cat c) -o c` replace the chart with its passes, and `-p c` with its preview. `knitpass split -o *.chart`, in a folder of two charts, replaces the first. All exit with 0. They should be refused, by rule 7 of NOTES.md.
2. **A chart that's saved during a split is knitted as a mix of old and new.** Split 400,000 rows of `a`, and 20 ms later overwrite the file in place with as many rows of `b`. It exited with 0, and the passes had 294,723 rows of `a` and 105,276 of `b`, and one of both. They should knit one version or be refused, by rule 3.
3. **A whole pass file is called cut short if enough of its rows have no pass.** Take one that's 40 wide, with one good row, two rows of no moves and the right checksum. `replay` and `list` both said "byte 49: the file is cut short". `replay` should name the missed needles at byte 43, by rule 6, and `list` should show the file, as NOTES.md says.
4. **`list` prints a pass's symbol as it is, even if that's a control character.** With the right checksum, a symbol of 0x0a split its move over two lines, and 0x1b and 0x9b reached the terminal as escape codes. Each move should be one line of visible text, since such a file is what `list` is for.
