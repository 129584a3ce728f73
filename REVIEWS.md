# Reviews

## 2027-01-07, at 4946500

**No bug found.**

### What was tried
- **A separate model,** written for this review, on 2,000 random tables and bounds, with 0 to 4 threads, every `scan`, `--proved`, `--no-merge` and small `--memory`. Verdicts, lengths of failures, safe steps and merged counts of states all agreed. Twelve `--no-merge` counts were lower than the model's, and agreed once the model also gave a new object the first free name.
- **The flood against `--proved`,** on 770 exhausted searches of up to 6 objects and 4 million states. The reports were the same. Floods larger than that were only run for time and memory.
- **The printed steps** of 400 failures in bounds of up to 7 objects were replayed by test/replay.py's model. The bounds that 600 reports named were run, and all failed.
- **The last ticket.** 137 failures of tables that scan a field at a time gave the same report as the build before it, but for the new line. None took more than 0.6 s longer.
- **Memory and cores.** 290 runs with limits from 3M to 160M stayed within 14 MB of them. Those that took under a second gave the same report on fewer cores. Floods of up to 8 billion states took at most 7 s.
- **Input and output.** Odd sizes and options, a byte order mark, CR LF, lone CRs, tabs, a table given twice, one of 128K and one a byte longer, links, slow pipes, a report fed back in, a full or closed output, and signals in mid-search.

### Gaps for the owner to decide
README.md or NOTES.md names each of these, so none is counted as a bug. The first two use this table, a deletion barrier that misses some writes:

    new objects: gray
    rescan roots: no
    gray  | white | any              | old
    white | white | nil, white, gray | old

1. **The default bounds can pass a wrong barrier.** That table is exhausted with the defaults, even with `--proved`, and fails in 11 steps with `--objects 4`. The flood exhausts 4 objects in well under a second, so should 4 be the default without threads?
2. **An unfinished report can miss a smaller failure that fits.** With `--objects 4 --fields 3 --proved --memory 64M` it's unfinished, and names no smaller bounds. With `--fields 1` and the same limit it fails. Should the smaller searches go on to more objects after one of them is unfinished?
3. **A table that leaves out `scan` gets the most forgiving one.** barriers/dijkstra.txt and barriers/steele.txt are exhausted, and both fail in 6 steps with `scan: black last`. The report doesn't say which was assumed. Should it?
4. **The line about smaller bounds can differ from the ticket's numbers.** This is the open question in NOTES.md. barriers/dijkstra.txt with `scan: black last` writes only `A.0`, and the line names `--objects 2 --fields 2`. With `--fields 1` it is exhausted, so the ticket's numbers would have misled. It also happens with `black first`. The line differed on 22 of 1,300 failures, and never with `scan: whole`.
