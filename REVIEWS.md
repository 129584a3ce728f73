# Reviews

## 2027-01-07, at 8d0232d

**No bug found.** This looked where the review below didn't: at large floods, barriers that are only just safe, larger bounds with threads, and other machines.

### What was tried
- **Large floods against `--proved`.** Six searches of 76 to 468 million states gave the same report. They cover every `scan`, rows for `root`, 7 objects and 4 fields.
- **The flood with and without its shortcut for roots.** A row that can never mark, `root | gray | any | old`, turns that shortcut off. It changed no report in 63 searches of up to 12 billion states. A 64th is gap 2. Floods of up to 203 billion states finished without a panic, but nothing checked the counts of the largest.
- **Barriers that are only just safe,** made by dropping rows for as long as the bounds stayed exhausted. Of 637 such cases, some first fail with 3, 4 or 5 objects. The flood agreed with `--proved` on 601 exhausted searches of them, which include those with one object too few to fail.
- **Threads.** A separate model, which tries every renaming, agreed on 121 searches of up to 5 objects and 2.4 million states: the verdicts, the lengths of 80 failures and the other 41 counts. Those failures were as before the last ticket, but for the new line, and came about as quickly.
- **Other machines.** A build with `--no-avx512` gave the same output on 1,100 runs, with random limits of up to 16M, and on 12 large floods. `STET_CORES` from 4 to 192 changed no report, and kept within `--memory` and its margin.
- **Memory when the flood meets a loss** in a large layer and hands over. 15 runs with limits from 16M to 1G went at most 11 MB over.

### Gaps for the owner to decide
None gives a wrong verdict.

1. **An unfinished report says "may still fail" when the flood has already met a loss.** With `--objects 4 --memory 256M` this table is unfinished and names no smaller bounds, just as a safe one could be. With `--objects 4 --roots 1` it fails in 14 steps. The flood has the room: with `holder, old` in the last row, `--objects 4 --roots 1 --memory 64M` is exhausted in 0.1 s, and without it that's unfinished too. Should the report say that a failure is likely, and that more memory would show it?

       new objects: black
       rescan roots: yes
       scan: black first
       object, root | white | nil, gray, black | old
       white, gray  | white | white            | old
       black        | white | white            | holder

2. **The flood never keeps more than 4G of states for one number of objects, whatever `--memory` is.** The limit is deliberate in src/flood/store.stet, but README.md gives only the memory limit. Steele's barrier with `scan: black first` and `--objects 4 --fields 3 --roots 1` is exhausted in 19 s and 3.4G. With the row `root | gray | any | old` and `--memory 8G`, it's unfinished after 9 minutes. Going by smaller floods it would need about 6G, and under a minute. Should README.md give that limit?
3. **A machine with less room than `--memory` gives no report.** Under `ulimit -d 100000`, barriers/dijkstra.txt with `--objects 4 --proved` stops with "The program ran out of memory" and exit code 102, which README.md doesn't list. Should that be an unfinished report?

## 2027-01-07, at 4946500

**No bug found.**

### What was tried
- **A separate model,** written for this review, on 2,000 random tables and bounds, with 0 to 4 threads, every `scan`, `--proved`, `--no-merge` and small `--memory`. Verdicts, lengths of failures, safe steps and merged counts of states all agreed. Twelve `--no-merge` counts were lower than the model's, and agreed once the model also gave a new object the first free name.
- **The flood against `--proved`,** on 770 exhausted searches of up to 6 objects and 4 million states. The reports were the same. Floods larger than that were only run for time and memory.
- **The printed steps** of 400 failures in bounds of up to 7 objects were replayed by test/replay.py's model. The bounds that 600 reports named were run, and all failed.
- **The last ticket.** 137 failures of tables that scan a field at a time gave the same report as the build before it, but for the new line. None took more than 0.6 s longer.
- **Memory and cores.** 290 runs with limits from 3M to 160M stayed within 14 MB of them. Those that took under a second gave the same report on fewer cores. Floods of up to 8 billion states took at most 7 s.
- **Input and output.** Odd sizes and options, a byte order mark, CR LF, lone CRs, tabs, a table given twice, one of 128K and one a byte longer, links, slow pipes, a report fed back in, a full or closed output, and signals in mid-search.

### Gaps for the owner to decide
README.md or NOTES.md names each of these, so none is counted as a bug. The first two use this table, a deletion barrier that misses some writes:

    new objects: gray
    rescan roots: no
    gray  | white | any              | old
    white | white | nil, white, gray | old

1. **The default bounds can pass a wrong barrier.** That table is exhausted with the defaults, even with `--proved`, and fails in 11 steps with `--objects 4`. The flood exhausts 4 objects in well under a second, so should 4 be the default without threads?
2. **An unfinished report can miss a smaller failure that fits.** With `--objects 4 --fields 3 --proved --memory 64M` it's unfinished, and names no smaller bounds. With `--fields 1` and the same limit it fails. Should the smaller searches go on to more objects after one of them is unfinished?
3. **A table that leaves out `scan` gets the most forgiving one.** barriers/dijkstra.txt and barriers/steele.txt are exhausted, and both fail in 6 steps with `scan: black last`. The report doesn't say which was assumed. Should it?
4. **The line about smaller bounds can differ from the ticket's numbers.** This is the open question in NOTES.md. barriers/dijkstra.txt with `scan: black last` writes only `A.0`, and the line names `--objects 2 --fields 2`. With `--fields 1` it is exhausted, so the ticket's numbers would have misled. It also happens with `black first`. The line differed on 22 of 1,300 failures, and never with `scan: whole`.
