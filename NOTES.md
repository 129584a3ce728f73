# Notes

## Rules that must always hold
They hold with threads too.
1. Every failure that I'm shown replays, step by step, to a reachable object being freed. In it no thread uses what it can't reach from its own roots, and every stack is scanned before the sweep.
2. No failure within my bounds is shorter than the one that I'm shown. If I'm told that the bounds are exhausted, they hold no failure at all.
3. Merging renamed states never changes the verdict, or the length of the shortest failure.
4. A search that's cut short by its memory limit is always reported as unfinished, whatever the smaller searches find.
5. A mistake in my table is refused, and never checked as some other barrier.
6. The steps, the heaps and the count of states that I'm shown are those of the bounds that I asked for. If the report also names smaller bounds, they aren't my own and have no more objects or fields than mine, a failure in them has been replayed, and running with them shows it.
7. I'm told that a failure is likely only if a search of my table, within my bounds, met a lost object.
8. With `--proved`, every verdict comes from the proved search.
9. A table that fails with `stacks: together` is never exhausted with `one at a time` and the same `--objects`, `--fields` and `--roots`. The two have different defaults for `--objects`, so leaving it out doesn't make it the same.

## Other rules
These are the ones that neither SPEC.md nor README.md gives.

The steps:
- Reads have no barrier. Storing the value that a slot already holds is a write, and runs the barrier.
- A rescan marks what the roots hold once nothing is gray, and the program may then run on. A collector that stops the program from its rescan to its sweep makes only some of these orderings.
- If a write marks a holder that's partly scanned, its scan goes on from the same field. With `black first` it's then scanned again.
- The sweep is one step, and turns a reference to a freed object into nil.
- "Shortest" counts every step from the empty heap, including those that build the heap, and the sweep.

The searches:
- Threads are merged outside marking too, where no stack counts as scanned.
- In counting the fields that a failure uses, storing nil is a write, and scanning a field isn't a use.
- The same table and options always give the same report. Another `--memory`, or `--no-merge`, may give another failure of the same length.
- The units of `--memory` are powers of 1,024. A limit that's too small for any search, even 0, gives an unfinished report.
- A search may be up to 254 steps deep, since a state's depth has one byte. A breadth-first search that got beyond that would panic, and give no verdict.

The table:
- A table with no rows describes a collector with no barrier. The line of column names may be left out, and a setting may come after the rows.
- Without `stacks: one at a time`, even `--threads 1`, a fifth column that says `any`, and `stack` in the line of column names are refused.
