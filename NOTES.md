# Notes

## Open questions
There are none.

## Rules that must always hold
They hold with threads too.
1. Every failure that I'm shown replays, step by step, to a reachable object being freed.
2. No failure within my bounds is shorter than the one that I'm shown.
3. If I'm told that the bounds are exhausted, no ordering within them loses an object.
4. Merging renamed states never changes the verdict, or the length of the shortest failure.
5. A search that's cut short by its memory limit is always reported as unfinished, whatever the smaller searches find.
6. A mistake in my table is refused, and never checked as some other barrier.
7. If I'm told that it fails within smaller bounds, a failure in those bounds has been replayed, and running with them shows it.
8. With `--proved`, every verdict comes from the proved search.
9. In a failure that I'm shown, no thread uses what it can't reach from its own roots, and every stack is scanned before the sweep.
10. A table that fails with `stacks: together` is never exhausted with `one at a time` and the same `--objects`, `--fields` and `--roots`. The two have different defaults for `--objects`, so leaving it out doesn't make it the same.
11. The line about smaller bounds never names more objects or more fields than I asked for, and never names my own bounds.
12. The steps, the heaps and the count of states that I'm shown are those of the bounds that I asked for.
13. I'm told that a failure is likely only if a search of my table, within my bounds, met a lost object.

## Other rules
What counts as one step can change a verdict.
- Between any two marking steps, the program may store nil, a new object or any reachable object in any root, or in any field of a reachable object. With threads, each such write is one thread's, and uses only its own roots and what they reach. Outside marking, writes are across all the roots. Reads have no barrier.
- A write to a root only runs the barrier if the table has a row for `root`.
- A marking step is a whole object, unless the table's `scan` says a field at a time. The start of marking reads all the roots in one step, unless stacks are scanned one at a time. A rescan always does, and the sweep is one step.
- With `stacks: one at a time`, the start marks nothing. Each stack is then scanned once, in one step, at any point when no object is partly scanned. The rescan and the sweep wait for all of them. Freeing an object that any thread can reach is a failure.
- A rescan marks what the roots hold once nothing is gray, and the program may then run on. The sweep waits until no root holds a white object. A collector that stops the program from its rescan to its sweep makes only some of these orderings.
- If a write marks a holder that's partly scanned, its scan goes on from the same field. With `black first` it's then scanned again. With `black last` it's gray already, so the mark does nothing, and Steele's barrier fails even with a row for gray holders.
- Storing the value that a slot already holds is a write, and runs the barrier.
- The sweep turns a reference to a freed object into nil.
- "Shortest" counts every step from the empty heap, including those that build the heap, and the sweep.

The searches and their reports:
- The usual "exhausted" is the flood's, which is tested. With `--proved` the flood is never used, in the smaller searches either, and the breadth-first search merges unless `--no-merge` is given too. Tables with threads always get that search.
- With threads, merged states are those that differ only in the names of objects, of threads, and of the roots within a thread. That goes for states outside marking too, where no stack counts as scanned.
- An unfinished search is followed by smaller ones: each number of objects from 1 up to the number asked for, and for each of those, each number of fields from 1 up to the number asked for. The bounds that were asked for are left out. The table, the roots, the threads and every other option stay the same, including `--memory`.
- When one is unfinished, they go on to the next number of objects, and from then on have fewer fields than it had. They stop at the first bounds that fail, which the report names just before its `Bounds:` line. Its other lines and its exit code are for the search that was asked for.
- A failure's report names smaller bounds if the steps that it shows use fewer objects or fields than were asked for. The objects are the most that exist at once, garbage included. The fields are the most that are written in any one object, and at least 1. Storing nil is a write, and scanning a field isn't a use.
- Those bounds are searched before they're named, with the same table, roots, threads and other options, including `--memory`. If they're exhausted or unfinished, it tries one more field at a time, up to the number asked for, and names the first bounds that fail. If none do but the bounds that were asked for, there's no line. The report is a failure either way.
- The same table and options always give the same report, on any number of cores. Another `--memory`, or `--no-merge`, may give another failure of the same length.
- An unfinished report says how many steps are known to be safe.
- The units of `--memory` are powers of 1,024. A limit that's too small for any search, even 0, gives an unfinished report.
- A search may be up to 254 steps deep, since a state's depth has one byte. A breadth-first search that got beyond that would panic, and give no verdict.

The table:
- A table with no rows describes a collector with no barrier. The line of column names may be left out.
- `--threads` and a fifth column are refused unless stacks are scanned one at a time. That includes `--threads 1`, a column that says `any`, and `stack` in the line of column names. The setting may come after the rows.
- A table may be up to 128K. A larger one is refused, so that reading it can't take the process far beyond `--memory`.
