# Notes

## Open questions
SPEC.md doesn't say what the program and the collector can do in one step. These are the choices made, and each can change a verdict.

- **What can the program reach?** Between any two marking steps, it may store nil, a new object or any reachable object in any root, or in any field of a reachable object. Reads have no barrier.
- **Do writes to roots run the barrier?** Only if the table has a row for `root`.
- **How much is one marking step?** A whole object, unless the table's `scan` says a field at a time. The roots are always read in one step, and the sweep is one step.
- **What does a rescan do?** It marks what the roots hold once nothing is gray, and the program may then run on. The sweep waits until no root holds a white object. A collector that stops the program from its rescan to its sweep makes only some of these orderings.
- **What if a write marks a holder that's partly scanned?** Its scan goes on from the same field. With `black first` it's then scanned again. With `black last` it's gray already, so the mark is lost, and Steele's barrier fails even with a row for gray holders.
- **What does "shortest" count?** Every step from the empty heap, including those that build the heap, and the sweep.

**Should an unfinished report say that a failure is known to exist?** The flood may see a loss, and the breadth-first search then run out of memory before it finds the steps. The report only says that longer orderings may still fail, since SPEC.md has every failure replay. Smaller bounds may show it.

SPEC.md sets no limit on a table either. **Is 128K enough?** A larger one is refused, so that reading it can't take the process far beyond `--memory`. A row for each kind of write and each mark comes to under 8K.

## Rules that must always hold
1. Every failure that I'm shown replays, step by step, to a reachable object being freed.
2. No failure within my bounds is shorter than the one that I'm shown.
3. If I'm told that the bounds are exhausted, no ordering within them loses an object.
4. Merging renamed states never changes the verdict, or the length of the shortest failure.
5. A search that's cut short by its memory limit is always reported as unfinished.
6. A mistake in my table is refused, and never checked as some other barrier.

## Other rules
- A table with no rows describes a collector with no barrier. The line of column names may be left out.
- Storing the value that a slot already holds is a write, and runs the barrier.
- The sweep turns a reference to a freed object into nil.
- The same table and options always give the same report, on any number of cores. Another `--memory`, or `--no-merge`, may give another failure of the same length.
- An unfinished report says how many steps are known to be safe.
- The units of `--memory` are powers of 1,024. A limit that's too small for any search, even 0, gives an unfinished report.
- A state's depth has one byte. A breadth-first search that got beyond 254 steps would panic, and give no verdict.
