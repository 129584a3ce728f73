# barrier-check

A write barrier is the small action that an incremental garbage collector takes whenever the program changes a reference. A wrong one fails very rarely, so it's hard to catch by running programs.

You describe your barrier in a short table. This command then tries every ordering of program writes and marking steps on a small heap, and looks for one in which the collector frees an object that's still reachable. It prints a shortest failure, or the bounds that it exhausted without finding one.

## Check a barrier

Build the command with the Stet toolchain, from the top of this project.

    stet build -o tmp/barrier-check

Then write a table. This one is Dijkstra's barrier, and barriers/dijkstra.txt has it too.

    $ cat > tmp/mine.txt << 'END'
    new objects: white
    rescan roots: yes

    holder | old | new   | marks
    black  | any | white | new
    END

The two settings say that an object which is allocated during marking starts white, and that the collector looks at the roots again before it sweeps. The row says that when the program stores a white object in a black one, whatever was there before, the barrier marks the object that it stored.

Run the command on the table.

    $ tmp/barrier-check tmp/mine.txt
    EXHAUSTED: no ordering within these bounds frees a reachable object.
    The table has no 'scan' line, so each object was scanned in one step.
    Bounds: 4 objects with 2 fields each, and 2 roots. States seen: 11,537,396.

## Read the report

A report's first word is its verdict, and its last line gives the bounds that the verdict is about.

**EXHAUSTED** means that the barrier is safe within those bounds. It says nothing about larger heaps, or about a collector whose steps are finer than those under "What's explored".

**The usual EXHAUSTED is tested, but it isn't proved.** It comes from a fast search, called the flood, which is tested against a slower search that is proved. Pass `--proved` to use only the proved search, before you rely on the answer. It takes far more time and memory, so the default bounds take seconds, and larger ones may be left unfinished. A table with threads always gets the proved search.

    $ tmp/barrier-check tmp/mine.txt --proved
    EXHAUSTED: no ordering within these bounds frees a reachable object.
    The table has no 'scan' line, so each object was scanned in one step.
    Bounds: 4 objects with 2 fields each, and 2 roots. States seen: 11,537,396.

**FAILURE** means that the barrier is wrong. A failure always comes from the proved search, and is replayed before it's shown. This table has the same row, but its new objects start black and it doesn't rescan the roots.

    $ tmp/barrier-check barriers/dijkstra-no-rescan.txt --fields 1
    FAILURE: a reachable object is freed in 7 steps, and no fewer.

       by         step           roots  objects afterward
    1  program    root0 = new A  A,nil  A:white(nil)
    2  program    A.0 = new B    A,nil  A:white(B) B:white(nil)
    3  collector  start marking  A,nil  A:gray(B) B:white(nil)
    4  program    root1 = B      A,B    A:gray(B) B:white(nil)
    5  program    A.0 = nil      A,B    A:gray(nil) B:white(nil)
    6  collector  scan A         A,B    A:black(nil) B:white(nil)
    7  collector  sweep          A,nil  A:white(nil)

    The sweep freed B, which was reachable by root1 -> B.
    It also fails within smaller bounds: run it with --objects 2 --fields 1 to see how.
    Bounds: 4 objects with 1 field each, and 2 roots. States seen: 1,356.

Each line shows one step, and then what the roots hold and what the heap looks like after it. `A.0` is the first field of the object A, and `A:gray(B)` is a gray object whose field holds B. Here the program moves B to a root that the collector has already read, so B is never marked.

**UNFINISHED** means that the search reached its memory limit, so the barrier may or may not be safe. The report says how many steps are known to be safe. Run it again with a larger `--memory`, or with smaller bounds.

    $ tmp/barrier-check tmp/mine.txt --memory 1M
    UNFINISHED: the memory limit was reached, so longer orderings may still fail.
    No ordering of up to 8 steps frees a reachable object.
    Bounds: 4 objects with 2 fields each, and 2 roots. States seen: 91,760.

A failure or an unfinished report may also name smaller bounds in which the table fails. "Smaller bounds" explains that line.

| Exit code | What it means |
|-|-|
| 0 | The bounds were exhausted. |
| 1 | It found a failure. |
| 2 | The table or an option was refused. |
| 3 | The memory limit left the search unfinished. |
| 4 | The report couldn't be written. |
| 102 | The machine had less room than `--memory`, and the program ran out. There's no report, so run it again with a smaller `--memory`. |

## Options

The command is `barrier-check TABLE [OPTIONS]`. Give `-` as the table to read standard input.

| Option | Default | What it does |
|-|-|-|
| `--objects N` | 4, or 3 with threads | It sets the most objects that exist at once, garbage included, from 1 to 7. |
| `--fields N` | 2 | It sets the number of references in each object, from 1 to 4. |
| `--roots N` | 2 | It sets the number of roots, from 1 to 4. With threads, each has this many, and there can be at most 4 in all. |
| `--threads N` | 2 | It sets the number of threads, from 1 to 4. It's refused unless the table has `stacks: one at a time`. |
| `--memory SIZE` | 1G | It limits the search's tables and buffers. The process can take some 20 MB more. |
| `--no-merge` | | It keeps states apart even if they differ only in the names of their objects, threads and roots. It may need `--objects 3` to finish. |
| `--proved` | | It uses only the search that's proved. |

A state is one 64-bit word, so `6 + 3 × roots + objects × (2 + 3 × fields)` can be at most 64. With threads, `roots` there counts those of every thread, and each thread takes one more bit. The default for `--objects` isn't lowered to fit, so `--fields 4` needs `--objects 3` or fewer.

## The table

A table has settings, each on a line of its own, and rows that say which writes mark which objects. It can be at most 128K.

| Setting | What it says |
|-|-|
| `new objects` | An object that's allocated during marking starts `white`, `gray` or `black`. |
| `rescan roots` | It's `yes` if the sweep waits until no root holds a white object, or else `no`. |
| `scan` | This is optional. With `whole`, the default, an object is scanned in one step. With `black first` or `black last` it's scanned a field at a time, and turns black with its first or its last field. With `black last`, marking a partly scanned holder does nothing, since it's still gray. If you leave this setting out, an exhausted report says so. |
| `stacks` | This is optional. With `together`, the default, the start of marking reads all the roots in one step. With `one at a time` there are threads, and each one's stack is scanned while the others run. |

During marking, each write is matched against the rows, by the colors from before the write. Every row that matches applies. A cell may list several words, with commas between them.

| Column | Words | What it's about |
|-|-|-|
| `holder` | `white`, `gray`, `black`, `object` for all three, `root` | This is where the reference is written. A write to a root only runs the barrier if a row has `root`. |
| `old` | `white`, `gray`, `black`, `nil`, `any` | This is what was there. |
| `new` | `white`, `gray`, `black`, `nil`, `any` | This is what's stored, which may be a new object. |
| `marks` | `old`, `new`, `holder` | `old` and `new` turn that object gray if it's white. `holder` turns it gray even if it's black, and is refused in a row for `root`. |
| `stack` | `scanned`, `unscanned`, `any` | This is the writing thread's stack. The column is refused without `stacks: one at a time`. A row that leaves it out means `any`. |

A comment runs from `#` to the end of its line. Lines end with LF or CR LF, and a comment that goes on past any other line break is refused.

barriers/ has Dijkstra's, Steele's, Yuasa's and a hybrid barrier, and three that are wrong. For threads it has Go's, and Yuasa's, which is wrong there.

## What's explored

The heap starts empty. At any point the program may store nil, a new object or any reachable object in a root, or in a field of a reachable object. The collector starts by marking what the roots hold, scans gray objects in any order, rescans the roots if the table says so, and then sweeps away the white objects. Then it may start again.

## Threads

A table has threads if it says `stacks: one at a time`, as this one does.

    # Go's barrier
    new objects: black
    rescan roots: no
    stacks: one at a time

    holder | old | new | marks | stack
    object | any | any | old
    object | any | any | new   | unscanned

Each thread has `--roots` roots, numbered straight through: with 2 each, thread 1 has root2 and root3.

- Outside marking the program writes across all the roots, which is how threads come to share objects.
- `start marking` marks nothing, and every stack is then unscanned.
- During marking each write is one thread's. It stores nil, a new object or an object that its own roots reach, in one of its own roots or in a field of an object that they reach. **So during marking a thread can only hand a reference to another through an object.** Exhausted bounds say nothing about a runtime that copies one straight from stack to stack.
- `scan stack 1` marks what thread 1's roots hold, in one step. Each stack is scanned once in a cycle, in any order, before, between or after scans of objects, but never while an object is partly scanned.
- The rescan and the sweep wait until every stack is scanned. A rescan reads all the roots in one step. Freeing an object that any thread can reach is a failure.

Without its second row that barrier fails. A report has ` | ` between threads, and brackets around a scanned stack.

    $ tmp/barrier-check barriers/yuasa-threads.txt
    FAILURE: a reachable object is freed in 8 steps, and no fewer.

       by         step           roots                objects afterward
    1  program    root0 = new A  A,nil | nil,nil      A:white(nil,nil)
    2  collector  start marking  A,nil | nil,nil      A:white(nil,nil)
    3  thread 0   root1 = new B  A,B | nil,nil        A:white(nil,nil) B:black(nil,nil)
    4  thread 0   B.1 = A        A,B | nil,nil        A:white(nil,nil) B:black(nil,A)
    5  thread 0   root0 = nil    nil,B | nil,nil      A:white(nil,nil) B:black(nil,A)
    6  collector  scan stack 0   [nil,B] | nil,nil    A:white(nil,nil) B:black(nil,A)
    7  collector  scan stack 1   [nil,B] | [nil,nil]  A:white(nil,nil) B:black(nil,A)
    8  collector  sweep          nil,B | nil,nil      B:white(nil,nil)

    The sweep freed A, which was reachable by root1 -> B.1 -> A.
    It also fails within smaller bounds: run it with --objects 2 --fields 1 to see how.
    Bounds: 3 objects with 2 fields each, and 2 threads with 2 roots each. States seen: 26,156.

`--objects` is 3 by default here, so pass `--objects 4` to look for a failure that takes 4 objects.

States are merged if they differ only in the names of objects, of threads, and of the roots within a thread.

## The two searches

- **The flood** goes first, unless there are threads or you pass `--proved` or `--no-merge`. It keeps about a bit for each state that could exist, and takes a step from hundreds of states at once. It can tell that the bounds are exhausted, or that it met a lost object, but not the steps that lose it. A table with rows for `root` takes it several times longer, and far longer with many roots.
- **The breadth-first search** is the proved one. It runs if there's no flood, or if the flood meets a loss or lacks room. It visits about a million states a second, or down to half that with threads, and finds the shortest failure. There a state takes an 8-byte slot, and 1G holds about 108 million of them. With `--proved`, 4 objects with 2 fields take 5 to 10 seconds.

The flood gives the answers in the first of these tables, and the breadth-first search those in the second.

| Dijkstra's barrier, with 2 roots | States | Time on 4 cores | Memory |
|-|-:|-:|-:|
| 3 objects with 2 fields | 140,398 | 3 ms | 2 MB |
| 4 objects with 2 fields | 11,537,396 | 15 ms | 5 MB |
| 7 objects with 1 field | 21,415,385 | 50 ms | 15 MB |
| 5 objects with 2 fields | 1,187,800,419 | 1.1 s | 133 MB |

| Go's barrier, with 2 fields | States | Time on 4 cores | Memory |
|-|-:|-:|-:|
| 3 objects, and 2 threads with 2 roots each | 2,601,556 | 3.5 s | 44 MB |
| 3 objects, and 4 threads with 1 root each | 4,038,828 | 9 s | 76 MB |
| 4 objects, and 2 threads with 2 roots each | Unfinished | 81 s | 1 GB |

The flood has two limits that no `--memory` raises.

- **It keeps at most 4G of states for each number of objects.**
- It never takes 6 objects with 2 fields, or 5 objects with 3, which have more graphs than it can number.

Beyond either, the breadth-first search starts from the empty heap, with all of `--memory`. It takes far more room for each state, so expect it to fill that memory and end unfinished. A larger `--memory` then means a longer wait, for a search that's only a little deeper.

For example, Steele's barrier with `scan: black first` and `--objects 4 --fields 3 --roots 1 --memory 8G` is exhausted in 16 seconds and 3.4G. The extra row `root | gray | any | old` takes the flood past 4G, and the report is then unfinished, after five minutes or more.

## Smaller bounds

A failure is easier to read in a small heap, and quicker to find there. So the command may search smaller bounds before it reports. Those searches keep your table and your other options, and you should keep them too when you run the bounds that it names. They only add one line. The exit code and the rest of the report are about your own bounds.

### After a failure

If a failure uses fewer objects or fields than you allowed, its report names those smaller bounds. `--objects` is the most objects that exist at once in its steps, garbage included. `--fields` is the most fields that it writes in any one object, whichever they are, and at least 1. The table may fail in some other way in bounds that are smaller still.

The line is only given once a search in those bounds has failed too. If objects are scanned a field at a time, a failure can need a field that it never writes, so that an object can be partly scanned. So if those bounds are exhausted, or don't fit in `--memory`, the line names the fewest fields above that number that do fail. If that leaves nothing smaller than your own bounds, there's no line.

The report waits for these searches, which added 7% in all to some 570 random runs.

### After an unfinished search

The command takes each number of objects from 1 up to yours, and for each of those, each number of fields from 1 up to yours, leaving out your own bounds. When one of these searches is unfinished, it goes on to the next number of objects, and from then on tries only fewer fields than that search had. It stops at the first bounds that fail, which the report names, or when none are left.

    $ tmp/barrier-check barriers/dijkstra-no-rescan.txt --memory 48K
    UNFINISHED: the memory limit was reached, so longer orderings may still fail.
    No ordering of up to 5 steps frees a reachable object.
    It does fail within smaller bounds: run it with --objects 2 --fields 1 to see how.
    Bounds: 4 objects with 2 fields each, and 2 roots. States seen: 2,542.

A report without that line doesn't mean that all smaller bounds are safe, since some may have been unfinished, or not tried. If objects are scanned a field at a time, fewer fields take fewer steps, so the smaller failure may be no longer than the steps that are safe in your bounds.

If it names no smaller bounds, but the flood met a lost object in your bounds or in smaller ones that were tried, the report has this line instead:

    A failure is likely: run it with a larger --memory to look for it.

It says "likely" because nothing was replayed, and the exit code is still 3. A flood that only lacks room doesn't cause it, and there's no flood with threads, `--proved` or `--no-merge`. So a report without it may still be of a wrong barrier.

The report waits for these searches too. Several of them may fill the memory again, though no more than `--fields` of them, and each then takes about as long as the first did.

## What's proved, and what isn't

The breadth-first search's answers are proved. **The flood's "exhausted" isn't,** and it's the one that you usually get without threads. For a proved one, pass `--proved`, which takes far more time and memory.

The proofs rest on two definitions. The model, in src/model.stet, gives the steps under "What's explored" and "Threads" as plain rules, and src/table_format.stet says what a table means. The proofs cover every table and all bounds, in any run that ends with a report. A run that panics prints no verdict.

**These things are proved.**
- If your table is accepted, the barrier that's searched has just its rows and settings, and no line is ignored. The report is given that barrier, and whether the table has a `scan` line. A table with an unknown word, or without `new objects` or `rescan roots`, is refused with exit code 2. A fifth column or `--threads` is only accepted with `stacks: one at a time`.
- The breadth-first search is right. No failure is shorter than the one that it finds. If it exhausts the bounds, they hold no failure. If it's unfinished, no failure fits in the steps that it calls safe.
- With `--proved` or with threads, that search gives every answer, in smaller bounds too.
- That search gives the same verdict and length of failure with merging as without, if both runs finish.
- If that search has no room for a state in your bounds, the report is "unfinished". If it has none in smaller bounds, those aren't named.
- The report's first word and the exit code are the verdict of the search in your bounds, whatever the smaller searches find.
- The smaller searches have your table, roots, threads and other options, and no more objects or fields than you asked for.
- The failure and the count of states come from your bounds. Smaller bounds are only chosen for the report if a failure in them was found and replayed, and they're never your own. Printing these correctly is only tested.
- After an unfinished search, smaller bounds are tried in order, up to the first that fail, and with fewer fields after any that are unfinished. If none are chosen for the report, then all smaller bounds were exhausted, but for those with at least the objects and the fields of an unfinished search.
- The line that a failure is likely is only chosen for an unfinished report, and only if a flood of your table, within your bounds, saw a lost object. If one did, an unfinished report gets that line or smaller bounds. That the flood sees only real losses, and that the line is printed, are only tested.
- During marking, a thread's write uses only its own roots and what they reach. Every stack is scanned between the start of marking and its sweep.
- A table that fails with `stacks: together` is never exhausted with `one at a time` and the same `--objects`, `--fields` and `--roots`, whatever the number of threads.

**These are checked on every run.**
- Before a failure is shown, it's replayed by separate, simpler code. It's proved that no failure can skip that check, and that one which passes takes only steps that the model allows, and ends by freeing a reachable object.
- Where merging has to choose among objects that look alike, it checks that no two got the same name.

**The flood is only partly proved.** It keeps a set of states for each number of objects, and takes steps from each set until none adds a state. This much is proved:
- It's given your table's barrier, and the bounds that it answers for.
- It calls the bounds exhausted only once it has every set, and none is marked as having work left. So it never does if it has no room for a set.
- After it fills a set it looks for a lost object, and it reports a loss just if it sees one.
- Its rules for a write, an allocation, a scan, a start, a rescan and a sweep that frees nothing color the objects as the model does.
- It has three shortcuts: for roots, for splitting a write in two and for a partly scanned object. It only decides on one if the barrier allows it.

The rest of the flood is only tested: its lists of graphs, the tables and vector code that apply those rules to sets of states, that it takes just the shortcuts that were decided on, its sweeps of garbage, where and how it looks for a lost object, and how it marks the work that's left.
- Each kind of step is taken alone, from generated heaps of up to 7 objects, and compared with the proved steps.
- Its verdict and its count of states are compared with the breadth-first search's, on generated tables, on every row that matches just one kind of write, and on the large searches in test/large.sh.
- slow/compare.stet does that for 84 more tables, with up to 17 million states, and slow/billion.stet for the largest search above.

**These are only tested too.**
- The model is what this page describes. test/replay.py compares the built program's reports with a separate model.
- A search that has the room does finish, and a table with no mistake is accepted.
- A comment can't hide the next line behind a lone CR or another rare line break. To the proof, only LF and CR LF end a line.
- The table's file and `--memory` are read correctly.
- After its first word, the report prints the right steps, heaps and numbers, and has the line about `scan` just when it should.
- The objects and fields that a failure uses are counted correctly, and its line names the first bounds from there that fail.
- Running with the bounds that either line names shows a failure.
- The count of states is exact: all the renamings of a state are merged.
- A report is the same on any number of cores.

**Memory is measured by hand.** slow/memory.py compares the process's peak memory with `--memory`, in some 140 searches that include the least limits at which the flood answers, and unfinished ones that go on to smaller bounds. The most that it went over was just under 20 MB. The gate doesn't run anything in slow/.

## Working on it

`stet test --fix` runs the tests after an edit. A change has to pass `stet prove --thorough`, and then `stet test --thorough --scripts`. NOTES.md has the rules that must always hold.

- src/main.stet is the command, and has the claims about a whole run. It reads what you asked for with src/options.stet and src/table_file.stet, chooses a search in src/exploring.stet, tries smaller bounds in src/smaller.stet, and prints with src/report.stet.
- src/search.stet is the breadth-first search. It takes its steps from src/machine.stet, on the packed states of src/layout.stet, and merges them with src/merging.stet. The flood is in src/flood.
- src/failure.stet replays a failure on the plain heap of src/heap.stet.
- src/model.stet and src/table_format.stet are what the code is proved against, so they have to stay apart from it. The lemmas are in src/proofs.
- A module's tests are in the .tests file beside it. The scripts in test/ run the built command, and those in slow/ are run by hand.
