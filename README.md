# barrier-check

Looks for an ordering of program writes and marking steps that makes an incremental collector free a reachable object. You describe the collector's write barrier in a table. It tries every ordering on a small heap, and prints a shortest failure or the bounds that it exhausted.

    $ stet build -o tmp/barrier-check
    $ tmp/barrier-check barriers/dijkstra.txt
    EXHAUSTED: no ordering within these bounds frees a reachable object.
    Bounds: 3 objects with 2 fields each, and 2 roots. States seen: 140,398.

    $ tmp/barrier-check barriers/dijkstra-no-rescan.txt --fields 1
    FAILURE: a reachable object is freed in 7 steps, and no fewer.

       by         step           roots  objects afterward
    1  program    root0 = new A  A,nil  A:white(nil)
    2  program    A.0 = new B    A,nil  A:white(B) B:white(nil)
    3  collector  start marking  A,nil  A:gray(B) B:white(nil)
    4  program    root1 = B      A,B    A:gray(B) B:white(nil)
    5  program    A.0 = nil      A,B    A:gray(nil) B:white(nil)
    6  collector  scan A         A,B    A:black(nil) B:white(nil)
    7  collector  sweep          A,nil  A:white(nil)

    The sweep freed B, which was reachable by root1 -> B.
    Bounds: 3 objects with 1 field each, and 2 roots. States seen: 1,106.

| Option | Default | |
|-|-|-|
| `--objects N` | 3 | The most objects that exist at once, garbage included, from 1 to 7 |
| `--fields N` | 2 | References in each object, from 1 to 4 |
| `--roots N` | 2 | From 1 to 4 |
| `--memory SIZE` | 1G | The most that the search's tables and buffers may take. The process can take some 20 MB more |
| `--no-merge` | | Keep states apart even if they differ only in the names of their objects and roots |

A state is one 64-bit word, so `6 + 3 × roots + objects × (2 + 3 × fields)` can be at most 64. Give `-` as the table to read standard input.

The exit code is 0 if the bounds were exhausted, 1 for a failure, 2 for a bad table or option, 3 if the memory limit left the search unfinished, and 4 if the report couldn't be written.

## The table

    # Dijkstra's insertion barrier
    new objects: white
    rescan roots: yes

    holder | old | new   | marks
    black  | any | white | new

| Setting | Values |
|-|-|
| `new objects` | `white`, `gray` or `black`: the color of an object that's allocated during marking |
| `rescan roots` | `yes` if the sweep waits until no root holds a white object, or else `no` |
| `scan` | Optional. With `whole`, the default, an object is scanned in one step. With `black first` or `black last` it's scanned a field at a time, and turns black with its first or its last field |

During marking, each write is matched against the rows, by the colors from before the write. Every row that matches applies. A cell may list several words, with commas between them.

| Column | Words | What it's about |
|-|-|-|
| `holder` | `white`, `gray`, `black`, `object` for all three, `root` | Where the reference is written |
| `old` | `white`, `gray`, `black`, `nil`, `any` | What was there |
| `new` | The same | What is stored, which may be a new object |
| `marks` | `old`, `new`, `holder` | `old` and `new` turn that object gray if it's white. `holder` turns it gray even if it's black |

barriers/ has Dijkstra's, Steele's, Yuasa's and a hybrid barrier, and three that are wrong.

## What's explored

The heap starts empty. At any point the program may store nil, a new object or any reachable object in a root, or in a field of a reachable object. The collector starts by marking what the roots hold, scans gray objects in any order, rescans the roots if the table says so, and then sweeps away the white objects. Then it may start again.

Exhausted bounds say nothing about larger heaps, or about a collector whose steps are finer than these.

## Time and memory

| Dijkstra's barrier, with 2 roots | States | Time on 4 cores | Memory |
|-|-:|-:|-:|
| 3 objects with 2 fields | 140,398 | 3 ms | 2 MB |
| 4 objects with 2 fields | 11,537,396 | 15 ms | 5 MB |
| 7 objects with 1 field | 21,415,385 | 50 ms | 15 MB |
| 5 objects with 2 fields | 1,187,800,419 | 1.1 s | 133 MB |

There are two searches.

- **The flood,** in src/flood, goes first. It keeps about a bit for each state that could exist, and takes a step from hundreds of states at once. All that it can report is that the bounds are exhausted. A table with rows for `root` takes it several times longer, and far longer with many roots.
- **The breadth-first search** runs if the flood meets a failure or doesn't fit in the memory limit, or with `--no-merge`. It visits about a million states a second, and finds the shortest failure. There a state takes an 8-byte slot, and 1G holds about 108 million of them.

## What's proved, and what isn't

**Checked on every run.** A failure is replayed on a plain heap, which has its own code for each step, and its last step has to free an object that a chain of references leads to from a root. It's proved that the search can't return a failure that hasn't passed that check, with your barrier and bounds. The replay's own rules, and the matching of rows that it shares with the search, are only tested.

**Proved.**
- If the breadth-first search's table of visited states ever refuses one for lack of room, the verdict is "unfinished". That the table keeps the states that it accepts, and that the verdict is printed with the right words and exit code, is only tested.
- In that table, a state and its depth can be read back exactly from the 8 bytes that they're packed into.

**Only tested.**
- The failure is a shortest one, and exhausted bounds hold none. The breadth-first search is compared with a plain one on generated tables, and test/replay.py compares the printed reports with a separate model.
- Nothing about the flood is proved. Its verdict and its count of states are compared with the breadth-first search's, on generated tables and on seven large searches. Each kind of step is also compared by itself, from generated heaps.
- Merging changes neither the verdict nor the length of the failure, and it merges exactly the states that are renamings of each other.
- Tables are read as described here, and mistakes in them are refused.

The memory that the process takes was only measured by hand.
