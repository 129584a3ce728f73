#!/usr/bin/env python3
"""Checks what the built program prints against a model that's written from README.md.

For random tables, it replays each printed failure, and compares each verdict with its own search.
It also runs the smaller bounds that a failure uses, or that an unfinished search should have tried.
All of that is done with stacks that are scanned together, and with threads.
"""
import copy
import itertools
import os
import random
import re
import subprocess
from concurrent.futures import ProcessPoolExecutor

COLORS = ["white", "gray", "black"]
METHODS = ["", "--proved", "--no-merge", "--proved --no-merge"]
CLASSIC_ROWS = [
    (["black"], ["any"], ["white"], ["new"]),
    (["black"], ["any"], ["white"], ["holder"]),
    (["object"], ["white"], ["any"], ["old"]),
    (["root"], ["any"], ["any"], ["new"]),
]


class Model:
    """A heap is (is marking, next field of a partly scanned object, colors, references by slot,
    threads whose stacks have been scanned)."""

    def __init__(self, rng):
        self.new_color = rng.choice(COLORS)
        self.rescan = rng.choice(["yes", "yes", "no"])
        self.scan = rng.choice(["whole", "black first", "black last"])
        self.rows = rng.sample(CLASSIC_ROWS, rng.randint(0, 2))
        for _ in range(rng.randint(0, 3)):
            holders = rng.sample(["root"] + COLORS, rng.randint(1, 3))
            old, new = (rng.sample(["nil"] + COLORS, rng.randint(1, 3)) for _ in range(2))
            marks = ["old", "new"] + ([] if "root" in holders else ["holder"])
            self.rows.append((holders, old, new, [rng.choice(marks)]))

        self.objects, self.fields, roots = rng.choice([(2, 1, 2), (2, 2, 1), (2, 2, 2), (3, 1, 1)])
        self.roots = [f"root{i}" for i in range(roots)]
        self.empty = (False, None, {}, dict.fromkeys(self.roots, "nil"), frozenset())
        self.stacks = []  # each thread's roots

    def add_threads(self, threads, roots):
        self.roots = [f"root{i}" for i in range(threads * roots)]
        self.empty = (False, None, {}, dict.fromkeys(self.roots, "nil"), frozenset())
        self.stacks = [self.roots[i * roots : (i + 1) * roots] for i in range(threads)]

    def within(self, objects, fields):
        """Returns the same table in other bounds."""
        model = copy.copy(self)
        model.objects, model.fields = objects, fields
        return model

    def bounds(self):
        return f"--objects {self.objects} --fields {self.fields}"

    def root_options(self):
        if not self.stacks:
            return f"--roots {len(self.roots)}"
        return f"--roots {len(self.stacks[0])} --threads {len(self.stacks)}"

    def table(self):
        rows = "".join(" | ".join(", ".join(cell) for cell in row) + "\n" for row in self.rows)
        stacks = "stacks: one at a time\n" if self.stacks else ""
        return f"new objects: {self.new_color}\nrescan roots: {self.rescan}\nscan: {self.scan}\n{rows}{stacks}"

    def fields_of(self, name):
        return [f"{name}.{i}" for i in range(self.fields)]

    def reachable(self, refs, roots):
        found, slots = [], list(roots)
        for slot in slots:
            if refs[slot] not in found + ["nil"]:
                found.append(refs[slot])
                slots += self.fields_of(refs[slot])
        return found

    def write(self, heap, thread, slot, value):
        marking, cursor, colors, refs, scanned = heap
        holder = "root" if slot in self.roots else colors[slot[0]]
        old, new = colors.get(refs[slot], "nil"), colors.get(value, "nil")
        after = dict(colors)
        for holders, olds, news, marks, *stacks in self.rows if marking else []:
            if stacks and not {"any", "scanned" if thread in scanned else "unscanned"} & set(stacks[0]):
                continue
            holder_matches = holder in holders or ("object" in holders and holder != "root")
            if holder_matches and {old, "any"} & set(olds) and {new, "any"} & set(news):
                for mark in marks:
                    name = {"holder": slot[0], "old": refs[slot], "new": value}[mark]
                    if mark == "holder" or colors.get(name) == "white":
                        after[name] = "gray"
        return marking, cursor, after, {**refs, slot: value}, scanned

    def writes(self, heap, thread, roots):
        marking, cursor, colors, refs, scanned = heap
        live, by = self.reachable(refs, roots), "program" if thread is None else f"thread {thread}"
        for slot in roots + [slot for name in live for slot in self.fields_of(name)]:
            for value in live + ["nil"]:
                yield (by, f"{slot} = {value}"), self.write(heap, thread, slot, value)
            for name in set("ABC"[: self.objects]) - set(colors):
                born = {**colors, name: self.new_color if marking else "white"}
                grown = (marking, cursor, born, {**refs, **dict.fromkeys(self.fields_of(name), "nil")}, scanned)
                yield (by, f"{slot} = new {name}"), self.write(grown, thread, slot, name)

    def collector_steps(self, heap):
        marking, cursor, colors, refs, scanned = heap

        def shaded(slots):
            held = [refs[slot] for slot in slots]
            return {n: "gray" if c == "white" and n in held else c for n, c in colors.items()}

        for thread, roots in enumerate(self.stacks):
            if marking and not cursor and thread not in scanned:
                yield f"scan stack {thread}", (True, None, shaded(roots), refs, scanned | {thread})

        grays = [name for name in colors if colors[name] == "gray"]
        if not marking:
            yield "start marking", (True, None, colors if self.stacks else shaded(self.roots), refs, scanned)
        elif grays and self.scan == "whole":
            for name in grays:
                yield f"scan {name}", (True, None, {**shaded(self.fields_of(name)), name: "black"}, refs, scanned)
        elif grays or cursor:
            for slot in [cursor] if cursor else [f"{name}.0" for name in grays]:
                fields, after = self.fields_of(slot[0]), shaded([slot])
                if slot == fields[0 if self.scan == "black first" else -1]:
                    after[slot[0]] = "black"
                yield f"scan {slot}", (True, (fields + [None])[fields.index(slot) + 1], after, refs, scanned)
        elif len(scanned) < len(self.stacks):
            return
        elif self.rescan == "yes" and shaded(self.roots) != colors:
            yield "rescan roots", (True, None, shaded(self.roots), refs, scanned)
        else:
            kept = {name: "white" for name in colors if colors[name] == "black"}
            slots = self.roots + [slot for name in kept for slot in self.fields_of(name)]
            yield "sweep", (False, None, kept, {s: refs[s] if refs[s] in kept else "nil" for s in slots}, frozenset())

    def steps(self, heap):
        """Returns the heap after each step that's allowed, by who takes it and its printed name."""
        steps = {("collector", name): after for name, after in self.collector_steps(heap)}
        for thread, roots in enumerate(self.stacks) if heap[0] and self.stacks else [(None, self.roots)]:
            steps.update(self.writes(heap, thread, roots))
        return steps

    def show_roots(self, heap):
        _, _, _, refs, scanned = heap
        stacks = [",".join(refs[root] for root in roots) for roots in self.stacks or [self.roots]]
        return " | ".join(f"[{stack}]" if i in scanned else stack for i, stack in enumerate(stacks))

    def shortest_failure(self):
        level, seen = [self.empty], set()
        for length in itertools.count(1):
            if not level:
                return None
            heaps, level = level, []
            for heap in heaps:
                for after in self.steps(heap).values():
                    if any(name not in after[2] for name in self.reachable(heap[3], self.roots)):
                        return length
                    key = (*after[:2], frozenset(after[2].items()), frozenset(after[3].items()), after[4])
                    if key not in seen:
                        seen.add(key)
                        level.append(after)

    def replay(self, report):
        """Returns the number of steps."""
        heap = before = self.empty
        lines = [re.split("  +", line.strip()) for line in re.findall(r"(?m)^ *\d+  .*", report)]
        for _, by, step, roots, *objects in lines:
            before, heap = heap, self.steps(heap)[by, step]
            _, _, colors, refs, _ = heap
            assert roots == self.show_roots(heap)
            assert "".join(objects).split() == [
                f"{name}:{colors[name]}({','.join(refs[slot] for slot in self.fields_of(name))})"
                for name in sorted(colors)
            ]

        lost, path = re.search(r"freed (\w), which was reachable by (.*)\.", report).groups()
        hops = path.split(" -> ")
        assert hops[0] in self.roots and hops[-1] == lost and lost not in heap[2]
        assert all(before[3][slot] == following[0] for slot, following in zip(hops, hops[1:]))
        return len(lines)


def threaded_model(rng):
    model = Model(rng)
    quick = [(2, 1, 1, 2), (2, 1, 2, 1), (2, 1, 2, 1), (2, 2, 1, 1)]
    slow = [(2, 1, 3, 1), (2, 1, 2, 2), (1, 2, 4, 1)]  # The search here takes seconds for these.
    model.objects, model.fields, threads, roots = rng.choice(4 * quick + slow)
    model.add_threads(threads, roots)
    columns = [(), (), (["any"],), (["scanned"],), (["unscanned"],), (["unscanned", "scanned"],)]
    model.rows = [row + rng.choice(columns) for row in model.rows]
    return model


def run_table(table, arguments):
    command = [os.environ["PROGRAM"], "-", *arguments.split()]
    return subprocess.run(command, input=table, capture_output=True, text=True)


def run_program(model, arguments):
    return run_table(model.table(), arguments)


def check_verdicts(new_model):
    rng, lengths = random.Random(1), []
    for _ in range(60):
        model = new_model(rng)
        expected = model.shortest_failure()
        lengths.append(expected)
        bounds = f"{model.bounds()} {model.root_options()}"
        for arguments in [bounds, f"{bounds} --no-merge", f"{bounds} --proved"]:
            run = run_program(model, arguments)
            try:
                if expected is None:
                    assert run.returncode == 0 and run.stdout.startswith("EXHAUSTED")
                else:
                    assert run.returncode == 1 and f"in {expected} steps" in run.stdout
                    assert model.replay(run.stdout) == expected
            except Exception:
                print(f"{arguments}, expecting {expected}\n{model.table()}\n{run.stdout}{run.stderr}")
                raise

    # Tables that all held, or all failed at once, would show little.
    assert lengths.count(None) >= 15 and len(set(lengths)) >= 6, lengths


def expected_hint(asked, options):
    """Runs each of the smaller bounds by itself, as the user would, and replays any failure."""
    smaller = list(itertools.product(range(1, asked.objects + 1), range(1, asked.fields + 1)))[:-1]
    unfinished_fields = []
    for objects, fields in smaller:
        if any(fields >= too_many for too_many in unfinished_fields):
            continue
        model = asked.within(objects, fields)
        run = run_program(model, f"{model.bounds()} {options}")
        if run.returncode == 1:
            assert f"in {model.replay(run.stdout)} steps" in run.stdout
            return [f"It does fail within smaller bounds: run it with {model.bounds()} to see how."]
        if run.returncode == 3:
            unfinished_fields.append(fields)
        else:
            assert run.returncode == 0
    return []


def expected_failure_hint(asked, report, options):
    """Counts what the printed steps use, and runs those bounds as the user would."""
    objects = max(len(re.findall(r"[A-G]:", line)) for line in report.splitlines())
    holders = [slot[0] for slot in set(re.findall(r"([A-G]\.\d) = ", report))]
    for fields in range(max(map(holders.count, holders), default=1), asked.fields + 1):
        if (objects, fields) == (asked.objects, asked.fields):
            break
        model = asked.within(objects, fields)
        run = run_program(model, f"{model.bounds()} {options}")
        if run.returncode == 1:
            assert f"in {model.replay(run.stdout)} steps" in run.stdout
            return [f"It also fails within smaller bounds: run it with {model.bounds()} to see how."]

        # Only a partly scanned object can need a field that's never written.
        assert model.scan != "whole" or run.returncode == 3
    return []


def check_smaller_bounds(new_model):
    rng, hints, failure_hints = random.Random(2), [], []
    for _ in range(400):
        model = new_model(rng).within(rng.randint(1, 3), rng.randint(1, 4))
        method = rng.choice(METHODS)
        options = f"{model.root_options()} --memory {rng.choice([8, 16, 32, 64, 256])}K {method}"
        arguments = f"{model.bounds()} {options}"
        run = run_program(model, arguments)
        context = f"{arguments}\n{model.table()}\n{run.stdout}{run.stderr}"
        if run.returncode == 0:
            assert "smaller" not in run.stdout, context
            continue

        if run.returncode == 1:
            model.replay(run.stdout)
            *hint, last = run.stdout.split("The sweep freed")[1].splitlines()[1:]
            assert re.match(f"Bounds: {model.objects} objects? with {model.fields} field", last), context
            assert hint == expected_failure_hint(model, run.stdout, options), context
            failure_hints.append("".join(hint))
            continue

        first, _, *hint, last = run.stdout.splitlines()
        assert run.returncode == 3 and first.startswith("UNFINISHED:"), context
        assert re.match(f"Bounds: {model.objects} objects? with {model.fields} field", last), context
        assert hint == expected_hint(model, options), context
        hints.append("".join(hint))

    # Reports that all had the same line, or none, would show little.
    assert hints.count("") >= 20 and len(hints) - hints.count("") >= 20 and len(set(hints)) >= 3, hints
    assert "" in failure_hints and len(set(failure_hints)) >= 3, set(failure_hints)


def check_assumed_scan(new_model):
    """Leaving out 'scan: whole' adds a line to an exhausted report, and changes nothing else."""
    note = "The table has no 'scan' line, so each object was scanned in one step.\n"
    rng, codes = random.Random(4), []
    for _ in range(200):
        model = new_model(rng)
        bounds = f"{model.bounds()} {model.root_options()}"
        arguments = f"{bounds} --memory {rng.choice(['4K', '1G', '1G'])} {rng.choice(METHODS)}"
        given = run_program(model, arguments)
        context = f"{arguments}\n{model.table()}"
        assert note not in given.stdout, context
        if model.scan != "whole":
            continue

        instead = rng.choice(["", "# scan: whole", "# scan: black last"])
        assumed = run_table(model.table().replace("scan: whole", instead), arguments)
        expected = given.stdout.replace("Bounds:", f"{note}Bounds:") if given.returncode == 0 else given.stdout
        assert (assumed.returncode, assumed.stdout) == (given.returncode, expected), context + assumed.stdout
        codes.append(given.returncode)

    assert all(codes.count(code) >= 5 for code in [0, 1, 3]), codes


def check_threads_hide_no_failure():
    rng, failures = random.Random(3), 0
    for _ in range(200):
        model = Model(rng)
        roots = len(model.roots)
        bounds = model.bounds()
        if run_program(model, f"{bounds} --roots {roots}").returncode != 1:
            continue

        failures += 1
        for threads in range(1, 4 // roots + 1):
            model.add_threads(threads, roots)
            run = run_program(model, f"{bounds} {model.root_options()}")
            assert run.returncode == 1, f"{bounds} {model.root_options()}\n{model.table()}"
            assert f"in {model.replay(run.stdout)} steps" in run.stdout

    assert failures >= 50, failures


if __name__ == "__main__":
    with ProcessPoolExecutor() as pool:
        checks = [
            pool.submit(check, new_model)
            for check in [check_verdicts, check_smaller_bounds, check_assumed_scan]
            for new_model in [Model, threaded_model]
        ]
        for check in checks + [pool.submit(check_threads_hide_no_failure)]:
            check.result()
