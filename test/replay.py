#!/usr/bin/env python3
"""Checks what the built program prints against a model that's written from README.md.

For random tables, it replays each printed failure, and compares each verdict with its own search.
It also runs the smaller bounds that an unfinished search should have tried.
"""
import itertools
import os
import random
import re
import subprocess

COLORS = ["white", "gray", "black"]
CLASSIC_ROWS = [
    (["black"], ["any"], ["white"], ["new"]),
    (["black"], ["any"], ["white"], ["holder"]),
    (["object"], ["white"], ["any"], ["old"]),
    (["root"], ["any"], ["any"], ["new"]),
]


class Model:
    """A heap is (is marking, next field of a partly scanned object, colors, references by slot)."""

    def __init__(self, rng):
        self.new_color = rng.choice(COLORS)
        self.rescan = rng.choice(["yes", "yes", "no"])
        self.scan = rng.choice(["whole", "black first", "black last"])
        self.rows = rng.sample(CLASSIC_ROWS, rng.randint(0, 2))
        for _ in range(rng.randint(0, 3)):
            holders = rng.sample(["root"] + COLORS, rng.randint(1, 3))
            old, new = (rng.sample(["nil"] + COLORS, rng.randint(1, 3)) for _ in range(2))
            marks = ["old", "new"] + ([] if "root" in holders else ["holder"])
            self.rows.append((holders, old, new, [rng.choice(marks)]))

        self.objects, self.fields, roots = rng.choice([(2, 1, 2), (2, 2, 1), (2, 2, 2), (3, 1, 1)])
        self.roots = [f"root{i}" for i in range(roots)]
        self.empty = (False, None, {}, dict.fromkeys(self.roots, "nil"))

    def table(self):
        rows = "".join(" | ".join(", ".join(cell) for cell in row) + "\n" for row in self.rows)
        return f"new objects: {self.new_color}\nrescan roots: {self.rescan}\nscan: {self.scan}\n{rows}"

    def fields_of(self, name):
        return [f"{name}.{i}" for i in range(self.fields)]

    def reachable(self, refs):
        found, slots = [], list(self.roots)
        for slot in slots:
            if refs[slot] not in found + ["nil"]:
                found.append(refs[slot])
                slots += self.fields_of(refs[slot])
        return found

    def write(self, heap, slot, value):
        marking, cursor, colors, refs = heap
        holder = "root" if slot in self.roots else colors[slot[0]]
        old, new = colors.get(refs[slot], "nil"), colors.get(value, "nil")
        after = dict(colors)
        for holders, olds, news, marks in self.rows if marking else []:
            holder_matches = holder in holders or ("object" in holders and holder != "root")
            if holder_matches and {old, "any"} & set(olds) and {new, "any"} & set(news):
                for mark in marks:
                    name = {"holder": slot[0], "old": refs[slot], "new": value}[mark]
                    if mark == "holder" or colors.get(name) == "white":
                        after[name] = "gray"
        return marking, cursor, after, {**refs, slot: value}

    def steps(self, heap):
        """Returns the heap after each step that's allowed, by the step's printed name."""
        marking, cursor, colors, refs = heap
        live, steps = self.reachable(refs), {}
        for slot in self.roots + [slot for name in live for slot in self.fields_of(name)]:
            for value in live + ["nil"]:
                steps[f"{slot} = {value}"] = self.write(heap, slot, value)
            for name in set("ABC"[: self.objects]) - set(colors):
                born = {**colors, name: self.new_color if marking else "white"}
                grown = (marking, cursor, born, {**refs, **dict.fromkeys(self.fields_of(name), "nil")})
                steps[f"{slot} = new {name}"] = self.write(grown, slot, name)

        def shaded(slots):
            held = [refs[slot] for slot in slots]
            return {n: "gray" if c == "white" and n in held else c for n, c in colors.items()}

        grays = [name for name in colors if colors[name] == "gray"]
        if not marking:
            steps["start marking"] = (True, None, shaded(self.roots), refs)
        elif grays and self.scan == "whole":
            for name in grays:
                steps[f"scan {name}"] = (True, None, {**shaded(self.fields_of(name)), name: "black"}, refs)
        elif grays or cursor:
            for slot in [cursor] if cursor else [f"{name}.0" for name in grays]:
                fields, after = self.fields_of(slot[0]), shaded([slot])
                if slot == fields[0 if self.scan == "black first" else -1]:
                    after[slot[0]] = "black"
                steps[f"scan {slot}"] = (True, (fields + [None])[fields.index(slot) + 1], after, refs)
        elif self.rescan == "yes" and shaded(self.roots) != colors:
            steps["rescan roots"] = (True, None, shaded(self.roots), refs)
        else:
            kept = {name: "white" for name in colors if colors[name] == "black"}
            slots = self.roots + [slot for name in kept for slot in self.fields_of(name)]
            steps["sweep"] = (False, None, kept, {s: refs[s] if refs[s] in kept else "nil" for s in slots})
        return steps

    def shortest_failure(self):
        level, seen = [self.empty], set()
        for length in itertools.count(1):
            if not level:
                return None
            heaps, level = level, []
            for heap in heaps:
                for after in self.steps(heap).values():
                    if any(name not in after[2] for name in self.reachable(heap[3])):
                        return length
                    key = (*after[:2], frozenset(after[2].items()), frozenset(after[3].items()))
                    if key not in seen:
                        seen.add(key)
                        level.append(after)

    def replay(self, report):
        """Returns the number of steps."""
        heap = before = self.empty
        lines = [re.split("  +", line.strip()) for line in re.findall(r"(?m)^ *\d+  .*", report)]
        for _, _, step, roots, *objects in lines:
            before, heap = heap, self.steps(heap)[step]
            _, _, colors, refs = heap
            assert roots == ",".join(refs[root] for root in self.roots)
            assert "".join(objects).split() == [
                f"{name}:{colors[name]}({','.join(refs[slot] for slot in self.fields_of(name))})"
                for name in sorted(colors)
            ]

        lost, path = re.search(r"freed (\w), which was reachable by (.*)\.", report).groups()
        hops = path.split(" -> ")
        assert hops[0] in self.roots and hops[-1] == lost and lost not in heap[2]
        assert all(before[3][slot] == following[0] for slot, following in zip(hops, hops[1:]))
        return len(lines)


def run_program(model, arguments):
    command = [os.environ["PROGRAM"], "-", *arguments.split()]
    return subprocess.run(command, input=model.table(), capture_output=True, text=True)


def check_verdicts():
    rng, lengths = random.Random(1), []
    for _ in range(60):
        model = Model(rng)
        expected = model.shortest_failure()
        lengths.append(expected)
        bounds = f"--objects {model.objects} --fields {model.fields} --roots {len(model.roots)}"
        for arguments in [bounds, f"{bounds} --no-merge", f"{bounds} --proved"]:
            run = run_program(model, arguments)
            try:
                if expected is None:
                    assert run.returncode == 0 and run.stdout.startswith("EXHAUSTED")
                else:
                    assert run.returncode == 1 and f"in {expected} steps" in run.stdout
                    assert model.replay(run.stdout) == expected
            except Exception:
                print(f"{arguments}, expecting {expected}\n{model.table()}\n{run.stdout}{run.stderr}")
                raise

    # Tables that all held, or all failed at once, would show little.
    assert lengths.count(None) >= 15 and len(set(lengths)) >= 6, lengths


def expected_hint(model, objects, fields, options):
    """Runs each of the smaller bounds by itself, as the user would, and replays any failure."""
    smaller = list(itertools.product(range(1, objects + 1), range(1, fields + 1)))[:-1]
    for model.objects, model.fields in smaller:
        bounds = f"--objects {model.objects} --fields {model.fields}"
        run = run_program(model, f"{bounds} {options}")
        if run.returncode == 1:
            assert f"in {model.replay(run.stdout)} steps" in run.stdout
            return [f"It does fail within smaller bounds: run it with {bounds} to see how."]
        if run.returncode == 3:
            return []
        assert run.returncode == 0
    return []


def check_smaller_bounds():
    rng, hints = random.Random(2), []
    for _ in range(400):
        model = Model(rng)
        objects, fields = rng.randint(1, 3), rng.randint(1, 4)
        method = rng.choice(["", "--proved", "--no-merge", "--proved --no-merge"])
        options = f"--roots {len(model.roots)} --memory {rng.choice([8, 16, 32, 64, 256])}K {method}"
        arguments = f"--objects {objects} --fields {fields} {options}"
        run = run_program(model, arguments)
        context = f"{arguments}\n{model.table()}\n{run.stdout}{run.stderr}"
        if run.returncode in (0, 1):
            assert "smaller" not in run.stdout, context
            continue

        first, _, *hint, last = run.stdout.splitlines()
        assert run.returncode == 3 and first.startswith("UNFINISHED:"), context
        assert re.match(f"Bounds: {objects} objects? with {fields} field", last), context
        assert hint == expected_hint(model, objects, fields, options), context
        hints.append("".join(hint))

    # Reports that all had the same line, or none, would show little.
    assert hints.count("") >= 20 and len(hints) - hints.count("") >= 20 and len(set(hints)) >= 3, hints


check_verdicts()
check_smaller_bounds()
