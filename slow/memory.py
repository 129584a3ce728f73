#!/usr/bin/env python3
"""Checks the process's peak memory against --memory: slow/memory.py PROGRAM

Run it by hand after a change to either search's tables. What a process takes depends on the
machine, so the gate leaves it out. For each search it finds the least limit at which the flood
answers, since that's where an estimate that's too low would show, and tries just below it too.
"""
import os
import subprocess
import sys

MB = 1 << 20
MARGIN_MB = 20  # from README.md

SETTINGS = "new objects: black\nrescan roots: yes\n"
INSERTION = SETTINGS + "black | any | white | new\n"
ON_ROOTS = SETTINGS + "root, object | any | any | old, new\n"
RETREAT_BY_FIELDS = SETTINGS + "scan: black first\nblack | any | white | holder\n"
GO = "new objects: black\nrescan roots: no\nstacks: one at a time\n"
GO += "object | any | any | old\nobject | any | any | new | unscanned\n"

# The breadth-first search can't finish any of these in the memory that the flood needs.
SEARCHES = [
    (INSERTION, "--objects 5"),
    (INSERTION, "--objects 7 --fields 1 --roots 4"),
    (INSERTION, "--objects 3 --fields 4 --roots 4"),
    (ON_ROOTS, "--objects 4 --roots 4"),
    (ON_ROOTS, "--objects 7 --fields 1 --roots 4"),
    (RETREAT_BY_FIELDS, "--objects 4 --roots 4"),
    (RETREAT_BY_FIELDS, "--objects 3 --fields 4"),
]


def is_exhausted(table, options, limit_mb):
    command = [sys.argv[1], "-", *options.split(), "--memory", f"{limit_mb}M"]
    with subprocess.Popen(command, stdin=subprocess.PIPE, stdout=subprocess.DEVNULL) as process:
        process.stdin.write(table.encode())
        process.stdin.close()
        _, status, usage = os.wait4(process.pid, 0)

    code, peak_mb = os.waitstatus_to_exitcode(status), usage.ru_maxrss * 1024 / MB
    print(f"{options} --memory {limit_mb}M: exit code {code}, {peak_mb:.0f} MB", flush=True)
    assert code in (0, 3) and peak_mb <= limit_mb + MARGIN_MB
    return code == 0


for table, options in SEARCHES:
    too_little, enough = 0, 512
    assert is_exhausted(table, options, enough)
    while enough - too_little > max(1, enough // 64):
        middle = (too_little + enough) // 2
        if is_exhausted(table, options, middle):
            enough = middle
        else:
            too_little = middle

# Here the flood can't fit, and mustn't go beyond the limit in finding that out.
for table in [INSERTION, ON_ROOTS, RETREAT_BY_FIELDS]:
    for options in ["--objects 5 --roots 4", "--objects 4 --fields 3 --roots 4"]:
        for limit_mb in range(10, 131, 15):
            assert not is_exhausted(table, options, limit_mb)

# The first of these is too little to build the flood's largest layer, and the second is enough to
# build it but not to fill it. No limits are known that the process goes further over.
for limit_mb in [572, 586]:
    assert not is_exhausted(INSERTION, "--objects 4 --fields 3 --roots 1", limit_mb)

# The breadth-first search alone. At the first three limits its tables used to grow only slightly
# at the end, and the memory that they left behind was wasted.
for limit_mb in [70, 140, 364, 1024]:
    assert not is_exhausted(INSERTION, "--objects 5 --no-merge", limit_mb)

# Each of these is followed by smaller searches, of which some fill the limit again. What the
# earlier ones had freed used to stay in the process, which went up to 62 MB over.
for table, options, limits_mb in [
    (INSERTION, "--objects 6", [16, 64, 100, 300]),
    (INSERTION, "--objects 6 --proved", [64, 200]),
    (INSERTION, "--objects 5 --fields 3 --roots 1", [572, 586, 600, 1024]),
    (INSERTION, "--objects 5 --fields 3 --roots 1 --no-merge", [16, 64, 200]),
    (RETREAT_BY_FIELDS, "--objects 6", [100, 400]),
]:
    for limit_mb in limits_mb:
        assert not is_exhausted(table, options, limit_mb)

# Threads have more steps from each state, so their buffers are larger.
for options, limits_mb in [("--objects 4", [16, 64, 300]), ("--objects 4 --roots 1 --threads 4", [8, 100, 1024])]:
    for limit_mb in limits_mb:
        assert not is_exhausted(GO, options, limit_mb)
