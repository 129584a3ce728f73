// These tests run the real main on a simulated machine, which has the tables in barriers/. They're
// about its verdicts. options.tests, report.tests and smaller.tests run it in the same way.
import server/scenarios { CommandResult, run_command, start_command, write_file }
import ./command {
  dijkstra, exhausted, needs_four, no_rescan, no_rescan_failure, scan_note, tables, unfinished,
}

pub fn with_tool(scene: fn()) {
  scenarios.run(main, autostart: false, () => {
    for (name, contents) in tables { write_file(name, contents) }
    scene()
  })
}

test "the textbook barriers hold, and the broken ones don't" with scenarios {
  (name, code) = each(
    ("dijkstra", 0),
    ("steele", 0),
    ("yuasa", 0),
    ("hybrid", 0),
    ("dijkstra-no-rescan", 1),
    ("yuasa-white", 1),
    ("go", 0),
    ("yuasa-threads", 1),
  )
  with_tool(() => {
    expect run_command("{name}.txt --fields 1").exit_code == code
  })
}

test "the table that turns objects black last is wrong, once they have two fields" with scenarios {
  with_tool(() => {
    result = run_command("dijkstra-black-last.txt")
    expect result.exit_code == 1
    expect result.stdout.starts_with("FAILURE: a reachable object is freed in 8 steps")
    expect run_command("dijkstra-black-last.txt --fields 1").exit_code == 0
  })
}

test "a rescan is no substitute for a barrier" with scenarios {
  expected = """
    FAILURE: a reachable object is freed in 10 steps, and no fewer.

        by         step           roots  objects afterward
     1  program    root0 = new A  A      A:white(nil)
     2  program    A.0 = new B    A      A:white(B) B:white(nil)
     3  collector  start marking  A      A:gray(B) B:white(nil)
     4  program    B.0 = A        A      A:gray(B) B:white(A)
     5  program    root0 = B      B      A:gray(B) B:white(A)
     6  program    A.0 = nil      B      A:gray(nil) B:white(A)
     7  collector  scan A         B      A:black(nil) B:white(A)
     8  program    A.0 = B        B      A:black(B) B:white(A)
     9  program    root0 = A      A      A:black(B) B:white(A)
    10  collector  sweep          A      A:white(nil)

    The sweep freed B, which was reachable by root0 -> A.0 -> B.
    Bounds: 2 objects with 1 field each, and 1 root. States seen: 126.

    """
  barrier = "new objects: black\nrescan roots: yes\n"
  with_tool(() => {
    expect run_command("- --objects 2 --fields 1 --roots 1", input: barrier)
      == CommandResult { exit_code: 1, stdout: expected }
  })
}

// Each of these is only safe if a partly scanned object has the color that the barrier looks for.
test "a scan by fields finds what a whole scan can't" with scenarios {
  (row, scan, code) = each(
    ("black | any | white | new", "black first", 0),
    ("black | any | white | new", "black last", 1),
    ("black | any | white | holder", "black first", 0),
    ("gray, black | any | white | holder", "black last", 1),
    ("white, gray | white | any | old", "black first", 1),
    ("white, gray | white | any | old", "black last", 0),
  )
  barrier = "new objects: black\nrescan roots: yes\n{row}\n"
  with_tool(() => {
    expect run_command("- --objects 2 --roots 1", input: barrier).exit_code == 0
    expect run_command("- --objects 2 --roots 1", input: "{barrier}scan: {scan}").exit_code == code
  })
}

test "the default bounds catch a barrier that takes four objects to fail" with scenarios {
  set_time_limit(120s)
  expected = """
    FAILURE: a reachable object is freed in 11 steps, and no fewer.

        by         step           roots  objects afterward
     1  program    root0 = new A  A,nil  A:white(nil,nil)
     2  program    A.1 = new B    A,nil  A:white(nil,B) B:white(nil,nil)
     3  program    B.1 = new C    A,nil  A:white(nil,B) B:white(nil,C) C:white(nil,nil)
     4  collector  start marking  A,nil  A:gray(nil,B) B:white(nil,C) C:white(nil,nil)
     5  program    A.0 = new D    A,nil  A:gray(D,B) B:white(nil,C) C:white(nil,nil) D:gray(nil,nil)
     6  collector  scan D         A,nil  A:gray(D,B) B:white(nil,C) C:white(nil,nil) D:black(nil,nil)
     7  program    D.0 = C        A,nil  A:gray(D,B) B:white(nil,C) C:white(nil,nil) D:black(C,nil)
     8  program    B.1 = D        A,nil  A:gray(D,B) B:white(nil,D) C:white(nil,nil) D:black(C,nil)
     9  collector  scan A         A,nil  A:black(D,B) B:gray(nil,D) C:white(nil,nil) D:black(C,nil)
    10  collector  scan B         A,nil  A:black(D,B) B:black(nil,D) C:white(nil,nil) D:black(C,nil)
    11  collector  sweep          A,nil  A:white(D,B) B:white(nil,D) D:white(nil,nil)

    The sweep freed C, which was reachable by root0 -> A.0 -> D.0 -> C.
    Bounds: 4 objects with 2 fields each, and 2 roots. States seen: 1,551,017.

    """
  with_tool(() => {
    expect run_command("-", input: needs_four) == CommandResult { exit_code: 1, stdout: expected }
  })
}

test "--no-merge sees more states" with scenarios {
  with_tool(() => {
    expect run_command("yuasa.txt --objects 1 --fields 1").stdout.ends_with("seen: 22.\n")
    expect run_command("yuasa.txt --objects 1 --fields 1 --no-merge").stdout
      .ends_with("seen: 28.\n")
  })
}

test "--proved gives the same reports, and merges unless it's told not to" with scenarios {
  (arguments, code, states) = each(
    ("dijkstra.txt --objects 3", 0, "140,398"),
    ("dijkstra-no-rescan.txt --fields 1", 1, "1,356"),
    ("yuasa.txt --objects 1 --fields 1 --no-merge", 0, "28"),
  )
  with_tool(() => {
    result = run_command("{arguments} --proved")
    expect result.exit_code == code and result.stdout.ends_with("States seen: {states}.\n")
    expect result == run_command(arguments)
  })
}

test "--proved prints the usual report for each verdict that finishes" with scenarios {
  safe = "Bounds: 3 objects with 2 fields each, and 2 roots. States seen: 140,398."
  failing = """
    It also fails within smaller bounds: run it with --objects 2 --fields 1 to see how.
    Bounds: 4 objects with 1 field each, and 2 roots. States seen: 1,356.
    """
  with_tool(() => {
    expect run_command("- --objects 3 --proved", input: dijkstra) == exhausted(scan_note + safe)
    expect run_command("- --fields 1 --proved", input: no_rescan)
      == no_rescan_failure(1, 0, failing)
  })
}

test "with --proved, bounds that only the flood has room for are unfinished" with scenarios {
  set_time_limit(120s)
  expected =
    unfinished(10, "Bounds: 4 objects with 2 fields each, and 2 roots. States seen: 1,628,891.")
  with_tool(() => {
    arguments = "dijkstra.txt --objects 4 --memory 16M"
    expect run_command(arguments).exit_code == 0
    expect run_command("{arguments} --proved") == expected
  })
}

test "a search that runs out of memory says so" with scenarios {
  with_tool(() => {
    result = run_command("dijkstra.txt --memory {each("0", "64K")}")
    expect result.exit_code == 3
    expect result.stdout.starts_with("UNFINISHED: the memory limit was reached")
  })
}

test "a report that can't be written isn't taken for a pass" with scenarios {
  with_tool(() => {
    process = start_command("yuasa.txt --objects 1")
    process.close_output()
    expect process.wait_for_exit(1m) == 4
  })
}
