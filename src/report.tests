// What the command prints for each verdict.
import server/scenarios { CommandResult, run_command }
import ./command { dijkstra, exhausted, go, once_scanned, scan_note, steele, yuasa }
import ./main { with_tool }

test "a failure is shown step by step" with scenarios {
  expected = """
    FAILURE: a reachable object is freed in 5 steps, and no fewer.

       by         step           roots  objects afterward
    1  program    root0 = new A  A      A:white(nil)
    2  collector  start marking  A      A:gray(nil)
    3  collector  scan A         A      A:black(nil)
    4  program    A.0 = new B    A      A:black(B) B:white(nil)
    5  collector  sweep          A      A:white(nil)

    The sweep freed B, which was reachable by root0 -> A.0 -> B.
    Bounds: 2 objects with 1 field each, and 1 root. States seen:
    """
  with_tool(() => {
    result = run_command("yuasa-white.txt --objects 2 --fields 1 --roots 1")
    expect result.exit_code == 1 and result.stderr == ""
    expect result.stdout.starts_with(expected)
  })
}

test "a failure shows each field that's scanned" with scenarios {
  expected = """
    FAILURE: a reachable object is freed in 6 steps, and no fewer.

       by         step           roots  objects afterward
    1  program    root0 = new A  A,nil  A:white(nil,nil)
    2  collector  start marking  A,nil  A:gray(nil,nil)
    3  collector  scan A.0       A,nil  A:gray(nil,nil)
    4  program    A.0 = new B    A,nil  A:gray(B,nil) B:white(nil,nil)
    5  collector  scan A.1       A,nil  A:black(B,nil) B:white(nil,nil)
    6  collector  sweep          A,nil  A:white(nil,nil)

    The sweep freed B, which was reachable by root0 -> A.0 -> B.
    It also fails within smaller bounds: run it with --objects 2 --fields 2 to see how.
    Bounds: 3 objects with 2 fields each, and 2 roots. States seen: 2,068.

    """
  with_tool(() => {
    expect run_command("- --objects 3", input: "{dijkstra}scan: black last\n")
      == CommandResult { exit_code: 1, stdout: expected }
  })
}

test "a failure shows which thread writes, and which stacks have been scanned" with scenarios {
  expected = """
    FAILURE: a reachable object is freed in 8 steps, and no fewer.

       by         step           roots                objects afterward
    1  program    root0 = new A  A,nil | nil,nil      A:white(nil,nil)
    2  collector  start marking  A,nil | nil,nil      A:white(nil,nil)
    3  thread 0   root1 = new B  A,B | nil,nil        A:white(nil,nil) B:black(nil,nil)
    4  thread 0   B.1 = A        A,B | nil,nil        A:white(nil,nil) B:black(nil,A)
    5  thread 0   root0 = nil    nil,B | nil,nil      A:white(nil,nil) B:black(nil,A)
    6  collector  scan stack 0   [nil,B] | nil,nil    A:white(nil,nil) B:black(nil,A)
    7  collector  scan stack 1   [nil,B] | [nil,nil]  A:white(nil,nil) B:black(nil,A)
    8  collector  sweep          nil,B | nil,nil      B:white(nil,nil)

    The sweep freed A, which was reachable by root1 -> B.1 -> A.
    It also fails within smaller bounds: run it with --objects 2 --fields 1 to see how.
    Bounds: 3 objects with 2 fields each, and 2 threads with 2 roots each. States seen: 26,156.

    """
  with_tool(() => {
    expect run_command("yuasa-threads.txt") == CommandResult { exit_code: 1, stdout: expected }
    expect run_command("yuasa-threads.txt --threads 1").stdout.contains("freed in 7 steps")
  })
}

// The states are the empty heap, and an object that the root or its own field may hold. It's white
// outside marking, and gray or black during it. It's also white there if it was garbage at the
// start.
test "bounds that are exhausted are named" with scenarios {
  bounds = "Bounds: 1 object with 1 field each, and 1 root. States seen: 16."
  with_tool(() => {
    expect run_command("yuasa.txt --objects 1 --fields 1 --roots 1")
      == exhausted(scan_note + bounds)
  })
}

test "an exhausted report says so if the table left out its scan" with scenarios {
  (barrier, arguments, rest) = each(
    (
      "# scan: black last\n{steele}",
      "- --fields 1 --roots 1 --no-merge",
      "{scan_note}Bounds: 4 objects with 1 field each, and 1 root. States seen: 215,583.",
    ),
    (
      "{yuasa}scan: whole\n",
      "-",
      "Bounds: 4 objects with 2 fields each, and 2 roots. States seen: 12,567,937.",
    ),
  )
  with_tool(() => {
    expect run_command(arguments, input: barrier) == exhausted(rest)
  })
}

test "exhausted bounds name their threads, if there are any" with scenarios {
  (barrier, arguments, note, bounds) = each(
    (
      go,
      "--fields 1",
      scan_note,
      "3 objects with 1 field each, and 2 threads with 2 roots each. States seen: 44,023",
    ),
    (
      go,
      "--objects 2 --fields 1 --no-merge",
      scan_note,
      "2 objects with 1 field each, and 2 threads with 2 roots each. States seen: 19,812",
    ),
    (
      once_scanned,
      "--objects 2 --roots 1 --threads 3 --proved",
      scan_note,
      "2 objects with 2 fields each, and 3 threads with 1 root each. States seen: 13,447",
    ),
    (
      "{steele}scan: black first\nstacks: one at a time",
      "--objects 2 --threads 1",
      "",
      "2 objects with 2 fields each, and 1 thread with 2 roots each. States seen: 4,305",
    ),
    (
      "{dijkstra}stacks: together",
      "--roots 2",
      scan_note,
      "4 objects with 2 fields each, and 2 roots. States seen: 11,537,396",
    ),
  )
  with_tool(() => {
    expect run_command("- {arguments}", input: barrier) == exhausted("{note}Bounds: {bounds}.")
  })
}

// The shortest failure has 7 steps, and this limit is reached just before it's found.
test "an unfinished report gives the steps that are known to be safe" with scenarios {
  expected = """
    UNFINISHED: the memory limit was reached, so longer orderings may still fail.
    No ordering of up to 6 steps frees a reachable object.
    It does fail within smaller bounds: run it with --objects 2 --fields 1 to see how.
    Bounds: 3 objects with 2 fields each, and 2 roots. States seen:
    """
  with_tool(() => {
    result = run_command("dijkstra-no-rescan.txt --objects 3 --memory 48K")
    expect result.exit_code == 3 and result.stdout.starts_with(expected)
  })
}
