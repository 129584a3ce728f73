// The command's line about smaller bounds: first after a failure, and then in an unfinished report.
import server/scenarios { CommandResult, run_command }
import ./command {
  dijkstra, needs_three, needs_two_fields, no_rescan, no_rescan_failure, unfinished,
}
import ./main { with_tool }

// Returns the options that a failure's report names, having seen that they fail too.
fn smaller_bounds(barrier: Str, bounds: Str, options: Str = "--roots 2") -> Text? {
  result = run_command("- {bounds} {options}", input: barrier)
  expect result.exit_code == 1 and result.stdout.starts_with("FAILURE:")
  rest = try result.stdout.cut_text("It also fails within smaller bounds: run it with ").1
  named = rest.cut_text(" to see how.\nBounds: ").0
  expect run_command("- {named} {options}", input: barrier).exit_code == 1
  named
}

test "a failure names the smaller bounds that it uses" with scenarios {
  rest = """
    It also fails within smaller bounds: run it with --objects 2 --fields 1 to see how.
    Bounds: 4 objects with 2 fields each, and 2 roots. States seen: 5,694.
    """
  with_tool(() => {
    expect run_command("-", input: no_rescan) == no_rescan_failure(2, 1, rest)
  })
}

test "a failure that uses all of its bounds names no others" with scenarios {
  rest = "Bounds: 2 objects with 1 field each, and 2 roots. States seen: 220."
  with_tool(() => {
    expect run_command("- --objects 2 --fields 1", input: no_rescan)
      == no_rescan_failure(1, 0, rest)
  })
}

test "both numbers are named when only the fields are fewer" with scenarios {
  rest = """
    It also fails within smaller bounds: run it with --objects 2 --fields 1 to see how.
    Bounds: 2 objects with 3 fields each, and 2 roots. States seen: 6,596.
    """
  with_tool(() => {
    expect run_command("- --objects 2 --fields 3 --no-merge", input: no_rescan)
      == no_rescan_failure(3, 0, rest)
  })
}

test "a failure that writes no field names one" with scenarios {
  expected = """
    FAILURE: a reachable object is freed in 3 steps, and no fewer.

       by         step           roots    objects afterward
    1  collector  start marking  nil,nil
    2  program    root0 = new A  A,nil    A:white(nil,nil)
    3  collector  sweep          nil,nil

    The sweep freed A, which was reachable by root0 -> A.
    It also fails within smaller bounds: run it with --objects 1 --fields 1 to see how.
    Bounds: 4 objects with 2 fields each, and 2 roots. States seen: 3.

    """
  barrier = "new objects: white\nrescan roots: no\nblack | any | white | new\n"
  with_tool(() => {
    expect run_command("- --objects 4", input: barrier)
      == CommandResult { exit_code: 1, stdout: expected }
  })
}

test "fields of different objects don't add up" with scenarios {
  expected = """
    FAILURE: a reachable object is freed in 11 steps, and no fewer.

        by         step           roots  objects afterward
     1  program    root0 = new A  A,nil  A:white(nil,nil)
     2  program    A.0 = new B    A,nil  A:white(B,nil) B:white(nil,nil)
     3  program    B.0 = new C    A,nil  A:white(B,nil) B:white(C,nil) C:white(nil,nil)
     4  collector  start marking  A,nil  A:gray(B,nil) B:white(C,nil) C:white(nil,nil)
     5  program    root1 = C      A,C    A:gray(B,nil) B:white(C,nil) C:white(nil,nil)
     6  program    B.0 = nil      A,C    A:gray(B,nil) B:white(nil,nil) C:white(nil,nil)
     7  collector  scan A         A,C    A:black(B,nil) B:gray(nil,nil) C:white(nil,nil)
     8  program    A.0 = C        A,C    A:black(C,nil) B:gray(nil,nil) C:white(nil,nil)
     9  program    root1 = nil    A,nil  A:black(C,nil) B:gray(nil,nil) C:white(nil,nil)
    10  collector  scan B         A,nil  A:black(C,nil) B:black(nil,nil) C:white(nil,nil)
    11  collector  sweep          A,nil  A:white(nil,nil) B:white(nil,nil)

    The sweep freed C, which was reachable by root0 -> A.0 -> C.
    It also fails within smaller bounds: run it with --objects 3 --fields 1 to see how.
    Bounds: 3 objects with 2 fields each, and 2 roots. States seen: 115,325.

    """
  barrier = "new objects: black\nrescan roots: yes\ngray | white | any | old\n"
  with_tool(() => {
    expect run_command("- --objects 3 --proved", input: barrier)
      == CommandResult { exit_code: 1, stdout: expected }
  })
}

test "two fields of one object do add up" with scenarios {
  steps = """
    FAILURE: a reachable object is freed in 8 steps, and no fewer.

       by         step           roots  objects afterward
    1  program    root0 = new A  A,nil  A:white(nil,nil)
    2  program    A.0 = new B    A,nil  A:white(B,nil) B:white(nil,nil)
    3  collector  start marking  A,nil  A:gray(B,nil) B:white(nil,nil)
    4  program    A.1 = new C    A,nil  A:gray(B,C) B:white(nil,nil) C:black(nil,nil)
    5  program    C.0 = B        A,nil  A:gray(B,C) B:white(nil,nil) C:black(B,nil)
    6  program    A.0 = A        A,nil  A:gray(A,C) B:white(nil,nil) C:black(B,nil)
    7  collector  scan A         A,nil  A:black(A,C) B:white(nil,nil) C:black(B,nil)
    8  collector  sweep          A,nil  A:white(A,C) C:white(nil,nil)

    The sweep freed B, which was reachable by root0 -> A.1 -> C.0 -> B.
    """
  (arguments, rest) = each(
    ("- --objects 3", "Bounds: 3 objects with 2 fields each, and 2 roots. States seen: 12,902."),
    (
      "- --objects 4",
      "It also fails within smaller bounds: run it with --objects 3 --fields 2 to see how.\n"
        + "Bounds: 4 objects with 2 fields each, and 2 roots. States seen: 83,137.",
    ),
  )
  barrier = "new objects: black\nrescan roots: yes\nobject | white | nil, white, black | old\n"
  with_tool(() => {
    expect run_command(arguments, input: barrier)
      == CommandResult { exit_code: 1, stdout: "{steps}\n{rest}\n" }
  })
}

test "scanning a field doesn't count as using it" with scenarios {
  barrier = "{no_rescan}gray | any | white | new\nscan: {each("black first", "black last")}"
  with_tool(() => {
    expect smaller_bounds(barrier, "--objects 2 --fields 3") == "--objects 2 --fields 1"
  })
}

// Each of these failures writes just one field, while its object is partly scanned.
test "a failure that needs a field that it never writes isn't offered without it" with scenarios {
  barrier = "{dijkstra}scan: black last"
  with_tool(() => {
    expect run_command("- --objects 2 --fields 1", input: barrier).exit_code == 0
    expect smaller_bounds(barrier, "--objects 3 --fields 2") == "--objects 2 --fields 2"
    expect smaller_bounds(barrier, "--objects 2 --fields 4") == "--objects 2 --fields 2"
    expect smaller_bounds(barrier, "--objects 2 --fields 2") is none
  })
}

// The failure that's shown needs a partly scanned object, but a longer one doesn't.
test "the numbers from the steps are named if they fail in any way" with scenarios {
  barrier = """
    new objects: white
    rescan roots: no
    scan: black last
    stacks: one at a time
    black, root | nil, gray, black | any | new | scanned
    object | any | nil | old | unscanned
    """
  with_tool(() => {
    expect smaller_bounds(barrier, "--objects 3", "--roots 1 --threads 1")
      == "--objects 2 --fields 1"
  })
}

// With one field this barrier is safe, and has more states than there's room for.
test "a failure is still reported if a smaller search runs out of memory" with scenarios {
  barrier = "{dijkstra}scan: black last"
  options = "--roots 4 --memory 19K"
  with_tool(() => {
    expect run_command("- --objects 2 --fields 1 {options}", input: barrier).exit_code == 3
    expect smaller_bounds(barrier, "--objects 2 --fields 2", options) is none
    expect smaller_bounds(barrier, "--objects 3 --fields 2", options) == "--objects 2 --fields 2"
  })
}

test "an unfinished report names the first smaller bounds that fail" with scenarios {
  set_time_limit(120s)
  (barrier, arguments, safe_steps, smaller, bounds) = each(
    (
      needs_three,
      "--objects 5 --memory 16M",
      8,
      "--objects 3 --fields 1",
      "5 objects with 2 fields each, and 2 roots. States seen: 1,630,900",
    ),
    (
      needs_two_fields,
      "--objects 4 --fields 3 --memory 4M",
      7,
      "--objects 2 --fields 2",
      "4 objects with 3 fields each, and 2 roots. States seen: 391,062",
    ),
    (
      needs_three,
      "--objects 3 --fields 3 --memory 16M --proved",
      9,
      "--objects 3 --fields 1",
      "3 objects with 3 fields each, and 2 roots. States seen: 1,638,201",
    ),
  )
  hint = "It does fail within smaller bounds: run it with {smaller} to see how."
  with_tool(() => {
    expect run_command("- {arguments}", input: barrier)
      == unfinished(safe_steps, "{hint}\nBounds: {bounds}.")
  })
}

test "it adds nothing if the smaller bounds are safe, or don't fit either" with scenarios {
  set_time_limit(120s)
  (barrier, memory, safe_steps, states) =
    each((dijkstra, "16M", 9, "1,627,637"), (needs_three, "0", 0, "0"))
  bounds = "Bounds: 5 objects with 2 fields each, and 2 roots. States seen: {states}."
  with_tool(() => {
    expect run_command("- --objects 5 --memory {memory}", input: barrier)
      == unfinished(safe_steps, bounds)
  })
}

// Two objects with four fields come before three with one.
test "it goes on past smaller bounds that are unfinished, with fewer fields" with scenarios {
  barrier = "{needs_three}\nstacks: {each("together", "one at a time")}"
  with_tool(() => {
    run = "- --memory 1M --objects"
    expect run_command("{run} 2 --fields 4", input: barrier).exit_code == 3
    expect run_command("{run} 3 --fields 1", input: barrier).exit_code == 1

    result = run_command("{run} 3 --fields 4", input: barrier)
    expect result.exit_code == 3
    expect result.stdout.contains("run it with --objects 3 --fields 1 to see how.\n")
  })
}

test "an unfinished report with threads names smaller bounds too" with scenarios {
  barrier = """
    new objects: black
    rescan roots: no
    scan: whole
    stacks: one at a time
    object | any | any | old
    """
  rest = """
    It does fail within smaller bounds: run it with --objects 2 --fields 1 to see how.
    Bounds: 3 objects with 2 fields each, and 2 threads with 2 roots each. States seen: 8,840.
    """
  with_tool(() => {
    expect run_command("- --memory 128K", input: barrier) == unfinished(6, rest)
  })
}

test "the smaller searches keep the threads" with scenarios {
  with_tool(() => {
    options = "--threads 3 --roots 1 --memory 128K"
    result = run_command("yuasa-threads.txt --objects 4 {options}")
    expect result.exit_code == 3
    expect result.stdout.contains("run it with --objects 2 --fields 1 to see how.\n")
    expect result.stdout.contains("4 objects with 2 fields each, and 3 threads with 1 root each.")
    expect run_command("yuasa-threads.txt --objects 2 --fields 1 {options}").exit_code == 1
  })
}
