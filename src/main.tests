// These tests run the real main on a simulated machine, which has the tables in barriers/.
import server/scenarios { CommandResult, run_command, start_command, write_file }
import ./layout { FieldCount, RootCount }

const tables = embed "../barriers/"

fn table_text(file: Str) -> Text {
  (_, contents) = tables.first_where(table => table.0 == file) else panic("no such table")
  contents.utf8_lossy()
}

const dijkstra = table_text("dijkstra.txt")
const no_rescan = table_text("dijkstra-no-rescan.txt")
const steele = table_text("steele.txt")
const yuasa = table_text("yuasa.txt")
const go = table_text("go.txt")

// It's safe with one field, however many objects there are.
const needs_two_fields = table_text("dijkstra-black-last.txt")

// It takes three objects to lose one.
const needs_three = """
  new objects: black
  rescan roots: yes
  scan: black first
  black, gray | nil, white, black | any | old, new
  """

// It takes four objects to lose one.
const needs_four = """
  new objects: gray
  rescan roots: no
  gray  | white | any              | old
  white | white | nil, white, gray | old
  """

const once_scanned = """
  new objects: black
  rescan roots: no
  stacks: one at a time
  black | any | white | new | any
  root | any | white | new | scanned
  """

fn with_tool(scene: fn()) {
  scenarios.run(main, autostart: false, () => {
    for (name, contents) in tables { write_file(name, contents) }
    scene()
  })
}

const scan_note = "The table has no 'scan' line, so each object was scanned in one step.\n"

// Each of these takes the lines that end the report, without the last line break.
fn exhausted(rest: Str) -> CommandResult {
  summary = "EXHAUSTED: no ordering within these bounds frees a reachable object.\n"
  CommandResult { stdout: "{summary}{rest}\n" }
}

fn unfinished(safe_steps: Int, rest: Str) -> CommandResult {
  summary = "UNFINISHED: the memory limit was reached, so longer orderings may still fail.\n"
    + "No ordering of up to {safe_steps} steps frees a reachable object.\n"
  CommandResult { exit_code: 3, stdout: "{summary}{rest}\n" }
}

// It's how no_rescan fails, if objects have this many fields and B is stored in that one of A's.
fn no_rescan_failure(fields: Int, field: Int, rest: Str) -> CommandResult {
  nils = List.filled(fields, Text("nil")).join(",")
  with_b = List.filled_by(fields, i => Text(if i == field { "B" } else { "nil" })).join(",")
  steps = """
    FAILURE: a reachable object is freed in 7 steps, and no fewer.

       by         step           roots  objects afterward
    1  program    root0 = new A  A,nil  A:white({nils})
    2  program    A.{field} = new B    A,nil  A:white({with_b}) B:white({nils})
    3  collector  start marking  A,nil  A:gray({with_b}) B:white({nils})
    4  program    root1 = B      A,B    A:gray({with_b}) B:white({nils})
    5  program    A.{field} = nil      A,B    A:gray({nils}) B:white({nils})
    6  collector  scan A         A,B    A:black({nils}) B:white({nils})
    7  collector  sweep          A,nil  A:white({nils})

    The sweep freed B, which was reachable by root1 -> B.
    """
  CommandResult { exit_code: 1, stdout: "{steps}\n{rest}\n" }
}

fn refused(message: Str) -> CommandResult {
  CommandResult { exit_code: 2, stderr: "barrier-check: {message}\n" }
}

test "a failure is shown step by step" with scenarios {
  expected = """
    FAILURE: a reachable object is freed in 5 steps, and no fewer.

       by         step           roots  objects afterward
    1  program    root0 = new A  A      A:white(nil)
    2  collector  start marking  A      A:gray(nil)
    3  collector  scan A         A      A:black(nil)
    4  program    A.0 = new B    A      A:black(B) B:white(nil)
    5  collector  sweep          A      A:white(nil)

    The sweep freed B, which was reachable by root0 -> A.0 -> B.
    Bounds: 2 objects with 1 field each, and 1 root. States seen:
    """
  with_tool(() => {
    result = run_command("yuasa-white.txt --objects 2 --fields 1 --roots 1")
    expect result.exit_code == 1 and result.stderr == ""
    expect result.stdout.starts_with(expected)
  })
}

// The states are the empty heap, and an object that the root or its own field may hold. It's white
// outside marking, and gray or black during it. It's also white there if it was garbage at the
// start.
test "bounds that are exhausted are named" with scenarios {
  bounds = "Bounds: 1 object with 1 field each, and 1 root. States seen: 16."
  with_tool(() => {
    expect run_command("yuasa.txt --objects 1 --fields 1 --roots 1")
      == exhausted(scan_note + bounds)
  })
}

test "an exhausted report says so if the table left out its scan" with scenarios {
  (barrier, arguments, rest) = each(
    (
      "# scan: black last\n{steele}",
      "- --fields 1 --roots 1 --no-merge",
      "{scan_note}Bounds: 4 objects with 1 field each, and 1 root. States seen: 215,583.",
    ),
    (
      "{yuasa}scan: whole\n",
      "-",
      "Bounds: 4 objects with 2 fields each, and 2 roots. States seen: 12,567,937.",
    ),
  )
  with_tool(() => {
    expect run_command(arguments, input: barrier) == exhausted(rest)
  })
}

test "the textbook barriers hold, and the broken ones don't" with scenarios {
  (name, code) = each(
    ("dijkstra", 0),
    ("steele", 0),
    ("yuasa", 0),
    ("hybrid", 0),
    ("dijkstra-no-rescan", 1),
    ("yuasa-white", 1),
    ("go", 0),
    ("yuasa-threads", 1),
  )
  with_tool(() => {
    expect run_command("{name}.txt --fields 1").exit_code == code
  })
}

// Each of these is only safe if a partly scanned object has the color that the barrier looks for.
test "a scan by fields finds what a whole scan can't" with scenarios {
  (row, scan, code) = each(
    ("black | any | white | new", "black first", 0),
    ("black | any | white | new", "black last", 1),
    ("black | any | white | holder", "black first", 0),
    ("gray, black | any | white | holder", "black last", 1),
    ("white, gray | white | any | old", "black first", 1),
    ("white, gray | white | any | old", "black last", 0),
  )
  barrier = "new objects: black\nrescan roots: yes\n{row}\n"
  with_tool(() => {
    expect run_command("- --objects 2 --roots 1", input: barrier).exit_code == 0
    expect run_command("- --objects 2 --roots 1", input: "{barrier}scan: {scan}").exit_code == code
  })
}

// An editor shows the setting on a line of its own, and with it this barrier loses an object.
test "a setting after a comment and a lone CR isn't ignored" with scenarios {
  barrier = "new objects: black\nrescan roots: yes\nblack | any | white | new\n"
  with_tool(() => {
    expect run_command("-", input: "{barrier}# by fields\rscan: black last\n")
      == refused("-:4: a line has to end with LF or CR LF")
  })
}

test "--no-merge sees more states" with scenarios {
  with_tool(() => {
    expect run_command("yuasa.txt --objects 1 --fields 1").stdout.ends_with("seen: 22.\n")
    expect run_command("yuasa.txt --objects 1 --fields 1 --no-merge").stdout
      .ends_with("seen: 28.\n")
  })
}

test "--proved gives the same reports, and merges unless it's told not to" with scenarios {
  (arguments, code, states) = each(
    ("dijkstra.txt --objects 3", 0, "140,398"),
    ("dijkstra-no-rescan.txt --fields 1", 1, "1,356"),
    ("yuasa.txt --objects 1 --fields 1 --no-merge", 0, "28"),
  )
  with_tool(() => {
    result = run_command("{arguments} --proved")
    expect result.exit_code == code and result.stdout.ends_with("States seen: {states}.\n")
    expect result == run_command(arguments)
  })
}

test "--proved prints the usual report for each verdict that finishes" with scenarios {
  safe = "Bounds: 3 objects with 2 fields each, and 2 roots. States seen: 140,398."
  failing = """
    It also fails within smaller bounds: run it with --objects 2 --fields 1 to see how.
    Bounds: 4 objects with 1 field each, and 2 roots. States seen: 1,356.
    """
  with_tool(() => {
    expect run_command("- --objects 3 --proved", input: dijkstra) == exhausted(scan_note + safe)
    expect run_command("- --fields 1 --proved", input: no_rescan)
      == no_rescan_failure(1, 0, failing)
  })
}

test "with --proved, bounds that only the flood has room for are unfinished" with scenarios {
  set_time_limit(120s)
  expected =
    unfinished(10, "Bounds: 4 objects with 2 fields each, and 2 roots. States seen: 1,628,891.")
  with_tool(() => {
    arguments = "dijkstra.txt --objects 4 --memory 16M"
    expect run_command(arguments).exit_code == 0
    expect run_command("{arguments} --proved") == expected
  })
}

test "a search that runs out of memory says so" with scenarios {
  with_tool(() => {
    result = run_command("dijkstra.txt --memory {each("0", "64K")}")
    expect result.exit_code == 3
    expect result.stdout.starts_with("UNFINISHED: the memory limit was reached")
  })
}

// The shortest failure has 7 steps, and this limit is reached just before it's found.
test "an unfinished report gives the steps that are known to be safe" with scenarios {
  expected = """
    UNFINISHED: the memory limit was reached, so longer orderings may still fail.
    No ordering of up to 6 steps frees a reachable object.
    It does fail within smaller bounds: run it with --objects 2 --fields 1 to see how.
    Bounds: 3 objects with 2 fields each, and 2 roots. States seen:
    """
  with_tool(() => {
    result = run_command("dijkstra-no-rescan.txt --objects 3 --memory 48K")
    expect result.exit_code == 3 and result.stdout.starts_with(expected)
  })
}

test "the default bounds catch a barrier that takes four objects to fail" with scenarios {
  set_time_limit(120s)
  expected = """
    FAILURE: a reachable object is freed in 11 steps, and no fewer.

        by         step           roots  objects afterward
     1  program    root0 = new A  A,nil  A:white(nil,nil)
     2  program    A.1 = new B    A,nil  A:white(nil,B) B:white(nil,nil)
     3  program    B.1 = new C    A,nil  A:white(nil,B) B:white(nil,C) C:white(nil,nil)
     4  collector  start marking  A,nil  A:gray(nil,B) B:white(nil,C) C:white(nil,nil)
     5  program    A.0 = new D    A,nil  A:gray(D,B) B:white(nil,C) C:white(nil,nil) D:gray(nil,nil)
     6  collector  scan D         A,nil  A:gray(D,B) B:white(nil,C) C:white(nil,nil) D:black(nil,nil)
     7  program    D.0 = C        A,nil  A:gray(D,B) B:white(nil,C) C:white(nil,nil) D:black(C,nil)
     8  program    B.1 = D        A,nil  A:gray(D,B) B:white(nil,D) C:white(nil,nil) D:black(C,nil)
     9  collector  scan A         A,nil  A:black(D,B) B:gray(nil,D) C:white(nil,nil) D:black(C,nil)
    10  collector  scan B         A,nil  A:black(D,B) B:black(nil,D) C:white(nil,nil) D:black(C,nil)
    11  collector  sweep          A,nil  A:white(D,B) B:white(nil,D) D:white(nil,nil)

    The sweep freed C, which was reachable by root0 -> A.0 -> D.0 -> C.
    Bounds: 4 objects with 2 fields each, and 2 roots. States seen: 1,551,017.

    """
  with_tool(() => {
    expect run_command("-", input: needs_four) == CommandResult { exit_code: 1, stdout: expected }
  })
}

table Flags | text: Str {
  usual     | ""
  proved    | "--proved"
  apart     | "--no-merge"
  both      | "--proved --no-merge"
}

test "leaving out --objects is the same as giving 4, or 3 with threads" (
  fields: FieldCount,
  roots: RootCount,
  flags: Flags,
  is_sound: Bool,
) with scenarios {
  (setting, threads, objects) = each(
    ("", "", 4),
    ("stacks: together", "", 4),
    ("stacks: one at a time", "", 3),
    ("stacks: one at a time", "--threads 1", 3),
  )
  barrier = (if is_sound { dijkstra } else { no_rescan }) + setting
  arguments = "- --fields {fields} --roots {roots} --memory 64K {threads} {flags.text}"
  with_tool(() => {
    expect run_command(arguments, input: barrier)
      == run_command("{arguments} --objects {objects}", input: barrier)
  })
}

test "an unfinished report names the first smaller bounds that fail" with scenarios {
  set_time_limit(120s)
  (barrier, arguments, safe_steps, smaller, bounds) = each(
    (
      needs_three,
      "--objects 5 --memory 16M",
      8,
      "--objects 3 --fields 1",
      "5 objects with 2 fields each, and 2 roots. States seen: 1,630,900",
    ),
    (
      needs_two_fields,
      "--objects 4 --fields 3 --memory 4M",
      7,
      "--objects 2 --fields 2",
      "4 objects with 3 fields each, and 2 roots. States seen: 391,062",
    ),
    (
      needs_three,
      "--objects 3 --fields 3 --memory 16M --proved",
      9,
      "--objects 3 --fields 1",
      "3 objects with 3 fields each, and 2 roots. States seen: 1,638,201",
    ),
  )
  hint = "It does fail within smaller bounds: run it with {smaller} to see how."
  with_tool(() => {
    expect run_command("- {arguments}", input: barrier)
      == unfinished(safe_steps, "{hint}\nBounds: {bounds}.")
  })
}

test "it adds nothing if the smaller bounds are safe, or don't fit either" with scenarios {
  set_time_limit(120s)
  (barrier, memory, safe_steps, states) =
    each((dijkstra, "16M", 9, "1,627,637"), (needs_three, "0", 0, "0"))
  bounds = "Bounds: 5 objects with 2 fields each, and 2 roots. States seen: {states}."
  with_tool(() => {
    expect run_command("- --objects 5 --memory {memory}", input: barrier)
      == unfinished(safe_steps, bounds)
  })
}

// Two objects with four fields come before three with one.
test "it goes on past smaller bounds that are unfinished, with fewer fields" with scenarios {
  barrier = "{needs_three}\nstacks: {each("together", "one at a time")}"
  with_tool(() => {
    run = "- --memory 1M --objects"
    expect run_command("{run} 2 --fields 4", input: barrier).exit_code == 3
    expect run_command("{run} 3 --fields 1", input: barrier).exit_code == 1

    result = run_command("{run} 3 --fields 4", input: barrier)
    expect result.exit_code == 3
    expect result.stdout.contains("run it with --objects 3 --fields 1 to see how.\n")
  })
}

test "a failure names the smaller bounds that it uses" with scenarios {
  rest = """
    It also fails within smaller bounds: run it with --objects 2 --fields 1 to see how.
    Bounds: 4 objects with 2 fields each, and 2 roots. States seen: 5,694.
    """
  with_tool(() => {
    expect run_command("-", input: no_rescan) == no_rescan_failure(2, 1, rest)
  })
}

test "a failure that uses all of its bounds names no others" with scenarios {
  rest = "Bounds: 2 objects with 1 field each, and 2 roots. States seen: 220."
  with_tool(() => {
    expect run_command("- --objects 2 --fields 1", input: no_rescan)
      == no_rescan_failure(1, 0, rest)
  })
}

test "both numbers are named when only the fields are fewer" with scenarios {
  rest = """
    It also fails within smaller bounds: run it with --objects 2 --fields 1 to see how.
    Bounds: 2 objects with 3 fields each, and 2 roots. States seen: 6,596.
    """
  with_tool(() => {
    expect run_command("- --objects 2 --fields 3 --no-merge", input: no_rescan)
      == no_rescan_failure(3, 0, rest)
  })
}

test "a failure that writes no field names one" with scenarios {
  expected = """
    FAILURE: a reachable object is freed in 3 steps, and no fewer.

       by         step           roots    objects afterward
    1  collector  start marking  nil,nil
    2  program    root0 = new A  A,nil    A:white(nil,nil)
    3  collector  sweep          nil,nil

    The sweep freed A, which was reachable by root0 -> A.
    It also fails within smaller bounds: run it with --objects 1 --fields 1 to see how.
    Bounds: 4 objects with 2 fields each, and 2 roots. States seen: 3.

    """
  barrier = "new objects: white\nrescan roots: no\nblack | any | white | new\n"
  with_tool(() => {
    expect run_command("- --objects 4", input: barrier)
      == CommandResult { exit_code: 1, stdout: expected }
  })
}

test "fields of different objects don't add up" with scenarios {
  expected = """
    FAILURE: a reachable object is freed in 11 steps, and no fewer.

        by         step           roots  objects afterward
     1  program    root0 = new A  A,nil  A:white(nil,nil)
     2  program    A.0 = new B    A,nil  A:white(B,nil) B:white(nil,nil)
     3  program    B.0 = new C    A,nil  A:white(B,nil) B:white(C,nil) C:white(nil,nil)
     4  collector  start marking  A,nil  A:gray(B,nil) B:white(C,nil) C:white(nil,nil)
     5  program    root1 = C      A,C    A:gray(B,nil) B:white(C,nil) C:white(nil,nil)
     6  program    B.0 = nil      A,C    A:gray(B,nil) B:white(nil,nil) C:white(nil,nil)
     7  collector  scan A         A,C    A:black(B,nil) B:gray(nil,nil) C:white(nil,nil)
     8  program    A.0 = C        A,C    A:black(C,nil) B:gray(nil,nil) C:white(nil,nil)
     9  program    root1 = nil    A,nil  A:black(C,nil) B:gray(nil,nil) C:white(nil,nil)
    10  collector  scan B         A,nil  A:black(C,nil) B:black(nil,nil) C:white(nil,nil)
    11  collector  sweep          A,nil  A:white(nil,nil) B:white(nil,nil)

    The sweep freed C, which was reachable by root0 -> A.0 -> C.
    It also fails within smaller bounds: run it with --objects 3 --fields 1 to see how.
    Bounds: 3 objects with 2 fields each, and 2 roots. States seen: 115,325.

    """
  barrier = "new objects: black\nrescan roots: yes\ngray | white | any | old\n"
  with_tool(() => {
    expect run_command("- --objects 3 --proved", input: barrier)
      == CommandResult { exit_code: 1, stdout: expected }
  })
}

test "two fields of one object do add up" with scenarios {
  steps = """
    FAILURE: a reachable object is freed in 8 steps, and no fewer.

       by         step           roots  objects afterward
    1  program    root0 = new A  A,nil  A:white(nil,nil)
    2  program    A.0 = new B    A,nil  A:white(B,nil) B:white(nil,nil)
    3  collector  start marking  A,nil  A:gray(B,nil) B:white(nil,nil)
    4  program    A.1 = new C    A,nil  A:gray(B,C) B:white(nil,nil) C:black(nil,nil)
    5  program    C.0 = B        A,nil  A:gray(B,C) B:white(nil,nil) C:black(B,nil)
    6  program    A.0 = A        A,nil  A:gray(A,C) B:white(nil,nil) C:black(B,nil)
    7  collector  scan A         A,nil  A:black(A,C) B:white(nil,nil) C:black(B,nil)
    8  collector  sweep          A,nil  A:white(A,C) C:white(nil,nil)

    The sweep freed B, which was reachable by root0 -> A.1 -> C.0 -> B.
    """
  (arguments, rest) = each(
    ("- --objects 3", "Bounds: 3 objects with 2 fields each, and 2 roots. States seen: 12,902."),
    (
      "- --objects 4",
      "It also fails within smaller bounds: run it with --objects 3 --fields 2 to see how.\n"
        + "Bounds: 4 objects with 2 fields each, and 2 roots. States seen: 83,137.",
    ),
  )
  barrier = "new objects: black\nrescan roots: yes\nobject | white | nil, white, black | old\n"
  with_tool(() => {
    expect run_command(arguments, input: barrier)
      == CommandResult { exit_code: 1, stdout: "{steps}\n{rest}\n" }
  })
}

// Returns the options that a failure's report names, having seen that they fail too.
fn smaller_bounds(barrier: Str, bounds: Str, options: Str = "--roots 2") -> Text? {
  result = run_command("- {bounds} {options}", input: barrier)
  expect result.exit_code == 1 and result.stdout.starts_with("FAILURE:")
  rest = try result.stdout.cut_text("It also fails within smaller bounds: run it with ").1
  named = rest.cut_text(" to see how.\nBounds: ").0
  expect run_command("- {named} {options}", input: barrier).exit_code == 1
  named
}

test "scanning a field doesn't count as using it" with scenarios {
  barrier = "{no_rescan}gray | any | white | new\nscan: {each("black first", "black last")}"
  with_tool(() => {
    expect smaller_bounds(barrier, "--objects 2 --fields 3") == "--objects 2 --fields 1"
  })
}

// Each of these failures writes just one field, while its object is partly scanned.
test "a failure that needs a field that it never writes isn't offered without it" with scenarios {
  barrier = "{dijkstra}scan: black last"
  with_tool(() => {
    expect run_command("- --objects 2 --fields 1", input: barrier).exit_code == 0
    expect smaller_bounds(barrier, "--objects 3 --fields 2") == "--objects 2 --fields 2"
    expect smaller_bounds(barrier, "--objects 2 --fields 4") == "--objects 2 --fields 2"
    expect smaller_bounds(barrier, "--objects 2 --fields 2") is none
  })
}

// The failure that's shown needs a partly scanned object, but a longer one doesn't.
test "the numbers from the steps are named if they fail in any way" with scenarios {
  barrier = """
    new objects: white
    rescan roots: no
    scan: black last
    stacks: one at a time
    black, root | nil, gray, black | any | new | scanned
    object | any | nil | old | unscanned
    """
  with_tool(() => {
    expect smaller_bounds(barrier, "--objects 3", "--roots 1 --threads 1")
      == "--objects 2 --fields 1"
  })
}

// With one field this barrier is safe, and has more states than there's room for.
test "a failure is still reported if a smaller search runs out of memory" with scenarios {
  barrier = "{dijkstra}scan: black last"
  options = "--roots 4 --memory 19K"
  with_tool(() => {
    expect run_command("- --objects 2 --fields 1 {options}", input: barrier).exit_code == 3
    expect smaller_bounds(barrier, "--objects 2 --fields 2", options) is none
    expect smaller_bounds(barrier, "--objects 3 --fields 2", options) == "--objects 2 --fields 2"
  })
}

test "bad input is refused, with the reason" with scenarios {
  (arguments, message) = each(
    ("missing", "\"missing\": no such file or folder"),
    ("-", "-: the setting 'new objects' is missing"),
    ("typo", "typo:2: expected yes or no, but found 'maybe'"),
    ("binary", "binary: it isn't UTF-8"),
    ("yuasa.txt --objects 8", "--objects must be 1 to 7 (see --help)"),
    ("yuasa.txt --roots 0", "--roots must be 1 to 4 (see --help)"),
    ("yuasa.txt --objects 7 --fields 3", "these bounds need 89 bits a state, and the most is 64"),
    ("yuasa.txt --fields 4", "these bounds need 68 bits a state, and the most is 64"),
    ("yuasa.txt --memory lots", "--memory needs a size, such as 500M or 4G"),
  )
  with_tool(() => {
    write_file("typo", "\nrescan roots: maybe\n")
    write_file("binary", [u8(0xff)])
    expect run_command(arguments) == refused(message)
  })
}

// It's read whole before the search begins, so --memory doesn't hold it back.
test "a table is refused if it's over 128K, and only then" with scenarios {
  settings = "new objects: white\nrescan roots: yes\n"
  largest = settings.pad_end(128 << 10, '#')
  table = each("large", "-")
  with_tool(() => {
    write_file("large", largest)
    expect run_command(table, input: largest).exit_code == 1

    write_file("large", "{largest}#")
    expect run_command(table, input: "{largest}#")
      == refused("{table}: a table can be at most 128K")
  })
}

test "exhausted bounds name their threads, if there are any" with scenarios {
  (barrier, arguments, note, bounds) = each(
    (
      go,
      "--fields 1",
      scan_note,
      "3 objects with 1 field each, and 2 threads with 2 roots each. States seen: 44,023",
    ),
    (
      go,
      "--objects 2 --fields 1 --no-merge",
      scan_note,
      "2 objects with 1 field each, and 2 threads with 2 roots each. States seen: 19,812",
    ),
    (
      once_scanned,
      "--objects 2 --roots 1 --threads 3 --proved",
      scan_note,
      "2 objects with 2 fields each, and 3 threads with 1 root each. States seen: 13,447",
    ),
    (
      "{steele}scan: black first\nstacks: one at a time",
      "--objects 2 --threads 1",
      "",
      "2 objects with 2 fields each, and 1 thread with 2 roots each. States seen: 4,305",
    ),
    (
      "{dijkstra}stacks: together",
      "--roots 2",
      scan_note,
      "4 objects with 2 fields each, and 2 roots. States seen: 11,537,396",
    ),
  )
  with_tool(() => {
    expect run_command("- {arguments}", input: barrier) == exhausted("{note}Bounds: {bounds}.")
  })
}

test "a failure shows which thread writes, and which stacks have been scanned" with scenarios {
  expected = """
    FAILURE: a reachable object is freed in 8 steps, and no fewer.

       by         step           roots                objects afterward
    1  program    root0 = new A  A,nil | nil,nil      A:white(nil,nil)
    2  collector  start marking  A,nil | nil,nil      A:white(nil,nil)
    3  thread 0   root1 = new B  A,B | nil,nil        A:white(nil,nil) B:black(nil,nil)
    4  thread 0   B.1 = A        A,B | nil,nil        A:white(nil,nil) B:black(nil,A)
    5  thread 0   root0 = nil    nil,B | nil,nil      A:white(nil,nil) B:black(nil,A)
    6  collector  scan stack 0   [nil,B] | nil,nil    A:white(nil,nil) B:black(nil,A)
    7  collector  scan stack 1   [nil,B] | [nil,nil]  A:white(nil,nil) B:black(nil,A)
    8  collector  sweep          nil,B | nil,nil      B:white(nil,nil)

    The sweep freed A, which was reachable by root1 -> B.1 -> A.
    It also fails within smaller bounds: run it with --objects 2 --fields 1 to see how.
    Bounds: 3 objects with 2 fields each, and 2 threads with 2 roots each. States seen: 26,156.

    """
  with_tool(() => {
    expect run_command("yuasa-threads.txt") == CommandResult { exit_code: 1, stdout: expected }
    expect run_command("yuasa-threads.txt --threads 1").stdout.contains("freed in 7 steps")
  })
}

test "the smaller searches keep the threads" with scenarios {
  with_tool(() => {
    options = "--threads 3 --roots 1 --memory 128K"
    result = run_command("yuasa-threads.txt --objects 4 {options}")
    expect result.exit_code == 3
    expect result.stdout.contains("run it with --objects 2 --fields 1 to see how.\n")
    expect result.stdout.contains("4 objects with 2 fields each, and 3 threads with 1 root each.")
    expect run_command("yuasa-threads.txt --objects 2 --fields 1 {options}").exit_code == 1
  })
}

test "threads are refused if the table has none, or they don't fit" with scenarios {
  (arguments, message) = each(
    ("five", "five:4: a fifth column needs 'stacks: one at a time'"),
    ("yuasa.txt --threads 2", "--threads needs 'stacks: one at a time' in the table"),
    ("yuasa.txt --threads 1", "--threads needs 'stacks: one at a time' in the table"),
    ("go.txt --threads 0", "--threads must be 1 to 4 (see --help)"),
    ("go.txt --threads 5 --roots 1", "--threads must be 1 to 4 (see --help)"),
    ("go.txt --threads 3", "3 threads with 2 roots each have 6 roots, and the most is 4"),
    ("go.txt --roots 3", "2 threads with 3 roots each have 6 roots, and the most is 4"),
    (
      "go.txt --objects 5 --fields 3 --roots 1 --threads 1",
      "these bounds need 65 bits a state, and the most is 64",
    ),
  )
  with_tool(() => {
    rows = "object | any | any | old\nobject | any | any | new   | unscanned\n"
    write_file("five", "new objects: black\nrescan roots: no\n{rows}")
    expect run_command(arguments) == refused(message)
  })
}

test "a report that can't be written isn't taken for a pass" with scenarios {
  with_tool(() => {
    process = start_command("yuasa.txt --objects 1")
    process.close_output()
    expect process.wait_for_exit(1m) == 4
  })
}
