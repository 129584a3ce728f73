// The tables that the tests of the whole command give it, and the results that they expect.
import server/scenarios { CommandResult }

pub const tables = embed "../barriers/"

fn table_text(file: Str) -> Text {
  (_, contents) = tables.first_where(table => table.0 == file) else panic("no such table")
  contents.utf8_lossy()
}

pub const dijkstra = table_text("dijkstra.txt")
pub const no_rescan = table_text("dijkstra-no-rescan.txt")
pub const steele = table_text("steele.txt")
pub const yuasa = table_text("yuasa.txt")
pub const go = table_text("go.txt")

// It's safe with one field, however many objects there are.
pub const needs_two_fields = table_text("dijkstra-black-last.txt")

// It takes three objects to lose one.
pub const needs_three = """
  new objects: black
  rescan roots: yes
  scan: black first
  black, gray | nil, white, black | any | old, new
  """

// It takes four objects to lose one.
pub const needs_four = """
  new objects: gray
  rescan roots: no
  gray  | white | any              | old
  white | white | nil, white, gray | old
  """

pub const once_scanned = """
  new objects: black
  rescan roots: no
  stacks: one at a time
  black | any | white | new | any
  root | any | white | new | scanned
  """

pub const scan_note = "The table has no 'scan' line, so each object was scanned in one step.\n"

// Each of these takes the lines that end the report, without the last line break.
pub fn exhausted(rest: Str) -> CommandResult {
  summary = "EXHAUSTED: no ordering within these bounds frees a reachable object.\n"
  CommandResult { stdout: "{summary}{rest}\n" }
}

pub fn unfinished(safe_steps: Int, rest: Str) -> CommandResult {
  summary = "UNFINISHED: the memory limit was reached, so longer orderings may still fail.\n"
    + "No ordering of up to {safe_steps} steps frees a reachable object.\n"
  CommandResult { exit_code: 3, stdout: "{summary}{rest}\n" }
}

// It's how no_rescan fails, if objects have this many fields and B is stored in that one of A's.
pub fn no_rescan_failure(fields: Int, field: Int, rest: Str) -> CommandResult {
  nils = List.filled(fields, Text("nil")).join(",")
  with_b = List.filled_by(fields, i => Text(if i == field { "B" } else { "nil" })).join(",")
  steps = """
    FAILURE: a reachable object is freed in 7 steps, and no fewer.

       by         step           roots  objects afterward
    1  program    root0 = new A  A,nil  A:white({nils})
    2  program    A.{field} = new B    A,nil  A:white({with_b}) B:white({nils})
    3  collector  start marking  A,nil  A:gray({with_b}) B:white({nils})
    4  program    root1 = B      A,B    A:gray({with_b}) B:white({nils})
    5  program    A.{field} = nil      A,B    A:gray({nils}) B:white({nils})
    6  collector  scan A         A,B    A:black({nils}) B:white({nils})
    7  collector  sweep          A,nil  A:white({nils})

    The sweep freed B, which was reachable by root1 -> B.
    """
  CommandResult { exit_code: 1, stdout: "{steps}\n{rest}\n" }
}

pub fn refused(message: Str) -> CommandResult {
  CommandResult { exit_code: 2, stderr: "barrier-check: {message}\n" }
}
