// Barriers for the tests that take generated ones.
import ./barrier { Barrier, Row }
import ./table_file

// Each kind of scan is as likely as the others. Any Barrier would be scanned whole half the time.
pub type Generated = Barrier where it.chosen_scan is not none

// A random table nearly always fails at once. Adding it to one of these gets further.
pub table Base | rows: Str {
  bare         | ""
  insertion    | "black | any | white | new"
  retreat      | "black | any | white | holder"
  deletion     | "object | white | any | old"
  sound        | "root, object | any | any | old, new"
}

pub fn with_base(barrier: Barrier, base: Base) -> Barrier {
  Barrier { ..barrier, rows: barrier.rows + parse_rows(base.rows) }
}

pub fn parse_rows(text: Str) -> List<Row> {
  table_file.parse("new objects: white\nrescan roots: no\n{text}").rows
}
