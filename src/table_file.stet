// Reads a barrier from its table. README.md describes the format.
import ./barrier { Barrier, Color, Holder, Mark, Row, Scan, Target }

const column_names: List<Text> = ["holder", "old", "new", "marks"]

// The line is none if the mistake is that something is missing.
pub data TableError { line: Int?, message: Text }

type Mistake { message: Text }

// What the lines so far have said.
type Draft {
  rows: List<Row> = [],
  new_color: Color? = none,
  rescans_roots: Bool? = none,
  scan: Scan? = none,
}

pub fn parse(text: Str) -> Barrier {
  var draft = Draft {}
  for index, line in text.lines() {
    (content, _) = line.cut('#')
    if content.is_blank() { continue }
    draft.read_line(content) catch e { fail TableError { line: index + 1, message: e.message } }
  }

  // The first two settings have no default, since a guess would check some other collector.
  Barrier {
    rows: draft.rows,
    new_color: draft.new_color else fail missing("new objects"),
    rescans_roots: draft.rescans_roots else fail missing("rescan roots"),
    scan: draft.scan else :whole,
  }
}

fn missing(setting: Str) -> TableError {
  TableError { line: none, message: "the setting '{setting}' is missing" }
}

fn Draft.read_line(edit self, line: Str) {
  if line.cut(':') is (name, some(value)) { return @read_setting(name.trim(), value.trim()) }

  cells = line.split('|').map(cell => Text(cell.trim()))
  if cells == column_names { return }
  [holders, old_targets, new_targets, marks] = cells else fail Mistake {
    message: "expected 'setting: value', or a row of 'holder | old | new | marks'",
  }

  row = Row {
    holders: parse_cell(holders, word => parse_holders(word)),
    old_targets: parse_cell(old_targets, word => parse_targets(word)),
    new_targets: parse_cell(new_targets, word => parse_targets(word)),
    marks: parse_cell(marks, word => parse_marks(word)),
  }

  if row.holders.has(:root) and row.marks.has(:holder) {
    fail Mistake { message: "a root has no holder to mark" }
  }

  @rows.push(row)
}

fn Draft.read_setting(edit self, name: Str, value: Str) {
  match name {
    "new objects" => {
      color = Color.from_name(value) else fail expected("white, gray or black", value)
      set_once(edit @new_color, color, name)
    }
    "rescan roots" => {
      if value != "yes" and value != "no" { fail expected("yes or no", value) }
      set_once(edit @rescans_roots, value == "yes", name)
    }
    "scan" => set_once(edit @scan, parse_scan(value), name)
    else => fail expected("'new objects', 'rescan roots' or 'scan'", name)
  }
}

fn parse_scan(value: Str) -> Scan {
  match value {
    "whole" => :whole
    "black first" => :black_first
    "black last" => :black_last
    else => fail expected("whole, black first or black last", value)
  }
}

fn set_once<T>(edit setting: T?, take value: T, name: Str) {
  if setting is not none { fail Mistake { message: "'{name}' is set twice" } }
  setting = value
}

// A cell is a list of words with commas between them, and a word can stand for several values.
fn parse_cell<T>(cell: Str, parse_word: fn(Str) -> List<T> fails Mistake) -> List<T> {
  var values = List<T>()
  for word in cell.split(',') { values.append(parse_word(word.trim())) }
  values
}

// There's no "any" here, since it wouldn't be clear whether that covers roots.
fn parse_holders(word: Str) -> List<Holder> {
  if word == "object" { return [:white, :gray, :black] }
  [Holder.from_name(word) else fail expected("root, object, white, gray or black", word)]
}

fn parse_targets(word: Str) -> List<Target> {
  if word == "any" { return [:nil, :white, :gray, :black] }
  [Target.from_name(word) else fail expected("any, nil, white, gray or black", word)]
}

fn parse_marks(word: Str) -> List<Mark> {
  match word {
    "holder" => [:holder]
    "old" => [:old_target]
    "new" => [:new_target]
    else => fail expected("holder, old or new", word)
  }
}

fn expected(choices: Str, found: Str) -> Mistake {
  Mistake { message: "expected {choices}, but found '{found}'" }
}
