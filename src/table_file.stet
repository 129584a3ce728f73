// Reads a barrier from its table. README.md describes the format.
import ./barrier { Barrier, Color, Holder, Mark, Row, Scan, Stack, Stacks, Target }
import ./table_format {
  agrees_with, has_setting, is_set, lists, names_holder, names_mark, names_stack, names_target,
  pieces, sets, spells, uncommented,
}

const column_names: List<Text> = ["holder", "old", "new", "marks"]
const all_column_names: List<Text> = ["holder", "old", "new", "marks", "stack"]

// An editor may show any of these as the end of a line, but `lines` doesn't split there.
const other_line_endings: List<Text> = ["\r", "\u{b}", "\u{c}", "\u{85}", "\u{2028}", "\u{2029}"]

// The line is none if the mistake is that something is missing.
pub data TableError { line: Int?, message: Text }

type Mistake { message: Text }

// What the lines so far have said.
type Draft {
  rows: List<Row> = [],
  new_color: Color? = none,
  rescans_roots: Bool? = none,
  scan: Scan? = none,
  stacks: Stacks? = none,
}

// The barrier has all that the draft has so far.
spec fn Draft.is_part_of(self, barrier: Barrier) -> Bool {
  (every row in @rows { barrier.rows.has(row) })
    and (@new_color is none or @new_color == barrier.new_color)
    and (@rescans_roots is none or @rescans_roots == barrier.rescans_roots)
    and (@scan is none or @scan == barrier.chosen_scan)
    and (@stacks is none or @stacks == barrier.stacks)
}

spec fn Draft.has_set(self, name: [u8]) -> Bool {
  (name == "new objects" and @new_color is not none)
    or (name == "rescan roots" and @rescans_roots is not none)
    or (name == "scan" and @scan is not none)
    or (name == "stacks" and @stacks is not none)
}

pub fn parse(text: Str) -> Barrier {
  // A table is never taken for some other barrier.
  claim if succeeds { table_format.describes(text, result) }

  var draft = Draft {}
  lines = text.lines()
  for index, line in lines {
    invariant every barrier: Barrier {
      every done in 0..index {
        if draft.is_part_of(barrier) { agrees_with(uncommented(lines[done]), barrier) }
      }
    }

    // Each row and each setting came from some line.
    invariant every row in draft.rows {
      any done in 0..index { spells(uncommented(lines[done]), row) }
    }

    invariant every name: Text {
      if draft.has_set(name) { is_set(lines, name) }
    }

    invariant every done in 0..index {
      if sets(uncommented(lines[done]), "scan") { draft.has_set("scan") }
    }

    (content, comment) = line.cut('#')
    if comment is some(words) and could_hide_a_line(words) {
      fail TableError { line: index + 1, message: "a line has to end with LF or CR LF" }
    }

    proof table_format.blank_sets_nothing(content, "scan")
    if content.is_blank() { continue }
    draft.read_line(content) catch e { fail TableError { line: index + 1, message: e.message } }
  }

  // This comes last, since the setting may follow the rows.
  stacks = draft.stacks else :together
  if stacks == :together and lines.find_where(line => has_fifth_column(line)) is some(index) {
    fail TableError { line: index + 1, message: "a fifth column needs 'stacks: one at a time'" }
  }

  // The first two settings have no default, since a guess would check some other collector.
  Barrier {
    rows: draft.rows,
    new_color: draft.new_color else fail missing("new objects"),
    rescans_roots: draft.rescans_roots else fail missing("rescan roots"),
    chosen_scan: draft.scan,
    stacks,
  }
}

fn has_fifth_column(line: Str) -> Bool { split_and_trim(line.cut('#').0, '|').size == 5 }

fn could_hide_a_line(comment: Str) -> Bool {
  other_line_endings.any(ending => comment.trim_end().contains(ending))
}

fn missing(setting: Str) -> TableError {
  TableError { line: none, message: "the setting '{setting}' is missing" }
}

fn Draft.read_line(edit self, line: Str) {
  claim every barrier: Barrier {
    if succeeds and @is_part_of(barrier) {
      (old self).is_part_of(barrier) and agrees_with(line, barrier)
    }
  }

  claim every row in @rows { (old @rows).has(row) or spells(line, row) }
  claim every name: Text {
    if @has_set(name) { (old self).has_set(name) or sets(line, name) }
  }

  claim if succeeds and ((old self).has_set("scan") or sets(line, "scan")) { @has_set("scan") }

  if line.cut(':') is (name, some(value)) { return @read_setting(name.trim(), value.trim()) }
  cells = split_and_trim(line, '|')
  if cells != column_names and cells != all_column_names { @rows.push(parse_row(line)) }
}

fn parse_row(line: Str) -> Row {
  claim if succeeds { spells(line, result) }

  cells = split_and_trim(line, '|')
  if cells.size != 4 and cells.size != 5 {
    fail Mistake { message: "expected 'setting: value', or a row of 'holder | old | new | marks'" }
  }

  row = Row {
    holders: parse_holders(cells[0]),
    old_targets: parse_targets(cells[1]),
    new_targets: parse_targets(cells[2]),
    marks: parse_marks(cells[3]),
    stacks: if cells.size == 5 { parse_stack_cell(cells[4]) } else { [:scanned, :unscanned] },
  }

  if row.holders.has(:root) and row.marks.has(:holder) {
    fail Mistake { message: "a root has no holder to mark" }
  }

  row
}

fn Draft.read_setting(edit self, name: Str, value: Str) {
  claim every barrier: Barrier {
    if succeeds and @is_part_of(barrier) {
      (old self).is_part_of(barrier) and has_setting(barrier, name, value)
    }
  }

  claim every other: Text {
    if @has_set(other) { (old self).has_set(other) or other == name }
  }

  claim if succeeds and ((old self).has_set("scan") or name == "scan") { @has_set("scan") }

  match name {
    "new objects" => {
      color = Color.from_name(value) else fail expected("white, gray or black", value)
      set_once(edit @new_color, color, name)
    }
    "rescan roots" => {
      if value != "yes" and value != "no" { fail expected("yes or no", value) }
      set_once(edit @rescans_roots, value == "yes", name)
    }
    "scan" => set_once(edit @scan, parse_scan(value), name)
    "stacks" => set_once(edit @stacks, parse_stacks(value), name)
    else => fail expected("'new objects', 'rescan roots', 'scan' or 'stacks'", name)
  }
}

fn parse_scan(value: Str) -> Scan {
  match value {
    "whole" => :whole
    "black first" => :black_first
    "black last" => :black_last
    else => fail expected("whole, black first or black last", value)
  }
}

fn parse_stacks(value: Str) -> Stacks {
  match value {
    "together" => :together
    "one at a time" => :one_at_a_time
    else => fail expected("together or one at a time", value)
  }
}

fn set_once<T>(edit setting: T?, take value: T, name: Str) {
  if setting is not none { fail Mistake { message: "'{name}' is set twice" } }
  setting = value
}

fn parse_holders(cell: Str) -> List<Holder> {
  claim if succeeds {
    lists(cell, result, (word, holder) => names_holder(word, holder))
  }

  parse_cell(cell, word => holders_named(word))
}

fn parse_targets(cell: Str) -> List<Target> {
  claim if succeeds {
    lists(cell, result, (word, target) => names_target(word, target))
  }

  parse_cell(cell, word => targets_named(word))
}

fn parse_marks(cell: Str) -> List<Mark> {
  claim if succeeds { lists(cell, result, (word, mark) => names_mark(word, mark)) }

  parse_cell(cell, word => marks_named(word))
}

fn parse_stack_cell(cell: Str) -> List<Stack> {
  claim if succeeds {
    lists(cell, result, (word, stack) => names_stack(word, stack))
  }

  parse_cell(cell, word => stacks_named(word))
}

// A cell is a list of words with commas between them, and a word can stand for several values.
fn parse_cell<T: Equal + Copy + Owned>(
  cell: Str,
  parse_word: pure fn(Str) -> List<T> fails Mistake,
) -> List<T> {
  claim if succeeds {
    every word in split_and_trim(cell, ',') { parse_word(word) succeeds }
  }

  claim if succeeds {
    every value: T {
      result.has(value) == any word in split_and_trim(cell, ',') { parse_word(word).has(value) }
    }
  }

  var values = List<T>()
  for word in split_and_trim(cell, ',') { values.append(parse_word(word)) }
  values
}

fn split_and_trim(text: Str, separator: Ascii) -> List<Text> {
  claim result == pieces(text, separator)

  text.split(separator).map(piece => Text(piece.trim()))
}

// There's no "any" here, since it wouldn't be clear whether that covers roots.
fn holders_named(word: Str) -> List<Holder> {
  claim if succeeds {
    any holder: Holder { names_holder(word, holder) }
  }

  claim if succeeds {
    every holder: Holder { result.has(holder) == names_holder(word, holder) }
  }

  if word == "object" { return [:white, :gray, :black] }
  [Holder.from_name(word) else fail expected("root, object, white, gray or black", word)]
}

fn targets_named(word: Str) -> List<Target> {
  claim if succeeds {
    any target: Target { names_target(word, target) }
  }

  claim if succeeds {
    every target: Target { result.has(target) == names_target(word, target) }
  }

  if word == "any" { return [:nil, :white, :gray, :black] }
  [Target.from_name(word) else fail expected("any, nil, white, gray or black", word)]
}

fn marks_named(word: Str) -> List<Mark> {
  claim if succeeds {
    any mark: Mark { names_mark(word, mark) }
  }

  claim if succeeds {
    every mark: Mark { result.has(mark) == names_mark(word, mark) }
  }

  match word {
    "holder" => [:holder]
    "old" => [:old_target]
    "new" => [:new_target]
    else => fail expected("holder, old or new", word)
  }
}

fn stacks_named(word: Str) -> List<Stack> {
  claim if succeeds {
    any stack: Stack { names_stack(word, stack) }
  }

  claim if succeeds {
    every stack: Stack { result.has(stack) == names_stack(word, stack) }
  }

  if word == "any" { return [:scanned, :unscanned] }
  [Stack.from_name(word) else fail expected("any, scanned or unscanned", word)]
}

fn expected(choices: Str, found: Str) -> Mistake {
  Mistake { message: "expected {choices}, but found '{found}'" }
}
