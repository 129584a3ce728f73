// What README.md says that a table means, for claims to refer to. None of it is built.
import ./barrier { Barrier, Color, Holder, Mark, Row, Scan, Stack, Target }

// No line is ignored, and nothing is made up but the defaults for `scan`, `stacks` and `stack`.
pub spec fn describes(text: Str, barrier: Barrier) -> Bool {
  lines = text.lines()
  (every line in lines { agrees_with(uncommented(line), barrier) })
    and (every row in barrier.rows {
      any line in lines { spells(uncommented(line), row) }
    })
    and is_set(lines, "new objects")
    and is_set(lines, "rescan roots")
    and (is_set(lines, "scan") or barrier.scan() == :whole)
    and (barrier.chosen_scan is not none) == is_set(lines, "scan")
    and (is_set(lines, "stacks") or barrier.stacks == :together)
    and (barrier.stacks == :one_at_a_time
      or every line in lines { pieces(uncommented(line), '|').size != 5 })
}

pub spec fn uncommented(line: [u8]) -> [u8] { line.cut('#').0 }

pub spec fn is_set(lines: [Str], name: [u8]) -> Bool {
  any line in lines { sets(uncommented(line), name) }
}

pub spec fn sets(line: [u8], name: [u8]) -> Bool {
  opaque

  line.cut(':') is (found, some(_)) and found.trim() == name
}

pub proof fn blank_sets_nothing(line: Str, name: [u8]) {
  claim not (line.is_blank() and sets(line, name))

  if line.find(':') is some(colon) { utf8_chars_cut(line, colon) }
}

// The line is blank or names the columns, or else the barrier has its setting or its row.
pub spec fn agrees_with(line: [u8], barrier: Barrier) -> Bool {
  opaque

  if every char in utf8_chars(line) { is_blank_char(char) } { return true }
  if line.cut(':') is (name, some(value)) { return has_setting(barrier, name.trim(), value.trim()) }
  pieces(line, '|') == ["holder", "old", "new", "marks"]
    or pieces(line, '|') == ["holder", "old", "new", "marks", "stack"]
    or any row in barrier.rows { spells(line, row) }
}

pub spec fn has_setting(barrier: Barrier, name: [u8], value: [u8]) -> Bool {
  opaque

  color = match barrier.new_color {
    :white => "white"
    :gray => "gray"
    :black => "black"
  }

  scan = match barrier.scan() {
    :whole => "whole"
    :black_first => "black first"
    :black_last => "black last"
  }

  stacks = match barrier.stacks {
    :together => "together"
    :one_at_a_time => "one at a time"
  }

  (name == "new objects" and value == color)
    or (name == "rescan roots" and value == if barrier.rescans_roots { "yes" } else { "no" })
    or (name == "scan" and value == scan)
    or (name == "stacks" and value == stacks)
}

pub spec fn pieces(text: [u8], separator: Ascii) -> [[u8]] {
  opaque

  text.parts(separator).map(piece => piece.trim())
}

pub spec fn spells(line: [u8], row: Row) -> Bool {
  opaque

  cells = pieces(line, '|')
  [holders, old_targets, new_targets, marks, ..] = cells else return false
  has_stacks = if cells.size == 4 {
    every stack: Stack { row.stacks.has(stack) }
  } else {
    cells.size == 5 and lists(cells[4], row.stacks, (word, stack) => names_stack(word, stack))
  }

  has_stacks
    and lists(holders, row.holders, (word, holder) => names_holder(word, holder))
    and lists(old_targets, row.old_targets, (word, target) => names_target(word, target))
    and lists(new_targets, row.new_targets, (word, target) => names_target(word, target))
    and lists(marks, row.marks, (word, mark) => names_mark(word, mark))
    and not (row.holders.has(:root) and row.marks.has(:holder))
}

// Each word names something, and the list has just what they name.
pub spec fn lists<T: Equal + Copy>(cell: [u8], values: [T], names: fn([u8], T) -> Bool) -> Bool {
  words = pieces(cell, ',')
  (every word in words {
    any value: T { names(word, value) }
  })
    and every value: T {
      values.has(value) == any word in words { names(word, value) }
    }
}

pub spec fn names_holder(word: [u8], holder: Holder) -> Bool {
  opaque

  match holder {
    :root => word == "root"
    :white => word == "white" or word == "object"
    :gray => word == "gray" or word == "object"
    :black => word == "black" or word == "object"
  }
}

pub spec fn names_target(word: [u8], target: Target) -> Bool {
  opaque

  word == "any" or match target {
    :nil => word == "nil"
    :white => word == "white"
    :gray => word == "gray"
    :black => word == "black"
  }
}

pub spec fn names_mark(word: [u8], mark: Mark) -> Bool {
  opaque

  match mark {
    :holder => word == "holder"
    :old_target => word == "old"
    :new_target => word == "new"
  }
}

pub spec fn names_stack(word: [u8], stack: Stack) -> Bool {
  opaque

  word == "any" or match stack {
    :scanned => word == "scanned"
    :unscanned => word == "unscanned"
  }
}
