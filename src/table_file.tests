import random

const settings = "new objects: white\nrescan roots: yes\n"

test "a table with every part of the format" {
  text = """
    # A comment: it may hold | too.
    rescan roots: no
    scan: black last
    new objects : black  # and may follow a line

    holder       | old        | new   | marks
    object       | any        | white | new, holder
    root , black | white,gray | nil   | old
    """
  expect parse(text) == Barrier {
    rows: [
      Row {
        holders: [:white, :gray, :black],
        old_targets: [:nil, :white, :gray, :black],
        new_targets: [:white],
        marks: [:new_target, :holder],
      },
      Row {
        holders: [:root, :black],
        old_targets: [:white, :gray],
        new_targets: [:nil],
        marks: [:old_target],
      },
    ],
    new_color: :black,
    rescans_roots: false,
    chosen_scan: :black_last,
  }
}

test "a row may say which stacks it's for, before or after the setting" {
  rows = """
    holder | old | new | marks | stack
    object | any | any | old
    object | any | any | new   | unscanned
    root   | any | any | new   | scanned
    root   | any | any | old   | any
    gray   | any | any | old   | unscanned, scanned
    """
  barrier = parse(settings + each("stacks: one at a time\n{rows}", "{rows}\nstacks: one at a time"))
  expect barrier.stacks == :one_at_a_time
  expect barrier.rows.map(row => row.stacks.map(stack => Text(stack.name)).join(" "))
    == ["scanned unscanned", "unscanned", "scanned", "scanned unscanned", "unscanned scanned"]
  expect parse("{settings}stacks: together\n{rows}") fails TableError { line: some(4), .. }
}

test "stacks are scanned together by default, whatever a comment holds" {
  expect parse("{settings}# a | b | c | d | e") == parse("{settings}stacks: together")
}

test "a table may have no rows, and CR LF" {
  expect parse(settings.replace("\n", "\r\n"))
    == Barrier { rows: [], new_color: :white, rescans_roots: true }
}

test "a comment may hold any language, and end in a spare CR" {
  expect parse("{settings}# Größe ≤ 7 … 灰色\r\r\nscan: black last").scan() == :black_last
}

test "every row that matches applies" {
  both = parse("{settings}black | any | white | new\nobject | white | any | old")
  expect both.marks(:new_target, :scanned, :black, :white, :white)
  expect both.marks(:old_target, :scanned, :black, :white, :white)
  expect not both.marks(:holder, :scanned, :black, :white, :white)
  expect not both.marks(:new_target, :scanned, :gray, :white, :white)
  expect not both.marks(:old_target, :scanned, :root, :white, :white)
}

fn mistake_in(line: Str) -> Text {
  _ = parse("{settings}{line}") catch e {
    expect e.line == 3
    return e.message
  }

  "accepted"
}

test mistake_in {
  "black | any | any"                   => "expected 'setting: value', or a row of 'holder | old | new | marks'"
  "black | any | any | new | any | any" => "expected 'setting: value', or a row of 'holder | old | new | marks'"
  "black | any | any | new | old"       => "expected any, scanned or unscanned, but found 'old'"
  "black | any | any | new |"           => "expected any, scanned or unscanned, but found ''"
  "black | any | any | new | any"       => "a fifth column needs 'stacks: one at a time'"
  "holder | old | new | marks | stack"  => "a fifth column needs 'stacks: one at a time'"
  "stacks: apart"                       => "expected together or one at a time, but found 'apart'"
  "holder | new | old | marks"          => "expected root, object, white, gray or black, but found 'holder'"
  "any | any | any | new"               => "expected root, object, white, gray or black, but found 'any'"
  "black | grey | any | new"            => "expected any, nil, white, gray or black, but found 'grey'"
  "black | any | | new"                 => "expected any, nil, white, gray or black, but found ''"
  "black | any | any | new old"         => "expected holder, old or new, but found 'new old'"
  "root, black | any | any | holder"    => "a root has no holder to mark"
  "new objects: nil"                    => "expected white, gray or black, but found 'nil'"
  "new objects: black"                  => "'new objects' is set twice"
  "rescan roots: true"                  => "expected yes or no, but found 'true'"
  "rescan: yes"                         => "expected 'new objects', 'rescan roots', 'scan' or 'stacks', but found 'rescan'"
  "scan: black"                         => "expected whole, black first or black last, but found 'black'"
}

test "a setting that's left out isn't guessed" {
  expect parse("new objects: gray") fails TableError {
    line: none,
    message: "the setting 'rescan roots' is missing",
  }

  expect parse("rescan roots: no") fails TableError {
    line: none,
    message: "the setting 'new objects' is missing",
  }
}

// The claims would hold if every table were refused, so this sees that none is without a reason.
test "any barrier can be written as a table, in any order and with any spacing" (
  barrier: Barrier,
  seed: u64,
) {
  var rng = random.new(seed)
  (written, lines) = as_lines(barrier, edit rng)
  var text = ""
  for line in lines {
    gap = ["", " ", " \t"][rng.below(3)]
    var spaced = copy line
    for mark in [":", "|", ","] { spaced = spaced.replace(mark, "{gap}{mark}{gap}") }
    text.add(gap + spaced + gap + ["\n", "\r\n", "# scan: whole\n"][rng.below(3)])
  }

  expect parse(text) == written
}

// These are all that Unicode counts as the end of a line.
const line_endings = ["\n", "\r\n", "\r", "\u{b}", "\u{c}", "\u{85}", "\u{2028}", "\u{2029}"]

test "however one of its lines ends, a table is read as it looks or is refused" (
  barrier: Barrier,
  seed: u64,
) {
  var rng = random.new(seed)
  (written, lines) = as_lines(barrier, edit rng)
  odd = rng.below(lines.size)
  ending = each("", "#", " # a note ") + each(line_endings)
  var text = ""
  for i, line in lines {
    text.add(line + if i == odd { ending } else { "\n" })
  }

  read = parse(text) catch _ { return }
  expect read == written
}

// Returns as much of the barrier as a table can say, and that table's lines in some order.
fn as_lines(barrier: Barrier, edit rng: random.Rng) -> (Barrier, List<Text>) {
  var rows = List<Row>(), lines = List<Text>()
  for row in barrier.rows.filter(row => can_be_written(row)) {
    if barrier.stacks == :one_at_a_time and not row.stacks.is_empty() {
      rows.push(row)
      lines.push("{row_line(row)}|{row.stacks.map(stack => Text(stack.name)).join(",")}")
    } else {
      rows.push(Row { ..row, stacks: Stack.all })
      lines.push(row_line(row))
    }
  }

  for other in [
    "new objects:{barrier.new_color.name}",
    "rescan roots:{if barrier.rescans_roots { "yes" } else { "no" }}",
    if barrier.chosen_scan is some(scan) { "scan:{scan.name.replace("_", " ")}" } else { "" },
    "stacks:{barrier.stacks.name.replace("_", " ")}",
    "holder|old|new|marks",
    "",
  ] {
    lines.insert(rng.below(lines.size + 1), other)
  }

  (Barrier { ..barrier, rows }, lines)
}

fn can_be_written(row: Row) -> Bool {
  min(min(row.holders.size, row.marks.size), min(row.old_targets.size, row.new_targets.size)) > 0
    and not (row.holders.has(:root) and row.marks.has(:holder))
}

fn row_line(row: Row) -> Text {
  cells = [
    row.holders.map(holder => Text(holder.name)),
    row.old_targets.map(target => Text(target.name)),
    row.new_targets.map(target => Text(target.name)),
    row.marks.map(mark => Text(mark.name.trim_suffix("_target"))),
  ]

  cells.map(words => words.join(",")).join("|")
}

test "a table with any one character left out, doubled or mistyped is refused" {
  together = """
    new objects:gray
    rescan roots:yes
    scan:black first
    holder|old|new|marks
    root,object|any|nil,white|old,new
    white,gray,black|gray,black|any|holder
    """
  with_threads = """
    new objects:gray
    stacks:one at a time
    holder|old|new|marks|stack
    root|any|any|new|unscanned
    gray|any|any|old|scanned,any
    rescan roots:no
    """
  text = each(together, with_threads)
  expect parse(text) succeeds
  for at in 0..text.size {
    right = text[at..at + 1]
    for wrong in ["", "{right}{right}", "x", " ", ",", "|", ":"] {
      if wrong == right or wrong == "\n\n" { continue }
      expect parse("{text[..at]}{wrong}{text[at + 1..]}") fails TableError { .. }
    }
  }
}
