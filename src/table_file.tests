const settings = "new objects: white\nrescan roots: yes\n"

test "a table with every part of the format" {
  text = """
    # A comment: it may hold | too.
    rescan roots: no
    scan: black last
    new objects : black  # and may follow a line

    holder       | old        | new   | marks
    object       | any        | white | new, holder
    root , black | white,gray | nil   | old
    """
  expect parse(text) == Barrier {
    rows: [
      Row {
        holders: [:white, :gray, :black],
        old_targets: [:nil, :white, :gray, :black],
        new_targets: [:white],
        marks: [:new_target, :holder],
      },
      Row {
        holders: [:root, :black],
        old_targets: [:white, :gray],
        new_targets: [:nil],
        marks: [:old_target],
      },
    ],
    new_color: :black,
    rescans_roots: false,
    scan: :black_last,
  }
}

test "a table may have no rows, and CR LF" {
  expect parse(settings.replace("\n", "\r\n"))
    == Barrier { rows: [], new_color: :white, rescans_roots: true }
}

test "every row that matches applies" {
  both = parse("{settings}black | any | white | new\nobject | white | any | old")
  expect both.marks(:new_target, :black, :white, :white)
  expect both.marks(:old_target, :black, :white, :white)
  expect not both.marks(:holder, :black, :white, :white)
  expect not both.marks(:new_target, :gray, :white, :white)
  expect not both.marks(:old_target, :root, :white, :white)
}

fn mistake_in(line: Str) -> Text {
  _ = parse("{settings}{line}") catch e {
    expect e.line == 3
    return e.message
  }

  "accepted"
}

test mistake_in {
  "black | any | any"                => "expected 'setting: value', or a row of 'holder | old | new | marks'"
  "black | any | any | new | old"    => "expected 'setting: value', or a row of 'holder | old | new | marks'"
  "holder | new | old | marks"       => "expected root, object, white, gray or black, but found 'holder'"
  "any | any | any | new"            => "expected root, object, white, gray or black, but found 'any'"
  "black | grey | any | new"         => "expected any, nil, white, gray or black, but found 'grey'"
  "black | any | | new"              => "expected any, nil, white, gray or black, but found ''"
  "black | any | any | new old"      => "expected holder, old or new, but found 'new old'"
  "root, black | any | any | holder" => "a root has no holder to mark"
  "new objects: nil"                 => "expected white, gray or black, but found 'nil'"
  "new objects: black"               => "'new objects' is set twice"
  "rescan roots: true"               => "expected yes or no, but found 'true'"
  "rescan: yes"                      => "expected 'new objects', 'rescan roots' or 'scan', but found 'rescan'"
  "scan: black"                      => "expected whole, black first or black last, but found 'black'"
}

test "a setting that's left out isn't guessed" {
  expect parse("new objects: gray") fails TableError {
    line: none,
    message: "the setting 'rescan roots' is missing",
  }

  expect parse("rescan roots: no") fails TableError {
    line: none,
    message: "the setting 'new objects' is missing",
  }
}
