// The command's defaults, and the options and tables that it takes or refuses.
import server/scenarios { run_command, write_file }
import ./command { dijkstra, exhausted, no_rescan, refused }
import ./main { with_tool }

table Flags | text: Str {
  usual     | ""
  proved    | "--proved"
  apart     | "--no-merge"
  both      | "--proved --no-merge"
}

test "leaving out --objects is the same as giving 4, or 3 with threads" (
  fields: FieldCount,
  roots: RootCount,
  flags: Flags,
  is_sound: Bool,
) with scenarios {
  (setting, threads, objects) = each(
    ("", "", 4),
    ("stacks: together", "", 4),
    ("stacks: one at a time", "", 3),
    ("stacks: one at a time", "--threads 1", 3),
  )
  barrier = (if is_sound { dijkstra } else { no_rescan }) + setting
  arguments = "- --fields {fields} --roots {roots} --memory 64K {threads} {flags.text}"
  with_tool(() => {
    expect run_command(arguments, input: barrier)
      == run_command("{arguments} --objects {objects}", input: barrier)
  })
}

test "bad input is refused, with the reason" with scenarios {
  (arguments, message) = each(
    ("missing", "\"missing\": no such file or folder"),
    ("-", "-: the setting 'new objects' is missing"),
    ("typo", "typo:2: expected yes or no, but found 'maybe'"),
    ("binary", "binary: it isn't UTF-8"),
    ("yuasa.txt --objects 8", "--objects must be 1 to 7 (see --help)"),
    ("yuasa.txt --roots 0", "--roots must be 1 to 4 (see --help)"),
    ("yuasa.txt --objects 7 --fields 3", "these bounds need 89 bits a state, and the most is 64"),
    ("dijkstra.txt --fields 4", "these bounds need 68 bits a state, and the most is 64"),
    ("yuasa.txt --fields 4", "these bounds need 68 bits a state, and the most is 64"),
    ("yuasa.txt --memory lots", "--memory needs a size, such as 500M or 4G"),
  )
  with_tool(() => {
    write_file("typo", "\nrescan roots: maybe\n")
    write_file("binary", [u8(0xff)])
    expect run_command(arguments) == refused(message)
  })
}

test "a mistake in a table is refused, with its file and any line" with scenarios {
  (rest, message) = each(
    (
      "rescan roots: yes\ngrey | any | white | new\n",
      ":3: expected root, object, white, gray or black, but found 'grey'",
    ),
    ("rescan roots: yes\nroot | any | white | holder\n", ":3: a root has no holder to mark"),
    ("black | any | white | new\n", ": the setting 'rescan roots' is missing"),
  )
  barrier = "new objects: white\n{rest}"
  file = each("typo.txt", "-")
  with_tool(() => {
    write_file("typo.txt", barrier)
    expect run_command(file, input: barrier) == refused("{file}{message}")
  })
}

test "threads are refused if the table has none, or they don't fit" with scenarios {
  (arguments, message) = each(
    ("five", "five:4: a fifth column needs 'stacks: one at a time'"),
    ("yuasa.txt --threads 2", "--threads needs 'stacks: one at a time' in the table"),
    ("yuasa.txt --threads 1", "--threads needs 'stacks: one at a time' in the table"),
    ("go.txt --threads 0", "--threads must be 1 to 4 (see --help)"),
    ("go.txt --threads 5 --roots 1", "--threads must be 1 to 4 (see --help)"),
    ("go.txt --threads 3", "3 threads with 2 roots each have 6 roots, and the most is 4"),
    ("go.txt --roots 3", "2 threads with 3 roots each have 6 roots, and the most is 4"),
    (
      "go.txt --objects 5 --fields 3 --roots 1 --threads 1",
      "these bounds need 65 bits a state, and the most is 64",
    ),
  )
  with_tool(() => {
    rows = "object | any | any | old\nobject | any | any | new   | unscanned\n"
    write_file("five", "new objects: black\nrescan roots: no\n{rows}")
    expect run_command(arguments) == refused(message)
  })
}

test "a table's file may have CR LF, comments and lists" with scenarios {
  barrier = """
    # Steele's barrier
    new objects: white
    rescan roots: yes  # before the sweep
    scan: whole

    holder | old | new | marks
    black | nil, white, gray, black | white | holder

    """
  with_tool(() => {
    write_file("crlf.txt", barrier.replace("\n", "\r\n"))
    expect run_command("crlf.txt --objects 3 --fields 1")
      == exhausted("Bounds: 3 objects with 1 field each, and 2 roots. States seen: 2,854.")
  })
}

// An editor shows the setting on a line of its own, and with it this barrier loses an object.
test "a setting after a comment and a lone CR isn't ignored" with scenarios {
  barrier = "new objects: black\nrescan roots: yes\nblack | any | white | new\n"
  with_tool(() => {
    expect run_command("-", input: "{barrier}# by fields\rscan: black last\n")
      == refused("-:4: a line has to end with LF or CR LF")
  })
}

// It's read whole before the search begins, so --memory doesn't hold it back.
test "a table is refused if it's over 128K, and only then" with scenarios {
  settings = "new objects: white\nrescan roots: yes\n"
  largest = settings.pad_end(128 << 10, '#')
  table = each("large", "-")
  with_tool(() => {
    write_file("large", largest)
    expect run_command(table, input: largest).exit_code == 1

    write_file("large", "{largest}#")
    expect run_command(table, input: "{largest}#")
      == refused("{table}: a table can be at most 128K")
  })
}
