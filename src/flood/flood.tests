import ../barrier { Barrier, Holder, Mark, Row, Target }
import ../layout { Layout }
import ../search
import ../table_file

// A random table nearly always fails at once. Adding it to one of these gets further.
table Base  | rows: Str {
  bare      | ""
  insertion | "black | any | white | new"
  retreat   | "black | any | white | holder"
  deletion  | "object | white | any | old"
  sound     | "root, object | any | any | old, new"
}

table Small  | layout: Layout {
  single     | Layout { objects: 1, fields: 4, roots: 3 }
  wide       | Layout { objects: 2, fields: 3, roots: 1 }
  pair       | Layout { objects: 2, fields: 2, roots: 2 }
  many_roots | Layout { objects: 3, fields: 1, roots: 3 }
  long_chain | Layout { objects: 4, fields: 1, roots: 1 }
}

fn expect_same_as_search(barrier: Barrier, layout: Layout) {
  expected = search.run(barrier, layout, 1 << 26)
  expect expected.verdict is not :unfinished(_)
  expect count_if_safe(Machine.new(barrier, layout), 1 << 26, threads: 3)
    == if expected.verdict is :exhausted { expected.states } else { none }
}

test "it agrees with the breadth-first search" (extra: Barrier, base: Base, small: Small) {
  set_time_limit(120s)
  rows = table_file.parse("new objects: white\nrescan roots: no\n{base.rows}").rows
  expect_same_as_search(Barrier { ..extra, rows: extra.rows + rows }, small.layout)
}

test "storing nil over nil runs the barrier" {
  rows = "black | any | white | new\n{each("black", "white")} | nil | nil | holder"
  barrier = table_file.parse("new objects: white\nrescan roots: yes\n{rows}")
  expect_same_as_search(barrier, Layout { objects: 2, fields: 1, roots: 1 })
}

// Generated rows are broad, and one that marks in a single case is what a shortcut would miss.
test "it agrees with that search on every row that matches just one kind of write" {
  set_time_limit(120s)
  base = each(Base.insertion, :retreat, :deletion)
  new_color = if base is :deletion { "black" } else { "white" }
  barrier = table_file.parse("new objects: {new_color}\nrescan roots: yes\n{base.rows}")
  row = Row {
    holders: [each(Holder.all)],
    old_targets: [each(Target.all)],
    new_targets: [each(Target.all)],
    marks: [each(Mark.all)],
  }

  layout = Layout { objects: 3, fields: 1, roots: 1 }
  expect_same_as_search(Barrier { ..barrier, rows: barrier.rows + [row] }, layout)
}

test "it gives no answer unless its tables fit" {
  barrier = table_file.parse("new objects: black\nrescan roots: no\nobject | white | any | old")
  machine = Machine.new(barrier, Layout { objects: 3, fields: 2, roots: 2 })
  overhead = overhead_bytes(machine)
  expect count_if_safe(machine, overhead + (1 << 20), threads: 3) is not none

  // The last of these leaves nothing for the lower layers.
  top = Layer.new(machine, 3)
  limit = each(0, overhead, overhead + top.bytes() + store_bytes(top))
  expect count_if_safe(machine, limit, threads: 3) is none
}

test "it doesn't begin on more graphs than it can number, whatever the memory" {
  (objects, fields) = each((6, 2), (5, 3))
  barrier = Barrier { rows: [], new_color: :white, rescans_roots: false }
  machine = Machine.new(barrier, Layout { objects, fields, roots: 1 })
  expect not could_fit(machine, objects, 1 << 50)
}
