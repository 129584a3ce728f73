import ../barrier { Barrier }
import ../layout { Layout }
import ../search
import ../table_file

// A random table nearly always fails at once. Adding it to one of these gets further.
table Base  | rows: Str {
  bare      | ""
  insertion | "black | any | white | new"
  retreat   | "black | any | white | holder"
  deletion  | "object | white | any | old"
  sound     | "root, object | any | any | old, new"
}

table Small  | layout: Layout {
  single     | Layout { objects: 1, fields: 4, roots: 3 }
  wide       | Layout { objects: 2, fields: 3, roots: 1 }
  pair       | Layout { objects: 2, fields: 2, roots: 2 }
  many_roots | Layout { objects: 3, fields: 1, roots: 3 }
  long_chain | Layout { objects: 4, fields: 1, roots: 1 }
}

fn expect_same_as_search(barrier: Barrier, layout: Layout) {
  expected = search.run(barrier, layout, 1 << 26)
  expect expected.verdict is not :unfinished(_)
  expect count_if_safe(Machine.new(barrier, layout))
    == if expected.verdict is :exhausted { expected.states } else { none }
}

test "it agrees with the breadth-first search" (extra: Barrier, base: Base, small: Small) {
  set_time_limit(120s)
  rows = table_file.parse("new objects: white\nrescan roots: no\n{base.rows}").rows
  expect_same_as_search(Barrier { ..extra, rows: extra.rows + rows }, small.layout)
}
