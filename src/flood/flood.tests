import random
import ../barrier { Barrier, Holder, Mark, Row, Target }
import ../designs { Base, Generated, with_base }
import ../layout { Layout, State, white }
import ../search
import ../table_file
import ./packed { closure, pool_of, walked_state }

table Small  | layout: Layout {
  single     | Layout { objects: 1, fields: 4, roots: 3 }
  wide       | Layout { objects: 2, fields: 3, roots: 1 }
  pair       | Layout { objects: 2, fields: 2, roots: 2 }
  many_roots | Layout { objects: 3, fields: 1, roots: 3 }
  long_chain | Layout { objects: 4, fields: 1, roots: 1 }
}

fn expect_same_as_search(barrier: Barrier, layout: Layout) {
  expected = search.run(barrier, layout, 1 << 26)
  expect expected.verdict is not :unfinished(_)
  expect run(Machine.new(barrier, layout), 1 << 26, workers: 3)
    == if expected.verdict is :exhausted { Finding.safe(expected.states) } else { :loss }
}

test "it agrees with the breadth-first search" (extra: Generated, base: Base, small: Small) {
  set_time_limit(120s)
  expect_same_as_search(with_base(extra, base), small.layout)
}

test "storing nil over nil runs the barrier" {
  rows = "black | any | white | new\n{each("black", "white")} | nil | nil | holder"
  barrier = table_file.parse("new objects: white\nrescan roots: yes\n{rows}")
  expect_same_as_search(barrier, Layout { objects: 2, fields: 1, roots: 1 })
}

// Generated rows are broad, and one that marks in a single case is what a shortcut would miss.
test "it agrees with that search on every row that matches just one kind of write" {
  set_time_limit(120s)
  base = each(Base.insertion, :retreat, :deletion)
  new_color = if base is :deletion { "black" } else { "white" }
  barrier = table_file.parse("new objects: {new_color}\nrescan roots: yes\n{base.rows}")
  row = Row {
    holders: [each(Holder.all)],
    old_targets: [each(Target.all)],
    new_targets: [each(Target.all)],
    marks: [each(Mark.all)],
  }

  layout = Layout { objects: 3, fields: 1, roots: 1 }
  expect_same_as_search(Barrier { ..barrier, rows: barrier.rows + [row] }, layout)
}

// Pool n begins with the nth start, or with nothing.
fn expect_spreads_from(machine: Machine, starts: [State?]) {
  var pools = List.filled_by(starts.size, objects => {
    pool_of(machine, objects, if starts[objects] is some(start) { [start] } else { [] })
  })

  var crew = new_crew(2)
  expected = closure(machine, starts.filter_map(start => start), (_, _) => true)
  is_safe = spread(machine, edit pools, edit crew)
  expect is_safe == not expected.any(state => machine.is_doomed(state))
  if is_safe { expect count_all(pools) == expected.size }
}

// From the empty heap, sweeps seldom find anything new, so the work hardly ever goes back down.
test "it spreads from any states to just those that they lead to" (
  extra: Generated,
  base: Base,
  seed: u64,
) {
  var rng = random.new(seed)
  machine = Machine.new(with_base(extra, base), Layout { objects: 3, fields: 1, roots: 1 })
  var starts = List<State?>()
  for objects in 0..=3 {
    starts.push(if rng.below(2) == 0 { walked_state(machine, objects, edit rng) } else { none })
  }

  expect_spreads_from(machine, starts)
}

// The garbage is only swept to the empty heap, so nothing but allocation leads to the middle pool.
test "a pool isn't passed over because the one above it has work too" {
  layout = Layout { objects: 2, fields: 1, roots: 1 }
  barrier = with_base(Barrier { rows: [], new_color: :white, rescans_roots: true }, :insertion)
  garbage = layout.paint(layout.paint(0, 1, white), 2, white)
  expect_spreads_from(Machine.new(barrier, layout), [0, none, garbage])
}

test "it gives no answer unless its tables fit" {
  barrier = table_file.parse("new objects: black\nrescan roots: no\nobject | white | any | old")
  machine = Machine.new(barrier, Layout { objects: 3, fields: 2, roots: 2 })
  overhead = overhead_bytes(machine)
  expect run(machine, overhead + (1 << 20), workers: 3) is :safe(_)

  // The last of these leaves nothing for the lower layers.
  top = Layer.new(machine, 3)
  limit = each(0, overhead, overhead + top.bytes() + store_bytes(top))
  expect run(machine, limit, workers: 3) is :no_room
}

test "it doesn't begin on more graphs than it can number, whatever the memory" {
  (objects, fields) = each((6, 2), (5, 3))
  barrier = Barrier { rows: [], new_color: :white, rescans_roots: false }
  machine = Machine.new(barrier, Layout { objects, fields, roots: 1 })
  expect not could_fit(machine, objects, 1 << 50)
}

// This one's tables were built before it was found not to fit, which took 145 MB.
test "it doesn't begin on a layer whose roots make it too large" {
  barrier = with_base(Barrier { rows: [], new_color: :black, rescans_roots: true }, :sound)
  machine = Machine.new(barrier, Layout { objects: 5, fields: 2, roots: 4 })
  expect not could_fit(machine, 5, 100 << 20)
}
