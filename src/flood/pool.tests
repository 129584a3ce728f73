import random
import ../barrier { Barrier }
import ../designs { Generated, parse_rows }
import ../layout { Layout, State }
import ../machine { Machine }
import ./allocating { allocate }
import ./counting { count_states }
import ./packed { closure, compacted, holds, object_count, pool_of, walked_state }
import ./store { new_crew }
import ./sweeping { is_doomed, sweep }

// With a barrier on its roots, the last has more classes than a row has lanes.
table Bounds | layout: Layout {
  one        | Layout { objects: 1, fields: 4, roots: 4 }
  pair       | Layout { objects: 2, fields: 2, roots: 2 }
  triple     | Layout { objects: 3, fields: 1, roots: 2 }
  chain      | Layout { objects: 4, fields: 1, roots: 1 }
  many_roots | Layout { objects: 3, fields: 1, roots: 4 }
}

// Random rows seldom split, or mark much from a root, so they're often replaced by one of these.
table Rows    | text: Str {
  insertion   | "black | any | white | new"
  deletion    | "object | white | any | old"
  on_roots    | "root | any | white | new"
  paired_root | "root | white | white, gray, black | old"
}

data Design { barrier: Generated, rows: Rows? }

fn Design.machine(self, layout: Layout) -> Machine {
  rows = @rows else return Machine.new(@barrier, layout)
  Machine.new(Barrier { ..@barrier, rows: parse_rows(rows.text) }, layout)
}

// A search from the empty heap reaches most states in many ways, and so would hide a step that's
// missing. These tests begin with one state.
fn expect_just(machine: Machine, pool: Pool, states: [State]) {
  expect states.all(state => holds(pool.layer, pool.store, machine.layout, state))
  expect count_states(pool.layer, pool.store) == states.size
}

test "it fills up with just the states that a state leads to" (
  design: Design,
  bounds: Bounds,
  seed: u64,
) {
  set_time_limit(120s)
  var rng = random.new(seed), crew = new_crew(2)
  layout = bounds.layout
  machine = design.machine(layout)
  start = walked_state(machine, layout.objects, edit rng)
  var pool = pool_of(machine, layout.objects, [start])
  _ = pool.fill(edit crew)

  expected = closure(machine, [start], (_, next) => object_count(layout, next) == layout.objects)
  expect_just(machine, pool, expected)
  expect is_doomed(machine, pool) == expected.any(state => machine.is_doomed(state))
}

test "one round of writes takes each write to a field" (design: Design, bounds: Bounds, seed: u64) {
  var rng = random.new(seed), crew = new_crew(1)
  layout = bounds.layout
  machine = design.machine(layout)
  start = walked_state(machine, layout.objects, edit rng)
  var pool = pool_of(machine, layout.objects, [start])
  pool.settle(1)
  pool.store.add_found(edit crew, 1, (known, _, _, edit worker) => {
    writing.write_fields(pool.layer, known, pool.layer.writers, 1, edit worker)
  })

  pool.settle(1)
  machine.each_step(start, (step, next) => {
    if step is :write(_, _, _) { expect holds(pool.layer, pool.store, layout, next) }
  })
}

// One state may be posted for all those that the graph's symmetries and free roots lead to.
fn settled_words(take pool: Pool) -> List<u32> {
  pool.settle(1)
  copy pool.store.words_of(0)
}

test "each allocation is added to the next pool" (design: Design, bounds: Bounds, seed: u64) {
  set_time_limit(120s)
  var rng = random.new(seed), crew = new_crew(2)
  layout = Layout { ..bounds.layout, objects: bounds.layout.objects + 1 }
  machine = design.machine(layout)
  fewer = bounds.layout.objects
  start = walked_state(machine, fewer, edit rng)
  var lower = pool_of(machine, fewer, [start]), upper = pool_of(machine, layout.objects, [])
  _ = lower.fill(edit crew)
  allocate(edit lower, edit upper, edit crew)

  var grown = List<State>()
  for state in closure(machine, [start], (_, next) => object_count(layout, next) == fewer) {
    machine.each_step(state, (step, next) => if step is :allocate(_, _, _) { grown.push(next) })
  }

  expect settled_words(upper) == settled_words(pool_of(machine, layout.objects, grown))
}

test "each sweep of garbage is added to a lower pool" (design: Design, bounds: Bounds, seed: u64) {
  set_time_limit(120s)
  var rng = random.new(seed), crew = new_crew(2)
  layout = bounds.layout
  machine = design.machine(layout)
  start = walked_state(machine, layout.objects, edit rng)
  var upper = pool_of(machine, layout.objects, [start])
  _ = upper.fill(edit crew)

  var swept = List<State>()
  for state in closure(
    machine,
    [start],
    (_, next) => object_count(layout, next) == layout.objects,
  ) {
    if machine.is_doomed(state) { continue }
    machine.each_step(state, (step, next) => if step is :sweep {
      swept.push(compacted(layout, next))
    })
  }

  for objects in 0..layout.objects {
    var lower = pool_of(machine, objects, [])
    sweep(upper, 1, edit lower, edit crew)
    expected =
      pool_of(machine, objects, swept.filter(state => object_count(layout, state) == objects))
    expect settled_words(lower) == settled_words(expected)
  }
}
