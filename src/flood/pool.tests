import random
import ../layout { State }
import ../machine { Machine }
import ./counting { count_states }
import ./filling { Bounds, Design, filled_pool }
import ./packed { holds, pool_of, walked_state }
import ./store { new_crew }
import ./sweeping { is_doomed }

// A search from the empty heap reaches most states in many ways, and so would hide a step that's
// missing. These tests begin with one state.
fn expect_just(machine: Machine, pool: Pool, states: [State]) {
  expect states.all(state => holds(pool.layer, pool.store, machine.layout, state))
  expect count_states(pool.layer, pool.store) == states.size
}

test "it fills up with just the states that a state leads to" (
  design: Design,
  bounds: Bounds,
  seed: u64,
) {
  set_time_limit(120s)
  machine = design.machine(bounds.layout)
  (pool, expected) = filled_pool(machine, bounds.layout.objects, seed)
  expect_just(machine, pool, expected)
  expect is_doomed(machine, pool) == expected.any(state => machine.is_doomed(state))
}

test "one round of writes takes each write to a field" (design: Design, bounds: Bounds, seed: u64) {
  var rng = random.new(seed), crew = new_crew(1)
  layout = bounds.layout
  machine = design.machine(layout)
  start = walked_state(machine, layout.objects, edit rng)
  var pool = pool_of(machine, layout.objects, [start])
  pool.settle(1)
  pool.store.add_found(edit crew, 1, (known, _, _, edit worker) => {
    writing.write_fields(pool.layer, known, pool.layer.writers, 1, edit worker)
  })

  pool.settle(1)
  machine.each_step(start, (step, next) => {
    if step is :write(_, _, _) { expect holds(pool.layer, pool.store, layout, next) }
  })
}
