import random
import ../barrier { Barrier }
import ../layout { Layout, State, gray, with_marking }
import ./filling { Bounds, Design, filled_pool }
import ./packed { compacted, object_count }
import ./rules { colored }
import ./store { new_crew }
import ./trial { Trial, each_machine }

// Most colorings have something gray, and allow no sweep at all.
fn any_late_state(trial: Trial, edit rng: random.Rng) -> State {
  if rng.below(4) == 0 { return trial.any_state(edit rng) }
  drained = trial.colorings.filter(coloring => colored(coloring, gray) == 0)
  trial.any_state_with(drained[rng.below(drained.size)], edit rng)
}

test "it sees a loss in just the states that are about to have one" (seed: u64) {
  set_time_limit(120s)
  var rng = random.new(seed)
  machine = each_machine(edit rng)
  trial = Trial.new(machine, machine.layout.objects)
  for _ in 0..10 {
    pool = trial.pool_of([any_late_state(trial, edit rng)])
    expect is_doomed(machine, pool)
      == trial.states_in(pool.store).any(state => machine.is_doomed(state))
  }
}

// The pool holds the starts, and has as many objects as the machine allows.
fn expect_sweeps(machine: Machine, from: Pool, starts: [State]) {
  layout = machine.layout
  safe = starts.filter(state => not machine.is_doomed(state))
  var crew = new_crew(2)
  for objects in 0..layout.objects {
    lower = Trial.new(machine, objects)
    var to = lower.pool_of([])
    sweep(from, 1, edit to, edit crew)
    swept = lower.after(safe, step => step is :sweep).map(state => compacted(layout, state))
    expected = swept.filter(state => object_count(layout, state) == objects)
    expect lower.keys_in(to.store) == lower.keys_with(expected)
  }
}

test "it adds just what one sweep of garbage leads to" (seed: u64) {
  set_time_limit(120s)
  var rng = random.new(seed)
  machine = each_machine(edit rng)
  upper = Trial.new(machine, machine.layout.objects)
  var starts = List<State>()
  for _ in 0..30 { starts.push(any_late_state(upper, edit rng)) }

  from = upper.pool_of(starts)
  expect_sweeps(machine, from, upper.states_in(from.store))
}

test "so it does from a full pool" (design: Design, bounds: Bounds, seed: u64) {
  set_time_limit(120s)
  machine = design.machine(bounds.layout)
  (from, starts) = filled_pool(machine, bounds.layout.objects, seed)
  expect_sweeps(machine, from, starts)
}

// It skips a pool that has every idle state, as nearly all do by then.
test "it adds the one idle state that a pool lacks" {
  barrier = Barrier { rows: [], new_color: :white, rescans_roots: true }
  machine = Machine.new(barrier, Layout { objects: 3, fields: 1, roots: 1 })
  (lower, upper) = (Trial.new(machine, 2), Trial.new(machine, 3))
  var idle = List<State>(), crew = new_crew(2)
  for graph in 0..lower.layer.catalog.size() {
    for tuple in 0..lower.layer.roots.tuples.size {
      idle.push(lower.state_at(graph, tuple, lower.colorings[0]))
    }
  }

  missing = each(idle)
  sharing = lower.states_in(lower.store_of([missing]))
  var to = lower.pool_of(idle.filter(state => not sharing.has(state)))
  var late = machine.layout.paint(with_marking(missing), 3, white)
  for kept in 1..=2 { late = machine.layout.paint(late, kept, black) }
  sweep(upper.pool_of([late]), 1, edit to, edit crew)
  expect lower.keys_in(to.store) == lower.keys_of(idle)
}
