import random
import ../layout { State, gray }
import ./packed { compacted, object_count }
import ./rules { colored }
import ./store { new_crew }
import ./trial { Trial, each_machine }

// Most colorings have something gray, and allow no sweep at all.
fn any_late_state(trial: Trial, edit rng: random.Rng) -> State {
  if rng.below(4) == 0 { return trial.any_state(edit rng) }
  drained = trial.colorings.filter(coloring => colored(coloring, gray) == 0)
  trial.any_state_with(drained[rng.below(drained.size)], edit rng)
}

test "it sees a loss in just the states that are about to have one" (seed: u64) {
  set_time_limit(120s)
  var rng = random.new(seed)
  machine = each_machine(edit rng)
  trial = Trial.new(machine, machine.layout.objects)
  for _ in 0..10 {
    pool = trial.pool_of([any_late_state(trial, edit rng)])
    expect is_doomed(machine, pool)
      == trial.states_in(pool.store).any(state => machine.is_doomed(state))
  }
}

test "it adds just what one sweep of garbage leads to" (seed: u64) {
  set_time_limit(120s)
  var rng = random.new(seed), crew = new_crew(2)
  machine = each_machine(edit rng)
  layout = machine.layout
  upper = Trial.new(machine, layout.objects)
  var starts = List<State>()
  for _ in 0..30 { starts.push(any_late_state(upper, edit rng)) }

  from = upper.pool_of(starts)
  safe = upper.states_in(from.store).filter(state => not machine.is_doomed(state))
  swept = upper.after(safe, step => step is :sweep).map(state => compacted(layout, state))
  for objects in 0..layout.objects {
    lower = Trial.new(machine, objects)
    var to = lower.pool_of([])
    sweep(from, 1, edit to, edit crew)
    expected = swept.filter(state => object_count(layout, state) == objects)
    expect lower.keys_in(to.store) == lower.keys_with(expected)
  }
}
