import random
import ../layout { Layout, State }
import ./filling { Bounds, Design, filled_pool }
import ./packed { closure }
import ./store { new_crew }
import ./trial { Trial, each_machine }

// The pool holds the starts, and has one object fewer than the trial.
fn expect_allocates(take from: Pool, starts: [State], upper: Trial) {
  var to = upper.pool_of([]), crew = new_crew(2)
  allocate(edit from, edit to, edit crew)
  expected = upper.after(starts, step => step is :allocate(_, _, _))
  expect upper.keys_in(to.store) == upper.keys_with(expected)
  expect from.has_allocated()
}

test "it adds just what one allocation leads to" (seed: u64) {
  set_time_limit(120s)
  var rng = random.new(seed)
  machine = each_machine(edit rng)
  lower = Trial.new(machine, machine.layout.objects - 1)
  upper = Trial.new(machine, machine.layout.objects)
  for _ in 0..5 {
    // A settled pool has every tuple that free roots can move to.
    starts = closure(machine, [lower.any_state(edit rng)], (step, _) => {
      step is :write(_, :root(_), _) and lower.layer.rules.roots_move_freely
    })

    expect_allocates(lower.pool_of(starts), starts, upper)
  }
}

test "so it does from a full pool" (design: Design, bounds: Bounds, seed: u64) {
  set_time_limit(120s)
  fewer = bounds.layout.objects
  machine = design.machine(Layout { ..bounds.layout, objects: fewer + 1 })
  (from, starts) = filled_pool(machine, fewer, seed)
  expect_allocates(from, starts, Trial.new(machine, fewer + 1))
}
