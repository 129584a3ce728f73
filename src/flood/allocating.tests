import random
import ./packed { closure }
import ./store { new_crew }
import ./trial { Trial, each_machine }

test "it adds just what one allocation leads to" (seed: u64) {
  set_time_limit(120s)
  var rng = random.new(seed), crew = new_crew(2)
  machine = each_machine(edit rng)
  lower = Trial.new(machine, machine.layout.objects - 1)
  upper = Trial.new(machine, machine.layout.objects)
  for _ in 0..5 {
    // A settled pool has every tuple that free roots can move to.
    starts = closure(machine, [lower.any_state(edit rng)], (step, _) => {
      step is :write(_, :root(_), _) and lower.layer.rules.roots_move_freely
    })

    var from = lower.pool_of(starts), to = upper.pool_of([])
    allocate(edit from, edit to, edit crew)
    expected = lower.after(starts, step => step is :allocate(_, _, _))
    expect upper.keys_in(to.store) == upper.keys_with(expected)
    expect from.has_allocated()
  }
}
