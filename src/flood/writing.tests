import random
import ./store { new_crew }
import ./trial { Trial, each_machine }

// A round may take several writes in a row. pool.tests sees that it adds nothing that it shouldn't.
test "a round takes every write to a field" (seed: u64) {
  set_time_limit(120s)
  var rng = random.new(seed), crew = new_crew(1)
  machine = each_machine(edit rng)
  trial = Trial.new(machine, machine.layout.objects)
  for _ in 0..5 {
    start = trial.any_state(edit rng)
    var store = trial.store_of(trial.symmetric_to(start))
    before = trial.states_in(store)
    store.add_found(edit crew, 1, (known, _, _, edit worker) => {
      write_fields(trial.layer, known, trial.layer.writers, 1, edit worker)
    })

    expected = trial.after(before, step => step is :write(_, :field(_, _), _))
    expect trial.keys_in(store).has_all(trial.keys_of(expected))
  }
}
