import random
import ../barrier { Barrier }
import ../layout { Layout, with_marking }
import ../machine { Machine }
import ./packed { closure, object_count }
import ./trial { Trial, each_machine }

test "it adds just what the collector and writes to roots lead to" (seed: u64) {
  set_time_limit(120s)
  var rng = random.new(seed)
  machine = each_machine(edit rng)
  layout = machine.layout
  trial = Trial.new(machine, layout.objects)
  for _ in 0..5 {
    start = trial.any_state(edit rng)
    var store = trial.store_of([start])
    store.extend_changed(1, (graph, edit words, edit spare) => {
      settle(trial.layer, graph, edit words, edit spare)
    })

    expected = closure(machine, [start], (step, next) => {
      step is not :write(:program, :field(_, _), _) and object_count(layout, next) == layout.objects
    })

    expect trial.keys_in(store) == trial.keys_of(expected)

    // Other steps look at just one of the renamings that leave the graph as it is.
    stored = Set.of(trial.states_in(store))
    expect stored.has_all(Set.of(trial.states_in(trial.store_of(trial.symmetric_to(start)))))
  }
}

// Generated graphs seldom have many symmetries, and these have the most.
test "it keeps every renaming of a heap whose objects hold nothing" {
  barrier = Barrier { rows: [], new_color: :white, rescans_roots: true }
  layout = Layout { objects: each(2..=7), fields: 1, roots: 1 }
  trial = Trial.new(Machine.new(barrier, layout), layout.objects)
  var start = with_marking(0)
  for object in 1..=layout.objects { start = layout.paint(start, object, 1 + object % 3) }

  var store = trial.store_of([start])
  store.extend_changed(1, (graph, edit words, edit spare) => {
    settle(trial.layer, graph, edit words, edit spare)
  })

  expect Set.of(trial.states_in(store)).has_all(Set.of(trial.symmetric_to(start)))
}
