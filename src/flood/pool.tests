import random
import ../barrier { Barrier }
import ../layout { Layout, free }
import ../machine { Machine }
import ../plain
import ./counting { count_states }
import ./packed { closure, full_state, holds, store_of }
import ./store { new_crew }

table Bounds | layout: Layout {
  one        | Layout { objects: 1, fields: 4, roots: 4 }
  pair       | Layout { objects: 2, fields: 2, roots: 2 }
  triple     | Layout { objects: 3, fields: 1, roots: 2 }
  chain      | Layout { objects: 4, fields: 1, roots: 1 }
}

test "it fills up with just the states that a state leads to" (
  barrier: Barrier,
  bounds: Bounds,
  seed: u64,
) {
  var rng = random.new(seed)
  layout = bounds.layout
  machine = Machine.new(barrier, layout)
  start = full_state(machine, edit rng)
  layer = Layer.new(machine, layout.objects)
  var pool = Pool { store: store_of(layer, layout, [start]), layer }
  var crew = new_crew(2)
  _ = pool.fill(edit crew)

  expected = closure(machine, start, (_, next) => {
    plain.numbers_below(layout.objects).all(name => layout.color(next, name + 1) != free)
  })

  expect expected.all(state => holds(pool.layer, pool.store, layout, state))
  expect count_states(pool.layer, pool.store) == expected.size
}
