// Goes between a store's bits and packed states, which the tests explore one at a time.
import random
import ../heap { Step }
import ../layout { Layout, State, cursor, free, marking_bit, read_ref, root_at }
import ../machine { Machine }
import ../merging
import ./catalog { Graph }
import ./layer { Layer }
import ./palette { Coloring }
import ./permutation
import ./store { Store, new_crew }

pub fn coloring_of(layout: Layout, state: State) -> Coloring {
  (scanning, next_field) = cursor(state)
  var coloring = Coloring {
    colors: 0,
    is_marking: state & marking_bit != 0,
    scanning: u8(scanning),
    next_field: u8(next_field),
  }

  for object in 1..=layout.objects {
    coloring = coloring.painted(object, layout.color(state, object))
  }

  coloring
}

// Returns a graph, one of its words and a bit. The state has to have the layer's objects.
fn place(layer: Layer, layout: Layout, state: State) -> (Int, Int, u32) {
  var graph: Graph = [0; 8]
  for object in 1..=layer.objects {
    var held = [u8(0); 4]
    for field in 0..layout.fields {
      held[field] = u8(read_ref(state, layout.field_at(object, field)))
    }

    graph[object] = u8(layer.catalog.targets.find(held) else panic("it has other objects"))
  }

  (number, renaming) = layer.catalog.locate(graph)
  names = permutation.all[Int(permutation.inverses[renaming])]
  colors = coloring_of(layout, state)
  var coloring = Coloring { ..colors, scanning: names[Int(colors.scanning)] }
  for object in 1..8 {
    coloring = coloring.painted(Int(names[object]), colors.color(object))
  }

  held = List.filled_by(layout.roots, root => names[read_ref(state, root_at(root))]).sorted()
  tuple = layer.roots.tuples.find_where(each => each.held[..layout.roots] == held[..])
  shape = layer.shape(number)
  class = shape.class_of[tuple else panic("every tuple is listed")]
  (row, bit) = layer.palette.place(coloring)
  (number, row * shape.classes.size + class, u32(1) << bit)
}

pub fn store_of(layer: Layer, layout: Layout, states: [State]) -> Store {
  var store = Store.new(layer)
  var crew = new_crew(2)
  store.add_found(edit crew, states.size, (known, from, to, edit worker) => {
    for state in states[from..to] {
      (graph, word, bit) = place(layer, layout, state)
      known.post_word(graph, word, bit, edit worker.outbox)
    }
  })

  store
}

pub fn holds(layer: Layer, store: Store, layout: Layout, state: State) -> Bool {
  (graph, word, bit) = place(layer, layout, state)
  store.words_of(graph)[word] & bit != 0
}

// A state that a search could reach, with all of the machine's objects. None of them was freed.
pub fn full_state(machine: Machine, edit rng: random.Rng) -> State {
  var state: State = 0, more_steps = rng.below(6)
  while more_steps > 0 or machine.layout.color(state, machine.layout.objects) == free {
    var options = List<State>()
    machine.each_step(state, (step, next) => {
      weight = match step {
        :sweep => 0
        :write(_, _) => 1
        else => 3
      }

      options.grow_by(weight, next)
    })

    state = options[rng.below(options.size)]
    if machine.layout.color(state, machine.layout.objects) != free { more_steps -= 1 }
  }

  state
}

// All the states that these kinds of step lead to, with one for all of its renamings.
pub fn closure(machine: Machine, start: State, allows: fn(Step, State) -> Bool) -> List<State> {
  var keys: List<State> = [start], found: List<State> = [start], i = 0
  merging.replace_with_keys(machine.layout, edit keys)
  var seen = Set.of(keys)
  while i < found.size {
    var successors = List<State>()
    machine.each_step(found[i], (step, next) => if allows(step, next) { successors.push(next) })
    keys = copy successors
    merging.replace_with_keys(machine.layout, edit keys)
    for k, key in keys {
      if seen.has(key) { continue }
      seen.add(key)
      found.push(successors[k])
    }

    i += 1
  }

  found
}
