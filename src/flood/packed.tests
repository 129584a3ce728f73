// Goes between a store's bits and packed states, which the tests explore one at a time.
import random
import ../heap { Step }
import ../layout { Layout, State, cursor, free, marking_bit, read_ref, root_at, white, write_ref }
import ../machine { Machine }
import ../merging
import ./catalog { Graph }
import ./layer { Layer }
import ./palette { Coloring }
import ./permutation
import ./pool { Pool }
import ./store { Store, new_crew }

pub fn coloring_of(layout: Layout, state: State) -> Coloring {
  (scanning, next_field) = cursor(state)
  var coloring = Coloring {
    colors: 0,
    is_marking: state & marking_bit != 0,
    scanning: u8(scanning),
    next_field: u8(next_field),
  }

  for object in 1..=layout.objects {
    coloring = coloring.painted(object, layout.color(state, object))
  }

  coloring
}

// Returns a graph, one of its words and a bit. The state has to have the layer's objects.
pub fn place(layer: Layer, layout: Layout, state: State) -> (Int, Int, u32) {
  var graph: Graph = [0; 8]
  for object in 1..=layer.objects {
    var held = [u8(0); 4]
    for field in 0..layout.fields {
      held[field] = u8(read_ref(state, layout.field_at(object, field)))
    }

    graph[object] = u8(layer.catalog.targets.find(held) else panic("it has other objects"))
  }

  (number, renaming) = layer.catalog.locate(graph)
  names = permutation.all[Int(permutation.inverses[renaming])]
  colors = coloring_of(layout, state)
  var coloring = Coloring { ..colors, scanning: names[Int(colors.scanning)] }
  for object in 1..8 {
    coloring = coloring.painted(Int(names[object]), colors.color(object))
  }

  held = List.filled_by(layout.roots, root => names[read_ref(state, root_at(root))]).sorted()
  tuple = layer.roots.tuples.find_where(each => each.held[..layout.roots] == held[..])
  shape = layer.shape(number)
  class = shape.class_of[tuple else panic("every tuple is listed")]
  (row, bit) = layer.palette.place(coloring)
  (number, row * shape.classes.size + class, u32(1) << bit)
}

pub fn store_of(layer: Layer, layout: Layout, states: [State]) -> Store {
  var store = Store.new(layer)
  var crew = new_crew(2)
  store.add_found(edit crew, states.size, (known, from, to, edit worker) => {
    for state in states[from..to] {
      (graph, word, bit) = place(layer, layout, state)
      known.post_word(graph, word, bit, edit worker.outbox)
    }
  })

  store
}

pub fn pool_of(machine: Machine, objects: Int, states: [State]) -> Pool {
  layer = Layer.new(machine, objects)
  store = store_of(layer, machine.layout, states)
  Pool.holding(layer, store)
}

pub fn holds(layer: Layer, store: Store, layout: Layout, state: State) -> Bool {
  (graph, word, bit) = place(layer, layout, state)
  store.words_of(graph)[word] & bit != 0
}

// A heap with this many objects and any references, a few steps later.
pub fn walked_state(machine: Machine, objects: Int, edit rng: random.Rng) -> State {
  layout = machine.layout
  var state: State = 0
  for root in 0..layout.roots {
    state = write_ref(state, root_at(root), rng.below(objects + 1))
  }

  for object in 1..=objects {
    state = layout.paint(state, object, white)
    for field in 0..layout.fields {
      state = write_ref(state, layout.field_at(object, field), rng.below(objects + 1))
    }
  }

  for _ in 0..rng.below(6) {
    var options = List<State>()
    machine.each_step(state, (step, next) => {
      if object_count(layout, next) != objects { return }
      options.grow_by(if step is :write(_, _, _) { 1 } else { 12 }, next)
    })

    state = options[rng.below(options.size)]
  }

  state
}

pub fn object_count(layout: Layout, state: State) -> Int {
  List
    .filled_by(layout.objects, name => layout.color(state, name + 1))
    .count(color => color != free)
}

// Gives the first names to the objects of an idle heap.
pub fn compacted(layout: Layout, state: State) -> State {
  var names = [0; 8], kept = 0, result: State = 0
  for object in 1..=layout.objects {
    if layout.color(state, object) == free { continue }
    kept += 1
    names[object] = kept
  }

  for root in 0..layout.roots {
    result = write_ref(result, root_at(root), names[read_ref(state, root_at(root))])
  }

  for object, name in names {
    if name == 0 { continue }
    result = layout.paint(result, name, white)
    for field in 0..layout.fields {
      held = names[read_ref(state, layout.field_at(object, field))]
      result = write_ref(result, layout.field_at(name, field), held)
    }
  }

  result
}

// All the states that these kinds of step lead to, with one for all of its renamings. No start may
// be a renaming of another.
pub fn closure(machine: Machine, starts: [State], allows: fn(Step, State) -> Bool) -> List<State> {
  var keys = copy starts, found = copy starts, i = 0
  merging.replace_with_keys(machine.layout, edit keys)
  var seen = Set.of(keys)
  while i < found.size {
    var successors = List<State>()
    machine.each_step(found[i], (step, next) => if allows(step, next) { successors.push(next) })
    keys = copy successors
    merging.replace_with_keys(machine.layout, edit keys)
    for k, key in keys {
      if seen.has(key) { continue }
      seen.add(key)
      found.push(successors[k])
    }

    i += 1
  }

  found
}
