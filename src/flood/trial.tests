// For tests that take one kind of step from one state, and read back exactly what it led to. In a
// whole search, other steps would reach nearly all the same states, and hide one that's missing.
import random
import ../heap { Step }
import ../layout { Layout, State, marking_bit, root_at, with_cursor, write_ref }
import ../machine { Machine }
import ../merging
import ../plain
import ../random_barriers { any_barrier }
import ../samples
import ./colorings { every_coloring }
import ./layer { Layer }
import ./palette { Coloring }
import ./permutation
import ./pool { Pool }
import ./store { Store }
import ./packed { place, store_of }

// Four objects or more need several rows. Three with four roots have more than 16 tuples.
const layouts = [
  Layout { objects: 1, fields: 4, roots: 4 },
  Layout { objects: 2, fields: 3, roots: 3 },
  Layout { objects: 3, fields: 2, roots: 2 },
  Layout { objects: 3, fields: 1, roots: 4 },
  Layout { objects: 4, fields: 1, roots: 4 },
  Layout { objects: 4, fields: 2, roots: 1 },
  Layout { objects: 5, fields: 1, roots: 2 },
  Layout { objects: 6, fields: 1, roots: 1 },
  Layout { objects: 7, fields: 1, roots: 1 },
]

// A layer with as many objects as its machine allows.
pub data Trial { machine: Machine, layer: Layer, colorings: List<Coloring> }

// Each layout is tried.
pub fn each_machine(edit rng: random.Rng) -> Machine {
  layout = each(layouts)
  Machine.new(any_barrier(edit rng), layout)
}

pub fn Trial.new(machine: Machine, objects: Int) -> Trial {
  layer = Layer.new(machine, objects)
  Trial { machine, colorings: every_coloring(layer.palette), layer }
}

// Any graph, roots and colors, whether or not a search would reach them.
pub fn Trial.any_state(self, edit rng: random.Rng) -> State {
  coloring = if rng.below(8) == 0 { 0 } else { rng.below(@colorings.size) }
  @any_state_with(@colorings[coloring], edit rng)
}

pub fn Trial.any_state_with(self, coloring: Coloring, edit rng: random.Rng) -> State {
  graph = rng.below(@layer.catalog.size())
  @state_at(graph, rng.below(@layer.roots.tuples.size), coloring)
}

// It has the catalog's names.
pub fn Trial.state_at(self, graph: Int, tuple: Int, coloring: Coloring) -> State {
  layout = @machine.layout
  var state = with_cursor(0, Int(coloring.scanning), Int(coloring.next_field))
  if coloring.is_marking { state |= marking_bit }
  for root in 0..layout.roots {
    state = write_ref(state, root_at(root), Int(@layer.roots.tuples[tuple].held[root]))
  }

  records = @layer.catalog.graph(graph)
  for object in 1..=@layer.objects {
    state = layout.paint(state, object, coloring.color(object))
    for field in 0..layout.fields {
      held = @layer.catalog.targets[Int(records[object])][field]
      state = write_ref(state, layout.field_at(object, field), Int(held))
    }
  }

  state
}

pub fn Trial.store_of(self, states: [State]) -> Store { store_of(@layer, @machine.layout, states) }

pub fn Trial.pool_of(self, states: [State]) -> Pool { Pool.holding(@layer, @store_of(states)) }

// Every state that has its bit set. If the roots move freely, one bit stands for several.
pub fn Trial.states_in(self, store: Store) -> List<State> {
  var states = List<State>()
  for graph in 0..@layer.catalog.size() {
    words = store.words_of(graph)[..@layer.word_count(graph)]
    if words.all(word => word == 0) { continue }
    expect store.has_changed(graph, 1)
    shape = @layer.shape(graph)
    for coloring in @colorings {
      (row, bit) = @layer.palette.place(coloring)
      for tuple, class in shape.class_of {
        if (words[row * shape.classes.size + class] >> bit) & 1 == 1 {
          states.push(@state_at(graph, tuple, coloring))
        }
      }
    }
  }

  states
}

// The states that share a bit with any of these, with one for all of its renamings.
pub fn Trial.keys_with(self, states: [State]) -> Set<State> { @keys_in(@store_of(states)) }

pub fn Trial.keys_in(self, store: Store) -> Set<State> { @keys_of(@states_in(store)) }

pub fn Trial.keys_of(self, states: [State]) -> Set<State> {
  var keys = copy states
  merging.replace_with_keys(@machine.layout, edit keys)
  Set.of(keys)
}

// Where one step of some kind leads, from any of these states.
pub fn Trial.after(self, states: [State], is_wanted: fn(Step) -> Bool) -> List<State> {
  var found = List<State>()
  for state in states {
    @machine.each_step(state, (step, next) => if is_wanted(step) { found.push(next) })
  }

  found
}

// The state under each renaming that leaves its graph as it is. It has to have the catalog's names.
pub fn Trial.symmetric_to(self, state: State) -> List<State> {
  layout = @machine.layout
  symmetries = @layer.catalog.symmetries(place(@layer, layout, state).0)
  [state] + symmetries.map(symmetry => {
    refs = permutation.all[Int(symmetry)].map(name => Int(name))
    samples.renamed(layout, state, refs, plain.numbers_below(layout.roots))
  })
}
