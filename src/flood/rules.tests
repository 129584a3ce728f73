import random
import ../designs { Generated }
import ../heap { Slot, Step }
import ../layout { Layout, State, read_ref, root_at }
import ../table_file
import ./packed { coloring_of }

// Returns the holder, and what it holds.
fn read_slot(layout: Layout, state: State, slot: Slot) -> (Ref, Ref) {
  match slot {
    :root(root) => (a_root, read_ref(state, root_at(root)))
    :field(name, field) => (name + 1, read_ref(state, layout.field_at(name + 1, field)))
  }
}

fn recolored(machine: Machine, state: State, step: Step) -> Coloring? {
  layout = machine.layout
  before = coloring_of(layout, state)
  match step {
    :write(_, slot, value) => {
      (holder, old) = read_slot(layout, state, slot)
      written(machine, before, holder, old, value.map(name => name + 1) else nil)
    }
    :allocate(_, slot, name) => {
      (holder, old) = read_slot(layout, state, slot)
      allocated(machine, before, holder, old, name + 1)
    }
    :scan(name) | :scan_field(name, _) => {
      held = List.filled_by(layout.fields, i => u8(read_slot(layout, state, :field(name, i)).1))
      scanned(machine, before, name + 1, held)
    }
    :start | :rescan => {
      var held: Refs = 0
      for root in 0..layout.roots { held |= u32(1) << read_ref(state, root_at(root)) }
      roots_shaded(machine, before, held)
    }
    :sweep => swept_of_nothing(before)
    :scan_stack(_) => panic("the flood has no threads")
  }
}

test "each step leaves the colors that it does in a packed state" (barrier: Generated, seed: u64) {
  var rng = random.new(seed)
  layout = Layout { objects: 4, fields: 1 + rng.below(3), roots: 2 }
  machine = Machine.new(barrier, layout)
  var state: State = 0
  for _ in 0..40 {
    var options = List<State>()
    machine.each_step(state, (step, next) => {
      frees = step is :sweep and colored(coloring_of(layout, state), white) != 0
      expect recolored(machine, state, step) == if frees { none } else { coloring_of(layout, next) }
      for _ in 0..if step is :write(_, _, _) { 1 } else { 8 } { options.push(next) }
    })

    state = options[rng.below(options.size)]
  }
}

fn machine_with(rows: Str) -> Machine {
  barrier = table_file.parse("new objects: white\nrescan roots: no\n{rows}")
  Machine.new(barrier, Layout { objects: 3, fields: 2, roots: 2 })
}

test "writes split unless the old and the new target matter together" {
  expect splits_writes(machine_with("black | any | white | holder"))
  expect splits_writes(machine_with("object | any | any | old, new"))
  expect not splits_writes(machine_with("object | white | black | old"))
  expect not splits_writes(machine_with("black | nil | white | new"))
}
