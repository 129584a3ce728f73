// What the flood has to know about its memory before it builds a layer. None of it depends on the
// number of cores, so a limit gives the same report on every machine.
import ../machine { Machine }
import ./catalog { can_link, fewest_graphs }
import ./palette { rows_for }
import ./permutation { ObjectTotal }
import ./roots { tuple_count }
import ./row { lanes }
import ./rules { can_roots_move_freely }
import ./store { most_parts }

// For the tables that are small in any layer, and for the outboxes' batch.
const fixed_bytes = 2 << 20

// A Move takes 12 bytes, in a list that may have doubled its room as it grew.
const move_bytes = 2 * 12

// A RootMove takes 40 bytes, and is held twice: in its tuple's list, and in the list of them all.
const root_move_bytes = 2 * 40

// A generous estimate of all that doesn't grow with the number of graphs.
pub fn overhead_bytes(machine: Machine) -> Int {
  layout = machine.layout
  refs = layout.objects + 1
  records = refs.pow(layout.fields)
  cursors = if machine.scan is :whole { 0 } else { layout.objects * (layout.fields - 1) }
  rows = (1 + cursors) * rows_for(layout.objects)

  // A worker has each row of a family three times on its desk, and twice in its outbox.
  workers = most_parts * 5 * records * rows * lanes * 4

  // A step has about two moves for each row.
  steps = 2 * refs * refs + layout.objects * records
  root_writes = if can_roots_move_freely(machine) { 0 } else { layout.roots * refs }
  root_steps = tuple_count(refs, layout.roots) * (1 + root_writes)
  fixed_bytes + workers + 2 * rows * (move_bytes * steps + root_move_bytes * root_steps)
}

// Whether it's worth building the layer to see how large it is. If so, that fits in the room.
pub fn could_fit(machine: Machine, objects: ObjectTotal, room: Int) -> Bool {
  graphs = fewest_graphs(objects, machine.layout.fields) else return false

  // A graph has a link for each object, a few more words, and one for each row and class. Unless
  // the roots move freely each tuple is a class, and the layer's own tables are then far larger
  // too.
  classes = if can_roots_move_freely(machine) {
    1
  } else {
    tuple_count(objects + 1, machine.layout.roots)
  }

  words = objects + 8 + rows_for(objects) * classes
  can_link(objects, 2 * graphs) and 4 * words * graphs <= room
}
