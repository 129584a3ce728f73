// The program's writes to fields. Those to the last object lead between the members of a family, so
// a family's sets are loaded together, under the same names.
//
// A class of the first member, where the last object's fields are nil, stays together in every
// other. So each of those classes that reaches the last object is a writer, and has a lane. What a
// write does to the colors is the same in every family, so writers of several can share a row.
import cpu/simd
import ../layout { nil }
import ./desk { Desk }
import ./layer { Layer, View, Writer }
import ./palette { recolor }
import ./roots { reached_from }
import ./row { Lanes, Row, first_lanes, include, lanes, nonzero, only, row_of, zeros }
import ./store { Store, Time, Worker }

// Posts what some writes by each of these writers lead to, if its family has changed.
pub simd fn write_fields(
  layer: Layer,
  store: Store,
  writers: [Writer],
  since: Time,
  edit worker: Worker,
) {
  simd.enable_gathers()
  var stale = List<Writer>(), family = -1, is_stale = false
  for writer in writers {
    if writer.family != family {
      family = Int(writer.family)
      is_stale = has_changed(layer, store, family, since)
    }

    if is_stale { stale.push(writer) }
  }

  edit desk = worker.desk
  for bank in stale.chunks(lanes) {
    reached = load(layer, store, bank, edit desk)
    write_each_field(layer, reached, edit desk)
    desk.post(layer, store, first_lanes(bank.size), edit worker.outbox)
  }
}

inline fn has_changed(layer: Layer, store: Store, family: Int, since: Time) -> Bool {
  for record in 0..layer.catalog.family_size {
    if store.has_changed(layer.catalog.member(family, record).0, since) { return true }
  }

  false
}

// The Refs that each Ref leads to in the first member. Nil has those that the roots lead to.
type Reached = [Row; 8]

// Lays out the members in order. A lane that's left over repeats the last writer.
inline fn load(layer: Layer, store: Store, writers: [Writer], edit desk: Desk) -> Reached {
  var families = zeros, tuples = zeros, reached: Reached = [zeros; 8]
  for lane in 0..lanes {
    writer = writers[min(lane, writers.size - 1)]
    (families[lane], tuples[lane]) = (writer.family, writer.tuple)
    reach = layer.family_reaches[Int(writer.family)]
    reached[nil][lane] = writer.reached
    for object in 1..8 { reached[object][lane] = reached_from(reach, object) }
  }

  for record in 0..layer.catalog.family_size {
    (graphs, renamings) = layer.catalog.members(families, record)
    desk.add(layer, store, View { graphs, renamings, tuples })
  }

  reached
}

// The members that differ in just one field. The one whose field holds some Ref is that many
// strides after the first.
data Line {
  stride: Int,
  open: Row,  // the Refs that the program reaches without that field
}

inline fn write_each_field(layer: Layer, reached: Reached, edit desk: Desk) {
  (refs, rows) = (layer.objects + 1, layer.palette.rows)
  desk.spare.grow_to(refs * rows, zeros)
  var stride = rows
  for field in 0..layer.catalog.fields {
    for record, held in layer.catalog.targets {
      if held[field] != nil { continue }
      var line = Line { stride, open: reached[nil] }
      for other in held { include(edit line.open, reached[Int(other)]) }
      edit sets = desk.found[record * rows..]
      if layer.rules.splits_writes {
        erase_and_store(
          layer,
          line,
          reached,
          edit sets,
          edit desk.spare[..rows],
          edit desk.spare[rows..refs * rows],
        )
      } else {
        write_each_pair(layer, line, reached, edit sets)
      }
    }

    stride *= refs
  }
}

// For each object in turn, `erased` gets what's left once it's been erased from the field.
inline fn erase_and_store(
  layer: Layer,
  line: Line,
  reached: Reached,
  edit sets: [Row],
  edit hub: [Row],
  edit erased: [Row],
) {
  (refs, rows) = (layer.objects + 1, hub.size)
  writes = layer.rules.field_writes[..]

  // Storing nil over nil is neither half of another write, but it still runs the barrier.
  for row, edit before in hub { before = sets[row] }
  recolor(writes[nil], hub, edit sets)

  for edit row in erased { row = [0; lanes] }
  for old in 1..refs {
    recolor(writes[old * refs], sets[old * line.stride..], edit erased.chunk(old - 1, rows))
    for row, more in erased.chunk(old - 1, rows) { include(edit sets[row], more) }
  }

  for new in 1..refs {
    open = lanes_with(line.open, new)
    for row, edit all in hub { all = only(open, sets[row]) }
    for old in 1..refs {
      through_old = lanes_with(reached[old], new) & ~open
      if through_old == 0 { continue }
      for row, more in erased.chunk(old - 1, rows) {
        include(edit hub[row], only(through_old, more))
      }
    }

    recolor(writes[new], hub, edit sets[new * line.stride..])
  }
}

inline fn write_each_pair(layer: Layer, line: Line, reached: Reached, edit sets: [Row]) {
  refs = layer.objects + 1
  for old in 0..refs {
    for new in 0..refs {
      allowed = lanes_with(line.open, new) | lanes_with(reached[old], new)
      for move in layer.rules.field_writes[old * refs + new] {
        moved = only(allowed, move.of_row(sets[old * line.stride + move.from]))
        include(edit sets[new * line.stride + move.to], moved)
      }
    }
  }
}

inline fn lanes_with(refs: Row, object: Int) -> Lanes {
  bit = u32(1) << object
  nonzero(row_of(k => refs[k] & bit))
}
