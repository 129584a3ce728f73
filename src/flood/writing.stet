// The program's writes to fields. Those to the last object lead between the members of a family, so
// a family's sets are loaded together, under the same names.
//
// A class of the first member, where the last object's fields are nil, stays together in every
// other. So each of those classes that reaches the last object has a lane.
import ../layout { Refs, each_ref, nil }
import ./layer { Layer, View }
import ./palette { Move }
import ./roots { Reach, Shape, reached_from }
import ./row { Lanes, Row, first_lanes, include, lanes, nonzero, only, without, zeros }
import ./store { Outbox, Store, Time }

// For each Ref, the lanes whose roots reach it in the first member.
type Gates = [Lanes; 8]

// Posts what some writes lead to in each of these families, if a member has changed.
pub simd fn write_fields(
  layer: Layer,
  store: Store,
  from: Int,
  to: Int,
  since: Time,
  edit outbox: Outbox,
) {
  var desk = Desk {}, tuples = List<u16>()
  for family in from..to {
    if not has_changed(layer, store, family, since) { continue }
    shape = layer.family_shape(family)
    tuples.clear()
    for class in shape.classes {
      if (class.reached >> layer.objects) & 1 == 1 { tuples.push(class.tuple) }
    }

    for bank in tuples.chunks(lanes) {
      desk.load(layer, store, family, bank)
      write_each_field(layer, shape.reach, gates_of(shape, bank), edit desk.found)
      desk.post(layer, store, edit outbox)
    }
  }
}

inline fn has_changed(layer: Layer, store: Store, family: Int, since: Time) -> Bool {
  for record in 0..layer.catalog.family_size {
    if store.has_changed(layer.catalog.member(family, record).0, since) { return true }
  }

  false
}

// The sets of a family's members, in order.
type Desk {
  views: List<View> = [],
  known: List<Row> = [],
  found: List<Row> = [],  // with those that were known
  spare: List<Row> = [],
}

inline fn Desk.load(edit self, layer: Layer, store: Store, family: Int, tuples: [u16]) {
  rows = layer.palette.rows
  @views.clear()
  for record in 0..layer.catalog.family_size {
    (graph, renaming) = layer.catalog.member(family, record)
    store.words(graph).prefetch(0)
    @views.push(layer.view(graph, renaming, tuples))
  }

  @known.grow_to(@views.size * rows, zeros)
  @spare.grow_to(rows, zeros)
  for record, view in @views {
    layer.load(view, store.words(view.graph), edit @known.chunk(record, rows))
  }

  @found.clear()
  @found.extend(@known)
}

inline fn Desk.post(edit self, layer: Layer, store: Store, edit outbox: Outbox) {
  rows = layer.palette.rows
  for record, view in @views {
    known = @known.chunk(record, rows)
    found = @found.chunk(record, rows)
    var fresh = zeros
    for row in 0..rows { include(edit fresh, without(found[row], known[row])) }
    if nonzero(fresh) == 0 { continue }
    store.post(layer, view, edit @spare, edit outbox, row => without(found[row], known[row]))
  }
}

inline fn gates_of(shape: Shape, tuples: [u16]) -> Gates {
  var gates: Gates = [0; 8]
  for lane, tuple in tuples {
    reached = shape.class(Int(tuple)).reached
    for object in 0..8 { gates[object] |= ((reached >> object) & 1) << lane }
  }

  gates
}

// A line is the members that differ in just one field.
inline fn write_each_field(layer: Layer, reach: Reach, gates: Gates, edit sets: [Row]) {
  var stride = 1
  for field in 0..layer.catalog.fields {
    for record, held in layer.catalog.targets {
      if held[field] != nil { continue }
      var open = copy gates
      for other in held { open_gates(edit open, reached_from(reach, Int(other))) }
      rows = layer.palette.rows
      write_line(layer, reach, open, edit sets[record * rows..], stride * rows)
    }

    stride *= layer.objects + 1
  }
}

inline fn open_gates(edit gates: Gates, reached: Refs) {
  for object in 0..8 {
    if (reached >> object) & 1 == 1 { gates[object] = gates[nil] }
  }
}

// The member whose field holds some Ref is that many strides on. The gates are those of the first.
inline fn write_line(layer: Layer, reach: Reach, gates: Gates, edit sets: [Row], stride: Int) {
  refs = layer.objects + 1
  writes = layer.rules.field_writes[..]
  for old in 1..refs {
    write(writes[old * refs], gates[nil], edit sets, old * stride, 0)
  }

  // If writes split, this leaves out those that can go by way of nil.
  for old in 1..refs {
    reached = reached_from(reach, old)
    for new in 1..refs {
      var allowed = if (reached >> new) & 1 == 1 { gates[nil] } else { gates[new] }
      if layer.rules.splits_writes { allowed &= ~gates[new] }
      if allowed == 0 { continue }
      write(writes[old * refs + new], allowed, edit sets, old * stride, new * stride)
    }
  }

  for new in 1..refs { write(writes[new], gates[new], edit sets, 0, new * stride) }
}

inline fn write(step: [Move], allowed: Lanes, edit sets: [Row], from: Int, to: Int) {
  for move in step {
    moved = only(allowed, move.of_row(sets[from + move.from]))
    include(edit sets[to + move.to], moved)
  }
}
