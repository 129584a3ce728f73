// The program's writes to fields. Those to the last object lead between the members of a family, so
// a family's sets are loaded together, under the same names.
//
// A class of the first member, where the last object's fields are nil, stays together in every
// other. So each of those classes that reaches the last object is a writer, and has a lane. What a
// write does to the colors is the same in every family, so writers of several can share a row.
import cpu/simd
import ../layout { nil }
import ./layer { Layer, View, Writer }
import ./palette { recolor }
import ./roots { reached_from }
import ./row { Lanes, Row, first_lanes, include, lanes, nonzero, only, row_of, zeros }
import ./store { Outbox, Store, Time }

// Posts what some writes by each of these writers lead to, if its family has changed.
pub simd fn write_fields(
  layer: Layer,
  store: Store,
  writers: [Writer],
  since: Time,
  edit outbox: Outbox,
) {
  simd.enable_gathers()
  var stale = List<Writer>(), family = -1, is_stale = false
  for writer in writers {
    if writer.family != family {
      family = Int(writer.family)
      is_stale = has_changed(layer, store, family, since)
    }

    if is_stale { stale.push(writer) }
  }

  if stale.is_empty() { return }
  var desk = Desk.new(layer)
  for bank in stale.chunks(lanes) {
    desk.load(layer, store, bank)
    desk.write_each_field(layer)
    desk.post(layer, store, first_lanes(bank.size), edit outbox)
  }
}

inline fn has_changed(layer: Layer, store: Store, family: Int, since: Time) -> Bool {
  for record in 0..layer.catalog.family_size {
    if store.has_changed(layer.catalog.member(family, record).0, since) { return true }
  }

  false
}

type Desk {
  // The Refs that each Ref leads to in the first member. Nil has those that the roots lead to.
  reached: [Row; 8] = [zeros; 8],

  // These are for each member in turn.
  views: List<View>,
  places: List<Row>,
  loaded: List<Row>,
  found: List<Row>,

  // For each Ref in turn, what's left once it's been erased from a field.
  erased: List<Row>,
  hub: List<Row>,
}

fn Desk.new(layer: Layer) -> Desk {
  rows = layer.palette.rows
  sets = List.filled(layer.catalog.family_size * rows, zeros)
  Desk {
    views: [],
    places: sets,
    loaded: sets,
    found: sets,
    erased: List.filled((layer.objects + 1) * rows, zeros),
    hub: List.filled(rows, zeros),
  }
}

// A lane that's left over repeats the last writer.
inline fn Desk.load(edit self, layer: Layer, store: Store, writers: [Writer]) {
  var families = zeros, tuples = zeros
  for lane in 0..lanes {
    writer = writers[min(lane, writers.size - 1)]
    (families[lane], tuples[lane]) = (writer.family, writer.tuple)
    reach = layer.family_reaches[Int(writer.family)]
    @reached[nil][lane] = writer.reached
    for object in 1..8 { @reached[object][lane] = reached_from(reach, object) }
  }

  rows = layer.palette.rows
  @views.clear()
  for record in 0..layer.catalog.family_size {
    (graphs, renamings) = layer.catalog.members(families, record)
    view = View { graphs, renamings, tuples }
    store.load(layer, view, edit @places.chunk(record, rows), edit @loaded.chunk(record, rows))
    @views.push(view)
  }

  @found.copy_from(@loaded)
}

inline fn Desk.post(self, layer: Layer, store: Store, used: Lanes, edit outbox: Outbox) {
  rows = layer.palette.rows
  for i, view in @views {
    places = @places.chunk(i, rows)
    store.post(
      layer,
      view,
      used,
      places,
      @loaded.chunk(i, rows),
      @found.chunk(i, rows),
      edit outbox,
    )
  }
}

// A line is the members that differ in just one field. The one whose field holds some Ref is that
// many strides after the first.
inline fn Desk.write_each_field(edit self, layer: Layer) {
  rows = layer.palette.rows
  var stride = rows
  for field in 0..layer.catalog.fields {
    for record, held in layer.catalog.targets {
      if held[field] != nil { continue }
      var reached = copy @reached[nil]
      for other in held { include(edit reached, @reached[Int(other & 7)]) }
      if layer.rules.splits_writes {
        @erase_and_store(layer, reached, record * rows, stride)
      } else {
        @write_each_pair(layer, reached, record * rows, stride)
      }
    }

    stride *= layer.objects + 1
  }
}

// `reached` has the Refs that the program reaches without the field.
inline fn Desk.erase_and_store(edit self, layer: Layer, reached: Row, first: Int, stride: Int) {
  (refs, rows) = (layer.objects + 1, layer.palette.rows)
  writes = layer.rules.field_writes[..]
  for edit row in @erased { row = zeros }
  for old in 1..refs {
    recolor(writes[old * refs], @found[first + old * stride..], edit @erased.chunk(old, rows))
    for row, more in @erased.chunk(old, rows) { include(edit @found[first + row], more) }
  }

  for new in 1..refs {
    open = lanes_with(reached, new)
    for row, edit all in @hub { all = only(open, @found[first + row]) }
    for old in 1..refs {
      through_old = lanes_with(@reached[old], new) & ~open
      if through_old == 0 { continue }
      for row, more in @erased.chunk(old, rows) { include(edit @hub[row], only(through_old, more)) }
    }

    recolor(writes[new], @hub, edit @found[first + new * stride..])
  }
}

inline fn Desk.write_each_pair(edit self, layer: Layer, reached: Row, first: Int, stride: Int) {
  refs = layer.objects + 1
  for old in 0..refs {
    for new in 0..refs {
      allowed = lanes_with(reached, new) | lanes_with(@reached[old], new)
      for move in layer.rules.field_writes[old * refs + new] {
        moved = only(allowed, move.of_row(@found[first + old * stride + move.from]))
        include(edit @found[first + new * stride + move.to], moved)
      }
    }
  }
}

inline fn lanes_with(refs: Row, object: Int) -> Lanes {
  bit = u32(1) << (object & 7)
  nonzero(row_of(k => refs[k] & bit))
}
