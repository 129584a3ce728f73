// Where one worker lays out some views' sets, adds to them, and posts what's new. Its rows are kept
// from one job to the next.
import ./layer { Layer, View }
import ./row { Lanes, Row, include, nonzero, without, zeros }
import ./store { Outbox, Store }

pub type Desk {
  // These have some rows for each view in turn.
  pub found: List<Row> = [],
  loaded: List<Row> = [],
  places: List<Row> = [],
  views: List<View> = [],

  pub spare: List<Row> = [],
}

pub fn Desk.new() -> Desk { Desk {} }

// The sets begin with what the store has.
pub inline fn Desk.add(edit self, layer: Layer, store: Store, view: View) {
  (rows, number) = (layer.palette.rows, @views.size)
  @views.push(view)
  if @found.size < @views.size * rows { @make_room(@views.size * rows) }
  edit loaded = @loaded.chunk(number, rows)
  store.load(layer, view, edit @places.chunk(number, rows), edit loaded)
  edit found = @found.chunk(number, rows)
  for row, known in loaded { found[row] = known }
}

fn Desk.make_room(edit self, rows: Int) {
  @found.grow_to(rows, zeros)
  @loaded.grow_to(rows, zeros)
  @places.grow_to(rows, zeros)
}

// Posts the sets that have grown in these lanes, and clears the desk.
pub inline fn Desk.post(edit self, layer: Layer, store: Store, used: Lanes, edit outbox: Outbox) {
  rows = layer.palette.rows
  for number, view in @views {
    found = @found.chunk(number, rows)
    var fresh = zeros
    for row, known in @loaded.chunk(number, rows) {
      include(edit fresh, without(found[row], known))
    }

    grown = nonzero(fresh) & used
    if grown != 0 {
      store.post(layer, view, grown, @places.chunk(number, rows), found, edit outbox)
    }
  }

  @views.clear()
}
