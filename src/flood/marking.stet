// The steps that leave a graph as it is: the collector's, unless they free something, and the
// program's writes to roots.
import cpu/simd
import ./catalog { Graph }
import ./layer { Layer, View, reached_in, words_at }
import ./permutation { factorials }
import ./roots { Shape }
import ./row {
  Row, each_lane, first_lanes, gather, row_of, include, lanes, nonzero, only, read_row, without,
  zeros,
}
import ./rules { RootMoves }

// Adds all that those steps lead to, under each of the graph's symmetries. The words are the
// graph's, with a row's worth of others after them.
pub simd fn settle(layer: Layer, graph: Int, edit words: [u32], edit spare: List<Row>) {
  simd.enable_gathers()
  shape = layer.shape(graph)
  rows = layer.palette.rows
  spare.grow_to(2 * rows, zeros)

  // The steps treat all names alike, so they keep the sets symmetric.
  symmetries = layer.catalog.symmetries(graph)
  if not symmetries.is_empty() {
    for symmetry in factors(symmetries) {
      add_renamed(layer, graph, symmetry, edit words, edit spare[..rows], edit spare[rows..])
    }
  }

  edit sets = spare[..rows]
  _ = step_from_roots(layer, graph, layer.rules.starts, edit words)
  records = layer.catalog.graph(graph)
  loop {
    for bank in 0..shape.banks {
      load_with_followers(shape, bank, words, edit sets)
      while scan_each(layer, records, edit sets) { continue }
      save(shape, bank, sets, edit words)
    }

    if not step_from_roots(layer, graph, layer.rules.root_moves, edit words) { return }
  }
}

// Every symmetry is some of these, taken in this order. There's one for each way to choose which
// object becomes the last one that's moved.
fn factors(symmetries: [u16]) -> List<u16> {
  var chosen = List<u16>()
  for last in reverse 2..=7 {
    var sources: u32 = 0
    for symmetry in symmetries {
      if not (factorials[last - 1] <= symmetry < factorials[last]) { continue }
      source = u32(1) << (symmetry / factorials[last - 1])
      if sources & source == 0 { chosen.push(symmetry) }
      sources |= source
    }
  }

  chosen
}

inline fn add_renamed(
  layer: Layer,
  graph: Int,
  symmetry: u16,
  edit words: [u32],
  edit sets: [Row],
  edit places: [Row],
) {
  shape = layer.shape(graph)
  var tuples = [u16(0); lanes]
  for bank in 0..shape.banks {
    classes = shape.classes.chunk_up_to(bank, lanes)
    for lane, class in classes { tuples[lane] = class.tuple }
    layer.load(View.of(graph, Int(symmetry), tuples), zeros, words, edit places, edit sets)
    save(shape, bank, sets, edit words)
  }
}

// Returns whether anything was new.
inline fn step_from_roots(layer: Layer, graph: Int, steps: [RootMoves], edit words: [u32]) -> Bool {
  cells = layer.cells_of(graph)
  var has_grown = false
  for step in steps {
    before = gather(cells, step.before)
    var moved = gather(words, words_at(step.from, before)), after = before
    moved = row_of(k => (moved[k] & step.mask[k]).rotate_left(Int(step.turn[k] & 31)))
    if not layer.rules.roots_move_freely {
      moved = only(nonzero(row_of(k => reached_in(before[k]) & step.needs[k])), moved)
      after = gather(cells, step.after)
    }

    places = words_at(step.to, after)
    each_lane(nonzero(without(moved, gather(words, places))), lane => {
      words[Int(places[lane])] |= moved[lane]
      has_grown = true
    })
  }

  has_grown
}

inline fn load_with_followers(shape: Shape, bank: Int, words: [u32], edit sets: [Row]) {
  width = shape.classes.size
  followers = shape.followers_in(bank)
  for row, edit loaded in sets {
    var all = zeros
    for class, word in words.chunk(row, width) {
      include(edit all, only(followers[class], [word; lanes]))
    }

    loaded = all
  }
}

// Returns whether any scan led to something new.
inline fn scan_each(layer: Layer, records: Graph, edit sets: [Row]) -> Bool {
  var fresh = zeros
  for object in 1..=layer.objects {
    for move in layer.rules.scans[(object - 1) * layer.catalog.family_size + records[object]] {
      moved = move.of_row(sets[Int(move.from)])
      include(edit fresh, without(moved, sets[Int(move.to)]))
      include(edit sets[Int(move.to)], moved)
    }
  }

  nonzero(fresh) != 0
}

inline fn save(shape: Shape, bank: Int, sets: [Row], edit words: [u32]) {
  used = first_lanes(shape.classes.size - bank * lanes)
  for row, more in sets {
    at = row * shape.classes.size + bank * lanes
    var both = read_row(words, at)
    include(edit both, only(used, more))
    words[at..at + lanes].copy_from(both)
  }
}
