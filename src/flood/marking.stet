// The steps that leave a graph as it is: the collector's, unless they free something, and the
// program's writes to roots.
import ../layout { each_ref }
import ./layer { Layer }
import ./palette { Move }
import ./permutation { identity }
import ./roots { Shape }
import ./row { Row, first_lanes, include, lanes, nonzero, only, read_row, without, zeros }

// Adds all that those steps lead to, under each of the graph's symmetries, and returns whether any
// of it was new. The words are the graph's, with a row's worth of others after them.
pub simd fn settle(layer: Layer, graph: Int, edit words: [u32], edit spare: List<Row>) -> Bool {
  shape = layer.shape(graph)
  rows = layer.palette.rows
  size = shape.banks * rows
  spare.grow_to(size + rows, zeros)
  symmetries = generators(layer.catalog.symmetries(graph))
  var has_grown = false
  loop {
    load_with_followers(shape, words, rows, edit spare)
    for symmetry in symmetries {
      add_renamed(layer, graph, symmetry, words, edit spare[size..size + rows], edit spare[..size])
    }

    edit sets = spare[..size]
    for number in 0..layer.roots.tuples.size { step_from_tuple(layer, shape, number, edit sets) }
    for bank in 0..shape.banks { scan_each(layer, graph, edit sets.chunk(bank, rows)) }
    if not save(shape, sets, rows, edit words) { return has_grown }
    has_grown = true
  }
}

// The sets have a bank of rows for each 16 classes.
inline fn load_with_followers(shape: Shape, words: [u32], rows: Int, edit sets: [Row]) {
  width = shape.classes.size
  for bank in 0..shape.banks {
    for row in 0..rows {
      var all = zeros
      for class, word in words.chunk(row, width) {
        include(edit all, only(shape.followers_of(class, bank), [word; lanes]))
      }

      sets[bank * rows + row] = all
    }
  }
}

// A few symmetries from which the others follow. In order of their numbers they move more and more
// objects, so one is needed only if it takes an object where none before it could.
fn generators(symmetries: [u16]) -> List<u16> {
  var orbits = identity, needed = List<u16>()
  for symmetry in symmetries.sorted() {
    before = orbits
    for object, renamed in permutation.all[Int(symmetry)] {
      (kept, joined) = (orbits[object], orbits[Int(renamed)])
      for edit orbit in orbits {
        if orbit == joined { orbit = kept }
      }
    }

    if orbits != before { needed.push(symmetry) }
  }

  needed
}

inline fn add_renamed(
  layer: Layer,
  graph: Int,
  symmetry: u16,
  words: [u32],
  edit renamed: [Row],
  edit sets: [Row],
) {
  classes = layer.shape(graph).classes[..]
  var first = 0, tuples = [u16(0); lanes]
  for bank in classes.chunks(lanes) {
    for lane, class in bank { tuples[lane] = class.tuple }
    layer.load(layer.view(graph, Int(symmetry), tuples[..bank.size]), words, edit renamed)
    for row, more in renamed { include(edit sets[first + row], more) }
    first += renamed.size
  }
}

// The start of marking, a rescan, and any writes to roots that run the barrier.
inline fn step_from_tuple(layer: Layer, shape: Shape, number: Int, edit sets: [Row]) {
  class = Int(shape.class_of[number])
  rows = layer.palette.rows
  step_between(layer.rules.root_shadings[number], shape, class, class, rows, edit sets)
  if layer.rules.roots_move_freely { return }

  tuple = layer.roots.tuples[number]
  each_ref(tuple.refs, old => {
    each_ref(shape.classes[class].reached, new => {
      write = layer.rules.root_writes[old * (layer.objects + 1) + new][..]
      to = Int(shape.class_of[layer.roots.after_write(tuple, old, new)])
      step_between(write, shape, class, to, rows, edit sets)
    })
  })
}

inline fn step_between(
  step: [Move],
  shape: Shape,
  from: Int,
  to: Int,
  rows: Int,
  edit sets: [Row],
) {
  for move in step {
    word = move.of_word(sets[from / lanes * rows + move.from][from % lanes])
    if word == 0 { continue }
    for bank in 0..shape.banks {
      include(edit sets[bank * rows + move.to], only(shape.followers_of(to, bank), [word; lanes]))
    }
  }
}

inline fn scan_each(layer: Layer, graph: Int, edit sets: [Row]) {
  records = layer.catalog.graph(graph)
  for object in 1..=layer.objects {
    scan = (object - 1) * layer.catalog.family_size + records[object]
    recolor_in_place(layer.rules.scans[scan], edit sets)
  }

  recolor_in_place(layer.rules.empty_sweep, edit sets)
}

inline fn recolor_in_place(step: [Move], edit sets: [Row]) {
  for move in step {
    moved = move.of_row(sets[Int(move.from)])
    include(edit sets[Int(move.to)], moved)
  }
}

// Returns whether anything was new.
inline fn save(shape: Shape, sets: [Row], rows: Int, edit words: [u32]) -> Bool {
  width = shape.classes.size
  var fresh = zeros
  for bank in 0..shape.banks {
    for row in 0..rows {
      at = row * width + bank * lanes
      include(edit fresh, without(sets[bank * rows + row], read_row(words, at)))
    }
  }

  if nonzero(fresh) == 0 { return false }
  for bank in 0..shape.banks {
    for row in 0..rows {
      at = row * width + bank * lanes
      var both = read_row(words, at)
      include(edit both, sets[bank * rows + row])
      words[at..at + lanes].copy_from(both)
    }
  }

  true
}
