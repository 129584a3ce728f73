// The sweeps that free something. One that frees only garbage leads to a lower layer.
import parallel
import cpu/simd
import ../layout { Refs, black, each_ref, nil, white }
import ../machine { Machine }
import ./catalog { Graph }
import ./layer { Layer, reached_in, words_at }
import ./palette { Coloring, idle_bit }
import ./permutation
import ./pool { Pool }
import ./row { Row, gather, include, nonzero, row_of, rows_of, zeros }
import ./store { Outbox, Store, Time, Worker }

const shares = 32

// Whether the next step from some state could be a sweep that frees a reachable object.
pub fn is_doomed(machine: Machine, pool: Pool) -> Bool {
  checks = Checks.new(machine, pool.layer)
  graphs = pool.layer.catalog.size()
  parallel
    .filled_by(shares, i => checks.finds_loss(pool, graphs * i / shares, graphs * (i + 1) / shares))
    .has(true)
}

type Checks {
  // In each lane, a tuple and a row, with the colorings there that allow a sweep.
  tuples: List<Row>,
  rows: List<Row>,
  sweeps: List<Row>,

  // By row and a set of objects, less its bit for nil: the colorings that leave one of them white.
  has_white: List<u32>,
}

fn Checks.new(machine: Machine, layer: Layer) -> Checks {
  sets = 1 << layer.objects
  endings = List.filled_by(sets, kept => Ending.new(layer, u32(kept << 1)))
  var has_white = List.filled(layer.palette.plain_rows * sets, u32(0))
  for ending in endings {
    for set, edit word in has_white.chunk(ending.row, sets) {
      word |= u32(ending.frees_any(u32(set << 1))) << ending.bit
    }
  }

  var checks = List<(Int, Int, u32)>()
  for number, tuple in layer.roots.tuples {
    var sweeps = List.filled(layer.palette.plain_rows, u32(0))
    for ending in endings {
      needs_rescan = machine.rescans_roots and ending.frees_any(tuple.refs)
      sweeps[ending.row] |= u32(not needs_rescan) << ending.bit
    }

    for row, word in sweeps {
      if word != 0 { checks.push((number, row, word)) }
    }
  }

  Checks {
    tuples: rows_of(checks, check => u32(check.0)),
    rows: rows_of(checks, check => u32(check.1)),
    sweeps: rows_of(checks, check => check.2),
    has_white,
  }
}

simd fn Checks.finds_loss(self, pool: Pool, from: Int, to: Int) -> Bool {
  simd.enable_gathers()
  sets = u32(1) << pool.layer.objects
  var lost = zeros
  for graph in from..to {
    for i, rows in @rows {
      cells = gather(pool.layer.cells_of(graph), @tuples[i])
      words = gather(pool.store.words_of(graph), words_at(rows, cells))
      whites = gather(@has_white, row_of(k => rows[k] * sets + (reached_in(cells[k]) >> 1)))
      sweeps = @sweeps[i]
      include(edit lost, row_of(k => words[k] & sweeps[k] & whites[k]))
    }
  }

  nonzero(lost) != 0
}

// Adds what the sweeps in the upper pool's changed graphs lead to, if they leave as many objects as
// the lower one has.
pub fn sweep(upper: Pool, since: Time, edit lower: Pool, edit crew: [Worker]) {
  if has_every_idle_state(lower) { return }

  var endings = List<Ending>()
  for set in 0..1 << upper.layer.objects {
    if set.count_ones() == lower.layer.objects {
      endings.push(Ending.new(upper.layer, u32(set << 1)))
    }
  }

  lower.add_from_graphs(upper, since, edit crew, (layer, store, graph, edit worker) => {
    for ending in endings {
      sweep_graph(upper, graph, ending, layer, store, edit worker.outbox)
    }
  })
}

fn has_every_idle_state(pool: Pool) -> Bool {
  for graph in 0..pool.layer.catalog.size() {
    first_row = pool.store.words_of(graph)[..pool.layer.shape(graph).classes.size]
    if not first_row.all(word => (word >> idle_bit) & 1 == 1) { return false }
  }

  true
}

// A coloring in which the objects that are kept are black, and the rest are white.
data Ending {
  kept: Refs,
  row: Int,
  bit: Int,
  renaming: Int,  // It gives the first names to those that are kept.
}

fn Ending.new(layer: Layer, kept: Refs) -> Ending {
  var coloring = Coloring { colors: 0 }, names = permutation.identity
  var next_kept: u8 = 1, next_freed = u8(1 + kept.count_ones())
  for object in 1..=layer.objects {
    if (kept >> object) & 1 == 1 {
      coloring = coloring.painted(object, black)
      names[object] = replace(edit next_kept, next_kept + 1)
    } else {
      coloring = coloring.painted(object, white)
      names[object] = replace(edit next_freed, next_freed + 1)
    }
  }

  (row, bit) = layer.palette.place(coloring)
  Ending { kept, row, bit, renaming: permutation.number_of(names) }
}

fn Ending.frees_any(self, refs: Refs) -> Bool { (refs & ~@kept) >> 1 != 0 }

// The roots of these states hold nothing white, so none of them waits for a rescan.
fn sweep_graph(
  upper: Pool,
  graph: Int,
  ending: Ending,
  lower: Layer,
  store: Store,
  edit outbox: Outbox,
) {
  classes = upper.layer.shape(graph).classes[..]
  words = upper.store.words_of(graph).chunk(ending.row, classes.size)
  var located: (Int, Int)? = none
  for i, class in classes {
    if (words[i] >> ending.bit) & 1 == 0 or ending.frees_any(class.reached) { continue }
    (target, renaming) =
      located else lower.catalog.locate(remainder(upper.layer, graph, ending, lower))
    located = (target, renaming)
    tuple = upper.layer.roots.original(Int(permutation.inverses[ending.renaming]), Int(class.tuple))
    word = lower.class_of(target, renaming, tuple)
    if (store.words_of(target)[word] >> idle_bit) & 1 == 0 {
      store.post_word(target, word, u32(1) << idle_bit, edit outbox)
    }
  }
}

// A reference to a freed object becomes nil.
fn remainder(upper: Layer, graph: Int, ending: Ending, lower: Layer) -> Graph {
  names = permutation.all[ending.renaming]
  records = upper.catalog.graph(graph)
  var kept: Graph = [0; 8]
  each_ref(ending.kept, object => {
    var held = permutation.renamed(upper.catalog.targets[Int(records[object])], names)
    for edit target in held {
      if target > lower.objects { target = nil }
    }

    kept[Int(names[object])] = lower.catalog.record_of(held)
  })

  kept
}
