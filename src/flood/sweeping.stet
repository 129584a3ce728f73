// The sweeps that free something. One that frees only garbage leads to a lower layer.
import arrays
import parallel
import ../layout { Refs, black, each_ref, nil, white }
import ../machine { Machine }
import ./catalog { Graph }
import ./layer { Layer }
import ./palette { Coloring, idle_bit }
import ./permutation { Permutation }
import ./pool { Pool }
import ./rules { colored, is_drained, needs_rescan }
import ./store { Outbox, Store, Time, Worker }

const shares = 32

// Whether the next step from some state could be a sweep that frees a reachable object.
pub fn is_doomed(machine: Machine, pool: Pool) -> Bool {
  layer = pool.layer

  // By a set of objects, without its bit for nil: the colorings that allow a sweep if the roots
  // hold those, and the ones in which any of those is white.
  sweeps_if_held = parallel.filled_by(1 << layer.objects, set => {
    layer.palette.set_where(c => is_drained(c) and not needs_rescan(machine, c, u32(set << 1)))
  })

  has_white = parallel.filled_by(1 << layer.objects, set => {
    layer.palette.set_where(c => colored(c, white) & u32(set << 1) != 0)
  })

  graphs = layer.catalog.size()
  losses = parallel.filled_by(shares, share => {
    var lost: u32 = 0
    for graph in graphs * share / shares..graphs * (share + 1) / shares {
      shape = layer.shape(graph)
      words = pool.store.words_of(graph)
      for i, tuple in layer.roots.tuples {
        class = Int(shape.class_of[i])
        whites = has_white[Int(shape.classes[class].reached >> 1)][..]
        for row, sweeps in sweeps_if_held[Int(tuple.refs >> 1)] {
          lost |= words[row * shape.classes.size + class] & sweeps & whites[row]
        }
      }
    }

    lost
  })

  losses.any(lost => lost != 0)
}

// Adds what the sweeps in the upper pool's changed graphs lead to, if they leave as many objects as
// the lower one has.
pub fn sweep(upper: Pool, since: Time, edit lower: Pool, edit crew: [Worker]) {
  if has_every_idle_state(lower) { return }

  var endings = List<Ending>()
  for set in 0..1 << upper.layer.objects {
    if set.count_ones() == lower.layer.objects {
      endings.push(Ending.new(upper.layer, u32(set << 1)))
    }
  }

  lower.add_from_graphs(upper, since, edit crew, (layer, store, graph, edit worker) => {
    for ending in endings {
      sweep_graph(upper, graph, ending, layer, store, edit worker.outbox)
    }
  })
}

fn has_every_idle_state(pool: Pool) -> Bool {
  for graph in 0..pool.layer.catalog.size() {
    first_row = pool.store.words_of(graph)[..pool.layer.shape(graph).classes.size]
    if not first_row.all(word => (word >> idle_bit) & 1 == 1) { return false }
  }

  true
}

// A coloring in which the objects that are kept are black, and the rest are white.
data Ending {
  kept: Refs,
  row: Int,
  bit: Int,
  renaming: Int,  // It gives the first names to those that are kept.
}

fn Ending.new(layer: Layer, kept: Refs) -> Ending {
  var coloring = Coloring { colors: 0 }, names = permutation.identity
  var next_kept: u8 = 1, next_freed = u8(1 + kept.count_ones())
  for object in 1..=layer.objects {
    if (kept >> object) & 1 == 1 {
      coloring = coloring.painted(object, black)
      names[object] = replace(edit next_kept, next_kept + 1)
    } else {
      coloring = coloring.painted(object, white)
      names[object] = replace(edit next_freed, next_freed + 1)
    }
  }

  (row, bit) = layer.palette.place(coloring)
  Ending { kept, row, bit, renaming: permutation.number_of(names) }
}

// The roots of these states hold nothing white, so none of them waits for a rescan.
fn sweep_graph(
  upper: Pool,
  graph: Int,
  ending: Ending,
  lower: Layer,
  store: Store,
  edit outbox: Outbox,
) {
  classes = upper.layer.shape(graph).classes[..]
  words = upper.store.words_of(graph).chunk(ending.row, classes.size)
  var located: (Int, Int)? = none
  for i, class in classes {
    if (words[i] >> ending.bit) & 1 == 0 or (class.reached & ~ending.kept) >> 1 != 0 { continue }
    (target, renaming) =
      located else lower.catalog.locate(remainder(upper.layer, graph, ending, lower))
    located = (target, renaming)
    tuple = upper.layer.roots.original(Int(permutation.inverses[ending.renaming]), Int(class.tuple))
    word = lower.class_of(target, renaming, tuple)
    if (store.words_of(target)[word] >> idle_bit) & 1 == 0 {
      store.post_word(target, word, u32(1) << idle_bit, edit outbox)
    }
  }
}

// A reference to a freed object becomes nil.
fn remainder(upper: Layer, graph: Int, ending: Ending, lower: Layer) -> Graph {
  names = permutation.all[ending.renaming]
  records = upper.catalog.graph(graph)
  var kept: Graph = [0; 8]
  each_ref(ending.kept, object => {
    held = arrays.map(upper.catalog.targets[Int(records[object])], target => {
      if (ending.kept >> Int(target)) & 1 == 1 { names[Int(target)] } else { u8(nil) }
    })

    kept[Int(names[object])] = lower.catalog.record_of(held)
  })

  kept
}
