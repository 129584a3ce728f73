// Counts the states in a store, with one for all of its renamings.
//
// A graph with symmetries holds some states several times. By Burnside's lemma, the number that
// differ is the mean, over its symmetries and the identity, of how many each leaves as they are.
import parallel
import ./layer { Layer }
import ./row { lanes, read_row, row_of, zeros }
import ./store { Store }
import ./permutation

// Graphs with many symmetries take far longer than the rest, so the shares are small.
const most_shares = 256

pub fn count_states(layer: Layer, store: Store) -> Int {
  // For two objects, the colorings that allow one to be renamed to the other.
  alike = parallel.filled_by(64, pair => {
    (a, b) = (pair >> 3, pair & 7)
    if a == b or min(a, b) == 0 or max(a, b) > layer.objects { return List<u32>() }
    layer.palette.set_where(c => c.color(a) == c.color(b) and c.scanning != a)
  })

  graphs = layer.catalog.size()
  shares = min(graphs.ceil_div(4), most_shares)
  counts = parallel.filled_by(shares, share => {
    count_graphs(layer, store, alike, graphs * share / shares, graphs * (share + 1) / shares)
  })

  counts.sum()
}

simd fn count_graphs(layer: Layer, store: Store, alike: [List<u32>], from: Int, to: Int) -> Int {
  var unmoved = List.filled(layer.palette.rows, u32(0)), counts = List<u32>(), total = 0
  for graph in from..to {
    shape = layer.shape(graph)
    words = store.words_of(graph)
    unmoved.fill(u32.max_value())
    count_classes(words, shape.classes.size, unmoved, edit counts)
    var fixed = 0
    for i, class in shape.classes { fixed += Int(counts[i]) * Int(class.size) }

    symmetries = layer.catalog.symmetries(graph)
    for symmetry in symmetries {
      unmoved.fill(u32.max_value())
      for object, renamed in permutation.all[Int(symmetry)] {
        if renamed == object { continue }
        for row, word in alike[object * 8 + renamed] { unmoved[row] &= word }
      }

      count_classes(words, shape.classes.size, unmoved, edit counts)
      for tuple, class in shape.class_of {
        if layer.roots.original(Int(symmetry), tuple) == tuple { fixed += Int(counts[Int(class)]) }
      }
    }

    total += fixed / (symmetries.size + 1)
  }

  total
}

// Lists how many of these colorings each class has.
inline fn count_classes(words: [u32], width: Int, colorings: [u32], edit counts: List<u32>) {
  counts.clear()
  for first in 0..width by lanes {
    var sums = zeros
    for row, wanted in colorings {
      if wanted == 0 { continue }
      bank = read_row(words, row * width + first)
      sums = row_of(k => sums[k] + u32((bank[k] & wanted).count_ones()))
    }

    counts.extend(sums)
  }
}
