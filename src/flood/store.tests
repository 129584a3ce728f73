import random
import ../barrier { Barrier, Scan }
import ../layout { Layout }
import ../machine { Machine }
import ./colorings { random_sets }
import ./row { first_lanes, only, zeros }
import ./permutation

fn layer_of(layout: Layout, scan: Scan) -> Layer {
  barrier = Barrier { rows: [], new_color: :white, rescans_roots: true, chosen_scan: scan }
  Layer.new(Machine.new(barrier, layout), layout.objects)
}

test "what's posted under some names is loaded under them, from that graph alone" {
  layout =
    each(Layout { objects: 2, fields: 2, roots: 1 }, Layout { objects: 5, fields: 1, roots: 4 })
  layer = layer_of(layout, each(Scan.whole, Scan.black_last))
  var rng = random.new(1)
  for _ in 0..10 {
    var store = Store.new(layer)
    graph = rng.below(layer.catalog.size())
    renaming = rng.below(permutation.factorials[layer.objects])
    classes = layer.shape(graph).classes.last_items(5)
    inverse = Int(permutation.inverses[renaming])
    tuples = classes.map(class => u16(layer.roots.original(inverse, Int(class.tuple))))
    view = View.of(graph, renaming, tuples)
    used = first_lanes(tuples.size)
    sets = random_sets(layer.palette, edit rng)
    var loaded = List.filled(sets.size, zeros), places = copy loaded
    store.load(layer, view, edit places, edit loaded)

    var crew = new_crew(4)
    store.add_found(edit crew, 1, (known, from, to, edit worker) => {
      for _ in from..to {
        known.post(layer, view, used, places, sets, edit worker.outbox)
      }
    })

    store.load(layer, view, edit places, edit loaded)
    expect loaded.map(row => only(used, row)) == sets.map(row => only(used, row))
    for other in 0..layer.catalog.size() {
      expect store.has_changed(other, 1) == (other == graph)
      if other != graph {
        expect store.words_of(other)[..layer.word_count(other)].all(word => word == 0)
      }
    }
  }
}

test "all the workers can post to the same word at once" {
  var store = Store.new(layer_of(Layout { objects: 6, fields: 1, roots: 1 }, :whole))
  var crew = new_crew(4)
  expect store.part_bits > 1
  store.add_found(edit crew, 27, (known, from, to, edit worker) => {
    for bit in from..to { known.post_word(40, 3, u32(1) << bit, edit worker.outbox) }
  })

  expect store.words_of(40)[3] == (u32(1) << 27) - 1
  before = store.now
  store.add_found(edit crew, 27, (_, _, _, edit _worker) => {})
  expect store.now == before

  store.extend_changed(1, (graph, edit words, edit _spare) => { words[0] = u32(graph) })
  expect store.words_of(40)[0] == 40 and store.words_of(41)[0] == 0
  store.extend_changed(store.now, (_, edit _words, edit _spare) => panic("nothing has changed"))
}
