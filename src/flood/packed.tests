// Goes between a store's bits and packed states, which the tests explore one at a time.
import ../layout { Layout, State, cursor, free, marking_bit, read_ref, root_at }
import ./catalog { Graph }
import ./layer { Layer }
import ./palette { Coloring }
import ./permutation
import ./store { Store }

pub fn coloring_of(layout: Layout, state: State) -> Coloring {
  (scanning, next_field) = cursor(state)
  var coloring = Coloring {
    colors: 0,
    is_marking: state & marking_bit != 0,
    scanning: u8(scanning),
    next_field: u8(next_field),
  }

  for object in 1..=layout.objects {
    coloring = coloring.painted(object, layout.color(state, object))
  }

  coloring
}

// Returns a graph, one of its words and a bit. The state has to have the layer's objects.
fn place(layer: Layer, layout: Layout, state: State) -> (Int, Int, u32) {
  var graph: Graph = [0; 8]
  for object in 1..=layer.objects {
    var held = [u8(0); 4]
    for field in 0..layout.fields {
      held[field] = u8(read_ref(state, layout.field_at(object, field)))
    }

    graph[object] = u8(layer.catalog.targets.find(held) else panic("it has other objects"))
  }

  (number, renaming) = layer.catalog.locate(graph)
  names = permutation.all[Int(permutation.inverses[renaming])]
  colors = coloring_of(layout, state)
  var coloring = Coloring { ..colors, scanning: names[Int(colors.scanning)] }
  for object in 1..8 {
    coloring = coloring.painted(Int(names[object]), colors.color(object))
  }

  held = List.filled_by(layout.roots, root => names[read_ref(state, root_at(root))]).sorted()
  tuple = layer.roots.tuples.find_where(each => each.held[..layout.roots] == held[..])
  shape = layer.shape(number)
  class = shape.class_of[tuple else panic("every tuple is listed")]
  (row, bit) = layer.palette.place(coloring)
  (number, row * shape.classes.size + class, u32(1) << bit)
}

pub fn store_of(layer: Layer, layout: Layout, states: [State]) -> Store {
  var store = Store.new(layer)
  var outboxes = store.outboxes()
  _ = store.add_found(edit outboxes, states.size, (known, from, to, edit outbox) => {
    for state in states[from..to] {
      (graph, word, bit) = place(layer, layout, state)
      known.post_word(graph, word, bit, edit outbox)
    }
  })

  store
}
