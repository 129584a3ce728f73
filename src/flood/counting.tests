import ../barrier { Barrier }
import ../layout { Layout, State, gray, marking_bit, root_at, with_cursor, write_ref }
import ../machine { Machine }
import ../merging
import ./packed { store_of }
import ./palette { Coloring }
import ./rules { colored }
import ./colorings

fn with_coloring(layout: Layout, coloring: Coloring) -> State {
  var state = with_cursor(0, Int(coloring.scanning), Int(coloring.next_field))
  for object in 1..=layout.objects { state = layout.paint(state, object, coloring.color(object)) }
  if coloring.is_marking { state | marking_bit } else { state }
}

fn with_every_ref(layout: Layout, states: [State], at: Int) -> List<State> {
  states.flat_map(state => List.filled_by(layout.objects + 1, held => write_ref(state, at, held)))
}

test "it counts as many states as merging leaves" {
  layout = each(
    Layout { objects: 2, fields: 2, roots: 3 },
    Layout { objects: 3, fields: 1, roots: 2 },
    Layout { objects: 4, fields: 1, roots: 1 },
  )
  barrier = Barrier { rows: [], new_color: :white, rescans_roots: true, chosen_scan: :black_last }
  layer = Layer.new(Machine.new(barrier, layout), layout.objects)

  // Any rule would do here that doesn't depend on names.
  var states = colorings.every_coloring(layer.palette)
    .filter(c => colored(c, gray).count_ones() == 2 or not c.is_marking)
    .map(c => with_coloring(layout, c))
  for root in 0..layout.roots { states = with_every_ref(layout, states, root_at(root)) }
  for object in 1..=layout.objects {
    for field in 0..layout.fields {
      states = with_every_ref(layout, states, layout.field_at(object, field))
    }
  }

  store = store_of(layer, layout, states)
  merging.replace_with_keys(layout, edit states)
  expect count_states(layer, store) == Set.of(states).size
}
