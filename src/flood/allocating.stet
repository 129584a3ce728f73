// The program's allocations, which lead from one layer to the next. The new object is the last.
import arrays
import ../layout { Ref, nil }
import ./catalog { Graph }
import ./layer { Layer }
import ./palette { recolor }
import ./pool { Pool }
import ./row { lanes, zeros }
import ./rules { a_root }
import ./store { Outbox, Store }

// Adds what the lower pool's states lead to, for those of its graphs that have changed.
pub fn allocate(edit lower: Pool, edit upper: Pool) {
  since = replace(edit lower.allocated_at, lower.store.now)
  upper.add_from_graphs(lower, since, (layer, store, graph, edit outbox) => {
    allocate_in(lower, graph, layer, store, edit outbox)
  })
}

// A slot's allocation, for each of the tuples that allow it.
type Allocation {
  holder: Ref,
  old: Ref,
  graph: Graph,  // as it is afterward
  tuples_before: List<u16>,
  tuples_after: List<u16>,
}

simd fn allocate_in(lower: Pool, graph: Int, upper: Layer, store: Store, edit outbox: Outbox) {
  var sets = List.filled(lower.layer.palette.rows, zeros)
  var results = List.filled(upper.palette.rows, zeros), spare = copy results
  for each in list_allocations(lower.layer, graph, upper) {
    (target, renaming) = upper.catalog.locate(each.graph)
    for bank in 0..each.tuples_before.size.ceil_div(lanes) {
      before = lower.layer.view(graph, 0, each.tuples_before.chunk_up_to(bank, lanes))
      lower.layer.load(before, lower.store.words(graph), edit sets)
      results.fill(zeros)
      recolor(upper.rules.allocations[each.holder * upper.objects + each.old], sets, edit results)
      after = upper.view(target, renaming, each.tuples_after.chunk_up_to(bank, lanes))
      store.post(upper, after, edit spare, edit outbox, row => results[row])
    }
  }
}

fn list_allocations(lower: Layer, number: Int, upper: Layer) -> List<Allocation> {
  new = upper.objects
  held = arrays.map(lower.catalog.graph(number), record => lower.catalog.targets[Int(record)])
  graph = arrays.map(held, fields => upper.catalog.record_of(fields))
  var found = List<Allocation>()
  for old in nil..new {
    tuples_before = tuples_where(lower, i => (lower.roots.tuples[i].refs >> old) & 1 == 1)
    tuples_after = tuples_before.map(i => {
      u16(upper.roots.after_write(lower.roots.tuples[Int(i)], old, new))
    })

    found.push(Allocation { holder: a_root, old, graph, tuples_before, tuples_after })
  }

  shape = lower.shape(number)
  for holder in 1..new {
    tuples = tuples_where(lower, i => (shape.class(i).reached >> holder) & 1 == 1)
    for field in 0..lower.catalog.fields {
      var fields = copy held[holder], grown = graph
      old = Int(replace(edit fields[field], u8(new)))
      grown[holder] = upper.catalog.record_of(fields)
      found.push(Allocation {
        holder,
        old,
        graph: grown,
        tuples_before: tuples,
        tuples_after: tuples,
      })
    }
  }

  found
}

fn tuples_where(layer: Layer, test: fn(Int) -> Bool) -> List<u16> {
  var found = List<u16>()
  for tuple in 0..layer.roots.tuples.size {
    if test(tuple) { found.push(u16(tuple)) }
  }

  found
}
