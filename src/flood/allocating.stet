// The program's allocations, which lead from one layer to the next. The new object is the last.
import cpu/simd
import ../layout { Ref, nil }
import ./catalog { Graph }
import ./layer { Layer, View }
import ./palette { recolor }
import ./pool { Pool }
import ./row { first_lanes, lanes, zeros }
import ./rules { a_root }
import ./store { Store, Worker }

// Adds what the lower pool's states lead to, for those of its graphs that have changed.
pub fn allocate(edit lower: Pool, edit upper: Pool, edit crew: [Worker]) {
  since = replace(edit lower.allocated_at, lower.store.now)
  upper.add_from_graphs(lower, since, edit crew, (layer, store, graph, edit worker) => {
    allocate_in(lower, graph, layer, store, edit worker)
  })
}

// A slot's allocation, for each of the tuples that allow it.
type Allocation {
  holder: Ref,
  old: Ref,
  graph: Int,  // the one that it leads to
  renaming: Int,
  tuples_before: List<u16>,
  tuples_after: List<u16>,
}

simd fn allocate_in(lower: Pool, graph: Int, upper: Layer, store: Store, edit worker: Worker) {
  simd.enable_gathers()
  edit desk = worker.desk
  rows = lower.layer.palette.rows
  desk.spare.grow_to(2 * rows, zeros)
  for each in list_allocations(lower.layer, graph, upper) {
    for bank in 0..each.tuples_before.size.ceil_div(lanes) {
      tuples = each.tuples_before.chunk_up_to(bank, lanes)
      before = View.of(graph, 0, tuples)
      lower.store.load(lower.layer, before, edit desk.spare[rows..], edit desk.spare[..rows])
      after = View.of(each.graph, each.renaming, each.tuples_after.chunk_up_to(bank, lanes))
      desk.add(upper, store, after)
      step = upper.rules.allocations[each.holder * upper.objects + each.old][..]
      recolor(step, desk.spare, edit desk.found)
      desk.post(upper, store, first_lanes(tuples.size), edit worker.outbox)
    }
  }
}

fn list_allocations(lower: Layer, number: Int, upper: Layer) -> List<Allocation> {
  new = upper.objects
  var held = [[u8(nil); 4]; 8], records: Graph = [0; 8], found = List<Allocation>()
  for object, record in lower.catalog.graph(number) {
    held[object] = lower.catalog.targets[Int(record)]
    records[object] = upper.catalog.record_of(held[object])
  }

  // A root that moves freely can be made nil first.
  for old in nil..if upper.rules.roots_move_freely { 1 } else { new } {
    tuples_before = tuples_where(lower, i => (lower.roots.tuples[i].refs >> old) & 1 == 1)
    tuples_after = tuples_before.map(i => {
      u16(upper.roots.after_write(lower.roots.tuples[Int(i)], old, new))
    })

    (graph, renaming) = upper.catalog.locate(records)
    found.push(Allocation { holder: a_root, old, graph, renaming, tuples_before, tuples_after })
  }

  shape = lower.shape(number)
  for holder in 1..new {
    for field in 0..lower.catalog.fields {
      var fields = copy held[holder], grown = copy records
      old = Int(replace(edit fields[field], u8(new)))
      grown[holder] = upper.catalog.record_of(fields)
      (graph, renaming) = upper.catalog.locate(grown)

      // Tuples that share a class afterward shared one before, so one of them is enough.
      var is_listed = List.filled(upper.shape(graph).classes.size, false)
      tuples = tuples_where(lower, i => {
        (shape.class(i).reached >> holder) & 1 == 1
          and not replace(edit is_listed[upper.class_of(graph, renaming, i)], true)
      })

      found.push(Allocation {
        holder,
        old,
        graph,
        renaming,
        tuples_before: tuples,
        tuples_after: tuples,
      })
    }
  }

  found
}

fn tuples_where(layer: Layer, test: fn(Int) -> Bool) -> List<u16> {
  var found = List<u16>()
  for tuple in 0..layer.roots.tuples.size {
    if test(tuple) { found.push(u16(tuple)) }
  }

  found
}
