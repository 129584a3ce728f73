// Random states, which needn't be ones that a search would reach.
import random
import ./layout {
  Layout, State, cursor, is_scanned, marking_bit, read_ref, root_at, with_cursor, write_ref,
}
import ./plain

// These have threads, and few bits to spare or none.
pub const fullest = [
  Layout { objects: 6, fields: 2, roots: 3, threads: 1 },
  Layout { objects: 4, fields: 3, roots: 4, threads: 2 },
  Layout { objects: 4, fields: 3, roots: 3, threads: 3 },
  Layout { objects: 3, fields: 4, roots: 4, threads: 4 },
]

// The smaller `variety` is, the more the objects look alike, and the more ranks tie.
pub fn random_state(layout: Layout, variety: Int, edit rng: random.Rng) -> State {
  live = (rng.below(layout.objects + 1) + layout.objects + 1) / 2
  var state = u64(rng.below(2))
  for root in 0..layout.roots {
    if rng.below(3) < variety { state = write_ref(state, root_at(root), rng.below(live + 1)) }
  }

  for thread in 0..layout.thread_count() {
    state = layout.with_scanned(state, thread, rng.below(2) == 0)
  }

  for object in 1..=live {
    state = layout.paint(state, object, 1 + rng.below(variety))
    for field in 0..layout.fields {
      if rng.below(4) <= variety {
        state = write_ref(state, layout.field_at(object, field), rng.below(live + 1))
      }
    }
  }

  if rng.below(3) == 0 and live > 0 and layout.fields > 1 {
    state = with_cursor(state, 1 + rng.below(live), 1 + rng.below(layout.fields - 1))
  }

  state
}

// Gives the objects, the threads and the roots new names at random.
pub fn shuffled(layout: Layout, state: State, edit rng: random.Rng) -> State {
  var refs = plain.numbers_below(layout.objects + 1), roots = plain.numbers_below(layout.roots)
  rng.shuffle(edit refs[1..])
  if layout.threads is none {
    rng.shuffle(edit roots)
    return renamed(layout, state, refs, roots)
  }

  size = layout.roots / layout.thread_count()
  var threads = plain.numbers_below(layout.thread_count())
  rng.shuffle(edit threads)
  for thread, new in threads {
    for i in 0..size { roots[thread * size + i] = new * size + i }
    rng.shuffle(edit roots[thread * size..(thread + 1) * size])
  }

  var result = renamed(layout, state, refs, roots)
  for thread, new in threads {
    result = layout.with_scanned(result, new, is_scanned(state, thread))
  }

  result
}

// Each way for threads to share the roots, with as many objects as make ties likely.
pub table Threaded | layout: Layout {
  one_thread       | Layout { objects: 4, fields: 1, roots: 4, threads: 1 }
  one_each         | Layout { objects: 4, fields: 2, roots: 2, threads: 2 }
  two_each         | Layout { objects: 5, fields: 1, roots: 4, threads: 2 }
  three            | Layout { objects: 4, fields: 1, roots: 3, threads: 3 }
  four             | Layout { objects: 5, fields: 1, roots: 4, threads: 4 }
  every_bit        | Layout { objects: 4, fields: 3, roots: 4, threads: 2 }
}

// The lists have the new number for each Ref, and for each root.
pub fn renamed(layout: Layout, state: State, refs: [Int], roots: [Int]) -> State {
  (scanning, next_field) = cursor(state)
  var result = with_cursor(state & marking_bit, refs[scanning], next_field)
  for root in 0..layout.roots {
    result = write_ref(result, root_at(roots[root]), refs[read_ref(state, root_at(root))])
  }

  for object in 1..=layout.objects {
    result = layout.paint(result, refs[object], layout.color(state, object))
    for field in 0..layout.fields {
      held = read_ref(state, layout.field_at(object, field))
      result = write_ref(result, layout.field_at(refs[object], field), refs[held])
    }
  }

  result
}
