// Picks one state to stand for all those that differ from it only in the names of their objects and
// roots. Fields keep their order. This handles any state, and merging.stet handles most of them
// faster.
//
// A walk from one object names all that it reaches, so the only choice is where to start each walk.
// That's made by a rank that doesn't depend on names. If ranks tie, each is tried, and the smallest
// result is kept.
import ./layout {
  Layout, Ref, Refs, State, color_bits, cursor, each_ref, free, marking_bit, nil, read_ref,
  ref_bits, root_at, with_cursor, write_ref,
}

// A byte for each Ref: 32 for each root that holds it, plus 31, less one for each field that does.
// Objects that few fields hold make good starts, since no other walk would name them.
type Weights = u64

const unreferenced: Weights = 0x1f1f_1f1f_1f1f_1f1f

// A renaming that's under way.
type Naming {
  unnamed: Refs,
  new_refs: u64 = 0,  // 3 bits for each old Ref, which are 0 until it's named
  count: Ref = 0,
  renamed: State,  // the part of the result that's known
}

pub fn canonical(layout: Layout, state: State) -> State {
  var weights = unreferenced, live: Refs = 0
  for root in 0..layout.roots { weights += u64(32) << (8 * read_ref(state, root_at(root))) }
  for object in 1..=layout.objects {
    live |= u32(layout.color(state, object) != free) << object
    for field in 0..layout.fields {
      weights -= u64(1) << (8 * read_ref(state, layout.field_at(object, field)))
    }
  }

  var naming = Naming { unnamed: live, renamed: state & marking_bit }

  // An object that's partly scanned is like no other, so it makes the first start.
  (scanning, field) = cursor(state)
  if scanning != nil {
    naming.walk(layout, state, scanning)
    naming.renamed = with_cursor(naming.renamed, naming.new_ref(scanning), field)
  }

  finish(layout, state, weights, naming)
}

fn finish(layout: Layout, state: State, weights: Weights, start: Naming) -> State {
  var naming = start, smallest = u64.max_value()
  while naming.unnamed != 0 {
    starts = naming.best_starts(layout, state, weights)
    first = starts.trailing_zeros()
    each_ref(starts & (starts - 1), other => {
      if are_twins(layout, state, weights, first, other) { return }
      var branch = copy naming
      branch.walk(layout, state, other)
      smallest = min(smallest, finish(layout, state, weights, branch))
    })

    naming.walk(layout, state, first)
  }

  min(smallest, naming.renamed | naming.sorted_roots(layout, state))
}

// Returns the unnamed objects of the highest rank.
inline fn Naming.best_starts(self, layout: Layout, state: State, weights: Weights) -> Refs {
  var best: Refs = 0, best_rank: u64 = 0
  each_ref(@unnamed, object => {
    rank = (weight(weights, object) << 16) | @renamed_record(layout, state, object)
    if rank > best_rank { best = 0 }
    best |= u32(rank >= best_rank) << object
    best_rank = max(best_rank, rank)
  })

  best
}

// Swapping two objects of the same weight changes nothing if they're alike and no field holds them.
// Garbage is often like that, and trying each order of it would take factorial time.
inline fn are_twins(layout: Layout, state: State, weights: Weights, a: Ref, b: Ref) -> Bool {
  weight(weights, a) & 31 == 31 and layout.record(state, a) == layout.record(state, b)
}

// Names the start and all that it reaches, breadth first.
inline fn Naming.walk(edit self, layout: Layout, state: State, start: Ref) {
  var queue = u64(start), queue_bits = ref_bits
  @name(start)
  while queue != 0 {
    object = read_ref(queue, 0)
    for field in 0..layout.fields {
      held = read_ref(state, layout.field_at(object, field))
      if (@unnamed >> held) & 1 == 1 {
        @name(held)
        queue |= u64(held) << queue_bits
        queue_bits += ref_bits
      }
    }

    @renamed |= @renamed_record(layout, state, object) << layout.color_at(@new_ref(object))
    queue >>= ref_bits
    queue_bits -= ref_bits
  }
}

inline fn Naming.name(edit self, object: Ref) {
  @count += 1
  @new_refs |= u64(@count) << (ref_bits * object)
  @unnamed ^= 1 << object
}

inline fn Naming.new_ref(self, held: Ref) -> Ref { read_ref(@new_refs, ref_bits * held) }

// An object that has no name yet counts as nil.
inline fn Naming.renamed_record(self, layout: Layout, state: State, object: Ref) -> u64 {
  var record = u64(layout.color(state, object))
  for field in 0..layout.fields {
    held = read_ref(state, layout.field_at(object, field))
    record |= u64(@new_ref(held)) << (color_bits + ref_bits * field)
  }

  record
}

// This is a counting sort, with 4 bits for each count.
inline fn Naming.sorted_roots(self, layout: Layout, state: State) -> State {
  var counts: u64 = 0, roots: State = 0
  for root in 0..layout.roots {
    counts += u64(1) << (4 * @new_ref(read_ref(state, root_at(root))))
  }

  for root in 0..layout.roots {
    held = counts.trailing_zeros() / 4
    counts -= u64(1) << (4 * held)
    roots = write_ref(roots, root_at(root), held)
  }

  roots
}

inline fn weight(weights: Weights, object: Ref) -> u64 { (weights >> (8 * object)) & 0xff }
