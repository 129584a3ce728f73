// Picks one state to stand for all those that differ from it only in the names of their objects,
// threads and roots. Fields keep their order. This handles any state, and merging.stet handles most
// of them faster.
//
// A walk from one object names all that it reaches, so the only choice is where to start each walk.
// That's made by a rank that doesn't depend on names. If ranks tie, each is tried, and the smallest
// result is kept.
import ./keys { Numbering, is_key_for, no_root, placed_roots }
import ./layout {
  Layout, Ref, Refs, State, color_bits, cursor, each_ref, free, has, has_ref, nil, read_ref,
  ref_bits, root_at, with_cursor, with_if,
}
import ./stack_order

// A byte for each Ref: 32 for each root that holds it, plus 31, less one for each field that does.
// Objects that few fields hold make good starts, since no other walk would name them.
type Weights = u64

const unreferenced: Weights = 0x1f1f_1f1f_1f1f_1f1f

// A renaming that's under way.
type Naming {
  unnamed: Refs,
  new_refs: u64 = 0,  // 3 bits for each old Ref, which are 0 until it's named
  count: Ref = 0,
}

pub fn canonical(layout: Layout, state: State) -> State {
  claim is_key_for(layout, result, state)

  var weights = unreferenced, live: Refs = 0
  for root in 0..layout.roots { weights += u64(32) << (8 * read_ref(state, root_at(root))) }
  for object in 1..=layout.objects {
    live |= u32(layout.color(state, object) != free) << object
    for field in 0..layout.fields {
      weights -= u64(1) << (8 * read_ref(state, layout.field_at(object, field)))
    }
  }

  var naming = Naming { unnamed: live }

  // An object that's partly scanned is like no other, so it makes the first start.
  scanning = cursor(state).0
  if scanning != nil { naming.walk(layout, state, scanning) }

  finish(layout, state, weights, naming)
}

fn finish(layout: Layout, state: State, weights: Weights, start: Naming) -> State {
  claim is_key_for(layout, result, state)

  var naming = start, smallest = u64.max_value()
  while naming.unnamed != 0 {
    invariant smallest == u64.max_value() or is_key_for(layout, smallest, state)

    starts = naming.best_starts(layout, state, weights)
    first = starts.trailing_zeros()
    each_ref(starts & (starts - 1), other => {
      if are_twins(layout, state, weights, first, other) { return }
      var branch = copy naming
      branch.walk(layout, state, other)
      smallest = min(smallest, finish(layout, state, weights, branch))
    })

    naming.walk(layout, state, first)
  }

  min(smallest, renamed(layout, state, naming.completed(layout)))
}

// Returns the unnamed objects of the highest rank.
inline fn Naming.best_starts(self, layout: Layout, state: State, weights: Weights) -> Refs {
  var best: Refs = 0, best_rank: u64 = 0
  each_ref(@unnamed, object => {
    rank = (weight(weights, object) << 16) | @renamed_record(layout, state, object)
    if rank > best_rank { best = 0 }
    best |= u32(rank >= best_rank) << object
    best_rank = max(best_rank, rank)
  })

  best
}

// Swapping two objects of the same weight changes nothing if they're alike and no field holds them.
// Garbage is often like that, and trying each order of it would take factorial time. With threads,
// no root may hold them either, since it matters whose root it is.
inline fn are_twins(layout: Layout, state: State, weights: Weights, a: Ref, b: Ref) -> Bool {
  is_loose = if layout.threads is not none {
    weight(weights, a) == 31
  } else {
    weight(weights, a) & 31 == 31
  }

  is_loose and layout.record(state, a) == layout.record(state, b)
}

// Names the start and all that it reaches, breadth first.
inline fn Naming.walk(edit self, layout: Layout, state: State, start: Ref) {
  var queue = u64(start), queue_bits = ref_bits
  @name(start)
  while queue != 0 {
    object = read_ref(queue, 0)
    for field in 0..layout.fields {
      held = read_ref(state, layout.field_at(object, field))
      if (@unnamed >> held) & 1 == 1 {
        @name(held)
        queue |= u64(held) << queue_bits
        queue_bits += ref_bits
      }
    }

    queue >>= ref_bits
    queue_bits -= ref_bits
  }
}

inline fn Naming.name(edit self, object: Ref) {
  @count += 1
  @new_refs |= u64(@count) << (ref_bits * object)
  @unnamed ^= 1 << object
}

inline fn Naming.new_ref(self, held: Ref) -> Ref { read_ref(@new_refs, ref_bits * held) }

// An object that has no name yet counts as nil.
inline fn Naming.renamed_record(self, layout: Layout, state: State, object: Ref) -> u64 {
  var record = u64(layout.color(state, object))
  for field in 0..layout.fields {
    held = read_ref(state, layout.field_at(object, field))
    record |= u64(@new_ref(held)) << (color_bits + ref_bits * field)
  }

  record
}

// Returns the new Ref for each old one. The free objects come last. Nothing is proved about the
// walks, so this checks that they gave no name twice.
inline fn Naming.completed(self, layout: Layout) -> [Ref; 8] {
  claim numbering(result).is_one_to_one(layout.objects)

  var new_refs: [Ref; 8] = [nil; 8], count = @count, taken: Refs = 0
  for object in 1..layout.objects + 1 {
    invariant new_refs[nil] == nil and every a in 1..object {
      1 <= new_refs[a] <= layout.objects
        and has_ref(taken, new_refs[a])
        and every b in 1..object { a == b or new_refs[a] != new_refs[b] }
    }

    var new = @new_ref(object)
    if new == nil {
      count += 1
      new = count
    }

    if new > layout.objects or has(taken, new) { panic("the walks didn't name each object once") }
    taken = with_if(taken, new, true)
    new_refs[object] = new
  }

  new_refs
}

spec fn numbering(new_refs: [Ref; 8]) -> Numbering {
  opaque

  claim every object in 0..8 { result.of(object) == new_refs[object] }

  Numbering { refs: range_list(0, 8).map(object => new_refs[object]) }
}

inline fn renamed(layout: Layout, state: State, new_refs: [Ref; 8]) -> State {
  proved require numbering(new_refs).is_one_to_one(layout.objects)
  claim is_key_for(layout, result, state)

  (scanning, field) = cursor(state)
  var key = with_cursor(with_renamed_roots(layout, state, new_refs), new_refs[scanning], field)
  for object in 1..layout.objects + 1 {
    key = with_renamed_object(layout, key, state, object, new_refs)
  }

  proof keys.renamed_is_key(layout, numbering(new_refs), key, state)
  if layout.threads is not none { stack_order.sorted(layout, key) } else { key }
}

inline fn with_renamed_roots(layout: Layout, state: State, new_refs: [Ref; 8]) -> State {
  claim layout.have_same_header(result, state)
    and numbering(new_refs).has_renamed_roots(layout, result, state)

  (a, b, c, d) = placed_roots(
    layout,
    renamed_root(layout, state, 0, new_refs),
    renamed_root(layout, state, 1, new_refs),
    renamed_root(layout, state, 2, new_refs),
    renamed_root(layout, state, 3, new_refs),
  )

  sorted = [a, b, c, d]
  var key = state
  for root in 0..layout.roots {
    invariant layout.have_same_header(key, state)
      and every i in 0..root { layout.held_by(key, nil, i) == sorted[i] }

    key = layout.store(key, nil, root, Int(sorted[root]))
  }

  key
}

inline fn renamed_root(layout: Layout, state: State, root: Int, new_refs: [Ref; 8]) -> u16 {
  if root < layout.roots { u16(new_refs[layout.held(state, nil, root)]) } else { no_root }
}

inline fn with_renamed_object(
  layout: Layout,
  key: State,
  state: State,
  object: Ref,
  new_refs: [Ref; 8],
) -> State {
  proved require 1 <= object <= layout.objects and 1 <= new_refs[object] <= layout.objects
  claim numbering(new_refs).has_renamed(layout, result, state, object)
  claim layout.differ_only_in(result, key, new_refs[object])

  new = new_refs[object]
  var next = layout.paint(key, new, layout.color(state, object))
  for field in 0..layout.fields {
    invariant layout.differ_only_in(next, key, new)
      and layout.color_of(next, new) == layout.color_of(state, object)
    invariant every i in 0..field {
      layout.held_by(next, new, i) == new_refs[layout.held_by(state, object, i)]
    }

    next = layout.store(next, new, field, new_refs[layout.held(state, object, field)])
  }

  next
}

inline fn weight(weights: Weights, object: Ref) -> u64 { (weights >> (8 * object)) & 0xff }
