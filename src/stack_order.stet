// Puts a state's threads in order, and the roots within each. Once the objects have their new
// names, that's all that's left of making a key.
import ./keys { is_key_for }
import ./layout {
  Layout, State, cursor_at, is_marking_in, is_scanned, is_scanned_in, nil, ref_bits, three_bits,
  two_bits,
}
import ./model
import ./symmetry { Names, Shuffle, in_place, swapping }

// It's a key for whatever the other is a key for.
pub spec fn stands_in(layout: Layout, key: State, other: State) -> Bool {
  every state: State {
    if is_key_for(layout, other, state) { is_key_for(layout, key, state) }
  }
}

pub inline fn sorted(layout: Layout, state: State) -> State {
  require layout.threads is not none
  claim stands_in(layout, result, state)

  var key = state
  for root in 1..layout.roots {
    invariant stands_in(layout, key, state)

    for earlier in layout.owner(root) * layout.roots_per_thread()..root {
      if layout.held(key, nil, root) < layout.held(key, nil, earlier) {
        key = swap_own_roots(layout, key, earlier, root)
      }
    }
  }

  for thread in 1..layout.thread_count() {
    for earlier in 0..thread {
      if rank(layout, key, thread) < rank(layout, key, earlier) {
        key = swap_threads(layout, key, earlier, thread)
      }
    }
  }

  key
}

// All that there is to a thread, as one number.
inline fn rank(layout: Layout, state: State, thread: Int) -> Int {
  count = layout.roots_per_thread()
  var number = Int(is_scanned(state, thread))
  for i in 0..count {
    number = (number << ref_bits) | layout.held(state, nil, thread * count + i)
  }

  number
}

inline fn swap_own_roots(layout: Layout, state: State, a: Int, b: Int) -> State {
  proved require 0 <= a < b < layout.roots
    and model.owner(a, layout.roots, layout.thread_count())
      == model.owner(b, layout.roots, layout.thread_count())
  claim stands_in(layout, result, state)

  next = swap_roots(layout, state, a, b)
  proof moves_roots(
    layout,
    next,
    state,
    swapping(layout.roots, a, b),
    in_place(layout.thread_count()),
  )
  next
}

inline fn swap_roots(layout: Layout, state: State, a: Int, b: Int) -> State {
  half = layout.store(state, nil, a, layout.held(state, nil, b))
  layout.store(half, nil, b, layout.held(state, nil, a))
}

inline fn swap_threads(layout: Layout, state: State, a: Int, b: Int) -> State {
  proved require 0 <= a < b < layout.thread_count()
  claim stands_in(layout, result, state)

  count = layout.roots_per_thread()
  var next = state
  for i in 0..count {
    next = swap_roots(layout, next, a * count + i, b * count + i)
  }

  next = layout.with_scanned(next, a, is_scanned(state, b))
  next = layout.with_scanned(next, b, is_scanned(state, a))

  // With at most four roots, threads that have several are just two, with two each.
  spec roots = if count == 1 {
    swapping(layout.roots, a, b)
  } else {
    swapping(4, 0, 2).then(swapping(4, 1, 3), 4)
  }

  proof moves_roots(layout, next, state, roots, swapping(layout.thread_count(), a, b))
  next
}

proof fn moves_roots(layout: Layout, next: State, state: State, roots: Shuffle, threads: Shuffle) {
  spec names = Names { objects: in_place(layout.objects + 1), roots, threads }

  require names.fit(layout.bounds())
  require differ_only_in_roots(layout, next, state)
  require every root in 0..layout.roots {
    layout.held_by(next, nil, roots.of(root)) == layout.held_by(state, nil, root)
  }

  require every thread in 0..layout.thread_count() {
    is_scanned_in(next, threads.of(thread)) == is_scanned_in(state, thread)
  }

  claim stands_in(layout, next, state)

  prove if layout.is_in_range(state) {
    names.turn_into(layout.world(state), layout.world(next), layout.bounds())
  }

  prove every original: State {
    if is_key_for(layout, state, original) { is_key_for(layout, next, original) }
  } by {
    keys.key_of_key(layout, next, state, original)
  }
}

spec fn differ_only_in_roots(layout: Layout, a: State, b: State) -> Bool {
  is_marking_in(a) == is_marking_in(b)
    and three_bits(a, cursor_at) == three_bits(b, cursor_at)
    and two_bits(a, 4) == two_bits(b, 4)
    and layout.have_same_colors(a, b)
    and every holder in 1..layout.objects + 1 {
      every field in 0..layout.fields {
        layout.held_by(a, holder, field) == layout.held_by(b, holder, field)
      }
    }
}
