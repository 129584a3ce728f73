// Puts a state's threads in order, and the roots within each. Once the objects have their new
// names, that's all that's left of making a key.
import ./keys { is_key_for }
import ./layout { Layout, State, is_scanned, nil, ref_bits }

pub inline fn sorted(layout: Layout, state: State) -> State {
  require layout.threads > 0
  claim is_key_for(layout, result, state)

  var key = state
  for root in 1..layout.roots {
    for earlier in 0..root {
      if layout.owner(earlier) == layout.owner(root)
          and layout.held(key, nil, root) < layout.held(key, nil, earlier) {
        key = swap_roots(layout, key, earlier, root)
      }
    }
  }

  for thread in 1..layout.threads {
    for earlier in 0..thread {
      if rank(layout, key, thread) < rank(layout, key, earlier) {
        key = swap_threads(layout, key, earlier, thread)
      }
    }
  }

  key
}

// All that there is to a thread, as one number.
inline fn rank(layout: Layout, state: State, thread: Int) -> Int {
  count = layout.roots_per_thread()
  var number = Int(is_scanned(state, thread))
  for i in 0..count {
    number = (number << ref_bits) | layout.held(state, nil, thread * count + i)
  }

  number
}

inline fn swap_roots(layout: Layout, state: State, a: Int, b: Int) -> State {
  half = layout.store(state, nil, a, layout.held(state, nil, b))
  layout.store(half, nil, b, layout.held(state, nil, a))
}

inline fn swap_threads(layout: Layout, state: State, a: Int, b: Int) -> State {
  count = layout.roots_per_thread()
  var next = state
  for i in 0..count {
    next = swap_roots(layout, next, a * count + i, b * count + i)
  }

  next = layout.with_scanned(next, a, is_scanned(state, b))
  layout.with_scanned(next, b, is_scanned(state, a))
}
