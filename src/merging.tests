import random
import ./plain
import ./samples { Threaded, random_state, shuffled }

fn keys_of(layout: Layout, states: [State]) -> List<State> {
  var keys = copy states
  replace_with_keys(layout, edit keys)
  keys
}

test "a key is a renaming of its state, and the same for all of them" (
  layout: Layout,
  count: u8,
  seed: u64,
) {
  var rng = random.new(seed), states = List<State>(), renamed = List<State>()
  for i in 0..count {
    states.push(random_state(layout, 1 + i % 3, edit rng))
    renamed.push(shuffled(layout, states[i], edit rng))
  }

  // Reversing the states also gives each one another lane, and other neighbors.
  keys = keys_of(layout, states)
  expect keys_of(layout, renamed.reversed()) == keys.reversed()
  for i, key in keys {
    expect renaming.canonical(layout, key) == renaming.canonical(layout, states[i])
  }
}

test "with threads, two states have the same key just if they have the same shape" (
  threaded: Threaded,
  seed: u64,
) {
  layout = threaded.layout
  var rng = random.new(seed)
  states = List.filled_by(40, i => random_state(layout, 1 + i % 3, edit rng))
  keys = keys_of(layout, states)
  expect keys_of(layout, states.map(state => shuffled(layout, state, edit rng))) == keys
  for i, key in keys[..3] {
    expect plain.shape(plain.unpack(layout, key)) == plain.shape(plain.unpack(layout, states[i]))
  }
}

test "a key has its state's shape" (layout: Layout, seed: u64) {
  var rng = random.new(seed)
  state = random_state(layout, 3, edit rng)
  expect plain.shape(plain.unpack(layout, keys_of(layout, [state])[0]))
    == plain.shape(plain.unpack(layout, state))
}

// The search starts from this state without asking for its key.
test "the empty heap is its own key" (layout: Layout) { expect keys_of(layout, [0]) == [0] }
