import random
import ./layout { write_ref }
import ./plain
import ./samples { random_state, shuffled }

test "every renaming of a state gives the same result" (layout: Layout, seed: u64) {
  var rng = random.new(seed)
  for round in 0..60 {
    state = random_state(layout, 1 + round % 3, edit rng)
    expect canonical(layout, shuffled(layout, state, edit rng)) == canonical(layout, state)
  }
}

test "the result is a renaming of the state" (layout: Layout, seed: u64) {
  var rng = random.new(seed)
  state = shuffled(layout, random_state(layout, 1 + rng.below(3), edit rng), edit rng)
  expect plain.shape(plain.unpack(layout, canonical(layout, state)))
    == plain.shape(plain.unpack(layout, state))
}

// The objects all have the same rank, so only trying each start tells these apart.
test "rings of garbage are told apart by their sizes" {
  layout = Layout { objects: 7, fields: 1, roots: 1 }
  rings = [[2, 3, 1, 5, 6, 7, 4], [2, 3, 4, 1, 6, 7, 5], [2, 3, 4, 5, 6, 7, 1]].map(targets => {
    var state: State = 0
    for i, target in targets {
      state = write_ref(layout.paint(state, i + 1, 1), layout.field_at(i + 1, 0), target)
    }

    canonical(layout, state)
  })

  expect rings[0] == rings[1] and rings[0] != rings[2]
}

// No field holds either object, so they'd be twins if it didn't matter whose roots do.
test "objects that only differ in their thread are both tried first" {
  layout = Layout { objects: 2, fields: 1, roots: 2, threads: 2 }
  start = layout.with_scanned(layout.paint(layout.paint(1, 1, 1), 2, 1), 0, true)
  one = layout.store(layout.store(start, nil, 0, 1), nil, 1, 2)
  other = layout.store(layout.store(start, nil, 0, 2), nil, 1, 1)
  expect canonical(layout, one) == canonical(layout, other)
}

test "a root can't trade places with another thread's" {
  layout = Layout { objects: 1, fields: 1, roots: 4, threads: 2 }
  start = layout.store(layout.paint(0, 1, 1), nil, 0, 1)
  keys = [1, 2, 3].map(root => canonical(layout, layout.store(start, nil, root, 1)))
  expect keys[0] != keys[1] and keys[1] == keys[2]
}
