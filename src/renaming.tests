import random
import ./plain

// The smaller `variety` is, the more the objects look alike, and the more ranks tie.
fn random_state(layout: Layout, variety: Int, edit rng: random.Rng) -> State {
  live = (rng.below(layout.objects + 1) + layout.objects + 1) / 2
  var state = u64(rng.below(2))
  for root in 0..layout.roots {
    if rng.below(3) < variety { state = write_ref(state, root_at(root), rng.below(live + 1)) }
  }

  for object in 1..=live {
    state = layout.paint(state, object, 1 + rng.below(variety))
    for field in 0..layout.fields {
      if rng.below(4) <= variety {
        state = write_ref(state, layout.field_at(object, field), rng.below(live + 1))
      }
    }
  }

  if rng.below(3) == 0 and live > 0 and layout.fields > 1 {
    state = with_cursor(state, 1 + rng.below(live), 1 + rng.below(layout.fields - 1))
  }

  state
}

// Gives the objects and the roots new names at random.
fn shuffled(layout: Layout, state: State, edit rng: random.Rng) -> State {
  var refs = plain.numbers_below(layout.objects + 1), roots = plain.numbers_below(layout.roots)
  rng.shuffle(edit refs[1..])
  rng.shuffle(edit roots)
  (scanning, next_field) = cursor(state)
  var result = with_cursor(state & marking_bit, refs[scanning], next_field)
  for root in 0..layout.roots {
    result = write_ref(result, root_at(roots[root]), refs[read_ref(state, root_at(root))])
  }

  for object in 1..=layout.objects {
    result = layout.paint(result, refs[object], layout.color(state, object))
    for field in 0..layout.fields {
      held = read_ref(state, layout.field_at(object, field))
      result = write_ref(result, layout.field_at(refs[object], field), refs[held])
    }
  }

  result
}

test "every renaming of a state gives the same result" (layout: Layout, seed: u64) {
  var rng = random.new(seed)
  for round in 0..60 {
    state = random_state(layout, 1 + round % 3, edit rng)
    expect canonical(layout, shuffled(layout, state, edit rng)) == canonical(layout, state)
  }
}

test "the result is a renaming of the state" (layout: Layout, seed: u64) {
  var rng = random.new(seed)
  state = shuffled(layout, random_state(layout, 1 + rng.below(3), edit rng), edit rng)
  expect plain.shape(plain.unpack(layout, canonical(layout, state)))
    == plain.shape(plain.unpack(layout, state))
}

// The objects all have the same rank, so only trying each start tells these apart.
test "rings of garbage are told apart by their sizes" {
  layout = Layout { objects: 7, fields: 1, roots: 1 }
  rings = [[2, 3, 1, 5, 6, 7, 4], [2, 3, 4, 1, 6, 7, 5], [2, 3, 4, 5, 6, 7, 1]].map(targets => {
    var state: State = 0
    for i, target in targets {
      state = write_ref(layout.paint(state, i + 1, 1), layout.field_at(i + 1, 0), target)
    }

    canonical(layout, state)
  })

  expect rings[0] == rings[1] and rings[0] != rings[2]
}
