// Terms and lemmas for the proof that the search leaves out no ordering.
//
// Every state below the current depth has been expanded: for each of its steps, the table has a
// renaming of the result, at most one deeper. So by induction, whatever n steps lead to has a
// renaming in the table, at depth n or less. No state there is about to lose an object.
part of search

spec fn Search.is_ready(self) -> Bool { @outboxes.size == worker_count }

spec fn are_safe(machine: Machine, seen: StateSet) -> Bool {
  every state: State {
    if seen.depth(state) >= 0 {
      machine.is_valid(state) and not machine.world(state).is_doomed(machine.barrier)
    }
  }
}

spec fn has_all(seen: StateSet, states: [State]) -> Bool {
  every state in states { seen.depth(state) >= 0 }
}

// It has only gained states of the next depth, and if it's no larger then it has gained none.
spec fn has_deepened(seen: StateSet, before: StateSet, depth: Int) -> Bool {
  seen.size() >= before.size() and every state: State {
    seen.depth(state) == before.depth(state)
      or (before.depth(state) == -1
        and seen.depth(state) == depth + 1
        and seen.size() > before.size())
  }
}

spec fn Search.has_advanced(self, before: Search, depth: Int) -> Bool {
  identical(@graph, before.graph)
    and @is_ready()
    and are_safe(@graph.machine, @seen)
    and has_deepened(@seen, before.seen, depth)
}

spec fn has_renaming(machine: Machine, seen: StateSet, world: World, depth: Int) -> Bool {
  opaque

  any state: State {
    0 <= seen.depth(state) <= depth
      and are_alike(world, machine.world(state), machine.layout.bounds())
  }
}

spec fn is_expanded(machine: Machine, seen: StateSet, state: State, depth: Int) -> Bool {
  opaque

  every step: Step {
    if machine.is_due(state, step) {
      has_renaming(machine, seen, machine.world(state).after(machine.barrier, step), depth + 1)
    }
  }
}

// Each state of this depth in the first tables has been expanded, or is pending.
spec fn Search.has_expanded(self, pending: [State], tables: Int, depth: Int) -> Bool {
  (every state: State {
    if pending.has(state) { @seen.depth(state) == depth }
  })
    and every state: State {
      if @seen.depth(state) == depth and table_of(state) < tables {
        pending.has(state) or is_expanded(@graph.machine, @seen, state, depth)
      }
    }
}

spec fn is_expanded_below(machine: Machine, seen: StateSet, depth: Int) -> Bool {
  seen.depth(empty_heap) == 0 and are_safe(machine, seen) and every state: State {
    if 0 <= seen.depth(state) < depth { is_expanded(machine, seen, state, seen.depth(state)) }
  }
}

spec fn has_reached(machine: Machine, seen: StateSet, depth: Int) -> Bool {
  is_expanded_below(machine, seen, depth) and every state: State { seen.depth(state) <= depth }
}

spec fn stands_for(machine: Machine, key: State, state: State) -> Bool {
  not machine.is_valid(state)
    or (machine.is_valid(key)
      and are_alike(machine.world(state), machine.world(key), machine.layout.bounds()))
}

proof fn keys_stand_in(machine: Machine, key: State, state: State) {
  claim if key == state or is_key_for(machine.layout, key, state) {
    stands_for(machine, key, state)
  }

  if machine.is_valid(state) and (key == state or is_key_for(machine.layout, key, state)) {
    (world, bounds) = (machine.world(state), machine.layout.bounds())
    symmetry.is_like_itself(world, bounds)
    symmetry.renaming_hides_no_loss(world, machine.world(key), machine.barrier, bounds)
  }
}

spec fn lists_steps(machine: Machine, state: State, found: [State]) -> Bool {
  every step: Step {
    if machine.is_due(state, step) { machine.is_listed(state, step, found) }
  }
}

// Where the step leads has a key that's the state's own, or has been seen, or is in the news.
spec fn is_covered(
  machine: Machine,
  seen: StateSet,
  state: State,
  step: Step,
  news: [State],
) -> Bool {
  opaque

  any key: State {
    (key == state or seen.depth(key) >= 0 or news.has(key))
      and are_alike(
        machine.world(state).after(machine.barrier, step),
        machine.world(key),
        machine.layout.bounds(),
      )
  }
}

spec fn has_news(machine: Machine, seen: StateSet, states: [State], news: [State]) -> Bool {
  (every key in news { machine.is_valid(key) }) and every state in states {
    every step: Step {
      if machine.is_due(state, step) { is_covered(machine, seen, state, step, news) }
    }
  }
}

proof fn lists_news(
  machine: Machine,
  seen: StateSet,
  states: [State],
  successors: [State],
  their_keys: [State],
  news: [State],
) {
  require every state in states { lists_steps(machine, state, successors) }
  require their_keys.size == successors.size
  require every i in 0..successors.size {
    machine.is_valid(successors[i]) and stands_for(machine, their_keys[i], successors[i])
  }

  require every key: State {
    news.has(key) == (their_keys.has(key) and seen.depth(key) < 0)
  }

  claim has_news(machine, seen, states, news)

  prove every state in states {
    every step: Step {
      if machine.is_due(state, step) { is_covered(machine, seen, state, step, news) }
    }
  } by {
    keys_stand_in(machine, state, state)
    prove every i in 0..successors.size {
      if machine.is_move(state, step, successors[i]) {
        is_covered(machine, seen, state, step, news)
      }
    } by {
      prove their_keys.has(their_keys[i])
    }
  }
}

proof fn expands_batch(
  machine: Machine,
  seen: StateSet,
  before: StateSet,
  batch: [State],
  outboxes: [List<State>],
  depth: Int,
) {
  require outboxes.size == worker_count,
    has_deepened(seen, before, depth),
    depth >= 0,
    batch.size <= 1 << 48
  require every state: State { before.depth(state) <= depth + 1 }
  require every state in batch { before.depth(state) == depth }
  require every worker in 0..worker_count {
    has_news(machine, before, share_of(batch, worker), outboxes[worker])
  }

  require every outbox in outboxes { has_all(seen, outbox) }
  claim every state in batch { is_expanded(machine, seen, state, depth) }

  prove every i in 0..batch.size { is_expanded(machine, seen, batch[i], depth) } by {
    worker = worker_for(batch.size, i, worker_count)
    prove every step: Step {
      if machine.is_due(batch[i], step) {
        has_renaming(machine, seen, machine.world(batch[i]).after(machine.barrier, step), depth + 1)
      }
    } by {
      prove is_covered(machine, before, batch[i], step, outboxes[worker])
    }
  }
}

// The one of the first workers whose share has this item.
spec fn worker_for(size: Int, item: Int, workers: Int) -> Int {
  decreases workers
  claim if workers > 0 and 0 <= item < size * workers / worker_count {
    0 <= result < workers
      and size * result / worker_count <= item < size * (result + 1) / worker_count
  }

  if workers <= 1 { return 0 }
  if size * (workers - 1) / worker_count <= item {
    workers - 1
  } else {
    worker_for(size, item, workers - 1)
  }
}

proof fn stays_expanded(machine: Machine, seen: StateSet, before: StateSet, depth: Int) {
  require has_deepened(seen, before, depth)
  claim every state: State {
    if is_expanded(machine, before, state, before.depth(state)) {
      is_expanded(machine, seen, state, before.depth(state))
    }
  }
}

proof fn goes_deeper(machine: Machine, seen: StateSet, before: StateSet, depth: Int) {
  require depth >= 0,
    has_reached(machine, before, depth),
    has_deepened(seen, before, depth),
    are_safe(machine, seen)
  require every state: State {
    if seen.depth(state) == depth { is_expanded(machine, seen, state, depth) }
  }

  claim has_reached(machine, seen, depth + 1)

  stays_expanded(machine, seen, before, depth)
}

proof fn begins_safely(machine: Machine) {
  claim machine.world(empty_heap) == model.empty(machine.layout.bounds())
  claim machine.is_valid(empty_heap) and not machine.world(empty_heap).is_doomed(machine.barrier)

  layout.zero_is_blank()
}

proof fn has_every_run(machine: Machine, seen: StateSet, steps: [Step]) {
  require is_expanded_below(machine, seen, steps.size),
    model.can_run(machine.barrier, machine.layout.bounds(), steps)
  decreases steps.size
  claim has_renaming(
    machine,
    seen,
    model.run(machine.barrier, machine.layout.bounds(), steps),
    steps.size,
  )

  (barrier, bounds) = (machine.barrier, machine.layout.bounds())
  if steps.last() is some(last) {
    earlier = steps[..steps.size - 1]
    model.runs_stay_valid(barrier, bounds, earlier)
    has_every_run(machine, seen, earlier)
    has_next(machine, seen, model.run(barrier, bounds, earlier), last, earlier.size)
  } else {
    begins_safely(machine)
    keys_stand_in(machine, empty_heap, empty_heap)
  }
}

proof fn is_not_doomed(machine: Machine, seen: StateSet, world: World, depth: Int) {
  require are_safe(machine, seen),
    has_renaming(machine, seen, world, depth),
    world.is_valid(machine.barrier, machine.layout.bounds())
  claim not world.is_doomed(machine.barrier)

  prove every state: State {
    if seen.depth(state) >= 0 and are_alike(world, machine.world(state), machine.layout.bounds()) {
      not world.is_doomed(machine.barrier)
    }
  } by {
    symmetry.renaming_hides_no_loss(
      world,
      machine.world(state),
      machine.barrier,
      machine.layout.bounds(),
    )
  }
}

proof fn has_next(machine: Machine, seen: StateSet, world: World, step: Step, depth: Int) {
  require is_expanded_below(machine, seen, depth + 1), has_renaming(machine, seen, world, depth)
  require world.is_valid(machine.barrier, machine.layout.bounds()),
    world.allows(machine.barrier, step)
  claim has_renaming(machine, seen, world.after(machine.barrier, step), depth + 1)

  (barrier, bounds) = (machine.barrier, machine.layout.bounds())
  next = world.after(barrier, step)
  is_not_doomed(machine, seen, world, depth)
  model.steps_keep_it_valid(world, barrier, bounds, step)
  prove every state: State {
    if 0 <= seen.depth(state) <= depth and are_alike(world, machine.world(state), bounds) {
      has_renaming(machine, seen, next, depth + 1)
    }
  } by {
    symmetry.steps_keep_them_alike(world, machine.world(state), barrier, bounds, step)
    prove every other: Step {
      if machine.is_due(state, other)
          and are_alike(next, machine.world(state).after(barrier, other), bounds) {
        has_renaming(machine, seen, next, depth + 1)
      }
    } by {
      has_what_is_alike(
        machine,
        seen,
        next,
        machine.world(state).after(barrier, other),
        seen.depth(state) + 1,
        depth + 1,
      )
    }
  }
}

proof fn has_what_is_alike(
  machine: Machine,
  seen: StateSet,
  a: World,
  b: World,
  depth: Int,
  deeper: Int,
) {
  require a.is_valid(machine.barrier, machine.layout.bounds()),
    are_alike(a, b, machine.layout.bounds())
  require has_renaming(machine, seen, b, depth), depth <= deeper
  claim has_renaming(machine, seen, a, deeper)

  prove every state: State {
    if are_alike(b, machine.world(state), machine.layout.bounds()) {
      are_alike(a, machine.world(state), machine.layout.bounds())
    }
  } by {
    symmetry.likeness_carries_over(a, b, machine.world(state), machine.layout.bounds())
  }
}

proof fn rules_out(machine: Machine, seen: StateSet, steps: [Step], object: Int) {
  require is_expanded_below(machine, seen, steps.size - 1)
  claim not model.loses(machine.barrier, machine.layout.bounds(), steps, object)

  (barrier, bounds) = (machine.barrier, machine.layout.bounds())
  if model.loses(barrier, bounds, steps, object) {
    earlier = steps[..steps.size - 1]
    model.loss_follows_doom(barrier, bounds, steps, object)
    model.runs_stay_valid(barrier, bounds, earlier)
    has_every_run(machine, seen, earlier)
    is_not_doomed(machine, seen, model.run(barrier, bounds, earlier), earlier.size)
  }
}

proof fn is_safe_so_far(machine: Machine, seen: StateSet, depth: Int) {
  require is_expanded_below(machine, seen, depth)
  claim model.is_safe_for(machine.barrier, machine.layout.bounds(), depth + 1)

  prove every steps: List<Step> {
    every object: Int {
      if steps.size <= depth + 1 {
        not model.loses(machine.barrier, machine.layout.bounds(), steps, object)
      }
    }
  } by {
    rules_out(machine, seen, steps, object)
  }
}

proof fn is_safe_for_good(machine: Machine, seen: StateSet, depth: Int) {
  require is_expanded_below(machine, seen, depth), every state: State { seen.depth(state) < depth }
  claim model.is_safe(machine.barrier, machine.layout.bounds())

  prove every steps: List<Step> {
    every object: Int {
      not model.loses(machine.barrier, machine.layout.bounds(), steps, object)
    }
  } by {
    rules_out(machine, seen, steps, object)
  }
}
