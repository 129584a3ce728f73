// Terms for the proof that the packed steps are the model's.
part of machine

pub spec fn Machine.world(self, state: State) -> World { @layout.world(state) }

pub spec fn Machine.is_valid(self, state: State) -> Bool {
  opaque

  claim if result { @layout.is_in_range(state) }

  @world(state).is_valid(@barrier, @layout.bounds())
}

// The model allows the step, and it leads to that state.
pub spec fn Machine.is_move(self, state: State, step: Step, next: State) -> Bool {
  @world(state).allows(@barrier, step) and @world(next) == @world(state).after(@barrier, step)
}

// It's one of the steps that a search has to take from the state.
pub spec fn Machine.is_due(self, state: State, step: Step) -> Bool {
  @is_valid(state) and symmetry.is_first_choice(@world(state), @barrier, step)
}

spec fn Machine.is_due_by(self, state: State, step: Step, writer: Writer) -> Bool {
  @is_due(state, step) and writer_in(step) == writer
}

// The step leads back to the state, or to one in the list.
pub spec fn Machine.is_listed(self, state: State, step: Step, found: [State]) -> Bool {
  opaque

  any next: State {
    @is_move(state, step, next) and (next == state or found.has(next))
  }
}

// The list has lost nothing, and only gained valid states.
pub spec fn Machine.has_grown(self, state: State, found: [State], before: [State]) -> Bool {
  (every next: State {
    if before.has(next) { found.has(next) }
  })
    and (every next: State {
      if found.has(next) and not before.has(next) and @is_valid(state) { @is_valid(next) }
    })
    and every step: Step {
      if @is_listed(state, step, before) { @is_listed(state, step, found) }
    }
}

spec fn is_within(some_refs: Refs, all: Refs) -> Bool {
  every each in 0..32 {
    if has_ref(some_refs, each) { has_ref(all, each) }
  }
}

proof fn moves_keep_it_valid(machine: Machine, state: State, step: Step, next: State) {
  claim if machine.is_valid(state) and machine.is_move(state, step, next) { machine.is_valid(next) }

  if machine.is_valid(state) and machine.is_move(state, step, next) {
    model.steps_keep_it_valid(machine.world(state), machine.barrier, machine.layout.bounds(), step)
  }
}

spec fn slot_in(step: Step) -> Slot? {
  match step {
    :write(_, slot, _) | :allocate(_, slot, _) => slot
    else => none
  }
}

spec fn writer_in(step: Step) -> Writer? {
  match step {
    :write(writer, _, _) | :allocate(writer, _, _) => writer
    else => none
  }
}

// This is -1 if it isn't a thread's.
spec fn thread_in(step: Step) -> Int {
  if writer_in(step) is some(:thread(thread)) { thread } else { -1 }
}

spec fn holder_in(step: Step) -> Int {
  if slot_in(step) is some(slot) { holder_of(slot) } else { nil }
}

// It writes to an earlier slot of this holder.
spec fn comes_before(step: Step, holder: Int, index: Int) -> Bool {
  slot_in(step) is some(slot) and holder_of(slot) == holder and index_of(slot) < index
}

spec fn Machine.shows(self, state: State, world: World) -> Bool {
  @world(state).is_like(world, @layout.bounds())
}

spec fn Machine.is_recolored(self, next: State, state: State) -> Bool {
  @layout.have_same_header(next, state) and @layout.have_same_slots(next, state)
}

spec fn Machine.are_reached(self, world: World, refs: Refs) -> Bool {
  every each in 0..32 {
    has_ref(refs, each) == (1 <= each <= @layout.objects and world.reaches(each))
  }
}

spec fn Machine.is_first_free(self, state: State, fresh: Ref?) -> Bool {
  world = @world(state)
  if fresh is some(first) {
    1 <= first <= @layout.objects
      and world.color(first) == free
      and every each in 1..first { world.color(each) != free }
  } else {
    every each in 1..@layout.objects + 1 { world.color(each) != free }
  }
}

// It's `to`, but the holder's first slots have those of `from` that hold something kept.
spec fn Machine.has_copied(
  self,
  next: State,
  from: State,
  to: State,
  holder: Ref,
  count: Int,
  kept: Refs,
) -> Bool {
  @layout.have_same_header(next, to)
    and @layout.have_same_colors(next, to)
    and every each in 0..@layout.objects + 1 {
      every i in 0..@layout.width(each) {
        held = @layout.held_by(from, each, i)
        copied = if has_ref(kept, held) { held } else { nil }
        @layout.held_by(next, each, i)
          == if each == holder and i < count { copied } else { @layout.held_by(to, each, i) }
      }
    }
}
