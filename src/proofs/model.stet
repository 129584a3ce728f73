// Facts about the model, which the proofs that follow it use.
part of model

pub proof fn reaches_nil(world: World) { claim world.reaches(nil) }

pub proof fn reaches_held(world: World, holder: Int, index: Int) {
  about world.reaches(holder), world.held(holder, index)
  claim if world.reaches(holder) { world.reaches(world.held(holder, index)) }

  prove every hops: Hops {
    if world.reaches_within(holder, hops.count) {
      world.reaches_within(world.held(holder, index), Hops { count: max(hops.count, 0) + 1 }.count)
    }
  }
}

// It has nil, and all that's held by anything that it has.
pub spec fn World.is_closed(self, set: [Int]) -> Bool {
  set.has(nil) and every holder in set {
    every index in 0..@slots_of(holder).size { set.has(@held(holder, index)) }
  }
}

pub proof fn closed_has_reached(world: World, set: [Int]) {
  require world.is_closed(set)
  claim every object in 0..world.colors.size {
    if world.reaches(object) { set.has(object) }
  }

  prove every object in 0..world.colors.size {
    if world.reaches(object) { set.has(object) }
  } by {
    prove every hops: Hops {
      if world.reaches_within(object, hops.count) { set.has(object) }
    } by {
      closed_within(world, set, object, hops.count)
    }
  }
}

proof fn closed_within(world: World, set: [Int], object: Int, hops: Int) {
  require world.is_closed(set)
  decreases hops
  claim if world.reaches_within(object, hops) { set.has(object) }

  if hops > 0 {
    prove every holder in 0..world.slots.size {
      if world.reaches_within(holder, hops - 1) { set.has(holder) }
    } by {
      closed_within(world, set, holder, hops - 1)
    }
  }
}

// This is equality, spelled out so that it can be proved a part at a time.
pub spec fn World.is_like(self, other: World, bounds: Bounds) -> Bool {
  @has_size(bounds)
    and other.has_size(bounds)
    and @is_marking == other.is_marking
    and @scanning == other.scanning
    and @next_field == other.next_field
    and (every thread in 0..bounds.thread_count() {
      @is_scanned(thread) == other.is_scanned(thread)
    })
    and (every object in 0..bounds.objects + 1 { @color(object) == other.color(object) })
    and every holder in 0..bounds.objects + 1 {
      every index in 0..width(bounds, holder) { @held(holder, index) == other.held(holder, index) }
    }
}

pub proof fn alike_are_equal(a: World, b: World, bounds: Bounds) {
  about a.is_like(b, bounds)
  claim if a.is_like(b, bounds) { a == b }
}

pub proof fn steps_keep_it_valid(world: World, barrier: Barrier, bounds: Bounds, step: Step) {
  require world.is_valid(barrier, bounds), world.allows(barrier, step)
  claim world.after(barrier, step).is_valid(barrier, bounds)

  match step {
    :write(writer, slot, value) => {
      view_is_valid(world, barrier, bounds, writer)
      reached_exists(world.seen_by(writer), barrier, bounds, holder_of(slot))
      reached_exists(world.seen_by(writer), barrier, bounds, ref_of(value))
      write_is_valid(
        world,
        barrier,
        bounds,
        world.stack_of(writer),
        holder_of(slot),
        index_of(slot),
        ref_of(value),
      )
    }
    :allocate(writer, slot, name) => {
      grown =
        world.painted(name + 1, if world.is_marking { code_of(barrier.new_color) } else { white })
      view_is_valid(world, barrier, bounds, writer)
      reached_exists(world.seen_by(writer), barrier, bounds, holder_of(slot))
      recoloring_strays_nothing(world, grown, barrier, bounds)
      write_is_valid(
        grown,
        barrier,
        bounds,
        world.stack_of(writer),
        holder_of(slot),
        index_of(slot),
        name + 1,
      )
    }
    :sweep => sweep_is_valid(world, barrier, bounds)
    else => recoloring_strays_nothing(world, world.after(barrier, step), barrier, bounds)
  }
}

pub proof fn view_shows(world: World, bounds: Bounds, writer: Writer) {
  require world.has_size(bounds)
  claim world.seen_by(writer).has_size(bounds)
  claim every holder in 0..bounds.objects + 1 {
    every i in 0..width(bounds, holder) {
      world.seen_by(writer).held(holder, i)
        == if holder == nil and not world.has_root(writer, i) { nil } else { world.held(holder, i) }
    }
  }
}

pub proof fn view_is_valid(world: World, barrier: Barrier, bounds: Bounds, writer: Writer) {
  require world.is_valid(barrier, bounds)
  claim world.seen_by(writer).is_valid(barrier, bounds)
}

pub proof fn program_sees_all(world: World, bounds: Bounds) {
  require world.has_size(bounds)
  claim world.seen_by(:program) == world
}

pub proof fn reached_exists(world: World, barrier: Barrier, bounds: Bounds, object: Int) {
  require world.is_valid(barrier, bounds)
  claim if object != nil and world.reaches(object) { world.color(object) != free }
}

proof fn write_is_valid(
  world: World,
  barrier: Barrier,
  bounds: Bounds,
  stack: Stack,
  holder: Int,
  index: Int,
  new: Int,
) {
  require world.is_valid(barrier, bounds)
  require holder == nil or world.color(holder) != free, new == nil or world.color(new) != free
  claim world.written(barrier, stack, holder, index, new).is_valid(barrier, bounds)
}

pub proof fn recoloring_strays_nothing(
  world: World,
  next: World,
  barrier: Barrier,
  bounds: Bounds,
) {
  require world.is_valid(barrier, bounds),
    next.slots == world.slots,
    next.colors.size == world.colors.size,
    next.threads() == world.threads()
  require every object in 0..world.colors.size {
    world.color(object) == free or next.color(object) != free
  }

  claim next.has_size(bounds) and next.has_no_stray_references(bounds)
}

proof fn sweep_is_valid(world: World, barrier: Barrier, bounds: Bounds) {
  require world.is_valid(barrier, bounds), world.scanning == nil
  claim world.swept().is_valid(barrier, bounds)
}

pub proof fn write_leaves(
  world: World,
  barrier: Barrier,
  bounds: Bounds,
  stack: Stack,
  holder: Int,
  index: Int,
  new: Int,
) {
  require world.has_size(bounds)
  claim world.written(barrier, stack, holder, index, new).has_size(bounds)
  claim every object in 0..bounds.objects + 1 {
    world.written(barrier, stack, holder, index, new).color(object)
      == world.color_after_write(barrier, stack, holder, world.held(holder, index), new, object)
  }

  claim every each in 0..bounds.objects + 1 {
    every i in 0..width(bounds, each) {
      world.written(barrier, stack, holder, index, new).held(each, i)
        == if each == holder and i == index { new } else { world.held(each, i) }
    }
  }
}

pub proof fn sweep_leaves(world: World, bounds: Bounds) {
  require world.has_size(bounds)
  claim world.swept().has_size(bounds)
  claim every object in 0..bounds.objects + 1 {
    world.swept().color(object) == if world.survives(object) { white } else { free }
  }

  claim every holder in 0..bounds.objects + 1 {
    every index in 0..width(bounds, holder) {
      world.swept().held(holder, index) == world.held_after_sweep(holder, index)
    }
  }
}

pub proof fn runs_stay_valid(barrier: Barrier, bounds: Bounds, steps: [Step]) {
  require can_run(barrier, bounds, steps)
  decreases steps.size
  claim run(barrier, bounds, steps).is_valid(barrier, bounds)

  if steps.last() is some(last) {
    earlier = steps[..steps.size - 1]
    runs_stay_valid(barrier, bounds, earlier)
    steps_keep_it_valid(run(barrier, bounds, earlier), barrier, bounds, last)
  }
}

pub proof fn can_run_earlier(barrier: Barrier, bounds: Bounds, steps: [Step]) {
  require can_run(barrier, bounds, steps), steps.size > 0
  claim can_run(barrier, bounds, steps[..steps.size - 1])
  claim run(barrier, bounds, steps[..steps.size - 1]).allows(barrier, steps[steps.size - 1])
}

// Only a sweep frees anything.
pub proof fn loss_follows_doom(barrier: Barrier, bounds: Bounds, steps: [Step], object: Int) {
  require loses(barrier, bounds, steps, object)
  claim run(barrier, bounds, steps[..steps.size - 1]).is_doomed(barrier)

  runs_stay_valid(barrier, bounds, steps[..steps.size - 1])
  frees_by_sweep(
    run(barrier, bounds, steps[..steps.size - 1]),
    barrier,
    bounds,
    steps[steps.size - 1],
    object,
  )
}

proof fn frees_by_sweep(world: World, barrier: Barrier, bounds: Bounds, step: Step, object: Int) {
  require world.is_valid(barrier, bounds),
    world.allows(barrier, step),
    object != nil,
    world.reaches(object)
  require world.after(barrier, step).color(object) == free
  claim world.is_doomed(barrier)
}
