// Lemmas for what's promised of threads.
//
// Threads can mirror any ordering without them. Thread 0 makes each write during marking, the
// others hold nothing, and every stack is scanned as soon as marking starts.
part of threads

proof fn stays_within_reach(
  barrier: Barrier,
  bounds: Bounds,
  world: World,
  writer: Writer,
  slot: Slot,
  value: Int,
  set: [Int],
) {
  require bounds.threads is not none,
    bounds.roots <= 4,
    world.is_valid(barrier, bounds),
    world.is_marking
  require world.can_write(writer, slot), world.seen_by(writer).reaches(value)
  claim is_within_reach(world, bounds, writer, slot, value, set)

  view = world.seen_by(writer)
  model.view_shows(world, bounds, writer)
  if writer is :thread(thread) {
    prove every root in 0..bounds.roots {
      world.has_root(writer, root) == is_own(bounds, thread, root)
    }
  }

  if view.is_closed(set) { model.closed_has_reached(view, set) }
}

proof fn remembers_scan(barrier: Barrier, bounds: Bounds, steps: [Step], thread: Int) {
  require can_run(barrier, bounds, steps), run(barrier, bounds, steps).is_scanned(thread)
  decreases steps.size
  claim was_scanned(steps, thread)

  if steps.last() is some(last) {
    earlier = steps[..steps.size - 1]
    model.runs_stay_valid(barrier, bounds, earlier)
    if last != :scan_stack(thread) { remembers_scan(barrier, bounds, earlier, thread) }
  }
}

// Thread 0 has the roots, and this many stacks have been scanned.
spec fn widened(world: World, wide: Bounds, scanned: Int) -> World {
  opaque

  claim result.has_size(wide) and result.is_marking == world.is_marking
  claim result.scanning == world.scanning and result.next_field == world.next_field
  claim every thread in 0..wide.thread_count() { result.is_scanned(thread) == (thread < scanned) }
  claim every object in 0..wide.objects + 1 { result.color(object) == world.color(object) }
  claim every holder in 0..wide.objects + 1 {
    every index in 0..model.width(wide, holder) {
      result.held(holder, index) == world.held(holder, index)
    }
  }

  numbers = range_list(0, wide.objects + 1)
  World {
    ..world,
    colors: numbers.map(object => world.color(object)),
    slots: numbers.map(
      holder => range_list(0, model.width(wide, holder)).map(index => world.held(holder, index))
    ),
    scanned: range_list(0, wide.thread_count()).map(thread => thread < scanned),
  }
}

spec fn mirror(world: World, wide: Bounds) -> World {
  widened(world, wide, if world.is_marking { wide.thread_count() } else { 0 })
}

spec fn is_mirrored(
  threaded: Barrier,
  wide: Bounds,
  barrier: Barrier,
  bounds: Bounds,
  world: World,
) -> Bool {
  is_threaded_form(threaded, wide, barrier, bounds) and world.is_valid(barrier, bounds)
}

// Some ordering of up to this many steps leaves the world.
spec fn can_get_to(barrier: Barrier, bounds: Bounds, world: World, length: Int) -> Bool {
  opaque

  any steps: List<Step> {
    steps.size <= length
      and can_run(barrier, bounds, steps)
      and run(barrier, bounds, steps) == world
  }
}

proof fn adds_step(barrier: Barrier, bounds: Bounds, steps: [Step], step: Step) {
  require can_run(barrier, bounds, steps), run(barrier, bounds, steps).allows(barrier, step)
  claim can_run(barrier, bounds, steps + [step])
  claim run(barrier, bounds, steps + [step]) == run(barrier, bounds, steps).after(barrier, step)
}

proof fn goes_on(
  barrier: Barrier,
  bounds: Bounds,
  world: World,
  step: Step,
  next: World,
  length: Int,
) {
  require can_get_to(barrier, bounds, world, length), length < 1 << 40
  require world.allows(barrier, step), world.after(barrier, step) == next
  claim can_get_to(barrier, bounds, next, length + 1)

  prove every steps: List<Step> {
    if steps.size <= length
        and can_run(barrier, bounds, steps)
        and run(barrier, bounds, steps) == world {
      can_get_to(barrier, bounds, next, length + 1)
    }
  } by {
    adds_step(barrier, bounds, steps, step)
  }
}

proof fn doom_is_unsafe(barrier: Barrier, bounds: Bounds, world: World, length: Int) {
  require can_get_to(barrier, bounds, world, length),
    length < 1 << 40,
    world.is_doomed(barrier),
    world.has_size(bounds)
  claim not model.is_safe(barrier, bounds)

  prove every steps: List<Step> {
    every object in 1..bounds.objects + 1 {
      if steps.size <= length
          and can_run(barrier, bounds, steps)
          and run(barrier, bounds, steps) == world
          and world.reaches(object)
          and world.color(object) == layout.white {
        not model.is_safe(barrier, bounds)
      }
    }
  } by {
    adds_step(barrier, bounds, steps, :sweep)
  }
}

proof fn first_thread_has_roots(threaded: Barrier, wide: Bounds, barrier: Barrier, bounds: Bounds) {
  require is_threaded_form(threaded, wide, barrier, bounds)
  claim 0 < bounds.roots <= wide.roots and wide.thread_count() <= 4
  claim every root in 0..wide.roots {
    (model.owner(root, wide.roots, wide.thread_count()) == 0) == (root < bounds.roots)
  }
}

proof fn mirrors_held(
  threaded: Barrier,
  wide: Bounds,
  barrier: Barrier,
  bounds: Bounds,
  world: World,
  scanned: Int,
) {
  require is_mirrored(threaded, wide, barrier, bounds, world)
  claim every holder in 0..wide.objects + 1 {
    every object in 1..wide.objects + 1 {
      widened(world, wide, scanned).holds(holder, object) == world.holds(holder, object)
    }
  }
}

proof fn mirrors_reach(
  threaded: Barrier,
  wide: Bounds,
  barrier: Barrier,
  bounds: Bounds,
  world: World,
) {
  require is_mirrored(threaded, wide, barrier, bounds, world)
  claim every object in 0..wide.objects + 1 {
    if world.reaches(object) { mirror(world, wide).reaches(object) }
  }

  other = mirror(world, wide)
  first_thread_has_roots(threaded, wide, barrier, bounds)
  model.reaches_nil(other)
  set = range_list(0, wide.objects + 1).filter(object => other.reaches(object))
  prove every object in 0..wide.objects + 1 { set.has(object) == other.reaches(object) }
  prove every holder in set {
    every index in 0..world.slots_of(holder).size { set.has(world.held(holder, index)) }
  } by {
    model.reaches_held(other, holder, index)
  }

  model.closed_has_reached(world, set)
}

proof fn mirrors_doom(
  threaded: Barrier,
  wide: Bounds,
  barrier: Barrier,
  bounds: Bounds,
  world: World,
) {
  require is_mirrored(threaded, wide, barrier, bounds, world), world.is_doomed(barrier)
  claim mirror(world, wide).is_doomed(threaded)

  mirrors_reach(threaded, wide, barrier, bounds, world)
}

// Only thread 0 holds anything.
proof fn mirrors_view(
  threaded: Barrier,
  wide: Bounds,
  barrier: Barrier,
  bounds: Bounds,
  world: World,
  scanned: Int,
  writer: Writer,
) {
  require is_mirrored(threaded, wide, barrier, bounds, world), writer is :program | :thread(0)
  claim widened(world, wide, scanned).seen_by(writer) == widened(world, wide, scanned)
}

spec fn mirrored(world: World, step: Step) -> Step {
  writer: Writer = if world.is_marking { :thread(0) } else { :program }
  match step {
    :write(_, slot, value) => :write(writer, slot, value)
    :allocate(_, slot, name) => :allocate(writer, slot, name)
    else => step
  }
}

proof fn mirror_allows(
  threaded: Barrier,
  wide: Bounds,
  barrier: Barrier,
  bounds: Bounds,
  world: World,
  step: Step,
) {
  require is_mirrored(threaded, wide, barrier, bounds, world), world.allows(barrier, step)
  claim mirror(world, wide).allows(threaded, mirrored(world, step))

  mirrors_reach(threaded, wide, barrier, bounds, world)
  model.program_sees_all(world, bounds)
  mirrors_view(threaded, wide, barrier, bounds, world, 0, :program)
  mirrors_view(threaded, wide, barrier, bounds, world, wide.thread_count(), :thread(0))
  if step is :write(_, _, value) { model.reached_exists(world, barrier, bounds, ref_of(value)) }
}

proof fn mirrors_write(
  threaded: Barrier,
  wide: Bounds,
  barrier: Barrier,
  bounds: Bounds,
  world: World,
  holder: Int,
  index: Int,
  new: Int,
) {
  require is_threaded_form(threaded, wide, barrier, bounds), world.has_size(bounds)
  require 0 <= holder <= bounds.objects, 0 <= index < model.width(bounds, holder)
  claim mirror(world, wide).written(threaded, :scanned, holder, index, new)
    == mirror(world.written(barrier, :scanned, holder, index, new), wide)

  other = mirror(world, wide)
  first_thread_has_roots(threaded, wide, barrier, bounds)
  model.write_leaves(world, barrier, bounds, :scanned, holder, index, new)
  model.write_leaves(other, threaded, wide, :scanned, holder, index, new)
  prove other.colors == world.colors

  model.alike_are_equal(
    other.written(threaded, :scanned, holder, index, new),
    mirror(world.written(barrier, :scanned, holder, index, new), wide),
    wide,
  )
}

proof fn mirrors_step(
  threaded: Barrier,
  wide: Bounds,
  barrier: Barrier,
  bounds: Bounds,
  world: World,
  step: Step,
) {
  require is_mirrored(threaded, wide, barrier, bounds, world),
    world.allows(barrier, step),
    step is not :start
  claim mirror(world, wide).after(threaded, mirrored(world, step))
    == mirror(world.after(barrier, step), wide)

  other = mirror(world, wide)
  next = mirror(world.after(barrier, step), wide)
  first_thread_has_roots(threaded, wide, barrier, bounds)
  match step {
    :write(_, slot, value) => mirrors_write(
      threaded,
      wide,
      barrier,
      bounds,
      world,
      holder_of(slot),
      index_of(slot),
      ref_of(value),
    )
    :allocate(_, slot, name) => {
      color = if world.is_marking { model.code_of(barrier.new_color) } else { layout.white }
      grown = world.painted(name + 1, color)
      model.alike_are_equal(other.painted(name + 1, color), mirror(grown, wide), wide)
      prove other.painted(name + 1, color) == mirror(grown, wide)
      mirrors_write(
        threaded,
        wide,
        barrier,
        bounds,
        grown,
        holder_of(slot),
        index_of(slot),
        name + 1,
      )
    }
    :sweep => {
      model.sweep_leaves(world, bounds)
      model.sweep_leaves(other, wide)
      prove other.swept().is_like(next, wide)
    }
    else => {
      mirrors_held(threaded, wide, barrier, bounds, world, wide.thread_count())
      prove other.after(threaded, step).is_like(next, wide)
    }
  }
}

// The start, and then the first few stacks.
proof fn mirrors_start(
  threaded: Barrier,
  wide: Bounds,
  barrier: Barrier,
  bounds: Bounds,
  world: World,
  length: Int,
  count: Int,
) {
  require is_mirrored(threaded, wide, barrier, bounds, world), not world.is_marking
  require can_get_to(threaded, wide, mirror(world, wide), length),
    length < 1 << 39,
    1 <= count <= wide.thread_count()
  decreases count
  claim can_get_to(
    threaded,
    wide,
    widened(world.after(barrier, :start), wide, count),
    length + 1 + count,
  )

  started = world.after(barrier, :start)
  next = widened(started, wide, count)
  first_thread_has_roots(threaded, wide, barrier, bounds)
  if count == 1 {
    marking = World { ..world, is_marking: true }
    before = widened(marking, wide, 0)
    prove mirror(world, wide).after(threaded, :start).is_like(before, wide)
    goes_on(threaded, wide, mirror(world, wide), :start, before, length)
    mirrors_view(threaded, wide, barrier, bounds, marking, 0, :thread(0))
    mirrors_held(threaded, wide, barrier, bounds, marking, 0)
    prove before.with_stack_scanned(0).is_like(next, wide)
    goes_on(threaded, wide, before, :scan_stack(0), next, length + 1)
  } else {
    before = widened(started, wide, count - 1)
    mirrors_start(threaded, wide, barrier, bounds, world, length, count - 1)
    model.view_shows(before, wide, :thread(count - 1))
    prove every root in 0..wide.roots { before.seen_by(:thread(count - 1)).held(nil, root) == nil }
    prove before.with_stack_scanned(count - 1).is_like(next, wide)
    goes_on(threaded, wide, before, :scan_stack(count - 1), next, length + count)
  }
}

proof fn mirrors_run(
  threaded: Barrier,
  wide: Bounds,
  barrier: Barrier,
  bounds: Bounds,
  steps: [Step],
) {
  require is_threaded_form(threaded, wide, barrier, bounds),
    steps.size <= 1 << 32,
    can_run(barrier, bounds, steps)
  decreases steps.size
  claim can_get_to(threaded, wide, mirror(run(barrier, bounds, steps), wide), 5 * steps.size)

  first_thread_has_roots(threaded, wide, barrier, bounds)
  if steps.last() is some(last) {
    earlier = steps[..steps.size - 1]
    world = run(barrier, bounds, earlier)
    model.runs_stay_valid(barrier, bounds, earlier)
    mirrors_run(threaded, wide, barrier, bounds, earlier)
    if last is :start {
      mirrors_start(threaded, wide, barrier, bounds, world, 5 * earlier.size, wide.thread_count())
    } else {
      mirror_allows(threaded, wide, barrier, bounds, world, last)
      mirrors_step(threaded, wide, barrier, bounds, world, last)
      goes_on(
        threaded,
        wide,
        mirror(world, wide),
        mirrored(world, last),
        mirror(world.after(barrier, last), wide),
        5 * earlier.size,
      )
    }
  } else {
    prove model.empty(wide).is_like(mirror(model.empty(bounds), wide), wide)
  }
}
