// Each kind of step in turn, and how renamings are made.
part of symmetry

spec fn is_pair(names: Names, a: World, b: World, barrier: Barrier, bounds: Bounds) -> Bool {
  is_small(bounds) and a.is_valid(barrier, bounds) and names.turn_into(a, b, bounds)
}

// The slot of the renamed world that matches one of the first's.
spec fn Names.index(self, holder: Int, index: Int) -> Int {
  if holder == nil { @roots.of(index) } else { index }
}

spec fn Names.slot(self, slot: Slot) -> Slot {
  require 0 <= @index(holder_of(slot), index_of(slot)) < 1 << 56, 0 <= @of(holder_of(slot)) <= 7

  index = @index(holder_of(slot), index_of(slot))
  if slot is :root(_) { :root(index) } else { :field(@of(holder_of(slot)) - 1, index) }
}

spec fn Names.is_new_name(self, new: Writer, old: Writer) -> Bool {
  match old {
    :program => new is :program
    :thread(thread) => new is :thread(renamed) and renamed == @threads.of(thread)
  }
}

proof fn finds_old_roots(names: Names, a: World, b: World, bounds: Bounds) {
  require names.turn_into(a, b, bounds)
  claim every root in 0..bounds.roots {
    b.held(nil, root) == names.of(a.held(nil, names.roots.back(root)))
  }

  claim every thread in 0..bounds.thread_count() {
    b.is_scanned(thread) == a.is_scanned(names.threads.back(thread))
  }
}

proof fn keeps_held(names: Names, a: World, b: World, barrier: Barrier, bounds: Bounds) {
  require is_pair(names, a, b, barrier, bounds)
  claim every holder in 0..bounds.objects + 1 {
    every object in 0..bounds.objects + 1 {
      b.holds(names.of(holder), names.of(object)) == a.holds(holder, object)
    }
  }

  finds_old_roots(names, a, b, bounds)
}

proof fn keeps_valid(names: Names, a: World, b: World, barrier: Barrier, bounds: Bounds) {
  require is_pair(names, a, b, barrier, bounds)
  claim b.is_valid(barrier, bounds)

  prove every object in 0..bounds.objects + 1 { b.color(object) == a.color(names.back(object)) }
}

proof fn keeps_reached(names: Names, a: World, b: World, barrier: Barrier, bounds: Bounds) {
  require is_pair(names, a, b, barrier, bounds)
  claim every object in 0..bounds.objects + 1 {
    if a.reaches(object) { b.reaches(names.of(object)) }
  }

  keeps_held(names, a, b, barrier, bounds)
  model.reaches_nil(b)
  set = range_list(0, bounds.objects + 1).filter(object => b.reaches(names.of(object)))
  prove every object in 0..bounds.objects + 1 { set.has(object) == b.reaches(names.of(object)) }
  prove every holder in set {
    every index in 0..a.slots_of(holder).size { set.has(a.held(holder, index)) }
  } by {
    prove a.holds(holder, a.held(holder, index))
    prove b.holds(names.of(holder), names.of(a.held(holder, index)))
  }

  model.closed_has_reached(a, set)
}

proof fn keeps_phase(names: Names, a: World, b: World, barrier: Barrier, bounds: Bounds) {
  require is_pair(names, a, b, barrier, bounds)
  claim b.is_drained() == a.is_drained() and b.needs_rescan(barrier) == a.needs_rescan(barrier)
}

proof fn keeps_view(
  names: Names,
  a: World,
  b: World,
  barrier: Barrier,
  bounds: Bounds,
  writer: Writer,
  other: Writer,
) {
  require is_pair(names, a, b, barrier, bounds), a.can_act(writer), names.is_new_name(other, writer)
  claim b.can_act(other) and b.stack_of(other) == a.stack_of(writer)
  claim every root in 0..bounds.roots {
    b.has_root(other, names.roots.of(root)) == a.has_root(writer, root)
  }

  claim is_pair(names, a.seen_by(writer), b.seen_by(other), barrier, bounds)

  model.view_shows(a, bounds, writer)
  model.view_shows(b, bounds, other)
  model.view_is_valid(a, barrier, bounds, writer)
}

proof fn keeps_write(
  names: Names,
  a: World,
  b: World,
  barrier: Barrier,
  bounds: Bounds,
  stack: Stack,
  holder: Int,
  index: Int,
  new: Int,
) {
  require is_pair(names, a, b, barrier, bounds)
  require 0 <= holder <= bounds.objects,
    0 <= index < model.width(bounds, holder),
    0 <= new <= bounds.objects
  claim names.turn_into(
    a.written(barrier, stack, holder, index, new),
    b.written(barrier, stack, names.of(holder), names.index(holder, index), names.of(new)),
    bounds,
  )

  other = names.index(holder, index)
  model.write_leaves(a, barrier, bounds, stack, holder, index, new)
  model.write_leaves(b, barrier, bounds, stack, names.of(holder), other, names.of(new))
  prove b.held(names.of(holder), other) == names.of(a.held(holder, index))
}

// The next worlds have the same slots as these.
proof fn keeps_recoloring(
  names: Names,
  a: World,
  b: World,
  next_a: World,
  next_b: World,
  bounds: Bounds,
) {
  require names.turn_into(a, b, bounds), next_a.slots == a.slots, next_b.slots == b.slots
  require next_a.colors.size == a.colors.size, next_b.colors.size == b.colors.size
  require next_b.is_marking == next_a.is_marking,
    next_b.scanning == names.of(next_a.scanning),
    next_b.next_field == next_a.next_field
  require every object in 0..bounds.objects + 1 {
    next_b.color(names.of(object)) == next_a.color(object)
  }

  require next_a.threads() == a.threads(), next_b.threads() == b.threads()
  require every thread in 0..bounds.thread_count() {
    next_b.is_scanned(names.threads.of(thread)) == next_a.is_scanned(thread)
  }

  claim names.turn_into(next_a, next_b, bounds)
}

proof fn keeps_sweep(names: Names, a: World, b: World, barrier: Barrier, bounds: Bounds) {
  require is_pair(names, a, b, barrier, bounds), a.allows(barrier, :sweep)
  claim names.turn_into(a.swept(), b.swept(), bounds)

  model.sweep_leaves(a, bounds)
  model.sweep_leaves(b, bounds)
}

proof fn follows_by(
  names: Names,
  goal: World,
  b: World,
  barrier: Barrier,
  bounds: Bounds,
  step: Step,
) {
  require is_first_choice(b, barrier, step), names.turn_into(goal, b.after(barrier, step), bounds)
  claim can_follow(goal, b, barrier, bounds)
}

proof fn follows_step(
  names: Names,
  a: World,
  b: World,
  barrier: Barrier,
  bounds: Bounds,
  step: Step,
) {
  require is_pair(names, a, b, barrier, bounds), a.allows(barrier, step), not a.is_doomed(barrier)
  claim can_follow(a.after(barrier, step), b, barrier, bounds)

  match step {
    :write(writer, slot, value) => follows_write(names, a, b, barrier, bounds, writer, slot, value)
    :allocate(writer, slot, name) =>
      follows_allocation(names, a, b, barrier, bounds, writer, slot, name)
    :sweep => {
      keeps_phase(names, a, b, barrier, bounds)
      keeps_sweep(names, a, b, barrier, bounds)
    }
    :scan_stack(thread) => follows_stack_scan(names, a, b, barrier, bounds, thread)
    :start | :rescan => follows_marking(names, a, b, barrier, bounds, step, step)
    :scan(name) =>
      follows_marking(names, a, b, barrier, bounds, step, :scan(names.of(name + 1) - 1))
    :scan_field(name, field) => follows_marking(
      names,
      a,
      b,
      barrier,
      bounds,
      step,
      :scan_field(names.of(name + 1) - 1, field),
    )
  }
}

proof fn follows_marking(
  names: Names,
  a: World,
  b: World,
  barrier: Barrier,
  bounds: Bounds,
  step: Step,
  other: Step,
) {
  require is_pair(names, a, b, barrier, bounds), a.allows(barrier, step)
  require match step {
    :start | :rescan => other == step
    :scan(name) => other is :scan(renamed) and renamed + 1 == names.of(name + 1)
    :scan_field(name, field) =>
      other is :scan_field(renamed, same) and renamed + 1 == names.of(name + 1) and same == field
    else => false
  }

  claim can_follow(a.after(barrier, step), b, barrier, bounds)

  keeps_phase(names, a, b, barrier, bounds)
  keeps_held(names, a, b, barrier, bounds)
  prove b.allows(barrier, other)
  keeps_recoloring(names, a, b, a.after(barrier, step), b.after(barrier, other), bounds)
}

proof fn follows_stack_scan(
  names: Names,
  a: World,
  b: World,
  barrier: Barrier,
  bounds: Bounds,
  thread: Int,
) {
  require is_pair(names, a, b, barrier, bounds), a.allows(barrier, :scan_stack(thread))
  claim can_follow(a.after(barrier, :scan_stack(thread)), b, barrier, bounds)

  other = names.threads.of(thread)
  keeps_view(names, a, b, barrier, bounds, :thread(thread), :thread(other))
  keeps_held(names, a.seen_by(:thread(thread)), b.seen_by(:thread(other)), barrier, bounds)
  keeps_recoloring(names, a, b, a.with_stack_scanned(thread), b.with_stack_scanned(other), bounds)
  follows_by(names, a.with_stack_scanned(thread), b, barrier, bounds, :scan_stack(other))
}

proof fn follows_write(
  names: Names,
  a: World,
  b: World,
  barrier: Barrier,
  bounds: Bounds,
  writer: Writer,
  slot: Slot,
  value: Name?,
) {
  require is_pair(names, a, b, barrier, bounds), a.allows(barrier, :write(writer, slot, value))
  claim can_follow(a.after(barrier, :write(writer, slot, value)), b, barrier, bounds)

  other: Writer = if writer is :thread(thread) {
    :thread(names.threads.of(thread))
  } else {
    :program
  }

  keeps_view(names, a, b, barrier, bounds, writer, other)
  keeps_reached(names, a.seen_by(writer), b.seen_by(other), barrier, bounds)
  model.reached_exists(a.seen_by(writer), barrier, bounds, holder_of(slot))
  model.reached_exists(a.seen_by(writer), barrier, bounds, ref_of(value))
  keeps_write(
    names,
    a,
    b,
    barrier,
    bounds,
    a.stack_of(writer),
    holder_of(slot),
    index_of(slot),
    ref_of(value),
  )
  renamed: Name? = if value is none { none } else { names.of(ref_of(value)) - 1 }
  follows_by(
    names,
    a.after(barrier, :write(writer, slot, value)),
    b,
    barrier,
    bounds,
    :write(other, names.slot(slot), renamed),
  )
}

// Two free objects can trade names, so that the new one has the first.
proof fn follows_allocation(
  names: Names,
  a: World,
  b: World,
  barrier: Barrier,
  bounds: Bounds,
  writer: Writer,
  slot: Slot,
  name: Name,
) {
  require is_pair(names, a, b, barrier, bounds), a.allows(barrier, :allocate(writer, slot, name))
  claim can_follow(a.after(barrier, :allocate(writer, slot, name)), b, barrier, bounds)

  first = first_free(b, names.of(name + 1))
  swap = swapping_objects(bounds, first, names.of(name + 1))
  keeps_valid(names, a, b, barrier, bounds)

  // Free objects are all alike, so the new one may as well be the first of them.
  swaps_free_objects(b, barrier, bounds, first, names.of(name + 1))
  composes(names, swap, a, b, b, bounds)
  follows_first_allocation(names.then(swap, bounds), a, b, barrier, bounds, writer, slot, name)
}

spec fn first_free(world: World, last: Int) -> Int {
  decreases last
  claim if last >= 1 and world.color(last) == free {
    1 <= result <= last and world.color(result) == free
  }

  claim every earlier in 1..result { world.color(earlier) != free }

  if last < 1 { return 1 }
  earlier = first_free(world, last - 1)
  if earlier < last or world.color(last) == free { earlier } else { last + 1 }
}

proof fn follows_first_allocation(
  names: Names,
  a: World,
  b: World,
  barrier: Barrier,
  bounds: Bounds,
  writer: Writer,
  slot: Slot,
  name: Name,
) {
  require is_pair(names, a, b, barrier, bounds), a.allows(barrier, :allocate(writer, slot, name))
  require every earlier in 1..names.of(name + 1) { b.color(earlier) != free }
  claim can_follow(a.after(barrier, :allocate(writer, slot, name)), b, barrier, bounds)

  color = if a.is_marking { model.code_of(barrier.new_color) } else { white }
  grown_a = a.painted(name + 1, color)
  grown_b = b.painted(names.of(name + 1), color)
  other: Writer = if writer is :thread(thread) {
    :thread(names.threads.of(thread))
  } else {
    :program
  }

  keeps_view(names, a, b, barrier, bounds, writer, other)
  keeps_reached(names, a.seen_by(writer), b.seen_by(other), barrier, bounds)
  model.reached_exists(a.seen_by(writer), barrier, bounds, holder_of(slot))
  keeps_recoloring(names, a, b, grown_a, grown_b, bounds)
  model.recoloring_strays_nothing(a, grown_a, barrier, bounds)
  keeps_write(
    names,
    grown_a,
    grown_b,
    barrier,
    bounds,
    a.stack_of(writer),
    holder_of(slot),
    index_of(slot),
    name + 1,
  )
  step = Step.allocate(other, names.slot(slot), names.of(name + 1) - 1)
  follows_by(names, a.after(barrier, :allocate(writer, slot, name)), b, barrier, bounds, step)
}

pub spec fn swapping(count: Int, x: Int, y: Int) -> Shuffle {
  opaque

  claim every each in 0..count {
    other = if each == x { y } else if each == y { x } else { each }
    result.of(each) == other and result.back(each) == other
  }

  numbers =
    range_list(0, count).map(each => if each == x { y } else if each == y { x } else { each })
  Shuffle { new_numbers: numbers, old_numbers: numbers }
}

pub spec fn in_place(count: Int) -> Shuffle { swapping(count, 0, 0) }

spec fn swapping_objects(bounds: Bounds, x: Int, y: Int) -> Names {
  Names {
    objects: swapping(bounds.objects + 1, x, y),
    roots: in_place(bounds.roots),
    threads: in_place(bounds.thread_count()),
  }
}

proof fn swaps_free_objects(world: World, barrier: Barrier, bounds: Bounds, x: Int, y: Int) {
  require is_small(bounds),
    world.is_valid(barrier, bounds),
    0 <= x <= bounds.objects,
    0 <= y <= bounds.objects
  require x == y or (x != nil and y != nil and world.color(x) == free and world.color(y) == free)
  claim swapping_objects(bounds, x, y).turn_into(world, world, bounds)
}

pub spec fn Shuffle.then(self, next: Shuffle, count: Int) -> Shuffle {
  opaque

  claim every each in 0..count { result.of(each) == next.of(@of(each)) }
  claim every each in 0..count { result.back(each) == @back(next.back(each)) }

  Shuffle {
    new_numbers: range_list(0, count).map(each => next.of(@of(each))),
    old_numbers: range_list(0, count).map(each => @back(next.back(each))),
  }
}

spec fn Names.then(self, next: Names, bounds: Bounds) -> Names {
  Names {
    objects: @objects.then(next.objects, bounds.objects + 1),
    roots: @roots.then(next.roots, bounds.roots),
    threads: @threads.then(next.threads, bounds.thread_count()),
  }
}

proof fn composes(first: Names, second: Names, a: World, b: World, c: World, bounds: Bounds) {
  require is_small(bounds),
    a.is_in_range(bounds),
    first.turn_into(a, b, bounds),
    second.turn_into(b, c, bounds)
  claim first.then(second, bounds).turn_into(a, c, bounds)
}

pub proof fn is_like_itself(world: World, bounds: Bounds) {
  require is_small(bounds), world.has_size(bounds), world.is_in_range(bounds)
  claim are_alike(world, world, bounds)

  prove swapping_objects(bounds, nil, nil).turn_into(world, world, bounds)
}

pub proof fn stays_in_range(a: World, b: World, bounds: Bounds) {
  require a.is_in_range(bounds), are_alike(a, b, bounds)
  claim b.is_in_range(bounds)

  prove every names: Names {
    if names.turn_into(a, b, bounds) { b.is_in_range(bounds) }
  }
}

pub proof fn likeness_carries_over(a: World, b: World, c: World, bounds: Bounds) {
  require is_small(bounds), a.is_in_range(bounds), are_alike(a, b, bounds), are_alike(b, c, bounds)
  claim are_alike(a, c, bounds)

  prove every first: Names {
    every second: Names {
      if first.turn_into(a, b, bounds) and second.turn_into(b, c, bounds) {
        are_alike(a, c, bounds)
      }
    }
  } by {
    composes(first, second, a, b, c, bounds)
  }
}
