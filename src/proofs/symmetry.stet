// Each kind of step in turn, and how renamings are made.
part of symmetry

spec fn is_pair(names: Names, a: World, b: World, barrier: Barrier, bounds: Bounds) -> Bool {
  is_small(bounds) and a.is_valid(barrier, bounds) and names.turn_into(a, b, bounds)
}

proof fn counts_roots(world: World, object: Int) {
  require world.slots_of(nil).size <= 4
  claim (roots_holding(world, object) > 0) == world.holds(nil, object)
}

proof fn keeps_held(names: Names, a: World, b: World, barrier: Barrier, bounds: Bounds) {
  require is_pair(names, a, b, barrier, bounds)
  claim every holder in 0..bounds.objects + 1 {
    every object in 0..bounds.objects + 1 {
      b.holds(names.of(holder), names.of(object)) == a.holds(holder, object)
    }
  }
}

proof fn keeps_valid(names: Names, a: World, b: World, barrier: Barrier, bounds: Bounds) {
  require is_pair(names, a, b, barrier, bounds)
  claim b.is_valid(barrier, bounds)

  prove every object in 0..bounds.objects + 1 { b.color(object) == a.color(names.back(object)) }

  prove b.has_no_stray_references(bounds)
}

proof fn keeps_reached(names: Names, a: World, b: World, barrier: Barrier, bounds: Bounds) {
  require is_pair(names, a, b, barrier, bounds)
  claim every object in 0..bounds.objects + 1 {
    if a.reaches(object) { b.reaches(names.of(object)) }
  }

  keeps_held(names, a, b, barrier, bounds)
  model.reaches_nil(b)
  set = range_list(0, bounds.objects + 1).filter(object => b.reaches(names.of(object)))
  prove every object in 0..bounds.objects + 1 { set.has(object) == b.reaches(names.of(object)) }
  prove every holder in set {
    every index in 0..a.slots_of(holder).size { set.has(a.held(holder, index)) }
  } by {
    prove a.holds(holder, a.held(holder, index))
    prove b.holds(names.of(holder), names.of(a.held(holder, index)))
  }

  model.closed_has_reached(a, set)
}

proof fn keeps_phase(names: Names, a: World, b: World, barrier: Barrier, bounds: Bounds) {
  require is_pair(names, a, b, barrier, bounds)
  claim b.is_drained() == a.is_drained() and b.needs_rescan(barrier) == a.needs_rescan(barrier)

  prove every object in 0..bounds.objects + 1 { b.color(object) == a.color(names.back(object)) }
}

// The slot of the renamed world that matches one of the first's.
spec fn matching_index(names: Names, a: World, b: World, holder: Int, index: Int) -> Int {
  if holder != nil { return index }
  wanted = names.of(a.held(nil, index))
  if b.held(nil, 0) == wanted {
    0
  } else if b.held(nil, 1) == wanted {
    1
  } else if b.held(nil, 2) == wanted {
    2
  } else {
    3
  }
}

proof fn has_matching_slot(
  names: Names,
  a: World,
  b: World,
  barrier: Barrier,
  bounds: Bounds,
  holder: Int,
  index: Int,
) {
  require is_pair(names, a, b, barrier, bounds)
  require 0 <= holder <= bounds.objects, 0 <= index < model.width(bounds, holder)
  claim 0 <= matching_index(names, a, b, holder, index) < model.width(bounds, holder)
  claim b.held(names.of(holder), matching_index(names, a, b, holder, index))
    == names.of(a.held(holder, index))
}

proof fn keeps_write(
  names: Names,
  a: World,
  b: World,
  barrier: Barrier,
  bounds: Bounds,
  holder: Int,
  index: Int,
  other: Int,
  new: Int,
) {
  require is_pair(names, a, b, barrier, bounds)
  require 0 <= holder <= bounds.objects,
    0 <= index < model.width(bounds, holder),
    0 <= new <= bounds.objects
  require 0 <= other < model.width(bounds, holder), holder == nil or other == index
  require b.held(names.of(holder), other) == names.of(a.held(holder, index))
  claim names.turn_into(
    a.written(barrier, :scanned, holder, index, new),
    b.written(barrier, :scanned, names.of(holder), other, names.of(new)),
    bounds,
  )

  next_a = a.written(barrier, :scanned, holder, index, new)
  next_b = b.written(barrier, :scanned, names.of(holder), other, names.of(new))
  model.write_leaves(a, barrier, bounds, :scanned, holder, index, new)
  model.write_leaves(b, barrier, bounds, :scanned, names.of(holder), other, names.of(new))
  prove every object in 0..bounds.objects + 1 {
    next_b.color(names.of(object)) == next_a.color(object)
  }

  prove every object in 0..bounds.objects + 1 {
    roots_holding(next_b, names.of(object)) == roots_holding(next_a, object)
  } by {
    write_moves_one_root(a, barrier, bounds, holder, index, new, object)
    write_moves_one_root(
      b,
      barrier,
      bounds,
      names.of(holder),
      other,
      names.of(new),
      names.of(object),
    )
  }
}

proof fn write_moves_one_root(
  world: World,
  barrier: Barrier,
  bounds: Bounds,
  holder: Int,
  index: Int,
  new: Int,
  object: Int,
) {
  require is_small(bounds), world.has_size(bounds), 0 <= index < model.width(bounds, holder)
  claim roots_holding(world.written(barrier, :scanned, holder, index, new), object)
    == roots_holding(world, object)
      + if holder == nil { Int(new == object) - Int(world.held(nil, index) == object) } else { 0 }

  model.write_leaves(world, barrier, bounds, :scanned, holder, index, new)
}

// The next worlds have the same slots as these.
proof fn keeps_recoloring(
  names: Names,
  a: World,
  b: World,
  next_a: World,
  next_b: World,
  bounds: Bounds,
) {
  require names.turn_into(a, b, bounds), next_a.slots == a.slots, next_b.slots == b.slots
  require next_a.colors.size == a.colors.size, next_b.colors.size == b.colors.size
  require next_b.is_marking == next_a.is_marking,
    next_b.scanning == names.of(next_a.scanning),
    next_b.next_field == next_a.next_field
  require every object in 0..bounds.objects + 1 {
    next_b.color(names.of(object)) == next_a.color(object)
  }

  claim names.turn_into(next_a, next_b, bounds)
}

// A sweep that frees what a root holds is a loss, and a search goes no further than that.
proof fn keeps_sweep(names: Names, a: World, b: World, barrier: Barrier, bounds: Bounds) {
  require is_pair(names, a, b, barrier, bounds), a.allows(barrier, :sweep), not a.is_doomed(barrier)
  claim names.turn_into(a.swept(), b.swept(), bounds)

  model.sweep_leaves(a, bounds)
  model.sweep_leaves(b, bounds)
  model.reaches_nil(a)
  prove every root in 0..bounds.roots { a.held_after_sweep(nil, root) == a.held(nil, root) }

  prove every root in 0..bounds.roots { b.held_after_sweep(nil, root) == b.held(nil, root) } by {
    counts_roots(a, names.back(b.held(nil, root)))
  }

  prove every object in 0..bounds.objects + 1 {
    roots_holding(a.swept(), object) == roots_holding(a, object)
  }

  prove every object in 0..bounds.objects + 1 {
    roots_holding(b.swept(), object) == roots_holding(b, object)
  }
}

spec fn with_name(names: Names, slot: Slot, index: Int) -> Slot {
  require 0 <= index < 1 << 56, 0 <= names.of(holder_of(slot)) <= 7

  if slot is :root(_) { :root(index) } else { :field(names.of(holder_of(slot)) - 1, index) }
}

proof fn follows_by(
  names: Names,
  goal: World,
  b: World,
  barrier: Barrier,
  bounds: Bounds,
  step: Step,
) {
  require is_first_choice(b, barrier, step), names.turn_into(goal, b.after(barrier, step), bounds)
  claim can_follow(goal, b, barrier, bounds)
}

proof fn follows_step(
  names: Names,
  a: World,
  b: World,
  barrier: Barrier,
  bounds: Bounds,
  step: Step,
) {
  require is_pair(names, a, b, barrier, bounds), a.allows(barrier, step), not a.is_doomed(barrier)
  claim can_follow(a.after(barrier, step), b, barrier, bounds)

  match step {
    :write(_, slot, value) => follows_write(names, a, b, barrier, bounds, slot, value)
    :allocate(_, slot, name) => follows_allocation(names, a, b, barrier, bounds, slot, name)
    :sweep => {
      keeps_phase(names, a, b, barrier, bounds)
      keeps_sweep(names, a, b, barrier, bounds)
    }
    :start | :rescan | :scan_stack(_) => follows_marking(names, a, b, barrier, bounds, step, step)
    :scan(name) =>
      follows_marking(names, a, b, barrier, bounds, step, :scan(names.of(name + 1) - 1))
    :scan_field(name, field) => follows_marking(
      names,
      a,
      b,
      barrier,
      bounds,
      step,
      :scan_field(names.of(name + 1) - 1, field),
    )
  }
}

proof fn follows_marking(
  names: Names,
  a: World,
  b: World,
  barrier: Barrier,
  bounds: Bounds,
  step: Step,
  other: Step,
) {
  require is_pair(names, a, b, barrier, bounds), a.allows(barrier, step)
  require match step {
    :start | :rescan => other == step
    :scan(name) => other is :scan(renamed) and renamed + 1 == names.of(name + 1)
    :scan_field(name, field) =>
      other is :scan_field(renamed, same) and renamed + 1 == names.of(name + 1) and same == field
    else => false
  }

  claim can_follow(a.after(barrier, step), b, barrier, bounds)

  keeps_phase(names, a, b, barrier, bounds)
  keeps_held(names, a, b, barrier, bounds)
  prove b.allows(barrier, other)
  keeps_recoloring(names, a, b, a.after(barrier, step), b.after(barrier, other), bounds)
}

proof fn follows_write(
  names: Names,
  a: World,
  b: World,
  barrier: Barrier,
  bounds: Bounds,
  slot: Slot,
  value: Name?,
) {
  require is_pair(names, a, b, barrier, bounds), a.allows(barrier, :write(:program, slot, value))
  claim can_follow(a.after(barrier, :write(:program, slot, value)), b, barrier, bounds)

  model.reached_exists(a, barrier, bounds, ref_of(value))
  keeps_reached(names, a, b, barrier, bounds)
  has_matching_slot(names, a, b, barrier, bounds, holder_of(slot), index_of(slot))
  index = matching_index(names, a, b, holder_of(slot), index_of(slot))
  keeps_write(names, a, b, barrier, bounds, holder_of(slot), index_of(slot), index, ref_of(value))
  renamed: Name? = if value is none { none } else { names.of(ref_of(value)) - 1 }
  follows_by(
    names,
    a.after(barrier, :write(:program, slot, value)),
    b,
    barrier,
    bounds,
    :write(:program, with_name(names, slot, index), renamed),
  )
}

// Two free objects can trade names, so that the new one has the first.
proof fn follows_allocation(
  names: Names,
  a: World,
  b: World,
  barrier: Barrier,
  bounds: Bounds,
  slot: Slot,
  name: Name,
) {
  require is_pair(names, a, b, barrier, bounds), a.allows(barrier, :allocate(:program, slot, name))
  claim can_follow(a.after(barrier, :allocate(:program, slot, name)), b, barrier, bounds)

  first = first_free(b, names.of(name + 1))
  swap = swapping(bounds.objects, first, names.of(name + 1))
  keeps_valid(names, a, b, barrier, bounds)

  // Free objects are all alike, so the new one may as well be the first of them.
  swaps_free_objects(b, barrier, bounds, first, names.of(name + 1))
  composes(names, swap, a, b, b, barrier, bounds)
  follows_first_allocation(names.then(swap, bounds.objects), a, b, barrier, bounds, slot, name)
}

spec fn first_free(world: World, last: Int) -> Int {
  decreases last
  claim if last >= 1 and world.color(last) == free {
    1 <= result <= last and world.color(result) == free
  }

  claim every earlier in 1..result { world.color(earlier) != free }

  if last < 1 { return 1 }
  earlier = first_free(world, last - 1)
  if earlier < last or world.color(last) == free { earlier } else { last + 1 }
}

proof fn follows_first_allocation(
  names: Names,
  a: World,
  b: World,
  barrier: Barrier,
  bounds: Bounds,
  slot: Slot,
  name: Name,
) {
  require is_pair(names, a, b, barrier, bounds), a.allows(barrier, :allocate(:program, slot, name))
  require every earlier in 1..names.of(name + 1) { b.color(earlier) != free }
  claim can_follow(a.after(barrier, :allocate(:program, slot, name)), b, barrier, bounds)

  color = if a.is_marking { model.code_of(barrier.new_color) } else { white }
  grown_a = a.painted(name + 1, color)
  grown_b = b.painted(names.of(name + 1), color)
  model.reached_exists(a, barrier, bounds, holder_of(slot))
  keeps_reached(names, a, b, barrier, bounds)
  has_matching_slot(names, a, b, barrier, bounds, holder_of(slot), index_of(slot))
  index = matching_index(names, a, b, holder_of(slot), index_of(slot))
  keeps_recoloring(names, a, b, grown_a, grown_b, bounds)
  model.recoloring_strays_nothing(a, grown_a, barrier, bounds)
  keeps_write(
    names,
    grown_a,
    grown_b,
    barrier,
    bounds,
    holder_of(slot),
    index_of(slot),
    index,
    name + 1,
  )
  step = Step.allocate(:program, with_name(names, slot, index), names.of(name + 1) - 1)
  follows_by(names, a.after(barrier, :allocate(:program, slot, name)), b, barrier, bounds, step)
}

spec fn swapping(objects: Int, x: Int, y: Int) -> Names {
  opaque

  claim every each in 0..objects + 1 {
    other = if each == x { y } else if each == y { x } else { each }
    result.of(each) == other and result.back(each) == other
  }

  numbers =
    range_list(0, objects + 1).map(each => if each == x { y } else if each == y { x } else { each })
  Names { new_numbers: numbers, old_numbers: numbers }
}

proof fn swaps_free_objects(world: World, barrier: Barrier, bounds: Bounds, x: Int, y: Int) {
  require is_small(bounds),
    world.is_valid(barrier, bounds),
    0 <= x <= bounds.objects,
    0 <= y <= bounds.objects
  require x == y or (x != nil and y != nil and world.color(x) == free and world.color(y) == free)
  claim swapping(bounds.objects, x, y).turn_into(world, world, bounds)
}

spec fn Names.then(self, next: Names, objects: Int) -> Names {
  opaque

  claim every each in 0..objects + 1 { result.of(each) == next.of(@of(each)) }
  claim every each in 0..objects + 1 { result.back(each) == @back(next.back(each)) }

  Names {
    new_numbers: range_list(0, objects + 1).map(each => next.of(@of(each))),
    old_numbers: range_list(0, objects + 1).map(each => @back(next.back(each))),
  }
}

proof fn composes(
  first: Names,
  second: Names,
  a: World,
  b: World,
  c: World,
  barrier: Barrier,
  bounds: Bounds,
) {
  require is_pair(first, a, b, barrier, bounds), second.turn_into(b, c, bounds)
  claim first.then(second, bounds.objects).turn_into(a, c, bounds)
}

pub proof fn is_like_itself(world: World, barrier: Barrier, bounds: Bounds) {
  require is_small(bounds), world.is_valid(barrier, bounds)
  claim are_alike(world, world, bounds)

  swaps_free_objects(world, barrier, bounds, nil, nil)
}

pub proof fn likeness_carries_over(a: World, b: World, c: World, barrier: Barrier, bounds: Bounds) {
  require is_small(bounds),
    a.is_valid(barrier, bounds),
    are_alike(a, b, bounds),
    are_alike(b, c, bounds)
  claim are_alike(a, c, bounds)

  prove every first: Names {
    every second: Names {
      if first.turn_into(a, b, bounds) and second.turn_into(b, c, bounds) {
        are_alike(a, c, bounds)
      }
    }
  } by {
    composes(first, second, a, b, c, barrier, bounds)
  }
}
