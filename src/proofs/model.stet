// Facts about the model, which the proofs that follow it use.
part of model

pub proof fn reaches_nil(world: World) {
  claim world.reaches(nil)
  prove world.reaches_within(nil, Hops { count: 0 }.count)
}

pub proof fn reaches_held(world: World, holder: Int, index: Int) {
  about world.reaches(holder), world.held(holder, index)
  claim if world.reaches(holder) { world.reaches(world.held(holder, index)) }

  reaches_nil(world)
  prove every hops: Hops {
    if world.reaches_within(holder, hops.count) {
      world.reaches_within(world.held(holder, index), Hops { count: max(hops.count, 0) + 1 }.count)
    }
  }
}

// It has nil, and all that's held by anything that it has.
pub spec fn World.is_closed(self, set: [Int]) -> Bool {
  set.has(nil) and every holder in set {
    every index in 0..@slots_of(holder).size { set.has(@held(holder, index)) }
  }
}

pub proof fn closed_has_reached(world: World, set: [Int]) {
  require world.is_closed(set)
  claim every object in 0..world.colors.size {
    if world.reaches(object) { set.has(object) }
  }

  prove every object in 0..world.colors.size {
    if world.reaches(object) { set.has(object) }
  } by {
    prove every hops: Hops {
      if world.reaches_within(object, hops.count) { set.has(object) }
    } by {
      closed_within(world, set, object, hops.count)
    }
  }
}

proof fn closed_within(world: World, set: [Int], object: Int, hops: Int) {
  require world.is_closed(set)
  decreases hops
  claim if world.reaches_within(object, hops) { set.has(object) }

  if hops > 0 {
    prove every holder in 0..world.slots.size {
      if world.reaches_within(holder, hops - 1) { set.has(holder) }
    } by {
      closed_within(world, set, holder, hops - 1)
    }
  }
}

// This is equality, spelled out so that it can be proved a part at a time.
pub spec fn World.is_like(self, other: World, bounds: Bounds) -> Bool {
  @has_size(bounds)
    and other.has_size(bounds)
    and @is_marking == other.is_marking
    and @scanning == other.scanning
    and @next_field == other.next_field
    and (every object in 0..bounds.objects + 1 { @color(object) == other.color(object) })
    and every holder in 0..bounds.objects + 1 {
      every index in 0..width(bounds, holder) { @held(holder, index) == other.held(holder, index) }
    }
}

pub proof fn alike_are_equal(a: World, b: World, bounds: Bounds) {
  about a.is_like(b, bounds)
  claim if a.is_like(b, bounds) { a == b }
}

pub proof fn steps_keep_it_valid(world: World, barrier: Barrier, bounds: Bounds, step: Step) {
  require world.is_valid(barrier, bounds), world.allows(barrier, step)
  claim world.after(barrier, step).is_valid(barrier, bounds)
}
