// Terms and lemmas for the proof that the flood's steps leave the model's colors.
part of rules

pub spec fn is_possible(machine: Machine, world: World) -> Bool {
  machine.layout.threads is none and world.is_valid(machine.barrier, machine.layout.bounds())
}

spec fn is_colored_as(coloring: Coloring, world: World) -> Bool {
  coloring.is_marking == world.is_marking
    and coloring.scanning == world.scanning
    and coloring.next_field == world.next_field
    and every object in 0..8 { color_in(coloring.colors, object) == world.color(object) }
}

spec fn describes(machine: Machine, coloring: Coloring, world: World) -> Bool {
  is_possible(machine, world) and is_colored_as(coloring, world)
}

// There's a coloring just if the model allows the step, and it's the one that the step leaves.
spec fn follows(machine: Machine, world: World, step: Step, next: Coloring?) -> Bool {
  if next is some(coloring) {
    world.allows(machine.barrier, step)
      and is_colored_as(coloring, world.after(machine.barrier, step))
  } else {
    not world.allows(machine.barrier, step)
  }
}

spec fn are_held(world: World, holder: Int, held: [u8]) -> Bool {
  held.size == world.slots_of(holder).size
    and every i in 0..held.size { held[i] == world.held(holder, i) }
}

spec fn has_room_for(cursor: Cursor, world: World) -> Bool {
  world.scanning == nil or match cursor {
    :unused => false
    :one_color(color) => world.color(world.scanning) == color
    :any_color => true
  }
}

// A world that has just these colors.
spec fn world_of(coloring: Coloring) -> World {
  opaque

  claim result.is_marking == coloring.is_marking
  claim every object in 0..8 { result.color(object) == color_in(coloring.colors, object) }

  World {
    is_marking: coloring.is_marking,
    scanning: nil,
    next_field: 0,
    colors: range_list(0, 8).map(object => color_in(coloring.colors, object)),
    slots: [],
    scanned: [],
  }
}

spec fn is_written(
  machine: Machine,
  before: Coloring,
  holder: Ref,
  old: Ref,
  new: Ref,
  after: Coloring,
) -> Bool {
  after == Coloring { ..before, colors: after.colors } and every object in 0..8 {
    color_in(after.colors, object)
      == world_of(before).color_after_write(machine.barrier, :scanned, holder, old, new, object)
  }
}

spec fn has_objects(coloring: Coloring, holder: Int, old: Int, new: Int) -> Bool {
  color_in(coloring.colors, nil) == free
    and color_in(coloring.colors, holder) != free
    and color_in(coloring.colors, old) != free
    and color_in(coloring.colors, new) != free
}

proof fn three_are_enough(machine: Machine) {
  require every first in white..black + 1 {
    every second in white..black + 1 {
      every third in white..black + 1 { splits_among(machine, three_objects(first, second, third)) }
    }
  }

  claim every before: Coloring {
    every holder in 1..8 {
      every old in 1..8 {
        every new in 1..8 {
          if has_objects(before, holder, old, new) { splits(machine, before, holder, old, new) }
        }
      }
    }
  } by {
    splits_as_three_do(machine, before, holder, old, new)
  }
}

// The holder stands third, and the old and the new object first and second unless they're the same.
proof fn splits_as_three_do(machine: Machine, before: Coloring, holder: Ref, old: Ref, new: Ref) {
  require holder != nil, old != nil, new != nil, has_objects(before, holder, old, new)
  require splits_among(
    machine,
    three_objects(before.color(old), before.color(new), before.color(holder)),
  )
  claim splits(machine, before, holder, old, new)

  three = three_objects(before.color(old), before.color(new), before.color(holder))
  first = if old == holder { 3 } else { 1 }
  second = if new == holder { 3 } else if new == old { first } else { 2 }
  prove color_in(0, nil) == free
  prove splits(machine, three, 3, first, second)
  erased = written(machine, before, holder, old, nil)
  in_two = written(machine, erased, holder, nil, new)
  whole = written(machine, before, holder, old, new)
  small_erased = written(machine, three, 3, first, nil)
  small_whole = written(machine, three, 3, first, second)
  if before.is_marking {
    prove erased.color(holder) == small_erased.color(3)
      and erased.color(old) == small_erased.color(first)
      and erased.color(new) == small_erased.color(second)
    prove whole.color(holder) == small_whole.color(3)
      and whole.color(old) == small_whole.color(first)
      and whole.color(new) == small_whole.color(second)
    prove in_two.color(holder) == small_whole.color(3)
      and in_two.color(old) == small_whole.color(first)
      and in_two.color(new) == small_whole.color(second)
    colors_are_equal(in_two.colors, whole.colors)
  }
}

proof fn colors_are_equal(a: u16, b: u16) {
  require every object in 0..8 { color_in(a, object) == color_in(b, object) }
  claim a == b
}
