// How a plain heap stands for one of the model's worlds, and other terms for its proofs.
part of heap

pub spec fn Heap.world(self) -> World {
  opaque

  claim result.has_size(@bounds) and result.is_marking == @is_marking
  claim result.scanning == if @cursor is some((name, _)) { name + 1 } else { nil }
  claim result.next_field == if @cursor is some((_, field)) { field } else { 0 }
  claim every thread in 0..@bounds.thread_count() {
    result.is_scanned(thread) == (@scanned.get(thread) else false)
  }

  claim every object in 0..@bounds.objects + 1 { result.color(object) == @color_of(object) }
  claim every holder in 0..@bounds.objects + 1 {
    every index in 0..model.width(@bounds, holder) {
      result.held(holder, index) == @held_by(holder, index)
    }
  }

  numbers = range_list(0, @bounds.objects + 1)
  World {
    is_marking: @is_marking,
    scanning: if @cursor is some((name, _)) { name + 1 } else { nil },
    next_field: if @cursor is some((_, field)) { field } else { 0 },
    colors: numbers.map(object => @color_of(object)),
    slots: numbers.map(holder => {
      range_list(0, model.width(@bounds, holder)).map(index => @held_by(holder, index))
    }),
    scanned: range_list(0, @bounds.thread_count()).map(thread => @scanned.get(thread) else false),
  }
}

spec fn Heap.color_of(self, object: Int) -> Int {
  if 0 < object <= @bounds.objects and @objects.get(object - 1) is some(found) {
    model.code_of(found.color)
  } else {
    free
  }
}

spec fn Heap.held_by(self, holder: Int, index: Int) -> Int {
  if holder == nil { return ref_of(@roots.get(index) else none) }
  if 0 < holder <= @bounds.objects and @objects.get(holder - 1) is some(found) {
    ref_of(found.fields.get(index) else none)
  } else {
    nil
  }
}

spec fn is_name(held: Name?) -> Bool {
  if held is some(name) { name >= 0 } else { true }
}

// Its world shows all that's in it.
pub spec fn Heap.is_well_formed(self) -> Bool {
  @roots.size == @bounds.roots
    and @scanned.size == @bounds.thread_count()
    and (every held in @roots { is_name(held) })
    and (every name, object in @objects {
      0 <= name < @bounds.objects
        and object.fields.size == @bounds.fields
        and every held in object.fields { is_name(held) }
    })
    and @cursor is not some((-1, _))
}

pub spec fn Heap.is_valid(self, barrier: Barrier) -> Bool {
  @is_well_formed() and @world().is_valid(barrier, @bounds)
}

spec fn Heap.has_become(self, world: World, bounds: Bounds) -> Bool {
  @bounds == bounds and @is_well_formed() and @world().is_like(world, bounds)
}

// Nothing but the objects' colors differs.
spec fn Heap.is_recolored(self, before: Heap) -> Bool {
  @bounds == before.bounds
    and @is_marking == before.is_marking
    and @cursor == before.cursor
    and @roots == before.roots
    and @scanned == before.scanned
    and (every name: Name { @objects.has(name) == before.objects.has(name) })
    and every name, object in @objects { object.fields == before.objects[name].fields }
}

spec fn lists_reached(world: World, found: [Name], paths: Map<Name, List<Slot>>) -> Bool {
  (every name in found { name >= 0 and world.reaches(name + 1) and paths.has(name) })
    and every name, _ in paths { found.has(name) }
}

// It has what the holder's first slots hold.
spec fn has_held(world: World, found: [Name], holder: Int, count: Int) -> Bool {
  every index in 0..count {
    world.held(holder, index) == nil or found.has(world.held(holder, index) - 1)
  }
}

spec fn keeps_just(after: [Name?], before: [Name?], kept: [Name]) -> Bool {
  after.size == before.size and every i in 0..after.size {
    after[i] == if before[i] is some(name) and kept.has(name) { before[i] } else { none }
  }
}
