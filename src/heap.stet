// The rules of the program and the collector, on a heap that's stored plainly. Failures are
// replayed here, so this shares no code with the searches.
part proofs/heap

import ./barrier { Barrier, Color, Holder, Mark, Stack, Target }
import ./layout { free, nil }
import ./model { World, holder_of, index_of, ref_of }

// An object's place in the heap, from 0.
pub type Name = Int

// A place that holds a reference: a numbered root, or a numbered field of an object.
pub type Slot = root(Int) | field(Name, Int)

// If there are threads, each write during marking is one thread's, and uses only its own roots.
pub type Writer = program | thread(Int)

pub type Step =
  | write(Writer, Slot, Name?)  // The writer stores an object that it can reach, or nil.
  | allocate(Writer, Slot, Name)  // It stores a new object.
  | start  // The collector turns the barrier on. Without threads, it marks what the roots hold.
  | scan_stack(Int)  // It marks what one thread's roots hold.
  | scan(Name)  // It marks what a gray object holds, and turns that object black.
  | scan_field(Name, Int)  // It marks what one field holds, if it scans a field at a time.
  | rescan  // It marks what the roots hold now.
  | sweep  // It frees the white objects, and turns the barrier off.

// The most objects that exist at once, the fields that each one has, and the roots in all.
// The threads have equal shares of those. There are no threads if the stacks are scanned together.
pub data Bounds { objects: Size, fields: Size, roots: Size, threads: Size? = none }
  where fields > 0
    and (if threads is some(count) { 0 < count <= roots and roots % count == 0 } else { true })

pub inline fn Bounds.thread_count(self) -> Int { @threads else 0 }

// Without threads, the program has them all.
pub inline fn Bounds.roots_per_thread(self) -> Int { @roots / (@threads else 1) }

pub data Object { color: Color, fields: List<Name?> }

pub data Heap {
  bounds: Bounds,
  is_marking: Bool,
  cursor: (Name, Int)? = none,  // the next field of an object that's partly scanned
  roots: List<Name?>,
  scanned: List<Bool>,  // by thread
  objects: Map<Name, Object>,
}

pub fn Heap.empty(bounds: Bounds) -> Heap {
  claim result.bounds == bounds and result.is_well_formed()
  claim result.world() == model.empty(bounds)

  Heap {
    bounds,
    is_marking: false,
    roots: List.filled(bounds.roots, none),
    scanned: List.filled(bounds.thread_count(), false),
    objects: Map(),
  }
}

// Returns the heap that these steps leave, or none if one of them isn't allowed.
pub fn replay(barrier: Barrier, bounds: Bounds, steps: [Step]) -> Heap? {
  claim (result is not none) == model.can_run(barrier, bounds, steps)
  claim if result is some(last) {
    last.bounds == bounds
      and last.is_valid(barrier)
      and last.world() == model.run(barrier, bounds, steps)
  }

  var heap = Heap.empty(bounds)
  for at, step in steps {
    invariant heap.bounds == bounds and heap.is_valid(barrier)
    invariant heap.world() == model.run(barrier, bounds, steps[..at])

    if not heap.allows(barrier, step) { return none }
    heap.apply(barrier, step)
  }

  heap
}

pub fn Heap.allows(self, barrier: Barrier, step: Step) -> Bool {
  proved require @is_valid(barrier)
  claim result == @world().allows(barrier, step)

  // The model can't reach a name that's out of range either.
  prove if step is :write(writer, _, some(name)) and (name < -1 or name >= @bounds.objects) {
    not @world().seen_by(writer).reaches(name + 1)
  }

  is_drained = @is_marking
    and @cursor is none
    and not @scanned.has(false)
    and @objects.all((_, object) => object.color != :gray)
  needs_rescan = barrier.rescans_roots and @roots.any(held => @target(held) == :white)
  match step {
    :write(writer, slot, some(name)) => @can_write(writer, slot) and @reaches(writer, name)
    :write(writer, slot, none) => @can_write(writer, slot)
    :allocate(writer, slot, name) => {
      @can_write(writer, slot) and 0 <= name < @bounds.objects and not @objects.has(name)
    }
    :start => not @is_marking
    :scan_stack(thread) => @is_marking and @cursor is none and @scanned.get(thread) == false
    :scan(name) => barrier.scan() == :whole and @is_gray(name)
    :scan_field(name, 0) => barrier.scan() != :whole and @cursor is none and @is_gray(name)
    :scan_field(name, field) => @cursor == (name, field)
    :rescan => is_drained and needs_rescan
    :sweep => is_drained and not needs_rescan
  }
}

pub fn Heap.apply(edit self, barrier: Barrier, step: Step) {
  proved require @is_valid(barrier) and @world().allows(barrier, step)
  claim @bounds == old @bounds and @is_well_formed()
  claim @world() == (old self).world().after(barrier, step)
  claim @is_valid(barrier)

  proof model.steps_keep_it_valid(@world(), barrier, @bounds, step)
  match step {
    :write(writer, slot, value) => @write(barrier, @stack_of(writer), slot, value)
    :allocate(writer, slot, name) => {
      @create(name, if @is_marking { barrier.new_color } else { :white })
      @write(barrier, @stack_of(writer), slot, name)
    }
    :start if @bounds.threads is not none => @is_marking = true
    :start | :rescan => @mark_roots()
    :scan_stack(thread) => @scan_stack(thread)
    :scan(name) => @scan(name)
    :scan_field(name, field) => @scan_field(barrier, name, field)
    :sweep => @sweep()
  }
}

// Returns a shortest chain of references from a root to each reachable object.
pub fn Heap.paths(self) -> Map<Name, List<Slot>> {
  claim if @is_well_formed() {
    every name, _ in result { 0 <= name < @bounds.objects and @world().reaches(name + 1) }
  }

  claim if @is_well_formed() {
    every name in 0..@bounds.objects {
      if @world().reaches(name + 1) { result.has(name) }
    }
  }

  spec world = @world()
  proof model.reaches_nil(world)
  var paths = Map<Name, List<Slot>>(), found = List<Name>(), done = 0
  for root in 0..@roots.size {
    invariant if @is_well_formed() {
      lists_reached(world, found, paths) and has_held(world, found, nil, root)
    }

    @follow([], :root(root), edit found, edit paths)
  }

  while done < found.size {
    invariant if @is_well_formed() {
      every i in 0..done { found[i] < @bounds.objects }
    }

    invariant if @is_well_formed() {
      lists_reached(world, found, paths)
        and has_held(world, found, nil, @bounds.roots)
        and every i in 0..done { has_held(world, found, found[i] + 1, @bounds.fields) }
    }

    holder = found[done]
    for field in 0..@bounds.fields {
      invariant if @is_well_formed() {
        lists_reached(world, found, paths)
          and has_held(world, found, nil, @bounds.roots)
          and has_held(world, found, holder + 1, field)
          and every i in 0..done { has_held(world, found, found[i] + 1, @bounds.fields) }
      }

      @follow(copy paths[holder], :field(holder, field), edit found, edit paths)
    }

    done += 1
  }

  prove if @is_well_formed() {
    every name in 0..@bounds.objects {
      if world.reaches(name + 1) { found.has(name) }
    }
  } by {
    spec set = [nil] + found.map(name => name + 1)
    prove every name in found { set.has(name + 1) }
    model.closed_has_reached(world, set)
  }

  paths
}

fn Heap.follow(
  self,
  path: [Slot],
  slot: Slot,
  edit found: List<Name>,
  edit paths: Map<Name, List<Slot>>,
) {
  if @read(slot) is some(name) and not paths.has(name) {
    found.push(name)
    paths[name] = path + [slot]
  }
}

pub fn Heap.read(self, slot: Slot) -> Name? {
  claim if @is_well_formed() {
    is_name(result) and ref_of(result) == @world().held(holder_of(slot), index_of(slot))
  }

  match slot {
    :root(root) => @roots[root]
    :field(name, field) => @objects[name].fields[field]
  }
}

fn Heap.is_gray(self, name: Name) -> Bool { @objects.get(name)?.color == :gray }

fn Heap.can_write(self, writer: Writer, slot: Slot) -> Bool {
  proved require @is_well_formed()
  claim result == @world().can_write(writer, slot)

  can_act = match writer {
    :program => not @is_marking or @bounds.threads is none
    :thread(thread) => @is_marking and 0 <= thread < @bounds.thread_count()
  }

  can_act and match slot {
    :root(root) => 0 <= root < @bounds.roots and @has_root(writer, root)
    :field(name, field) => @reaches(writer, name) and 0 <= field < @bounds.fields
  }
}

fn Heap.has_root(self, writer: Writer, root: Int) -> Bool {
  claim if 0 <= root < @bounds.roots { result == @world().has_root(writer, root) }

  :thread(thread) = writer else return true

  // The searches use roots_per_thread, so a replay works that out for itself.
  root / (@bounds.roots / @bounds.thread_count()) == thread
}

fn Heap.reaches(self, writer: Writer, name: Name) -> Bool {
  proved require @is_well_formed()
  claim result == (0 <= name < @bounds.objects and @world().seen_by(writer).reaches(name + 1))

  @seen_by(writer).paths().has(name)
}

// The same heap, but for nil in the other threads' roots.
fn Heap.seen_by(self, writer: Writer) -> Heap {
  proved require @is_well_formed()
  claim result.has_become(@world().seen_by(writer), @bounds)

  proof model.view_shows(@world(), @bounds, writer)
  var seen = copy self
  for root, edit held in seen.roots {
    if not @has_root(writer, root) { held = none }
  }

  seen
}

fn Heap.stack_of(self, writer: Writer) -> Stack {
  claim if @is_well_formed() { result == @world().stack_of(writer) }

  if writer is :thread(thread) and not @scanned[thread] { :unscanned } else { :scanned }
}

fn Heap.create(edit self, name: Name, color: Color) {
  proved require @is_well_formed() and 0 <= name < @bounds.objects
  proved require every index in 0..@bounds.fields { @world().held(name + 1, index) == nil }
  claim @has_become((old self).world().painted(name + 1, model.code_of(color)), old @bounds)

  @objects[name] = Object { color, fields: List.filled(@bounds.fields, none) }
}

fn Heap.mark_roots(edit self) {
  proved require @is_well_formed()
  claim @has_become(
    World { ..(old self).world().with_held_shaded(nil), is_marking: true },
    old @bounds,
  )

  @is_marking = true
  @shade_each(copy @roots)
}

fn Heap.scan_stack(edit self, thread: Int) {
  proved require @is_well_formed()
  claim @has_become((old self).world().with_stack_scanned(thread), old @bounds)

  own = @seen_by(:thread(thread))
  spec before = @world()
  spec view = before.seen_by(:thread(thread))
  prove own.world() == view
  prove every object in 1..@bounds.objects + 1 {
    view.holds(nil, object) == own.roots.has(object - 1)
  }

  @shade_each(own.roots)
  @scanned[thread] = true
  prove every object in 0..@bounds.objects + 1 {
    @color_of(object) == before.shade_if(view.holds(nil, object), object)
  }
}

fn Heap.scan(edit self, name: Name) {
  proved require @is_well_formed() and @objects.has(name)
  claim @has_become(
    (old self).world().with_held_shaded(name + 1).painted(name + 1, layout.black),
    old @bounds,
  )

  spec before = @world()
  spec held = @objects[name].fields
  prove every object in 1..@bounds.objects + 1 {
    before.holds(name + 1, object) == held.has(object - 1)
  }

  @shade_each(copy @objects[name].fields)
  @objects[name].color = :black
  prove every object in 0..@bounds.objects + 1 {
    @color_of(object)
      == if object == name + 1 {
        layout.black
      } else {
        before.shade_if(before.holds(name + 1, object), object)
      }
  }
}

fn Heap.scan_field(edit self, barrier: Barrier, name: Name, field: Int) {
  proved require @is_well_formed()
  claim @has_become((old self).world().with_field_scanned(barrier, name + 1, field), old @bounds)

  is_last = field == @bounds.fields - 1
  turns_black = if barrier.scan() == :black_first { field == 0 } else { is_last }
  @shade(@objects[name].fields[field])
  if turns_black { @objects[name].color = :black }
  @cursor = if is_last { none } else { (name, field + 1) }
}

fn Heap.shade_each(edit self, references: [Name?]) {
  claim @is_recolored(old self)
  claim every name, object in @objects {
    was = (old self).objects[name].color
    object.color == if was == :white and references.has(name) { :gray } else { was }
  }

  for at, held in references {
    invariant @is_recolored(old self)
    invariant every name, object in @objects {
      was = (old self).objects[name].color
      object.color == if was == :white and references[..at].has(name) { :gray } else { was }
    }

    @shade(held)
  }
}

fn Heap.write(edit self, barrier: Barrier, stack: Stack, slot: Slot, value: Name?) {
  proved require @is_well_formed() and is_name(value)
  claim @has_become(
    (old self).world().written(barrier, stack, holder_of(slot), index_of(slot), ref_of(value)),
    old @bounds,
  )

  if @is_marking { @run_barrier(barrier, stack, slot, value) }
  match slot {
    :root(root) => @roots[root] = value
    :field(name, field) => @objects[name].fields[field] = value
  }
}

// Rows are matched against the colors from before any of them has marked anything.
fn Heap.run_barrier(edit self, barrier: Barrier, stack: Stack, slot: Slot, value: Name?) {
  proved require @is_well_formed() and is_name(value) and @is_marking
  claim @is_recolored(old self)
  claim every object in 0..@bounds.objects + 1 {
    before = (old self).world()
    held = before.held(holder_of(slot), index_of(slot))
    @color_of(object)
      == before.color_after_write(barrier, stack, holder_of(slot), held, ref_of(value), object)
  }

  overwritten = @read(slot)
  holder: Holder = if slot is :field(name, _) { @objects[name].color.as_holder() } else { :root }
  marks = marks_for(barrier, stack, holder, @target(overwritten), @target(value))
  if marks.has(:old_target) { @shade(overwritten) }
  if marks.has(:new_target) { @shade(value) }
  if marks.has(:holder) and slot is :field(name, _) { @objects[name].color = :gray }
}

// The searches use Barrier.marks. If this did too, a slip there would pass the replay.
fn marks_for(
  barrier: Barrier,
  stack: Stack,
  holder: Holder,
  old: Target,
  new: Target,
) -> List<Mark> {
  claim every mark: Mark {
    result.has(mark) == model.has_row(barrier, mark, stack, holder, old, new)
  }

  var marks = List<Mark>()
  for row in barrier.rows {
    if row.stacks.has(stack)
        and row.holders.has(holder)
        and row.old_targets.has(old)
        and row.new_targets.has(new) {
      marks.extend(row.marks)
    }
  }

  marks
}

fn Heap.target(self, held: Name?) -> Target {
  claim if @is_well_formed() { result == model.target_word(@world().color(ref_of(held))) }

  if held is some(name) { @objects[name].color.as_target() } else { :nil }
}

fn Heap.shade(edit self, held: Name?) {
  if held is some(name) and @objects[name].color == :white { @objects[name].color = :gray }
}

// A reference to a freed object becomes nil. Unless an object was lost, only garbage holds one.
fn Heap.sweep(edit self) {
  proved require @is_well_formed()
  claim @has_become((old self).world().swept(), old @bounds)

  spec before = @world()
  @objects.retain((_, object) => object.color != :white)
  kept = @objects.keys()
  prove every name in 0..@bounds.objects { kept.has(name) == before.survives(name + 1) }
  prove every name in kept { 0 <= name < @bounds.objects }
  forget_freed(edit @roots, kept)
  whiten(edit @objects, kept)
  @is_marking = false
  @scanned = List.filled(@bounds.thread_count(), false)
  prove every object in 0..@bounds.objects + 1 {
    @color_of(object) == if before.survives(object) { layout.white } else { free }
  }

  prove every index in 0..@bounds.roots {
    @held_by(nil, index) == before.held_after_sweep(nil, index)
  } by {
    prove before.held(nil, index) == ref_of((old self).roots[index])
  }

  prove every holder in 1..@bounds.objects + 1 {
    every index in 0..@bounds.fields {
      @held_by(holder, index) == before.held_after_sweep(holder, index)
    }
  } by {
    prove @objects.has(holder - 1) == before.survives(holder)
    prove before.held(holder, index) == (old self).held_by(holder, index)
  }
}

fn whiten(edit objects: Map<Name, Object>, kept: [Name]) {
  claim every name: Name { objects.has(name) == (old objects).has(name) }
  claim every name, object in objects {
    object.color == :white and keeps_just(object.fields, (old objects)[name].fields, kept)
  }

  for _, edit object in objects {
    object.color = :white
    forget_freed(edit object.fields, kept)
  }
}

fn forget_freed(edit references: [Name?], kept: [Name]) {
  claim keeps_just(references, old references, kept)

  for edit held in references {
    if held is some(name) and not kept.has(name) { held = none }
  }
}
