// What README.md says that the program and the collector do, for claims to refer to. None of it is
// built. Other code is proved to follow it, so it mustn't call that code.
part proofs/model

import ./barrier { Barrier, Color, Holder, Mark, Stack, Target }
import ./heap { Bounds, Name, Slot, Step, Writer }
import ./layout { black, free, gray, nil, white }

// Objects are numbered from 1, as in a Ref. Number 0 is nil, which has no color. Where it's the
// holder, it stands for the roots.
pub spec data World {
  is_marking: Bool,
  scanning: Int,  // the object that's partly scanned, or nil
  next_field: Int,
  colors: [Int],
  slots: [[Int]],   // by holder
  scanned: [Bool],  // by thread. There are none if the roots are all read together.
}

pub spec fn empty(bounds: Bounds) -> World {
  numbers = range_list(0, bounds.objects + 1)
  World {
    is_marking: false,
    scanning: nil,
    next_field: 0,
    colors: numbers.map(_ => free),
    slots: numbers.map(holder => range_list(0, width(bounds, holder)).map(_ => nil)),
    scanned: range_list(0, bounds.threads else 0).map(_ => false),
  }
}

pub spec fn width(bounds: Bounds, holder: Int) -> Int {
  if holder == nil { bounds.roots } else { bounds.fields }
}

pub spec fn World.color(self, object: Int) -> Int { @colors.get(object) else free }

pub spec fn World.slots_of(self, holder: Int) -> [Int] { @slots.get(holder) else [] }

pub spec fn World.held(self, holder: Int, index: Int) -> Int {
  @slots_of(holder).get(index) else nil
}

pub spec fn World.holds(self, holder: Int, object: Int) -> Bool {
  any index in 0..@slots_of(holder).size { @held(holder, index) == object }
}

pub spec fn World.threads(self) -> Int { @scanned.size }

pub spec fn World.is_scanned(self, thread: Int) -> Bool { @scanned.get(thread) else false }

// The threads have equal shares of the roots, which are numbered straight through.
pub spec fn owner(root: Int, roots: Int, threads: Int) -> Int {
  opaque

  // With at most four roots, only two threads can have several each.
  claim if 0 <= root < roots <= 4 and can_share(roots, threads) {
    result == if threads <= 1 { 0 } else if threads == roots { root } else { root / 2 }
  }

  if 0 < threads <= roots { root / (roots / threads) } else { 0 }
}

pub spec fn can_share(roots: Int, threads: Int) -> Bool {
  threads == 0 or (0 < threads <= roots and roots % threads == 0)
}

pub spec fn World.has_root(self, writer: Writer, root: Int) -> Bool {
  match writer {
    :program => true
    :thread(thread) => owner(root, @slots_of(nil).size, @threads()) == thread
  }
}

// The same world, but for nil in the other threads' roots.
pub spec fn World.seen_by(self, writer: Writer) -> World {
  World {
    ..self,
    slots: @numbers().map(each => {
      @indexes(each)
        .map(i => if each == nil and not @has_root(writer, i) { nil } else { @held(each, i) })
    }),
  }
}

// Without threads, marking has read every root by the time that it starts.
pub spec fn World.stack_of(self, writer: Writer) -> Stack {
  if writer is :thread(thread) and not @is_scanned(thread) { :unscanned } else { :scanned }
}

pub spec data Hops { count: Int }

// A chain of references leads to it from a root. The program can always use nil and the roots.
pub spec fn World.reaches(self, object: Int) -> Bool {
  opaque

  any hops: Hops { @reaches_within(object, hops.count) }
}

spec fn World.reaches_within(self, object: Int, hops: Int) -> Bool {
  decreases hops

  if object == nil { return true }
  hops > 0 and any holder in 0..@slots.size {
    @holds(holder, object) and @reaches_within(holder, hops - 1)
  }
}

pub spec fn World.allows(self, barrier: Barrier, step: Step) -> Bool {
  match step {
    :write(writer, slot, value) => {
      @can_write(writer, slot) and @seen_by(writer).reaches(ref_of(value)) and value != -1
    }
    :allocate(writer, slot, name) => {
      @can_write(writer, slot) and 0 <= name < @colors.size - 1 and @color(name + 1) == free
    }
    :start => not @is_marking
    :scan_stack(thread) => {
      @is_marking and @scanning == nil and 0 <= thread < @threads() and not @is_scanned(thread)
    }
    :scan(name) => barrier.scan() == :whole and @color(name + 1) == gray
    :scan_field(name, field) => {
      if field == 0 {
        barrier.scan() != :whole and @scanning == nil and @color(name + 1) == gray
      } else {
        @scanning != nil and @scanning == name + 1 and @next_field == field
      }
    }
    :rescan => @is_drained() and @needs_rescan(barrier)
    :sweep => @is_drained() and not @needs_rescan(barrier)
  }
}

// If there are threads, each write during marking is one thread's.
pub spec fn World.can_act(self, writer: Writer) -> Bool {
  match writer {
    :program => not @is_marking or @threads() == 0
    :thread(thread) => @is_marking and 0 <= thread < @threads()
  }
}

pub spec fn World.can_write(self, writer: Writer, slot: Slot) -> Bool {
  @can_act(writer)
    and (if slot is :root(root) { @has_root(writer, root) } else { holder_of(slot) > nil })
    and @seen_by(writer).reaches(holder_of(slot))
    and 0 <= index_of(slot) < @slots_of(holder_of(slot)).size
}

pub spec fn World.is_drained(self) -> Bool {
  @is_marking
    and @scanning == nil
    and (every thread in 0..@threads() { @is_scanned(thread) })
    and every object in 0..@colors.size { @color(object) != gray }
}

pub spec fn World.needs_rescan(self, barrier: Barrier) -> Bool {
  barrier.rescans_roots and any root in 0..@slots_of(nil).size { @color(@held(nil, root)) == white }
}

pub spec fn World.after(self, barrier: Barrier, step: Step) -> World {
  match step {
    :write(writer, slot, value) => {
      @written(barrier, @stack_of(writer), holder_of(slot), index_of(slot), ref_of(value))
    }
    :allocate(writer, slot, name) => {
      color = if @is_marking { code_of(barrier.new_color) } else { white }
      @painted(name + 1, color)
        .written(barrier, @stack_of(writer), holder_of(slot), index_of(slot), name + 1)
    }
    :start if @threads() > 0 => World { ..self, is_marking: true }
    :start | :rescan => World { ..@with_held_shaded(nil), is_marking: true }
    :scan_stack(thread) => @with_stack_scanned(thread)
    :scan(name) => @with_held_shaded(name + 1).painted(name + 1, black)
    :scan_field(name, field) => @with_field_scanned(barrier, name + 1, field)
    :sweep => @swept()
  }
}

// The heap that these steps leave, and whether each was allowed in its turn.
pub spec fn run(barrier: Barrier, bounds: Bounds, steps: [Step]) -> World {
  last = steps.last() else return empty(bounds)
  run(barrier, bounds, steps[..steps.size - 1]).after(barrier, last)
}

pub spec fn can_run(barrier: Barrier, bounds: Bounds, steps: [Step]) -> Bool {
  every i in 0..steps.size { run(barrier, bounds, steps[..i]).allows(barrier, steps[i]) }
}

// Every step is allowed, and the last one frees an object that was reachable just before it.
pub spec fn loses(barrier: Barrier, bounds: Bounds, steps: [Step], object: Int) -> Bool {
  steps.size > 0
    and object != nil
    and can_run(barrier, bounds, steps)
    and run(barrier, bounds, steps[..steps.size - 1]).reaches(object)
    and run(barrier, bounds, steps).color(object) == free
}

pub spec fn is_safe(barrier: Barrier, bounds: Bounds) -> Bool {
  every steps: List<Step> {
    every object: Int { not loses(barrier, bounds, steps, object) }
  }
}

// No ordering of this many steps, or fewer, loses an object.
pub spec fn is_safe_for(barrier: Barrier, bounds: Bounds, length: Int) -> Bool {
  every steps: List<Step> {
    every object: Int {
      steps.size > length or not loses(barrier, bounds, steps, object)
    }
  }
}

pub spec fn World.painted(self, object: Int, color: Int) -> World {
  World {
    ..self,
    colors: @numbers().map(each => if each == object { color } else { @color(each) }),
  }
}

pub spec fn World.written(
  self,
  barrier: Barrier,
  stack: Stack,
  holder: Int,
  index: Int,
  new: Int,
) -> World {
  old = @held(holder, index)
  World {
    ..self,
    colors: @numbers().map(each => @color_after_write(barrier, stack, holder, old, new, each)),
    slots: @numbers().map(each => {
      @indexes(each).map(i => if each == holder and i == index { new } else { @held(each, i) })
    }),
  }
}

// Rows are matched by the colors from before the write.
pub spec fn World.color_after_write(
  self,
  barrier: Barrier,
  stack: Stack,
  holder: Int,
  old: Int,
  new: Int,
  object: Int,
) -> Int {
  (a, b, c) = (@color(holder), @color(old), @color(new))
  is_white = @color(object) == white
  is_marked = (object == holder and holder != nil and calls_for(barrier, :holder, stack, a, b, c))
    or (object == old and is_white and calls_for(barrier, :old_target, stack, a, b, c))
    or (object == new and is_white and calls_for(barrier, :new_target, stack, a, b, c))
  if @is_marking and is_marked { gray } else { @color(object) }
}

pub spec fn World.with_held_shaded(self, holder: Int) -> World {
  World { ..self, colors: @numbers().map(each => @shade_if(@holds(holder, each), each)) }
}

pub spec fn World.with_stack_scanned(self, thread: Int) -> World {
  World {
    ..self,
    colors: @seen_by(:thread(thread)).with_held_shaded(nil).colors,
    scanned: range_list(0, @threads()).map(each => each == thread or @is_scanned(each)),
  }
}

pub spec fn World.shade_if(self, is_marked: Bool, object: Int) -> Int {
  if is_marked and @color(object) == white { gray } else { @color(object) }
}

pub spec fn World.with_field_scanned(self, barrier: Barrier, object: Int, field: Int) -> World {
  is_last = field == @slots_of(object).size - 1
  turns_black = if barrier.scan() == :black_first { field == 0 } else { is_last }
  World {
    ..self,
    scanning: if is_last { nil } else { object },
    next_field: if is_last { 0 } else { field + 1 },
    colors: @numbers().map(each => {
      if each == object and turns_black {
        black
      } else {
        @shade_if(each == @held(object, field), each)
      }
    }),
  }
}

// A reference to a freed object becomes nil.
pub spec fn World.swept(self) -> World {
  World {
    ..self,
    is_marking: false,
    colors: @numbers().map(each => if @survives(each) { white } else { free }),
    slots: @numbers().map(each => @indexes(each).map(i => @held_after_sweep(each, i))),
    scanned: range_list(0, @threads()).map(_ => false),
  }
}

pub spec fn World.survives(self, object: Int) -> Bool {
  @color(object) != free and @color(object) != white
}

pub spec fn World.held_after_sweep(self, holder: Int, index: Int) -> Int {
  held = @held(holder, index)
  if (holder == nil or @survives(holder)) and @survives(held) { held } else { nil }
}

// The next step could be a sweep that frees a reachable object.
pub spec fn World.is_doomed(self, barrier: Barrier) -> Bool {
  @allows(barrier, :sweep)
    and any object in 1..@colors.size { @reaches(object) and @color(object) == white }
}

// What every step keeps true. Colors, the cursor and scanned stacks are only for marking.
pub spec fn World.is_valid(self, barrier: Barrier, bounds: Bounds) -> Bool {
  darkest = if @is_marking { black } else { white }
  is_scanning = @is_marking and barrier.scan() != :whole and @color(@scanning) != free
  @has_size(bounds)
    and @has_no_stray_references(bounds)
    and @color(nil) == free
    and (@is_marking or every thread in 0..@threads() { not @is_scanned(thread) })
    and (every object in 0..@colors.size { free <= @color(object) <= darkest })
    and if @scanning == nil {
      @next_field == 0
    } else {
      is_scanning and 0 < @next_field < bounds.fields
    }
}

// Nothing holds a free object, and a free one holds nothing.
pub spec fn World.has_no_stray_references(self, bounds: Bounds) -> Bool {
  every holder in 0..@colors.size {
    every index in 0..width(bounds, holder) {
      held = @held(holder, index)
      held == nil or (@color(held) != free and (holder == nil or @color(holder) != free))
    }
  }
}

// Neither a slot nor the cursor holds a number beyond the last object.
pub spec fn World.is_in_range(self, bounds: Bounds) -> Bool {
  0 <= @scanning <= bounds.objects and every holder in 0..bounds.objects + 1 {
    every index in 0..width(bounds, holder) { 0 <= @held(holder, index) <= bounds.objects }
  }
}

pub spec fn World.has_size(self, bounds: Bounds) -> Bool {
  @colors.size == bounds.objects + 1
    and @slots.size == bounds.objects + 1
    and @threads() == (bounds.threads else 0)
    and every holder in 0..@colors.size { @slots_of(holder).size == width(bounds, holder) }
}

spec fn World.numbers(self) -> [Int] { range_list(0, @colors.size) }

spec fn World.indexes(self, holder: Int) -> [Int] { range_list(0, @slots_of(holder).size) }

pub spec fn ref_of(held: Name?) -> Int {
  if held is some(name) { name + 1 } else { nil }
}

pub spec fn holder_of(slot: Slot) -> Int {
  if slot is :field(name, _) { name + 1 } else { nil }
}

pub spec fn index_of(slot: Slot) -> Int {
  match slot {
    :root(index) | :field(_, index) => index
  }
}

// Some row has this mark, and matches a write like this.
pub spec fn has_row(
  barrier: Barrier,
  mark: Mark,
  stack: Stack,
  holder: Holder,
  old: Target,
  new: Target,
) -> Bool {
  any row in barrier.rows {
    row.stacks.has(stack)
      and row.holders.has(holder)
      and row.old_targets.has(old)
      and row.new_targets.has(new)
      and row.marks.has(mark)
  }
}

// The same, by the codes of the colors.
pub spec fn calls_for(
  barrier: Barrier,
  mark: Mark,
  stack: Stack,
  holder: Int,
  old: Int,
  new: Int,
) -> Bool {
  has_row(barrier, mark, stack, holder_word(holder), target_word(old), target_word(new))
}

pub spec fn holder_word(color: Int) -> Holder {
  match color {
    layout.white => :white
    layout.gray => :gray
    layout.black => :black
    else => :root
  }
}

pub spec fn target_word(color: Int) -> Target {
  match color {
    layout.white => :white
    layout.gray => :gray
    layout.black => :black
    else => :nil
  }
}

pub spec fn code_of(color: Color) -> Int {
  match color {
    :white => white
    :gray => gray
    :black => black
  }
}
