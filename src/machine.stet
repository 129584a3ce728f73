// The steps of the program and the collector, on packed states. heap.stet has the same rules in
// their plain form.
part proofs/machine

import ./barrier { Barrier, Holder, Scan, Stack, Target }
import ./heap { Name, Slot, Step, Writer }
import ./layout {
  ColorCode, Layout, Ref, Refs, State, black, cursor, free, gray, has, has_ref, is_empty,
  is_marking, is_scanned, nil, overlap, take_first, without, white, with_cursor, with_if,
  with_marking,
}
import ./model { World, holder_of, index_of, ref_of }
import ./symmetry

pub data Marks { holder: Bool, old_target: Bool, new_target: Bool }

// A root and nil have no color, so they take the code that a free object has.
const holders_by_code: [Holder; 4] = [:root, :white, :gray, :black]
const targets_by_code: [Target; 4] = [:nil, :white, :gray, :black]

pub type Machine {
  pub readonly layout: Layout,
  // By the writer's stack, and then the colors of the holder, the old target and the new one, which
  // have 2 bits each.
  marks: [Marks; 128],
  pub readonly new_color: ColorCode,
  pub readonly rescans_roots: Bool,
  pub readonly scan: Scan,
  pub readonly barrier: ProofOnly<Barrier>,
}
  claim @new_color == model.code_of(@barrier.new_color)
  claim @rescans_roots == @barrier.rescans_roots and @scan == @barrier.scan()
  claim every i in 0..128 {
    are_marks(
      @marks[i],
      @barrier,
      if i < 64 { :scanned } else { :unscanned },
      i / 16 % 4,
      i / 4 % 4,
      i % 4,
    )
  }

pub spec fn are_marks(
  marks: Marks,
  barrier: Barrier,
  stack: Stack,
  holder: Int,
  old: Int,
  new: Int,
) -> Bool {
  marks.holder == model.calls_for(barrier, :holder, stack, holder, old, new)
    and marks.old_target == model.calls_for(barrier, :old_target, stack, holder, old, new)
    and marks.new_target == model.calls_for(barrier, :new_target, stack, holder, old, new)
}

pub fn Machine.new(barrier: Barrier, layout: Layout) -> Machine {
  claim result.barrier == barrier and result.layout == layout

  var marks = [Marks { holder: false, old_target: false, new_target: false }; 128]
  for i, edit entry in marks {
    stack: Stack = if i < 64 { :scanned } else { :unscanned }
    holder = holders_by_code[(i >> 4) & 3]
    old_target = targets_by_code[(i >> 2) & 3]
    new_target = targets_by_code[i & 3]
    entry = Marks {
      holder: barrier.marks(:holder, stack, holder, old_target, new_target),
      old_target: barrier.marks(:old_target, stack, holder, old_target, new_target),
      new_target: barrier.marks(:new_target, stack, holder, old_target, new_target),
    }
  }

  new_color = match barrier.new_color {
    :white => white
    :gray => gray
    :black => black
  }

  Machine {
    layout,
    marks,
    new_color,
    rescans_roots: barrier.rescans_roots,
    scan: barrier.scan(),
    barrier: proof_only(barrier),
  }
}

pub inline fn Machine.marks_for(
  self,
  stack: Stack,
  holder: ColorCode,
  old: ColorCode,
  new: ColorCode,
) -> Marks {
  claim are_marks(result, @barrier, stack, holder, old, new)

  @marks[(Int(stack == :unscanned) << 6) | (holder << 4) | (old << 2) | new]
}

// Calls visit with each step that's allowed, and the state that it leads to. A new object takes the
// first name that's free.
pub inline fn Machine.each_step(self, state: State, visit: fn(Step, State)) {
  var unused = List<State>()
  @add_steps(state, edit unused, visit)
}

// The same, but it also adds those states to the list, unless they're this one. The claims are
// about the list, since they can't follow what a closure does.
pub inline fn Machine.add_steps(
  self,
  state: State,
  edit found: List<State>,
  visit: fn(Step, State),
) {
  claim @has_grown(state, found, old found)
  claim every step: Step {
    if @is_due(state, step) { @is_listed(state, step, found) }
  }

  @add_collector_steps(state, edit found, visit)

  if @layout.threads is none or not is_marking(state) {
    @add_steps_by(state, :program, edit found, visit)
    return
  }

  for thread in 0..@layout.thread_count() {
    invariant @has_grown(state, found, old found)
    invariant every step: Step {
      if @is_due(state, step) and thread_in(step) < thread { @is_listed(state, step, found) }
    }

    @add_steps_by(state, :thread(thread), edit found, visit)
  }
}

inline fn Machine.add_steps_by(
  self,
  state: State,
  writer: Writer,
  edit found: List<State>,
  visit: fn(Step, State),
) {
  proved require @world(state).can_act(writer)
  claim @has_grown(state, found, old found)
  claim every step: Step {
    if @is_due_by(state, step, writer) { @is_listed(state, step, found) }
  }

  reachable = @reachable(@seen_by(state, writer))
  var unused = @colored(state, free)
  fresh = take_first(edit unused)
  for root in 0..@layout.roots {
    invariant @has_grown(state, found, old found)
    invariant every step: Step {
      if @is_due_by(state, step, writer) and comes_before(step, nil, root) {
        @is_listed(state, step, found)
      }
    }

    if @has_root(writer, root) {
      @add_writes(state, writer, :root(root), reachable, fresh, edit found, visit)
    }
  }

  var holders = reachable
  while take_first(edit holders) is some(holder) {
    invariant @has_grown(state, found, old found) and is_within(holders, reachable)
    invariant every step: Step {
      if @is_due_by(state, step, writer) and not has_ref(holders, holder_in(step)) {
        @is_listed(state, step, found)
      }
    }

    for field in 0..@layout.fields {
      invariant @has_grown(state, found, old found)
      invariant every step: Step {
        is_done = not has_ref(holders, holder_in(step))
          and (holder_in(step) != holder or comes_before(step, holder, field))
        if @is_due_by(state, step, writer) and is_done { @is_listed(state, step, found) }
      }

      @add_writes(state, writer, :field(holder - 1, field), reachable, fresh, edit found, visit)
    }
  }
}

inline fn Machine.add_step(
  self,
  state: State,
  step: Step,
  next: State,
  edit found: List<State>,
  visit: fn(Step, State),
) {
  // Each step that's offered is one that the model allows, and leads where it says.
  proved require if @is_valid(state) { @is_move(state, step, next) }
  claim @has_grown(state, found, old found)
  claim if @is_valid(state) { @is_listed(state, step, found) }

  proof moves_keep_it_valid(self, state, step, next)
  visit(step, next)
  if next != state { found.push(next) }
}

// Whether the next step could be a sweep that frees a reachable object.
pub fn Machine.is_doomed(self, state: State) -> Bool {
  claim if @is_valid(state) { result == @world(state).is_doomed(@barrier) }

  is_marking(state)
    and cursor(state).0 == nil
    and is_empty(@colored(state, gray))
    and @are_stacks_scanned(state)
    and not @needs_rescan(state)
    and overlap(@reachable(state), @colored(state, white))
}

inline fn Machine.add_collector_steps(
  self,
  state: State,
  edit found: List<State>,
  visit: fn(Step, State),
) {
  claim @has_grown(state, found, old found)
  claim every step: Step {
    if @is_due(state, step) and slot_in(step) is none { @is_listed(state, step, found) }
  }

  @add_stack_scans(state, edit found, visit)

  var grays = @colored(state, gray)
  (scanning, field) = cursor(state)
  if not is_marking(state) {
    next = if @layout.threads is none { @mark_roots(state) } else { with_marking(state) }
    @add_step(state, :start, next, edit found, visit)
  } else if scanning != nil {
    next = @scan_field(state, scanning, field)
    @add_step(state, :scan_field(scanning - 1, field), next, edit found, visit)
  } else if not is_empty(grays) {
    spec all = grays
    while take_first(edit grays) is some(object) {
      invariant @has_grown(state, found, old found) and is_within(grays, all)
      invariant every name in 0..7 {
        step: Step = if @scan == :whole { :scan(name) } else { :scan_field(name, 0) }
        is_done = has_ref(all, name + 1) and not has_ref(grays, name + 1)
        if @is_valid(state) and is_done { @is_listed(state, step, found) }
      }

      if @scan == :whole {
        @add_step(state, :scan(object - 1), @scan_whole(state, object), edit found, visit)
      } else {
        next = @scan_field(state, object, 0)
        @add_step(state, :scan_field(object - 1, 0), next, edit found, visit)
      }
    }
  } else if @are_stacks_scanned(state) {
    if @needs_rescan(state) {
      @add_step(state, :rescan, @mark_roots(state), edit found, visit)
    } else {
      @add_step(state, :sweep, @sweep(state), edit found, visit)
    }
  }
}

inline fn Machine.add_stack_scans(
  self,
  state: State,
  edit found: List<State>,
  visit: fn(Step, State),
) {
  claim @has_grown(state, found, old found)
  claim every thread: Int {
    if @is_due(state, :scan_stack(thread)) { @is_listed(state, :scan_stack(thread), found) }
  }

  if not is_marking(state) or cursor(state).0 != nil { return }
  for thread in 0..@layout.thread_count() {
    invariant every done in 0..thread {
      if @is_due(state, :scan_stack(done)) { @is_listed(state, :scan_stack(done), found) }
    }

    if not is_scanned(state, thread) {
      @add_step(state, :scan_stack(thread), @scan_stack(state, thread), edit found, visit)
    }
  }
}

inline fn Machine.add_writes(
  self,
  state: State,
  writer: Writer,
  slot: Slot,
  reachable: Refs,
  fresh: Ref?,
  edit found: List<State>,
  visit: fn(Step, State),
) {
  proved require if @is_valid(state) {
    @world(state).can_write(writer, slot)
      and @are_reached(@world(state).seen_by(writer), reachable)
      and @is_first_free(state, fresh)
  }

  claim @has_grown(state, found, old found)
  claim every step: Step {
    if @is_due_by(state, step, writer) and slot_in(step) == slot { @is_listed(state, step, found) }
  }

  (holder, index) = match slot {
    :root(root) => (nil, root)
    :field(name, field) => (name + 1, field)
  }

  stack = @stack_of(state, writer)
  spec view = @world(state).seen_by(writer)
  proof model.reaches_nil(view)
  prove every name: Name {
    if @is_due(state, :write(writer, slot, name)) { 0 <= name < 7 and has_ref(reachable, name + 1) }
  } by {
    model.view_is_valid(@world(state), @barrier, @layout.bounds(), writer)
    model.reached_exists(view, @barrier, @layout.bounds(), name + 1)
  }

  @add_step(
    state,
    :write(writer, slot, none),
    @write(state, stack, holder, index, nil),
    edit found,
    visit,
  )
  var values = reachable
  while take_first(edit values) is some(value) {
    invariant @has_grown(state, found, old found) and is_within(values, reachable)
    invariant if @is_valid(state) { @is_listed(state, :write(writer, slot, none), found) }
    invariant every name in 0..7 {
      is_done = has_ref(reachable, name + 1) and not has_ref(values, name + 1)
      if @is_valid(state) and is_done { @is_listed(state, :write(writer, slot, name), found) }
    }

    next = @write(state, stack, holder, index, value)
    @add_step(state, :write(writer, slot, value - 1), next, edit found, visit)
  }

  if fresh is some(new) {
    grown = @paint(state, new, if is_marking(state) { @new_color } else { white })
    @add_step(
      state,
      :allocate(writer, slot, new - 1),
      @write(grown, stack, holder, index, new),
      edit found,
      visit,
    )
  }
}

inline fn Machine.has_root(self, writer: Writer, root: Int) -> Bool {
  if writer is :thread(thread) { @layout.owner(root) == thread } else { true }
}

// The same state, but for nil in the other threads' roots.
inline fn Machine.seen_by(self, state: State, writer: Writer) -> State {
  claim @shows(result, @world(state).seen_by(writer))
  claim if @layout.is_in_range(state) { @layout.is_in_range(result) }

  proof model.view_shows(@world(state), @layout.bounds(), writer)
  var seen = state
  for root in 0..@layout.roots {
    invariant @layout.differ_only_in(seen, state, nil) and every i in 0..@layout.roots {
      is_hidden = i < root and not @world(state).has_root(writer, i)
      @layout.held_by(seen, nil, i) == if is_hidden { nil } else { @layout.held_by(state, nil, i) }
    }

    if not @has_root(writer, root) { seen = @layout.store(seen, nil, root, nil) }
  }

  seen
}

inline fn Machine.stack_of(self, state: State, writer: Writer) -> Stack {
  claim if @world(state).can_act(writer) { result == @world(state).stack_of(writer) }

  if writer is :thread(thread) and not is_scanned(state, thread) { :unscanned } else { :scanned }
}

inline fn Machine.are_stacks_scanned(self, state: State) -> Bool {
  claim result == every thread in 0..@layout.thread_count() { @world(state).is_scanned(thread) }

  for thread in 0..@layout.thread_count() {
    if not is_scanned(state, thread) { return false }
  }

  true
}

inline fn Machine.paint(self, state: State, object: Ref, color: ColorCode) -> State {
  claim if 1 <= object <= @layout.objects { @shows(result, @world(state).painted(object, color)) }

  @layout.paint(state, object, color)
}

// The holder is nil for a root.
inline fn Machine.write(
  self,
  state: State,
  stack: Stack,
  holder: Ref,
  index: Int,
  value: Ref,
) -> State {
  claim if @layout.is_in_range(state)
      and @layout.is_slot(holder, index)
      and value <= @layout.objects {
    @shows(result, @world(state).written(@barrier, stack, holder, index, value))
  }

  next = @layout.store(state, holder, index, value)
  if not is_marking(state) { return next }
  @run_barrier(next, stack, holder, @layout.held(state, holder, index), value)
}

inline fn Machine.run_barrier(
  self,
  state: State,
  stack: Stack,
  holder: Ref,
  old: Ref,
  new: Ref,
) -> State {
  claim if max(holder, max(old, new)) <= @layout.objects and layout.is_marking_in(state) {
    @is_recolored(result, state) and every object in 0..@layout.objects + 1 {
      @layout.color_of(result, object)
        == @world(state).color_after_write(@barrier, stack, holder, old, new, object)
    }
  }

  var next = state
  old_color = @color(state, old)
  new_color = @color(state, new)
  marks = @marks_for(stack, @color(state, holder), old_color, new_color)
  if marks.old_target and old_color == white { next = @layout.paint(next, old, gray) }
  if marks.new_target and new_color == white { next = @layout.paint(next, new, gray) }
  if marks.holder and holder != nil { next = @layout.paint(next, holder, gray) }
  next
}

fn Machine.scan_stack(self, state: State, thread: Int) -> State {
  claim if @layout.is_in_range(state) { @shows(result, @world(state).with_stack_scanned(thread)) }

  spec view = @world(state).seen_by(:thread(thread))
  proof model.view_shows(@world(state), @layout.bounds(), :thread(thread))
  var next = state
  for root in 0..@layout.roots {
    invariant if @layout.is_in_range(state) {
      @is_recolored(next, state) and every object in 0..@layout.objects + 1 {
        is_held = any i in 0..root { view.held(nil, i) == object }
        @layout.color_of(next, object) == @world(state).shade_if(is_held, object)
      }
    }

    if @layout.owner(root) == thread { next = @shade(next, @layout.held(state, nil, root)) }
  }

  @layout.with_scanned(next, thread, true)
}

fn Machine.scan_whole(self, state: State, object: Ref) -> State {
  claim if @layout.is_in_range(state) and 1 <= object <= @layout.objects {
    @shows(result, @world(state).with_held_shaded(object).painted(object, black))
  }

  @paint(@shade_held(state, object, @layout.fields), object, black)
}

fn Machine.scan_field(self, state: State, object: Ref, field: Int) -> State {
  claim if @layout.is_in_range(state) and object != nil and @layout.is_slot(object, field) {
    @shows(result, @world(state).with_field_scanned(@barrier, object, field))
  }

  last = @layout.fields - 1
  blackening_field = if @scan == :black_first { 0 } else { last }
  var next = @shade(state, @layout.held(state, object, field))
  if field == blackening_field { next = @layout.paint(next, object, black) }
  if field == last { with_cursor(next, nil, 0) } else { with_cursor(next, object, field + 1) }
}

fn Machine.mark_roots(self, state: State) -> State {
  claim if @layout.is_in_range(state) {
    @shows(result, World { ..@world(state).with_held_shaded(nil), is_marking: true })
  }

  with_marking(@shade_held(state, nil, @layout.roots))
}

inline fn Machine.shade_held(self, state: State, holder: Ref, count: Int) -> State {
  claim if @layout.is_in_range(state)
      and holder <= @layout.objects
      and count == @layout.width(holder) {
    @shows(result, @world(state).with_held_shaded(holder))
  }

  var next = state
  for index in 0..count {
    invariant if @layout.is_in_range(state)
        and holder <= @layout.objects
        and count == @layout.width(holder) {
      @is_recolored(next, state) and every object in 0..@layout.objects + 1 {
        is_held = any i in 0..index { @world(state).held(holder, i) == object }
        @layout.color_of(next, object) == @world(state).shade_if(is_held, object)
      }
    }

    next = @shade(next, @layout.held(state, holder, index))
  }

  next
}

fn Machine.needs_rescan(self, state: State) -> Bool {
  claim if @layout.is_in_range(state) { result == @world(state).needs_rescan(@barrier) }

  if not @rescans_roots { return false }
  for root in 0..@layout.roots {
    if @color(state, @layout.held(state, nil, root)) == white { return true }
  }

  false
}

// This copies the survivors, and their references to each other, into an empty heap.
fn Machine.sweep(self, state: State) -> State {
  claim if @is_valid(state) and @world(state).is_drained() { @shows(result, @world(state).swept()) }

  proof layout.zero_is_blank()
  kept = @colored(state, black)
  var next = @copy_kept(state, 0, nil, @layout.roots, kept)
  for object in 1..@layout.objects + 1 {
    invariant @layout.have_same_header(next, 0)
    invariant every each in 0..@layout.objects + 1 {
      @layout.color_of(next, each)
        == if each < object and has_ref(kept, each) { white } else { free }
    }

    invariant every each in 0..@layout.objects + 1 {
      every i in 0..@layout.width(each) {
        held = @layout.held_by(state, each, i)
        is_copied = each < object and (each == nil or has_ref(kept, each)) and has_ref(kept, held)
        @layout.held_by(next, each, i) == if is_copied { held } else { nil }
      }
    }

    if not has(kept, object) { continue }
    next = @copy_kept(state, @layout.paint(next, object, white), object, @layout.fields, kept)
  }

  next
}

inline fn Machine.copy_kept(
  self,
  from: State,
  to: State,
  holder: Ref,
  count: Int,
  kept: Refs,
) -> State {
  proved require holder <= @layout.objects and count == @layout.width(holder)
  claim @has_copied(result, from, to, holder, count, kept)

  var next = to
  for index in 0..count {
    held = @layout.held(from, holder, index)
    next = @layout.store(next, holder, index, if has(kept, held) { held } else { nil })
  }

  next
}

fn Machine.reachable(self, state: State) -> Refs {
  claim if @layout.is_in_range(state) { @are_reached(@world(state), result) }

  spec world = @world(state)
  proof model.reaches_nil(world)
  proof layout.no_refs()
  var found = @with_held(0, state, nil, @layout.roots), done = with_if(0, nil, true)
  loop {
    invariant has_ref(done, nil)
    invariant if @layout.is_in_range(state) {
      every each in 0..32 {
        if has_ref(found, each) { each <= @layout.objects and world.reaches(each) }
      }
    }

    invariant if @layout.is_in_range(state) {
      every each in 0..@layout.objects + 1 {
        every i in 0..@layout.width(each) {
          if has_ref(done, each) { has_ref(found, world.held(each, i)) }
        }
      }
    }

    var left = without(found, done)
    object = take_first(edit left) else break
    done = with_if(done, object, true)
    found = @with_held(found, state, object, @layout.fields)
  }

  prove if @layout.is_in_range(state) {
    every each in 1..@layout.objects + 1 {
      if world.reaches(each) { has_ref(found, each) }
    }
  } by {
    spec set = range_list(0, @layout.objects + 1).filter(one => one == nil or has_ref(found, one))
    prove every one in 0..@layout.objects + 1 {
      set.has(one) == (one == nil or has_ref(found, one))
    }

    model.closed_has_reached(world, set)
  }

  without(found, with_if(0, nil, true))
}

inline fn Machine.with_held(self, refs: Refs, state: State, holder: Ref, count: Int) -> Refs {
  claim every each in 0..32 {
    has_ref(result, each)
      == (has_ref(refs, each) or any i in 0..count { @layout.held_by(state, holder, i) == each })
  }

  var found = refs
  for index in 0..count {
    found = with_if(found, @layout.held(state, holder, index), true)
  }

  found
}

inline fn Machine.colored(self, state: State, color: ColorCode) -> Refs {
  claim every each in 0..32 {
    has_ref(result, each) == (1 <= each <= @layout.objects and @world(state).color(each) == color)
  }

  var found: Refs = 0
  for object in 1..@layout.objects + 1 {
    invariant every each in 0..32 {
      has_ref(found, each) == (1 <= each < object and @world(state).color(each) == color)
    }

    found = with_if(found, object, @layout.color(state, object) == color)
  }

  found
}

inline fn Machine.color(self, state: State, held: Ref) -> ColorCode {
  claim if held <= @layout.objects { result == @layout.color_of(state, held) }

  if held == nil { 0 } else { @layout.color(state, held) }
}

inline fn Machine.shade(self, state: State, held: Ref) -> State {
  claim if held <= @layout.objects {
    @is_recolored(result, state) and every each in 0..@layout.objects + 1 {
      was = @layout.color_of(state, each)
      @layout.color_of(result, each) == if each == held and was == white { gray } else { was }
    }
  }

  if @color(state, held) == white { @layout.paint(state, held, gray) } else { state }
}
