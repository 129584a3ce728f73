// The steps of the program and the collector, on packed states. heap.stet has the same rules in
// their plain form.
import ./barrier { Barrier, Holder, Scan, Target }
import ./heap { Slot, Step }
import ./layout {
  ColorCode, Layout, Ref, Refs, State, black, cursor, each_ref, free, gray, marking_bit, nil,
  read_ref, root_at, white, with_cursor, write_ref,
}
import ./model

pub data Marks { holder: Bool, old_target: Bool, new_target: Bool }

// A root and nil have no color, so they take the code that a free object has.
const holders_by_code: [Holder; 4] = [:root, :white, :gray, :black]
const targets_by_code: [Target; 4] = [:nil, :white, :gray, :black]

pub type Machine {
  pub readonly layout: Layout,
  marks: [Marks; 64],  // by the colors of the holder, the old target and the new one, 2 bits each
  pub readonly new_color: ColorCode,
  pub readonly rescans_roots: Bool,
  pub readonly scan: Scan,
  pub readonly barrier: ProofOnly<Barrier>,
}
  claim @new_color == model.code_of(@barrier.new_color)
  claim @rescans_roots == @barrier.rescans_roots and @scan == @barrier.scan
  claim every i in 0..64 { are_marks(@marks[i], @barrier, i / 16, i / 4 % 4, i % 4) }

pub spec fn are_marks(marks: Marks, barrier: Barrier, holder: Int, old: Int, new: Int) -> Bool {
  marks.holder == model.calls_for(barrier, :holder, holder, old, new)
    and marks.old_target == model.calls_for(barrier, :old_target, holder, old, new)
    and marks.new_target == model.calls_for(barrier, :new_target, holder, old, new)
}

pub fn Machine.new(barrier: Barrier, layout: Layout) -> Machine {
  claim result.barrier == barrier and result.layout == layout

  var marks = [Marks { holder: false, old_target: false, new_target: false }; 64]
  for i, edit entry in marks {
    holder = holders_by_code[i >> 4]
    old_target = targets_by_code[(i >> 2) & 3]
    new_target = targets_by_code[i & 3]
    entry = Marks {
      holder: barrier.marks(:holder, holder, old_target, new_target),
      old_target: barrier.marks(:old_target, holder, old_target, new_target),
      new_target: barrier.marks(:new_target, holder, old_target, new_target),
    }
  }

  new_color = match barrier.new_color {
    :white => white
    :gray => gray
    :black => black
  }

  Machine {
    layout,
    marks,
    new_color,
    rescans_roots: barrier.rescans_roots,
    scan: barrier.scan,
    barrier: proof_only(barrier),
  }
}

pub inline fn Machine.marks_for(self, holder: ColorCode, old: ColorCode, new: ColorCode) -> Marks {
  claim are_marks(result, @barrier, holder, old, new)

  @marks[(holder << 4) | (old << 2) | new]
}

// Calls visit with each step that's allowed, and the state that it leads to. A new object takes the
// first name that's free.
pub inline fn Machine.each_step(self, state: State, visit: fn(Step, State)) {
  @each_collector_step(state, visit)

  reachable = @reachable(state)
  unused = @colored(state, free)
  for root in 0..@layout.roots { @each_write(state, :root(root), reachable, unused, visit) }

  each_ref(reachable, holder => {
    for field in 0..@layout.fields {
      @each_write(state, :field(holder - 1, field), reachable, unused, visit)
    }
  })
}

// Whether the next step could be a sweep that frees a reachable object.
pub fn Machine.is_doomed(self, state: State) -> Bool {
  is_marking(state)
    and cursor(state).0 == nil
    and @colored(state, gray) == 0
    and not @needs_rescan(state)
    and @reachable(state) & @colored(state, white) != 0
}

inline fn Machine.each_collector_step(self, state: State, visit: fn(Step, State)) {
  grays = @colored(state, gray)
  (scanning, field) = cursor(state)
  if not is_marking(state) {
    visit(:start, @shade_roots(state) | marking_bit)
  } else if scanning != nil {
    visit(:scan_field(scanning - 1, field), @scan_field(state, scanning, field))
  } else if grays != 0 and @scan == :whole {
    each_ref(grays, object => visit(:scan(object - 1), @scan_whole(state, object)))
  } else if grays != 0 {
    each_ref(grays, object => visit(:scan_field(object - 1, 0), @scan_field(state, object, 0)))
  } else if @needs_rescan(state) {
    visit(:rescan, @shade_roots(state))
  } else {
    visit(:sweep, @sweep(state))
  }
}

inline fn Machine.each_write(
  self,
  state: State,
  slot: Slot,
  reachable: Refs,
  unused: Refs,
  visit: fn(Step, State),
) {
  (holder, at) = match slot {
    :root(root) => (nil, root_at(root))
    :field(name, field) => (name + 1, @layout.field_at(name + 1, field))
  }

  visit(:write(slot, none), @write(state, holder, at, nil))
  each_ref(reachable, value => visit(:write(slot, value - 1), @write(state, holder, at, value)))
  if unused != 0 {
    fresh = unused.trailing_zeros()
    grown = @layout.paint(state, fresh, if is_marking(state) { @new_color } else { white })
    visit(:allocate(slot, fresh - 1), @write(grown, holder, at, fresh))
  }
}

// The holder is nil for a root.
inline fn Machine.write(self, state: State, holder: Ref, at: Int, value: Ref) -> State {
  var next = write_ref(state, at, value)
  if not is_marking(state) { return next }

  overwritten = read_ref(state, at)
  old_color = @color(state, overwritten)
  new_color = @color(state, value)
  marks = @marks_for(@color(state, holder), old_color, new_color)
  if marks.old_target and old_color == white { next = @layout.paint(next, overwritten, gray) }
  if marks.new_target and new_color == white { next = @layout.paint(next, value, gray) }
  if marks.holder and holder != nil { next = @layout.paint(next, holder, gray) }
  next
}

fn Machine.scan_whole(self, state: State, object: Ref) -> State {
  var next = @layout.paint(state, object, black)
  for field in 0..@layout.fields {
    next = @shade(next, read_ref(state, @layout.field_at(object, field)))
  }

  next
}

fn Machine.scan_field(self, state: State, object: Ref, field: Int) -> State {
  last = @layout.fields - 1
  blackening_field = if @scan == :black_first { 0 } else { last }
  var next = @shade(state, read_ref(state, @layout.field_at(object, field)))
  if field == blackening_field { next = @layout.paint(next, object, black) }
  if field == last { with_cursor(next, nil, 0) } else { with_cursor(next, object, field + 1) }
}

fn Machine.shade_roots(self, state: State) -> State {
  var next = state
  for root in 0..@layout.roots { next = @shade(next, read_ref(state, root_at(root))) }
  next
}

fn Machine.needs_rescan(self, state: State) -> Bool {
  @rescans_roots and @shade_roots(state) != state
}

// This copies the survivors, and their references to each other, into an empty heap.
fn Machine.sweep(self, state: State) -> State {
  var next: State = 0
  kept = @colored(state, black)
  for root in 0..@layout.roots { next |= ref_if_in(kept, state, root_at(root)) }
  each_ref(kept, object => {
    next = @layout.paint(next, object, white)
    for field in 0..@layout.fields {
      next |= ref_if_in(kept, state, @layout.field_at(object, field))
    }
  })

  next
}

inline fn ref_if_in(kept: Refs, state: State, at: Int) -> State {
  held = read_ref(state, at)
  if (kept >> held) & 1 == 1 { write_ref(0, at, held) } else { 0 }
}

fn Machine.reachable(self, state: State) -> Refs {
  var found: Refs = 0, done: Refs = 1 << nil
  for root in 0..@layout.roots { found |= 1 << read_ref(state, root_at(root)) }
  while found & ~done != 0 {
    object = (found & ~done).trailing_zeros()
    done |= 1 << object
    for field in 0..@layout.fields {
      found |= 1 << read_ref(state, @layout.field_at(object, field))
    }
  }

  found & ~(1 << nil)
}

inline fn Machine.colored(self, state: State, color: ColorCode) -> Refs {
  var found: Refs = 0
  for object in 1..=@layout.objects {
    found |= u32(@layout.color(state, object) == color) << object
  }

  found
}

inline fn Machine.color(self, state: State, held: Ref) -> ColorCode {
  if held == nil { 0 } else { @layout.color(state, held) }
}

inline fn Machine.shade(self, state: State, held: Ref) -> State {
  if @color(state, held) == white { @layout.paint(state, held, gray) } else { state }
}

inline fn is_marking(state: State) -> Bool { state & marking_bit != 0 }
