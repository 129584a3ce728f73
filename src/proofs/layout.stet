// How a packed state stands for one of the model's worlds, and what writing some bits does to it.
part of layout

pub spec fn Layout.world(self, state: State) -> World {
  opaque

  claim result.has_size(@bounds()) and result.is_marking == is_marking_in(state)
  claim result.scanning == three_bits(state, cursor_at) and result.next_field == two_bits(state, 4)
  claim every thread in 0..@thread_count() {
    result.is_scanned(thread) == is_scanned_in(state, thread)
  }

  claim every object in 0..@objects + 1 { result.color(object) == @color_of(state, object) }
  claim every holder in 0..@objects + 1 {
    every index in 0..@width(holder) {
      result.held(holder, index) == @held_by(state, holder, index)
    }
  }

  numbers = range_list(0, @objects + 1)
  World {
    is_marking: is_marking_in(state),
    scanning: three_bits(state, cursor_at),
    next_field: two_bits(state, 4),
    colors: numbers.map(object => @color_of(state, object)),
    slots: numbers.map(holder => {
      range_list(0, @width(holder)).map(index => @held_by(state, holder, index))
    }),
    scanned: range_list(0, @thread_count()).map(thread => is_scanned_in(state, thread)),
  }
}

pub spec fn Layout.width(self, holder: Int) -> Int {
  if holder == nil { @roots } else { @fields }
}

pub spec fn Layout.is_slot(self, holder: Int, index: Int) -> Bool {
  0 <= holder <= @objects and 0 <= index < @width(holder)
}

// Neither a slot nor the cursor holds a Ref beyond the last object.
pub spec fn Layout.is_in_range(self, state: State) -> Bool {
  three_bits(state, cursor_at) <= @objects and every holder in 0..@objects + 1 {
    every index in 0..@width(holder) { @held_by(state, holder, index) <= @objects }
  }
}

pub spec fn Layout.color_of(self, state: State, object: Int) -> Int {
  if 1 <= object <= @objects { two_bits(state, @record_at(object)) } else { free }
}

pub spec fn Layout.held_by(self, state: State, holder: Int, index: Int) -> Int {
  three_bits(state, @slot_at(holder, index))
}

pub spec fn Layout.record_at(self, object: Int) -> Int {
  opaque

  claim if 1 <= object <= @objects {
    6 + 3 * @roots <= result <= 62 - 3 * @fields - @thread_count()
  }

  6 + 3 * @roots + (object - 1) * (2 + 3 * @fields)
}

pub spec fn Layout.slot_at(self, holder: Int, index: Int) -> Int {
  if holder == nil { 6 + 3 * index } else { @record_at(holder) + 2 + 3 * index }
}

pub spec fn is_marking_in(state: State) -> Bool {
  opaque

  state & 1 == 1
}

pub spec fn is_scanned_in(state: State, thread: Int) -> Bool {
  opaque

  0 <= thread < 4 and (state >> (63 - thread)) & 1 == 1
}

pub spec fn three_bits(state: State, at: Int) -> Int {
  opaque

  claim 0 <= result <= 7

  if 0 <= at < 64 { Int((state >> at) & 7) } else { 0 }
}

pub spec fn two_bits(state: State, at: Int) -> Int {
  opaque

  claim 0 <= result <= 3

  if 0 <= at < 64 { Int((state >> at) & 3) } else { 0 }
}

// Only the bits in this range may differ.
pub spec fn differ_within(a: State, b: State, from: Int, to: Int) -> Bool {
  (from == 0 or is_marking_in(a) == is_marking_in(b))
    and (every thread in 0..4 {
      if to <= 63 - thread { is_scanned_in(a, thread) == is_scanned_in(b, thread) }
    })
    and (every at in 0..64 {
      if at + 3 <= from or to <= at { three_bits(a, at) == three_bits(b, at) }
    })
    and (every at in 0..64 {
      if at + 2 <= from or to <= at { two_bits(a, at) == two_bits(b, at) }
    })
}

pub spec fn Layout.have_same_header(self, a: State, b: State) -> Bool {
  is_marking_in(a) == is_marking_in(b)
    and three_bits(a, cursor_at) == three_bits(b, cursor_at)
    and two_bits(a, 4) == two_bits(b, 4)
    and @have_same_stacks(a, b)
}

pub spec fn Layout.have_same_stacks(self, a: State, b: State) -> Bool {
  every thread in 0..@thread_count() { is_scanned_in(a, thread) == is_scanned_in(b, thread) }
}

pub spec fn Layout.have_same_slots(self, a: State, b: State) -> Bool {
  every holder in 0..@objects + 1 {
    every index in 0..@width(holder) { @held_by(a, holder, index) == @held_by(b, holder, index) }
  }
}

pub spec fn Layout.have_same_colors(self, a: State, b: State) -> Bool {
  every object in 0..@objects + 1 { @color_of(a, object) == @color_of(b, object) }
}

pub spec fn has_ref(refs: Refs, object: Int) -> Bool {
  opaque

  0 <= object < 32 and (refs >> object) & 1 == 1
}

proof fn records_are_apart(layout: Layout, a: Int, b: Int) {
  about layout.record_at(a), layout.record_at(b)
  claim if 1 <= a < b <= layout.objects {
    layout.record_at(a) + 2 + 3 * layout.fields <= layout.record_at(b)
  }
}

pub proof fn zero_is_blank() {
  claim not is_marking_in(0)
    and (every thread in 0..4 { not is_scanned_in(0, thread) })
    and every at in 0..64 { three_bits(0, at) == 0 and two_bits(0, at) == 0 }
}

pub proof fn no_refs() {
  claim every each in 0..32 { not has_ref(0, each) }
}

// Only this object's color and fields may differ.
pub spec fn Layout.differ_only_in(self, a: State, b: State, object: Int) -> Bool {
  @have_same_header(a, b) and every other in 0..@objects + 1 {
    other == object
      or (@color_of(a, other) == @color_of(b, other) and every index in 0..@width(other) {
        @held_by(a, other, index) == @held_by(b, other, index)
      })
  }
}

pub proof fn stays_in_record(layout: Layout, a: State, b: State, object: Int) {
  require 1 <= object <= layout.objects
  require differ_within(
    a,
    b,
    layout.record_at(object),
    layout.record_at(object) + 2 + 3 * layout.fields,
  )
  claim layout.differ_only_in(a, b, object)
}
