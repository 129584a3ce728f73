// A whole state as one 64-bit word. From the lowest bit up, it has:
//
//   1 bit              whether the collector is marking
//   3 bits             the object that's partly scanned, if there is one
//   2 bits             that object's next field
//   3 bits a root      its reference
//   and for each object,
//     2 bits           its color, or 0 if it's free
//     3 bits a field   its reference
//
// From the highest bit down, each thread has one that's set if its stack has been scanned. The
// empty heap is 0.
part proofs/layout

import ./heap { Bounds }
import ./model { World }

pub type State = u64

// An object's name plus one, or 0 for nil.
pub type Ref = Int where 0 <= it <= 7

// A set of objects. Bit n stands for the Ref n, and bit 0 for nil.
pub type Refs = u32

pub type ColorCode = Int where 0 <= it <= 3

pub const nil = 0
pub const free = 0
pub const white = 1
pub const gray = 2
pub const black = 3

pub const ref_bits = 3
pub const color_bits = 2
pub const marking_bit: State = 1
pub const cursor_at = 1
const cursor_bits: State = 0b11_1110
const header_bits = 6

pub type ObjectCount = Int where 1 <= it <= 7
pub type FieldCount = Int where 1 <= it <= 4
pub type RootCount = Int where 1 <= it <= 4
pub type ThreadCount = Int where 1 <= it <= 4

// As in Bounds, the threads have equal shares of the roots, and there may be no threads.
pub data Layout {
  objects: ObjectCount,
  fields: FieldCount,
  roots: RootCount,
  threads: ThreadCount? = none,
}
  where bits_needed(objects, fields, roots, threads) <= 64
    and (if threads is some(count) { roots % count == 0 } else { true })

pub fn bits_needed(
  objects: ObjectCount,
  fields: FieldCount,
  roots: RootCount,
  threads: ThreadCount?,
) -> Int {
  header_bits + ref_bits * roots + objects * (color_bits + ref_bits * fields) + (threads else 0)
}

pub inline fn Layout.bounds(self) -> Bounds {
  Bounds { objects: @objects, fields: @fields, roots: @roots, threads: @threads }
}

pub inline fn Layout.thread_count(self) -> Int { @threads else 0 }

pub inline fn Layout.roots_per_thread(self) -> Int { @bounds().roots_per_thread() }

pub inline fn Layout.owner(self, root: Int) -> Int {
  claim if 0 <= root < @roots { result == model.owner(root, @roots, @thread_count()) }

  root / @roots_per_thread()
}

pub inline fn Layout.record_bits(self) -> Int { color_bits + ref_bits * @fields }

// These give the lowest bit of each part.
pub inline fn root_at(root: Int) -> Int { header_bits + ref_bits * root }

pub inline fn Layout.color_at(self, object: Ref) -> Int {
  claim result == @record_at(object)

  root_at(@roots) + (object - 1) * @record_bits()
}

pub inline fn Layout.field_at(self, object: Ref, field: Int) -> Int {
  @color_at(object) + color_bits + ref_bits * field
}

pub inline fn read_ref(state: State, at: Int) -> Ref {
  claim result == three_bits(state, at)

  Int((state >> at) & 7)
}

pub inline fn write_ref(state: State, at: Int, value: Ref) -> State {
  claim if at <= 61 {
    three_bits(result, at) == value and differ_within(result, state, at, at + 3)
  }

  (state & ~(u64(7) << at)) | (u64(value) << at)
}

// The object is nil, and the field 0, unless an object is partly scanned.
pub inline fn cursor(state: State) -> (Ref, Int) {
  claim result.0 == three_bits(state, cursor_at) and result.1 == two_bits(state, 4)

  (read_ref(state, cursor_at), Int((state >> 4) & 3))
}

pub inline fn with_cursor(state: State, object: Ref, field: Int) -> State {
  require 0 <= field < 4
  claim cursor(result) == (object, field) and differ_within(result, state, cursor_at, header_bits)

  (state & ~cursor_bits) | (u64(object) << cursor_at) | (u64(field) << 4)
}

pub inline fn Layout.color(self, state: State, object: Ref) -> ColorCode {
  claim if 1 <= object <= @objects { result == @color_of(state, object) }

  Int((state >> @color_at(object)) & 3)
}

// An object's color and fields, at the bottom of a word.
pub inline fn Layout.record(self, state: State, object: Ref) -> u64 {
  (state >> @color_at(object)) & ((u64(1) << @record_bits()) - 1)
}

pub inline fn Layout.paint(self, state: State, object: Ref, color: ColorCode) -> State {
  claim if 1 <= object <= @objects {
    @have_same_header(result, state)
      and @have_same_slots(result, state)
      and every each in 0..@objects + 1 {
        @color_of(result, each) == if each == object { color } else { @color_of(state, each) }
      }
  }

  write_color(state, @color_at(object), color)
}

inline fn write_color(state: State, at: Int, color: ColorCode) -> State {
  claim if at <= 62 {
    two_bits(result, at) == color and differ_within(result, state, at, at + 2)
  }

  (state & ~(u64(3) << at)) | (u64(color) << at)
}

// The holder is nil for a root.
pub inline fn Layout.held(self, state: State, holder: Ref, index: Int) -> Ref {
  claim result == @held_by(state, holder, index)

  read_ref(state, @held_at(holder, index))
}

pub inline fn Layout.store(self, state: State, holder: Ref, index: Int, value: Ref) -> State {
  claim if @is_slot(holder, index) {
    @have_same_header(result, state)
      and @have_same_colors(result, state)
      and every each in 0..@objects + 1 {
        every i in 0..@width(each) {
          @held_by(result, each, i)
            == if each == holder and i == index { value } else { @held_by(state, each, i) }
        }
      }
  }

  write_ref(state, @held_at(holder, index), value)
}

inline fn Layout.held_at(self, holder: Ref, index: Int) -> Int {
  if holder == nil { root_at(index) } else { @field_at(holder, index) }
}

pub inline fn is_marking(state: State) -> Bool {
  claim result == is_marking_in(state)

  state & marking_bit != 0
}

pub inline fn with_marking(state: State) -> State {
  claim is_marking_in(result) and differ_within(result, state, 0, 1)

  state | marking_bit
}

pub inline fn is_scanned(state: State, thread: Int) -> Bool {
  require 0 <= thread < 4
  claim result == is_scanned_in(state, thread)

  (state >> (63 - thread)) & 1 == 1
}

pub inline fn Layout.stack_bits(self) -> State { ~(u64.max_value() >> @thread_count()) }

pub inline fn Layout.with_scanned(self, state: State, thread: Int, is_set: Bool) -> State {
  require 0 <= thread < @thread_count()
  claim differ_within(result, state, 64 - @thread_count(), 64)
  claim every each in 0..@thread_count() {
    is_scanned_in(result, each) == if each == thread { is_set } else { is_scanned_in(state, each) }
  }

  (state & ~(u64(1) << (63 - thread))) | (u64(is_set) << (63 - thread))
}

pub inline fn has(refs: Refs, object: Ref) -> Bool {
  claim result == has_ref(refs, object)

  (refs >> object) & 1 == 1
}

pub inline fn with_if(refs: Refs, object: Ref, is_added: Bool) -> Refs {
  claim every each in 0..32 {
    has_ref(result, each) == (has_ref(refs, each) or (is_added and each == object))
  }

  refs | (u32(is_added) << object)
}

// Removes the lowest of the Refs, and returns it.
pub inline fn take_first(edit refs: Refs) -> Ref? {
  claim if result is some(first) {
    has_ref(old refs, first)
      and (every each in 0..first { not has_ref(old refs, each) })
      and every each in 0..32 {
        has_ref(refs, each) == (has_ref(old refs, each) and each != first)
      }
  } else {
    every each in 0..32 { not has_ref(old refs, each) }
  }

  if refs == 0 { return none }
  first: Ref = refs.trailing_zeros()
  refs &= refs - 1
  first
}

pub inline fn each_ref(refs: Refs, visit: fn(Ref)) {
  var remaining = refs
  while remaining != 0 {
    visit(remaining.trailing_zeros())
    remaining &= remaining - 1
  }
}

pub inline fn without(refs: Refs, others: Refs) -> Refs {
  claim every each in 0..32 {
    has_ref(result, each) == (has_ref(refs, each) and not has_ref(others, each))
  }

  refs & ~others
}

pub inline fn is_empty(refs: Refs) -> Bool {
  claim result == every each in 0..32 { not has_ref(refs, each) }

  refs == 0
}

pub inline fn overlap(a: Refs, b: Refs) -> Bool {
  claim result == any each in 0..32 { has_ref(a, each) and has_ref(b, each) }

  not is_empty(without(a, without(a, b)))
}
