// A whole state as one 64-bit word. From the lowest bit up, it has:
//
//   1 bit              whether the collector is marking
//   3 bits             the object that's partly scanned, if there is one
//   2 bits             that object's next field
//   3 bits a root      its reference
//   and for each object,
//     2 bits           its color, or 0 if it's free
//     3 bits a field   its reference
//
// The empty heap is 0.
import ./heap { Bounds }

pub type State = u64

// An object's name plus one, or 0 for nil.
pub type Ref = Int where 0 <= it <= 7

// A set of objects. Bit n stands for the Ref n, and bit 0 for nil.
pub type Refs = u32

pub type ColorCode = Int where 0 <= it <= 3

pub const nil = 0
pub const free = 0
pub const white = 1
pub const gray = 2
pub const black = 3

pub const ref_bits = 3
pub const color_bits = 2
pub const marking_bit: State = 1
pub const cursor_at = 1
const cursor_bits: State = 0b11_1110
const header_bits = 6

pub type ObjectCount = Int where 1 <= it <= 7
pub type FieldCount = Int where 1 <= it <= 4
pub type RootCount = Int where 1 <= it <= 4

pub data Layout { objects: ObjectCount, fields: FieldCount, roots: RootCount }
  where bits_needed(objects, fields, roots) <= 64

pub fn bits_needed(objects: ObjectCount, fields: FieldCount, roots: RootCount) -> Int {
  header_bits + ref_bits * roots + objects * (color_bits + ref_bits * fields)
}

pub fn Layout.bounds(self) -> Bounds {
  Bounds { objects: @objects, fields: @fields, roots: @roots }
}

pub inline fn Layout.record_bits(self) -> Int { color_bits + ref_bits * @fields }

// These give the lowest bit of each part.
pub inline fn root_at(root: Int) -> Int { header_bits + ref_bits * root }

pub inline fn Layout.color_at(self, object: Ref) -> Int {
  root_at(@roots) + (object - 1) * @record_bits()
}

pub inline fn Layout.field_at(self, object: Ref, field: Int) -> Int {
  @color_at(object) + color_bits + ref_bits * field
}

pub inline fn read_ref(state: State, at: Int) -> Ref { Int((state >> at) & 7) }

pub inline fn write_ref(state: State, at: Int, value: Ref) -> State {
  (state & ~(u64(7) << at)) | (u64(value) << at)
}

// The object is nil, and the field 0, unless an object is partly scanned.
pub inline fn cursor(state: State) -> (Ref, Int) {
  (read_ref(state, cursor_at), Int((state >> 4) & 3))
}

pub inline fn with_cursor(state: State, object: Ref, field: Int) -> State {
  require 0 <= field < 4

  (state & ~cursor_bits) | (u64(object) << cursor_at) | (u64(field) << 4)
}

pub inline fn Layout.color(self, state: State, object: Ref) -> ColorCode {
  Int((state >> @color_at(object)) & 3)
}

// An object's color and fields, at the bottom of a word.
pub inline fn Layout.record(self, state: State, object: Ref) -> u64 {
  (state >> @color_at(object)) & ((u64(1) << @record_bits()) - 1)
}

pub inline fn Layout.paint(self, state: State, object: Ref, color: ColorCode) -> State {
  at = @color_at(object)
  (state & ~(u64(3) << at)) | (u64(color) << at)
}

pub inline fn each_ref(refs: Refs, visit: fn(Ref)) {
  var remaining = refs
  while remaining != 0 {
    visit(remaining.trailing_zeros())
    remaining &= remaining - 1
  }
}
