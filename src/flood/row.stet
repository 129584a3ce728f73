// A vector of words, and the instructions on it. These belong inside a `simd fn`.

pub const lanes = 16

pub type Row = [u32; lanes]

// A bit for each lane.
pub type Lanes = u32

pub const zeros: Row = [0; lanes]

pub inline fn row_of(value: fn(Int) -> u32) -> Row {
  var row = zeros
  for k in 0..lanes { row[k] = value(k) }
  row
}

pub inline fn include(edit row: Row, more: Row) {
  var both = zeros
  for k in 0..lanes { both[k] = row[k] | more[k] }
  row = both
}
