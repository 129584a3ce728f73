// A vector of words, and the instructions on it. These belong inside a `simd fn`.

pub const lanes = 16

pub type Row = [u32; lanes]

pub type Lane = Int where 0 <= it < lanes

// A bit for each lane.
pub type Lanes = u32

pub const zeros: Row = [0; lanes]

pub inline fn row_of(value: fn(Int) -> u32) -> Row {
  var row = zeros
  for k in 0..lanes { row[k] = value(k) }
  row
}

pub inline fn include(edit row: Row, more: Row) {
  var both = zeros
  for k in 0..lanes { both[k] = row[k] | more[k] }
  row = both
}

// The other lanes become 0.
pub inline fn only(kept: Lanes, row: Row) -> Row {
  row_of(k => if (kept >> k) & 1 == 1 { row[k] } else { 0 })
}

pub inline fn nonzero(row: Row) -> Lanes {
  var found: Lanes = 0
  for k in 0..lanes {
    found |= if row[k] != 0 { u32(1) << k } else { 0 }
  }

  found
}

pub inline fn without(row: Row, known: Row) -> Row { row_of(k => row[k] & ~known[k]) }

pub inline fn first_lanes(count: Int) -> Lanes { (u32(1) << count.clamp(0, lanes)) - 1 }

pub inline fn read_row(words: [u32], at: Int) -> Row {
  window = words[at..at + lanes]
  row_of(k => window[k])
}

// One instruction, in a function that has called `simd.enable_gathers`.
pub inline fn gather(table: [u32], at: Row) -> Row { row_of(k => table[Int(at[k])]) }

pub inline fn each_lane(chosen: Lanes, visit: fn(Lane)) {
  var remaining = chosen
  while remaining != 0 {
    visit(remaining.trailing_zeros() & (lanes - 1))
    remaining &= remaining - 1
  }
}

// A word for each item. Lanes that are left over repeat the last one.
pub inline fn rows_of<T>(items: [T], word: fn(T) -> u32) -> List<Row> {
  List.filled_by(items.size.ceil_div(lanes), number => {
    row_of(k => word(items[min(number * lanes + k, items.size - 1)]))
  })
}
