// Renames the objects in whole sets of colorings, which means reordering the colorings' digits.
//
// The digits within a word are reordered by swapping its bits, and those that choose the row by
// moving whole rows. Then any digits that have to cross from one kind to the other are swapped.
import ./palette { Palette, powers_of_3, word_digits }
import ./permutation { Permutation, compose, factorials, number_of, swapping }
import ./row { Row, row_of }

// Two digits of a word trade places, by two swaps of bits. Those in `near` go `distance` bits up,
// and those in `far` go twice as far.
data WordSwap { near: u32 = 0, far: u32 = 0, distance: u32 = 0 }

data Plan {
  word_order: u8,  // a permutation's number
  row_order: u8,   // the same, counting from the first digit that chooses the row
  crossing_count: u8,
  crossings: [(u8, u8); word_digits],  // a digit of the word and one of the row, both from 0
}

// These are indexed by a permutation's number.
const plans: List<Plan> = permutation.all.map(each => plan_for(each))
const word_swaps: List<[WordSwap; 2]> = permutation.all[..6].map(each => word_swaps_for(each))
const moved_rows: List<[u8; 81]> = permutation.all[..24].map(each => moved_rows_for(each))

const zero_digits: [u32; word_digits] = [bits_with(0, 0), bits_with(1, 0), bits_with(2, 0)]

pub type Renamer {
  objects: Size,
  plain_rows: Size,
  cursor_fields: Size,
  cursor_rows: Size,

  // By renaming and scanned object, how the digits of that object's planes are reordered.
  cursor_orders: List<[u16; 8]>,
}

pub fn Renamer.new(palette: Palette) -> Renamer {
  last = palette.objects
  renamings = if palette.cursor_fields == 0 { 0 } else { factorials[last] }
  Renamer {
    objects: last,
    plain_rows: palette.plain_rows,
    cursor_fields: palette.cursor_fields,
    cursor_rows: palette.cursor_rows,
    cursor_orders: permutation.all[..renamings].map(renaming => {
      var orders = [u16(0); 8]
      for object in 1..=last {
        renamed = compose(swapping(object, last), renaming)
        orders[object] = u16(number_of(compose(renamed, swapping(Int(renaming[object]), last))))
      }

      orders
    }),
  }
}

// Fills `renamed` with the sets whose rows are given by `row`.
pub inline fn Renamer.rename(self, renaming: Int, edit renamed: [Row], row: fn(Int) -> Row) {
  reorder(renaming, edit renamed[..@plain_rows], row)
  for field in 0..@cursor_fields {
    planes = @plain_rows + field * @objects * @cursor_rows
    for object in 1..=@objects {
      from = planes + (object - 1) * @cursor_rows
      to = planes + (Int(permutation.all[renaming][object]) - 1) * @cursor_rows
      order = Int(@cursor_orders[renaming][object])
      reorder(order, edit renamed[to..to + @cursor_rows], i => row(from + i))
    }
  }
}

inline fn reorder(order: Int, edit plane: [Row], row: fn(Int) -> Row) {
  plan = plans[order]
  [first, second] = word_swaps[Int(plan.word_order)]
  moved = moved_rows[Int(plan.row_order)]
  for i in 0..plane.size {
    words = row(i)
    plane[Int(moved[i])] = row_of(k => second.of(first.of(words[k])))
  }

  for (word_digit, row_digit) in plan.crossings[..Int(plan.crossing_count)] {
    cross(Int(word_digit), powers_of_3[Int(row_digit)], edit plane)
  }
}

inline fn WordSwap.of(self, word: u32) -> u32 {
  swap_bits(swap_bits(word, @near, @distance), @far, @distance << 1)
}

inline fn swap_bits(word: u32, mask: u32, distance: u32) -> u32 {
  changed = difference(word, word, mask, distance)
  word ^ changed ^ (changed << Int(distance & 31))
}

// Where the bits of `low` differ from those that are further up in `high`.
inline fn difference(low: u32, high: u32, mask: u32, distance: u32) -> u32 {
  (low ^ (high >> Int(distance & 31))) & mask
}

// Swaps a digit of the word with the one that's worth `stride` rows.
inline fn cross(word_digit: Int, stride: Int, edit plane: [Row]) {
  zero = zero_digits[word_digit]
  unit = u32(powers_of_3[word_digit])
  var start = 0
  while start < plane.size {
    for i in start..start + stride {
      var a = copy plane[i], b = copy plane[i + stride], c = copy plane[i + 2 * stride]
      trade(edit b, edit a, zero, unit)
      trade(edit c, edit a, zero, unit << 1)
      trade(edit c, edit b, zero << Int(unit & 31), unit)
      (plane[i], plane[i + stride], plane[i + 2 * stride]) = (a, b, c)
    }

    start += 3 * stride
  }
}

inline fn trade(edit low: Row, edit high: Row, mask: u32, distance: u32) {
  changed = row_of(k => difference(low[k], high[k], mask, distance))
  low = row_of(k => low[k] ^ changed[k])
  high = row_of(k => high[k] ^ (changed[k] << Int(distance & 31)))
}

fn plan_for(renaming: Permutation) -> Plan {
  var plan = Plan { word_order: 0, row_order: 0, crossing_count: 0, crossings: [(0, 0); 3] }
  var rest = renaming
  for leaving in 1..=word_digits {
    high = Int(rest[leaving])
    if high <= word_digits { continue }
    arrival = rest[word_digits + 1..].first_where(to => to <= word_digits)
    low = Int(arrival else panic("as many digits arrive as leave"))
    rest = compose(rest, swapping(low, high))
    plan.crossings[Int(plan.crossing_count)] = (u8(low - 1), u8(high - word_digits - 1))
    plan.crossing_count += 1
  }

  var in_word = permutation.identity, in_row = permutation.identity
  for digit in 1..=word_digits { in_word[digit] = rest[digit] }
  for digit in 1..8 - word_digits { in_row[digit] = rest[digit + word_digits] - word_digits }
  Plan { ..plan, word_order: u8(number_of(in_word)), row_order: u8(number_of(in_row)) }
}

fn word_swaps_for(order: Permutation) -> [WordSwap; 2] {
  to_last = order.find(3) else panic("every digit has a source")
  rest = compose(swapping(to_last, 3), order)
  [word_swap(to_last - 1, 2), word_swap(Int(rest[2]) - 1, 1)]
}

fn word_swap(low: Int, high: Int) -> WordSwap {
  if low == high { return WordSwap {} }
  WordSwap {
    near: (bits_with(low, 1) & bits_with(high, 0)) | (bits_with(low, 2) & bits_with(high, 1)),
    far: bits_with(low, 2) & bits_with(high, 0),
    distance: u32(powers_of_3[high] - powers_of_3[low]),
  }
}

fn moved_rows_for(order: Permutation) -> [u8; 81] {
  var moved = [u8(0); 81]
  for row, edit to in moved {
    for digit in 0..4 {
      to += u8(row / powers_of_3[digit] % 3 * powers_of_3[Int(order[digit + 1]) - 1])
    }
  }

  moved
}

// The bits of a word for which a digit has this value.
fn bits_with(digit: Int, value: Int) -> u32 {
  var bits: u32 = 0
  for bit in 0..powers_of_3[word_digits] {
    if bit / powers_of_3[digit] % 3 == value { bits |= u32(1) << bit }
  }

  bits
}
