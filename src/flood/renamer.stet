// Loads sets of colorings with their objects renamed, each lane in its own way. That means
// reordering the colorings' digits.
//
// The digits that choose the row are reordered as the words are read, and those within a word by
// swapping its bits. Then any digits that have to cross from one kind to the other are swapped.
import ./palette { Palette, powers_of_3, word_digits }
import ./permutation { Permutation, compose, factorials, inverses, number_of, swapping }
import ./row { Row, gather, nonzero, row_of, zeros }

// How a plane is reordered. From the lowest bit up, it has:
//
//   2 bits           the digit of the word that first trades places with its last, from 0
//   1 bit            whether its first two then trade places
//   and for each digit of the row,
//     2 bits         the digit that it's read from
//     2 bits         the digit of the word that it then trades places with, or no_digit
//   3 bits           the scanned object of the plane that's read, from 0
type Plan = u32

const row_digits = 4
const no_digit = 3
const source_at = 3 + 4 * row_digits

// By a permutation's number.
const plans: List<Plan> = permutation.all.map(each => plan_for(each))

// By a digit of the word.
const units: [u32; 4] = [1, 3, 9, 0]
const zero_digits: [u32; 4] = [bits_with(0, 0), bits_with(1, 0), bits_with(2, 0), 0]

// By a digit of the row.
const strides: [u32; row_digits] = [1, 3, 9, 27]

pub type Renamer {
  objects: Size,
  plain_rows: Size,
  cursor_fields: Size,
  cursor_rows: Size,
  cursor_plans: List<Plan>,  // by the scanned object's new name, and then by renaming
}

pub fn Renamer.new(palette: Palette) -> Renamer {
  last = palette.objects
  var cursor_plans = List<Plan>()
  for object in 1..=if palette.cursor_fields == 0 { 0 } else { last } {
    for number, renaming in permutation.all[..factorials[last]] {
      source = Int(permutation.all[Int(inverses[number])][object])
      order = compose(compose(swapping(source, last), renaming), swapping(object, last))
      cursor_plans.push(plans[number_of(order)] | u32((source - 1) << source_at))
    }
  }

  Renamer {
    objects: last,
    plain_rows: palette.plain_rows,
    cursor_fields: palette.cursor_fields,
    cursor_rows: palette.cursor_rows,
    cursor_plans,
  }
}

// A lane's words begin at its start, and are its width apart. This also gives the places that they
// were read from, which is where `restore` leaves them.
pub inline fn Renamer.load(
  self,
  renamings: Row,
  starts: Row,
  widths: Row,
  words: [u32],
  edit places: [Row],
  edit sets: [Row],
) {
  @each_plane(renamings, (plan, first, end, source) => {
    find_places(
      plan,
      row_of(k => starts[k] + widths[k] * source[k]),
      widths,
      edit places[first..end],
    )
    (to_last, first_two) = word_swaps(plan)
    for row in first..end {
      sets[row] = first_two.of(to_last.of(gather(words, places[row])))
    }

    cross_each(plan, edit sets[first..end])
  })
}

// Undoes the swaps that `load` made.
pub inline fn Renamer.restore(self, renamings: Row, edit sets: [Row]) {
  @each_plane(renamings, (plan, first, end, _) => {
    cross_each(plan, edit sets[first..end])
    (to_last, first_two) = word_swaps(plan)
    for edit row in sets[first..end] { row = to_last.of(first_two.of(row)) }
  })
}

// Calls visit with a plane's plans, the range of its rows, and the first row that it's read from.
inline fn Renamer.each_plane(self, renamings: Row, visit: fn(Row, Int, Int, Row)) {
  visit(gather(plans, renamings), 0, @plain_rows, zeros)
  if @cursor_fields == 0 { return }
  for object in 0..@objects {
    plan = gather(@cursor_plans.chunk(object, factorials[@objects]), renamings)
    rows = u8(@cursor_rows)
    for field in 0..@cursor_fields {
      planes = u16(@plain_rows + field * @objects * rows)
      first = planes + object * rows
      visit(plan, first, first + rows, row_of(k => planes + ((plan[k] >> source_at) & 7) * rows))
    }
  }
}

inline fn find_places(plan: Row, starts: Row, widths: Row, edit places: [Row]) {
  places[0] = starts
  for digit in 0..row_digits {
    done = Int(strides[digit])
    if done == places.size { return }
    step = row_of(k => widths[k] * strides[Int((plan[k] >> (3 + 4 * digit)) & 3)])
    for i in 0..2 * done {
      earlier = copy places[i]
      places[done + i] = row_of(k => earlier[k] + step[k])
    }
  }
}

// Two digits of a word trade places, by two swaps of bits. Those in `near` go `distance` bits up,
// and those in `far` go twice as far.
data WordSwap { near: Row, far: Row, distance: Row, far_distance: Row }

const near_to_last: [u32; 4] = [near_bits(0, 2), near_bits(1, 2), 0, 0]
const far_to_last: [u32; 4] = [far_bits(0, 2), far_bits(1, 2), 0, 0]
const distance_to_last: [u32; 4] = [8, 6, 0, 0]
const near_first_two = near_bits(0, 1)
const far_first_two = far_bits(0, 1)

inline fn word_swaps(plan: Row) -> (WordSwap, WordSwap) {
  distance = row_of(k => distance_to_last[Int(plan[k] & 3)])
  (
    WordSwap {
      near: row_of(k => near_to_last[Int(plan[k] & 3)]),
      far: row_of(k => far_to_last[Int(plan[k] & 3)]),
      distance,
      far_distance: row_of(k => distance[k] + distance[k]),
    },
    WordSwap {
      near: row_of(k => if plan[k] & 4 != 0 { near_first_two } else { 0 }),
      far: row_of(k => if plan[k] & 4 != 0 { far_first_two } else { 0 }),
      distance: row_of(_ => 2),
      far_distance: row_of(_ => 4),
    },
  )
}

inline fn WordSwap.of(self, row: Row) -> Row {
  row_of(k => swap_bits(swap_bits(row[k], @near[k], @distance[k]), @far[k], @far_distance[k]))
}

inline fn swap_bits(word: u32, mask: u32, distance: u32) -> u32 {
  changed = difference(word, word, mask, distance)
  word ^ changed ^ moved_up(changed, distance)
}

// Masks leave room above their bits, so none of these come round.
inline fn moved_up(bits: u32, distance: u32) -> u32 { bits.rotate_left(Int(distance & 31)) }

// Where the bits of `low` differ from those that are further up in `high`.
inline fn difference(low: u32, high: u32, mask: u32, distance: u32) -> u32 {
  (low ^ (high >> Int(distance & 31))) & mask
}

// No digit is in two of these swaps, so they undo themselves.
inline fn cross_each(plan: Row, edit plane: [Row]) {
  var stride = 1, rest = row_of(k => plan[k] >> 5)
  while stride < plane.size {
    zero = row_of(k => zero_digits[Int(rest[k] & 3)])
    if nonzero(zero) != 0 {
      cross(zero, row_of(k => units[Int(rest[k] & 3)]), stride, edit plane)
    }

    rest = row_of(k => rest[k] >> 4)
    stride *= 3
  }
}

// Swaps the digit of the word that's worth `unit` bits with the one that's worth `stride` rows.
inline fn cross(zero: Row, unit: Row, stride: Int, edit plane: [Row]) {
  one = row_of(k => moved_up(zero[k], unit[k]))
  two_units = row_of(k => unit[k] + unit[k])
  var start = 0
  while start < plane.size {
    for i in start..start + stride {
      var a = copy plane[i], b = copy plane[i + stride], c = copy plane[i + 2 * stride]
      trade(edit b, edit a, zero, unit)
      trade(edit c, edit a, zero, two_units)
      trade(edit c, edit b, one, unit)
      (plane[i], plane[i + stride], plane[i + 2 * stride]) = (a, b, c)
    }

    start += 3 * stride
  }
}

inline fn trade(edit low: Row, edit high: Row, mask: Row, distance: Row) {
  changed = row_of(k => difference(low[k], high[k], mask[k], distance[k]))
  low = row_of(k => low[k] ^ changed[k])
  high = row_of(k => high[k] ^ moved_up(changed[k], distance[k]))
}

// It works back from the last swap, until no digit is left to cross.
fn plan_for(renaming: Permutation) -> Plan {
  var rest = renaming, partners = [no_digit; row_digits]
  for leaving in 1..=word_digits {
    high = Int(rest[leaving])
    if high <= word_digits { continue }
    arrival = rest[word_digits + 1..].first_where(to => to <= word_digits)
    low = Int(arrival else panic("as many digits arrive as leave"))
    rest = compose(rest, swapping(low, high))
    partners[high - word_digits - 1] = low - 1
  }

  to_last = source_of(rest, word_digits)
  swaps_first_two = compose(swapping(to_last, word_digits), rest)[1] != 1
  var plan = (to_last - 1) | (Int(swaps_first_two) << 2)
  for digit, partner in partners {
    source = source_of(rest, word_digits + 1 + digit) - word_digits - 1
    plan |= (source | (partner << 2)) << (3 + 4 * digit)
  }

  u32(plan)
}

fn source_of(order: Permutation, digit: Int) -> Int {
  order.find(u8(digit)) else panic("every digit has a source")
}

fn near_bits(low: Int, high: Int) -> u32 {
  (bits_with(low, 1) & bits_with(high, 0)) | (bits_with(low, 2) & bits_with(high, 1))
}

fn far_bits(low: Int, high: Int) -> u32 { bits_with(low, 2) & bits_with(high, 0) }

// The bits of a word for which a digit has this value.
fn bits_with(digit: Int, value: Int) -> u32 {
  var bits: u32 = 0
  for bit in 0..powers_of_3[word_digits] {
    if bit / powers_of_3[digit] % 3 == value { bits |= u32(1) << bit }
  }

  bits
}
