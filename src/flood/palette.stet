// Gives each coloring of some objects a bit, so that a few words hold any set of them. Such a set
// runs down one lane of some rows, and each lane has a set of its own.
//
// An object's color is a digit in base 3. The first three objects choose one of 27 bits in a word,
// and the others choose the row. Outside marking there's only one coloring, which has the next bit
// of the first row.
//
// Those rows are followed by a plane of rows for each place that a scan's cursor can be in. There
// the object that's being scanned trades digits with the last one. If it can only have one color,
// its digit is then left out.
import ../layout { ColorCode, FieldCount, Ref, nil, white }
import ./permutation { ObjectTotal }
import ./row { Row, include, row_of }

pub const word_digits = 3
pub const idle_bit = 27
pub const powers_of_3: [Int; 8] = [1, 3, 9, 27, 81, 243, 729, 2187]

// All of a state but its references.
pub data Coloring {
  colors: u16,  // 2 bits for each Ref, which are 0 for nil
  is_marking: Bool = true,
  scanning: u8 = nil,
  next_field: u8 = 0,
}

pub spec fn color_in(colors: u16, object: Int) -> Int {
  opaque

  claim 0 <= result <= 3

  if 0 <= object < 8 { Int((colors >> (2 * object)) & 3) } else { 0 }
}

pub inline fn Coloring.color(self, object: Ref) -> ColorCode {
  claim result == color_in(@colors, object)

  Int((@colors >> (2 * object)) & 3)
}

pub inline fn Coloring.painted(self, object: Ref, color: ColorCode) -> Coloring {
  claim result == Coloring { ..self, colors: result.colors }
  claim every each in 0..8 {
    color_in(result.colors, each) == if each == object { color } else { color_in(@colors, each) }
  }

  Coloring { ..self, colors: (@colors & ~(u16(3) << (2 * object))) | u16(color << (2 * object)) }
}

// Which colors an object can have while it's partly scanned.
pub type Cursor = unused | one_color(ColorCode) | any_color

pub type Palette {
  pub readonly objects: ObjectTotal,
  pub readonly rows: Size,
  pub readonly plain_rows: Size,     // those with no cursor
  pub readonly cursor_fields: Size,  // how many of an object's fields the cursor can be at
  pub readonly cursor_rows: Size,    // in each plane
  cursor: Cursor,
  colorings: List<List<(Coloring, u8)>> = [],  // those of each row, with their bits
}

// Some colorings of one row, each of which becomes the one that's `turn` bits on in another row.
pub data Move { from: u16, to: u16, mask: u32, turn: u32 }

// What a step does to every coloring at once.
pub type Recoloring = List<Move>

// The value in base 3 of the colors of four objects.
const digit_values: List<u8> = List.filled_by(256, colors => {
  var value = 0
  for i in 0..4 {
    value += max(((colors >> (2 * i)) & 3) - white, 0) * powers_of_3[i]
  }

  u8(value)
})

pub fn Palette.new(objects: ObjectTotal, fields: FieldCount, cursor: Cursor) -> Palette {
  cursor_fields = if cursor is :unused { 0 } else { fields - 1 }
  plain_rows = rows_for(objects)
  cursor_rows = if cursor is :one_color(_) { rows_for(objects - 1) } else { plain_rows }
  rows = plain_rows + cursor_fields * objects * cursor_rows
  var palette = Palette { objects, rows, plain_rows, cursor_fields, cursor_rows, cursor }
  palette.list_colorings()
  palette
}

pub fn rows_for(digits: Int) -> Size { powers_of_3[max(digits - word_digits, 0)] }

fn Palette.list_colorings(edit self) {
  var plain: List<Coloring> = [Coloring { colors: 0 }]
  for object in 1..=@objects {
    for i in 0..plain.size { plain[i] = plain[i].painted(object, white) }
    count = plain.size
    for i in 0..2 * count {
      plain.push(plain[i % count].painted(object, white + 1 + i / count))
    }
  }

  @colorings = List.filled(@rows, [])
  @add(Coloring { ..plain[0], is_marking: false })
  for coloring in plain {
    @add(coloring)
    for field in 1..=@cursor_fields {
      for object in 1..=@objects {
        if @cursor is :one_color(color) and coloring.color(object) != color { continue }
        @add(Coloring { ..coloring, scanning: u8(object), next_field: u8(field) })
      }
    }
  }
}

inline fn Palette.add(edit self, coloring: Coloring) {
  (row, bit) = @place(coloring)
  @colorings[row].push((coloring, u8(bit)))
}

// Returns the coloring's row and bit.
pub inline fn Palette.place(self, coloring: Coloring) -> (Int, Int) {
  if not coloring.is_marking { return (0, idle_bit) }

  var digits = coloring, first_row = 0
  scanning = Int(coloring.scanning)
  if scanning != nil {
    last = if @cursor is :any_color { coloring.color(scanning) } else { white }
    digits = coloring.painted(scanning, coloring.color(@objects)).painted(@objects, last)
    first_row = @plane(scanning, Int(coloring.next_field))
  }

  row = digit_values[Int(digits.colors >> 8)]
  (first_row + row, Int(digit_values[Int((digits.colors >> 2) & 63)]))
}

// Returns the first row of the plane for this cursor.
pub inline fn Palette.plane(self, scanning: Ref, next_field: Int) -> Int {
  @plain_rows + ((next_field - 1) * @objects + scanning - 1) * @cursor_rows
}

// Returns a word for each row.
pub inline fn Palette.set_where(self, test: fn(Coloring) -> Bool) -> List<u32> {
  var words = List.filled(@rows, u32(0))
  for row, colorings in @colorings {
    for (coloring, bit) in colorings { words[row] |= u32(test(coloring)) << bit }
  }

  words
}

// The step returns none where it isn't allowed. Its results are placed by the other palette.
pub inline fn Palette.recoloring(
  self,
  target: Palette,
  step: fn(Coloring) -> Coloring?,
) -> Recoloring {
  var moves = List<Move>()
  for from, colorings in @colorings {
    first = moves.size
    for (coloring, bit) in colorings {
      (to, new_bit) = target.place(step(coloring) else continue)
      turn = u32((new_bit - bit) & 31)
      var i = first
      while i < moves.size and (moves[i].to != to or moves[i].turn != turn) { i += 1 }
      if i == moves.size {
        moves.push(Move { from: u16(from), to: u16(to), mask: 0, turn })
      }

      moves[i].mask |= u32(1) << bit
    }
  }

  moves
}

pub inline fn Move.of_word(self, word: u32) -> u32 { (word & @mask).rotate_left(Int(@turn & 31)) }

pub inline fn Move.of_row(self, row: Row) -> Row { row_of(k => @of_word(row[k])) }

// Adds what the step makes of each set.
pub inline fn recolor(step: [Move], sets: [Row], edit results: [Row]) {
  for move in step {
    include(edit results[Int(move.to)], move.of_row(sets[Int(move.from)]))
  }
}
