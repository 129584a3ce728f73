// Sets of colorings, one at a time, for the tests of the code that handles them all at once.
import random
import ../layout { black, gray }
import ./palette { Coloring, Cursor, Palette }
import ./row { Row, row_of }

pub fn any_palette(edit rng: random.Rng) -> Palette {
  cursors: [Cursor; 4] = [:unused, :one_color(gray), :one_color(black), :any_color]
  objects = rng.below(8)
  Palette.new(objects, 1 + rng.below(if objects > 5 { 2 } else { 4 }), cursors[rng.below(4)])
}

pub fn every_coloring(palette: Palette) -> List<Coloring> {
  var found = List<Coloring>()
  _ = palette.set_where(coloring => {
    found.push(coloring)
    true
  })

  found
}

pub fn random_sets(palette: Palette, edit rng: random.Rng) -> List<Row> {
  palette.set_where(_ => true).map(word => row_of(_ => word & u32(rng.below(1 << 32))))
}

pub fn members(palette: Palette, sets: [Row], lane: Int) -> List<Coloring> {
  found = every_coloring(palette).filter(coloring => {
    (row, bit) = palette.place(coloring)
    (sets[row][lane] >> bit) & 1 == 1
  })

  expect found.size == sets.sum(row => row[lane].count_ones())
  found
}
