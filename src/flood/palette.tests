import random
import ../layout { black, gray }
import ./colorings { any_palette, every_coloring, members, random_sets }
import ./row { lanes, zeros }

test "each coloring has a bit of its own" (seed: u64) {
  var rng = random.new(seed)
  palette = any_palette(edit rng)
  colorings = every_coloring(palette)
  cursor_colors = if palette.cursor is :any_color { 3 } else { 1 }
  cursors = palette.objects * palette.cursor_fields * cursor_colors
  expect colorings.size == 1 + powers_of_3[palette.objects] * (3 + cursors) / 3
  expect Set.of(colorings.map(coloring => palette.place(coloring))).size == colorings.size
  expect palette.set_where(_ => true).sum(word => word.count_ones()) == colorings.size
}

fn blacken(coloring: Coloring, object: Ref) -> Coloring? {
  if coloring.color(object) != gray { return none }
  Coloring { colors: coloring.painted(object, black).colors }
}

test "a recoloring takes a step from each coloring in each lane" (seed: u64) {
  var rng = random.new(seed)
  palette = any_palette(edit rng)
  object = rng.below(palette.objects + 1)
  lane = rng.below(lanes)
  sets = random_sets(palette, edit rng)
  var results = List.filled(palette.rows, zeros)
  recolor(palette.recoloring(palette, coloring => blacken(coloring, object)), sets, edit results)
  expect Set.of(members(palette, results, lane))
    == Set.of(members(palette, sets, lane).filter_map(coloring => blacken(coloring, object)))
}
