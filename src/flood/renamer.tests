import random
import ./colorings { any_palette, members, random_sets }
import ./palette { Coloring }
import ./row { lanes, zeros }

fn renamed_coloring(coloring: Coloring, renaming: Permutation) -> Coloring {
  var renamed = Coloring { ..coloring, scanning: renaming[Int(coloring.scanning)] }
  for object in 1..8 {
    renamed = renamed.painted(Int(renaming[object]), coloring.color(object))
  }

  renamed
}

test "it renames each coloring in each lane" (seed: u64) {
  var rng = random.new(seed)
  palette = any_palette(edit rng)
  renaming = rng.below(factorials[palette.objects])
  lane = rng.below(lanes)
  sets = random_sets(palette, edit rng)
  var renamed = List.filled(palette.rows, zeros)
  Renamer.new(palette).rename(renaming, edit renamed, row => sets[row])
  expected = members(palette, sets, lane).map(c => renamed_coloring(c, permutation.all[renaming]))
  expect Set.of(members(palette, renamed, lane)) == Set.of(expected)
}
