import random
import ./colorings { any_palette, members, random_sets }
import ./palette { Coloring }
import ./row { lanes }

fn renamed_coloring(coloring: Coloring, renaming: Permutation) -> Coloring {
  var renamed = Coloring { ..coloring, scanning: renaming[Int(coloring.scanning)] }
  for object in 1..8 {
    renamed = renamed.painted(Int(renaming[object]), coloring.color(object))
  }

  renamed
}

test "it renames each lane's colorings in its own way, and back again" (seed: u64) {
  var rng = random.new(seed)
  palette = any_palette(edit rng)
  renamer = Renamer.new(palette)
  renamings = row_of(_ => u32(rng.below(factorials[palette.objects])))
  sets = random_sets(palette, edit rng)
  words = sets.flat_map(row => row.list())
  var renamed = List.filled(palette.rows, zeros), places = copy renamed
  renamer.load(renamings, row_of(k => u32(k)), [lanes; lanes], words, edit places, edit renamed)

  lane = rng.below(lanes)
  names = permutation.all[Int(renamings[lane])]
  expected = members(palette, sets, lane).map(coloring => renamed_coloring(coloring, names))
  expect Set.of(members(palette, renamed, lane)) == Set.of(expected)

  renamer.restore(renamings, edit renamed)
  expect renamed == places.map(row => gather(words, row))
}
