// Compares the flood with the breadth-first search on random tables, in bounds that are too large
// for the tests. It takes a few minutes: stet build slow/compare.stet -o tmp/compare
import cores
import random
import ../src/barrier { Barrier, Holder, Mark, Row, Target }
import ../src/flood/flood { Finding }
import ../src/layout { Layout }
import ../src/machine { Machine }
import ../src/random_barriers { any_barrier }
import ../src/search

const memory_bytes = 1 << 30
const tables_per_layout = 14

const layouts = [
  Layout { objects: 2, fields: 4, roots: 4 },
  Layout { objects: 3, fields: 2, roots: 4 },
  Layout { objects: 3, fields: 3, roots: 1 },
  Layout { objects: 4, fields: 2, roots: 1 },
  Layout { objects: 5, fields: 1, roots: 3 },
  Layout { objects: 6, fields: 1, roots: 1 },
]

fn main() -> u8 {
  var rng = random.new(1), exhausted = 0
  for layout in layouts {
    for _ in 0..tables_per_layout {
      barrier = likely_safe_barrier(edit rng)
      flooded = flood.run(Machine.new(barrier, layout), memory_bytes, cores.count())
      searched = search.run(barrier, layout, memory_bytes)
      expected: Finding = if searched.verdict is :exhausted {
        :safe(searched.states)
      } else {
        :loss
      }

      Console.print("flood: {flooded}, search: {expected}")
      if flooded != expected or searched.verdict is :unfinished(_) {
        Console.print("They don't agree on {barrier}")
        return 1
      }

      exhausted += Int(expected is :safe(_))
    }
  }

  // Tables that nearly all failed would show little.
  if 2 * exhausted >= layouts.size * tables_per_layout { 0 } else { 1 }
}

// A textbook row and a rescan are often enough to exhaust the bounds.
fn likely_safe_barrier(edit rng: random.Rng) -> Barrier {
  drawn = any_barrier(edit rng)
  rows = drawn.rows + [textbook_row(Mark.all[rng.below(3)])]
  Barrier { ..drawn, rows, rescans_roots: rng.below(8) != 0 }
}

fn textbook_row(mark: Mark) -> Row {
  holders: List<Holder> = if mark is :old_target {
    [:white, :gray, :black]
  } else {
    [:gray, :black]
  }

  Row { holders, old_targets: Target.all, new_targets: Target.all, marks: [mark] }
}
