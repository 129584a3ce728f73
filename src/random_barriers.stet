// Draws barriers from a seed, for the flood's tests and for slow/compare.stet. The command doesn't
// use it, but a program in slow/ can't import a .tests file.
import random
import ./barrier { Barrier, Color, Holder, Mark, Row, Scan, Target }

// Half of them have rows for roots, which the flood then stores in another way.
pub fn any_barrier(edit rng: random.Rng) -> Barrier {
  var rows = List<Row>()
  for _ in 0..rng.below(4) {
    rows.push(any_row([:white, :gray, :black], Mark.all, edit rng))
  }

  for _ in 0..[0, 0, 1, 2][rng.below(4)] {
    rows.push(any_row([:root], [:old_target, :new_target], edit rng))
  }

  Barrier {
    rows,
    new_color: Color.all[rng.below(3)],
    rescans_roots: rng.below(2) == 0,
    chosen_scan: Scan.all[rng.below(3)],
  }
}

fn any_row(holders: [Holder], marks: [Mark], edit rng: random.Rng) -> Row {
  Row {
    holders: some_of(holders, edit rng),
    old_targets: some_of(Target.all, edit rng),
    new_targets: some_of(Target.all, edit rng),
    marks: some_of(marks, edit rng),
  }
}

// This is often all of them, or just one, as the cells of real tables are.
fn some_of<T: Copy>(values: [T], edit rng: random.Rng) -> List<T> {
  var chosen = copy values
  rng.shuffle(edit chosen)
  chosen.truncate([1, 2, values.size][rng.below(3)])
  chosen
}
