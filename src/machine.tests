import random
import ./designs { Generated }
import ./heap { Heap }
import ./plain
import ./samples

fn expect_same_walk(barrier: Barrier, layout: Layout, seed: u64) {
  machine = Machine.new(barrier, layout)
  var rng = random.new(seed), heap = Heap.empty(layout.bounds()), state: State = 0
  for _ in 0..40 {
    var moves = List<(Step, State)>()
    machine.each_step(state, (step, next) => moves.push((step, next)))
    allowed = plain.allowed_steps(heap, barrier)
    expect moves.size == allowed.size
    expect allowed.all(step => moves.any(move => move.0 == step))
    for (step, next) in moves {
      expect plain.unpack(layout, next) == plain.after(heap, barrier, step)
    }

    expect machine.is_doomed(state) == plain.can_lose_object(heap, barrier)

    // The collector's steps come first. They're few, and would seldom be chosen otherwise.
    (step, next) = moves[if rng.below(4) == 0 { 0 } else { rng.below(moves.size) }]
    heap.apply(barrier, step)
    state = next
  }
}

test "a random walk has the same steps and results as on a plain heap" (
  barrier: Generated,
  layout: Layout,
  seed: u64,
) {
  set_time_limit(120s)
  expect_same_walk(barrier, Layout { ..layout, threads: none }, seed)
}

test "so does one that may have threads" (barrier: Generated, layout: Layout, seed: u64) {
  set_time_limit(120s)
  expect_same_walk(barrier, layout, seed)
}

test "so does one whose threads take the last bits of a state" (barrier: Generated, seed: u8) {
  set_time_limit(120s)
  expect_same_walk(barrier, samples.fullest[Int(seed) % samples.fullest.size], u64(seed))
}
