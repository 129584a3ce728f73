import ./designs { Base, Generated, with_base }
import ./plain

const plenty = 1 << 24

// Bounds that the plain search gets through quickly.
table Tiny   | layout: Layout {
  chain      | Layout { objects: 2, fields: 1, roots: 1 }
  two_roots  | Layout { objects: 2, fields: 1, roots: 2 }
  two_fields | Layout { objects: 2, fields: 2, roots: 1 }
}

const dijkstra = with_base(
  Barrier { rows: [], new_color: :white, rescans_roots: true },
  :insertion,
) catch _ {
  panic("bad table")
}

// This is none if the bounds were exhausted.
fn shortest(outcome: Outcome) -> Int? {
  match outcome.verdict {
    :failure(found) => found.steps.size
    :exhausted => none
    :unfinished(_) => panic("it should have finished")
  }
}

fn expect_same_as_plain(barrier: Barrier, layout: Layout) {
  expected = plain.explore(barrier, layout.bounds())
  apart = run(barrier, layout, plenty, merges: false)
  merged = run(barrier, layout, plenty)
  expect shortest(apart) == expected.shortest and shortest(merged) == expected.shortest
  if expected.shortest is none {
    expect apart.states == expected.heaps.size
    expect merged.states == Set.of(expected.heaps.map(heap => plain.shape(heap))).size
  }
}

test "it agrees with a plain search" (extra: Generated, base: Base, tiny: Tiny) {
  expect_same_as_plain(with_base(extra, base), tiny.layout)
}

table TinyThreaded | layout: Layout {
  one_thread       | Layout { objects: 2, fields: 1, roots: 2, threads: 1 }
  two_threads      | Layout { objects: 2, fields: 1, roots: 2, threads: 2 }
  three_threads    | Layout { objects: 1, fields: 2, roots: 3, threads: 3 }
  two_each         | Layout { objects: 1, fields: 1, roots: 4, threads: 2 }
}

test "it agrees with a plain search on threads" (extra: Generated, base: Base, tiny: TinyThreaded) {
  set_time_limit(120s)
  expect_same_as_plain(with_base(extra, base), tiny.layout)
}

// These are too large for the plain search.
table Small  | layout: Layout {
  long_chain | Layout { objects: 4, fields: 1, roots: 1 }
  many_roots | Layout { objects: 3, fields: 1, roots: 3 }
  wide       | Layout { objects: 2, fields: 3, roots: 2 }
}

test "merging changes neither the verdict nor the length of the failure" (
  extra: Generated,
  base: Base,
  small: Small,
) {
  set_time_limit(120s)
  barrier = with_base(extra, base)
  expect shortest(run(barrier, small.layout, plenty))
    == shortest(run(barrier, small.layout, plenty, merges: false))
}

test "nor does it with threads" (extra: Generated, base: Base, has_two_each: Bool) {
  set_time_limit(120s)
  barrier = with_base(extra, base)
  (roots, threads) = if has_two_each { (4, 2) } else { (3, 3) }
  layout = Layout { objects: 2, fields: 1, roots, threads }
  expect shortest(run(barrier, layout, plenty))
    == shortest(run(barrier, layout, plenty, merges: false))
}

test "every memory limit gives the same answer, or says that it's unfinished" (
  extra: Generated,
  base: Base,
) {
  barrier = with_base(extra, base)
  layout = Layout { objects: 3, fields: 1, roots: 1 }
  whole = run(barrier, layout, plenty)
  for power in 11..=18 {
    limited = run(barrier, layout, 1 << power)
    if limited.verdict is :unfinished(safe_steps) {
      if shortest(whole) is some(length) { expect safe_steps < length }
    } else {
      expect shortest(limited) == shortest(whole)
      if whole.verdict is :exhausted { expect limited.states == whole.states }
    }
  }
}

test "a search whose states can't fit is unfinished" {
  layout = Layout { objects: 3, fields: 1, roots: 2 }
  whole = run(dijkstra, layout, plenty)
  expect whole.verdict is :exhausted
  expect run(dijkstra, layout, each(0, 1, 4096, whole.states * slot_bytes)).verdict
    is :unfinished(_)
}
