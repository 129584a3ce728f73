// What's promised of threads, as facts about the model. None of it is built.
part proofs/threads

import ./barrier { Barrier }
import ./heap { Bounds, Slot, Step, Writer }
import ./layout { nil }
import ./model { World, can_run, holder_of, index_of, loses, ref_of, run }

// Take any set that has what a thread's own roots hold, and what its members' fields hold. A write
// during marking is some thread's, and uses no object outside that set, nor another thread's root.
pub proof fn writes_stay_within_reach(
  barrier: Barrier,
  bounds: Bounds,
  world: World,
  step: Step,
  set: [Int],
) {
  require bounds.threads is not none,
    bounds.roots <= 4,
    world.is_valid(barrier, bounds),
    world.is_marking
  require world.allows(barrier, step)
  claim match step {
    :write(writer, slot, value) => is_within_reach(world, bounds, writer, slot, ref_of(value), set)
    :allocate(writer, slot, _) => is_within_reach(world, bounds, writer, slot, nil, set)
    else => true
  }

  match step {
    :write(writer, slot, value) =>
      stays_within_reach(barrier, bounds, world, writer, slot, ref_of(value), set)
    :allocate(writer, slot, _) => {
      stays_within_reach(barrier, bounds, world, writer, slot, nil, set)
    }
    else => {}
  }
}

pub spec fn is_within_reach(
  world: World,
  bounds: Bounds,
  writer: Writer,
  slot: Slot,
  value: Int,
  set: [Int],
) -> Bool {
  :thread(thread) = writer else return false
  is_closed = set.has(nil)
    and (every root in 0..bounds.roots {
      if is_own(bounds, thread, root) { set.has(world.held(nil, root)) }
    })
    and every holder in set {
      every field in 0..bounds.fields { holder == nil or set.has(world.held(holder, field)) }
    }

  0 <= thread < bounds.thread_count()
    and (if slot is :root(root) { is_own(bounds, thread, root) } else { true })
    and (not is_closed or (set.has(holder_of(slot)) and set.has(value)))
}

spec fn is_own(bounds: Bounds, thread: Int, root: Int) -> Bool {
  thread * bounds.roots <= root * bounds.thread_count() < (thread + 1) * bounds.roots
}

// Each stack is scanned between a sweep and the start of marking that it follows.
pub proof fn sweep_follows_every_stack(
  barrier: Barrier,
  bounds: Bounds,
  steps: [Step],
  thread: Int,
) {
  require can_run(barrier, bounds, steps), run(barrier, bounds, steps).allows(barrier, :sweep)
  require 0 <= thread < bounds.thread_count()
  claim was_scanned(steps, thread)

  model.runs_stay_valid(barrier, bounds, steps)
  remembers_scan(barrier, bounds, steps, thread)
}

pub spec fn was_scanned(steps: [Step], thread: Int) -> Bool {
  any at in 0..steps.size {
    steps[at] == :scan_stack(thread)
      and every later in at..steps.size { steps[later] is not :start | :sweep }
  }
}

// The same collector has threads, each with all of the roots that it had.
pub spec fn is_threaded_form(
  threaded: Barrier,
  wide: Bounds,
  barrier: Barrier,
  bounds: Bounds,
) -> Bool {
  threaded == Barrier { ..barrier, stacks: threaded.stacks }
    and (wide.objects, wide.fields) == (bounds.objects, bounds.fields)
    and bounds.threads is none
    and wide.threads is not none
    and wide.roots == wide.thread_count() * bounds.roots
    and wide.roots <= 4
}

// The limit only keeps the longer ordering within what a list can hold.
pub proof fn threads_keep_a_loss(
  threaded: Barrier,
  wide: Bounds,
  barrier: Barrier,
  bounds: Bounds,
  steps: [Step],
  object: Int,
) {
  require is_threaded_form(threaded, wide, barrier, bounds), steps.size <= 1 << 32
  require loses(barrier, bounds, steps, object)
  claim not model.is_safe(threaded, wide)

  earlier = steps[..steps.size - 1]
  world = run(barrier, bounds, earlier)
  model.runs_stay_valid(barrier, bounds, earlier)
  model.loss_follows_doom(barrier, bounds, steps, object)
  mirrors_run(threaded, wide, barrier, bounds, earlier)
  mirrors_doom(threaded, wide, barrier, bounds, world)
  doom_is_unsafe(threaded, wide, mirror(world, wide), 5 * earlier.size)
}
