// Exhausts the bounds without visiting states one by one. It keeps a bit for each state that could
// exist, and takes a step from hundreds of them in one instruction, until no step sets a new bit.
//
// That gives no distances, so it can't say how a state is reached. If it meets a failure, or lacks
// the memory, it says which, and leaves the job to the breadth-first search.
import ../machine { Machine }
import ./allocating { allocate }
import ./budget { could_fit, overhead_bytes }
import ./counting { count_states }
import ./layer { Layer }
import ./pool { Pool }
import ./store { Worker, most_words, new_crew, store_bytes }
import ./sweeping { is_doomed, sweep }

pub type Finding =
  | safe(states: Int)  // None of these merged states is about to lose an object.
  | loss
  | no_room

// The workers share the job, each on a core of its own.
pub fn run(machine: Machine, memory_bytes: Size, workers: Int) -> Finding {
  // A loss is never passed over, and a lack of room is never taken for one.
  claim (result is :loss) == (is_doomed returned true)

  // It never calls bounds safe from part of the search: there's a pool for each number of objects,
  // and none of them has work left.
  claim if result is :safe(_) { count_all called }
  claim before count_all(pools) {
    pools.size == machine.layout.objects + 1 and are_in_order(pools) and is_finished(pools)
  }

  var room = memory_bytes - overhead_bytes(machine)
  if not could_fit(machine, machine.layout.objects, room) { return :no_room }

  var pools = List<Pool>(), crew = new_crew(workers)
  for objects in 0..machine.layout.objects + 1 {
    // A layer is only built once all of those below it are finished.
    invariant pools.size == objects and are_in_order(pools) and is_finished(pools)

    if not could_fit(machine, objects, room) { return :no_room }
    layer = Layer.new(machine, objects)
    room -= layer.bytes() + store_bytes(layer)
    if room < 0 or layer.total_words > most_words { return :no_room }
    pools.push(Pool.new(layer, edit crew))
    if not spread(machine, edit pools, edit crew) { return :loss }
  }

  :safe(count_all(pools))
}

fn count_all(pools: [Pool]) -> Int { pools.sum(pool => count_states(pool.layer, pool.store)) }

// Pool n is for the states that have n objects.
spec fn are_in_order(pools: [Pool]) -> Bool {
  every objects in 0..pools.size { pools[objects].layer.objects == objects }
}

// Every pool has been filled, and its allocations taken, since the last time that it changed.
spec fn is_finished(pools: [Pool]) -> Bool {
  (every pool in pools { pool.is_full() })
    and every lower in 0..pools.size - 1 { pools[lower].has_allocated() }
}

// Takes steps in and between the pools until none adds a state. Returns false if it meets a loss.
//
// The lowest pool with work to do goes first, so a wrong barrier is nearly always caught in a small
// one. A sweep that finds something new sends the work back down.
fn spread(machine: Machine, edit pools: [Pool], edit crew: [Worker]) -> Bool {
  claim if result { is_finished(pools) }
  claim if are_in_order(old pools) { are_in_order(pools) }
  claim result != (is_doomed returned true)
  claim after Pool.fill returned _ { is_doomed called }

  while lowest_with_work(pools) is some(objects) {
    if objects > 0 {
      allocate(edit pools[objects - 1], edit pools[objects], edit crew)
    }

    if pools[objects].is_full() { continue }
    since = pools[objects].fill(edit crew)
    if is_doomed(machine, pools[objects]) { return false }
    for lower in 0..objects {
      pools.edit_two(objects, lower, (from, to) => sweep(from, since, edit to, edit crew))
    }
  }

  true
}

fn lowest_with_work(pools: [Pool]) -> Int? {
  for objects, pool in pools {
    if not pool.is_full() or (objects > 0 and not pools[objects - 1].has_allocated()) {
      return objects
    }
  }

  none
}
