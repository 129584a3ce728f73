// Exhausts the bounds without visiting states one by one. It keeps a bit for each state that could
// exist, and takes a step from hundreds of them in one instruction, until no step sets a new bit.
//
// That gives no distances, so it can't say how a state is reached. If it meets a failure, or lacks
// the memory, it gives no answer and leaves the job to the breadth-first search.
import ../machine { Machine }
import ./allocating { allocate }
import ./budget { could_fit, overhead_bytes }
import ./counting { count_states }
import ./layer { Layer }
import ./pool { Pool }
import ./store { most_words, new_crew, store_bytes }
import ./sweeping { is_doomed, sweep }

// Returns the number of merged states, if none of them is about to lose an object.
//
// The layers are filled from the bottom up, so a wrong barrier is nearly always caught in a small
// one. A sweep that finds something new sends the work back down.
pub fn count_if_safe(machine: Machine, memory_bytes: Size, threads: Int) -> Int? {
  var room = memory_bytes - overhead_bytes(machine)
  if not could_fit(machine, machine.layout.objects, room) { return none }

  var pools = List<Pool>(), crew = new_crew(threads), objects = 0
  while objects <= machine.layout.objects {
    if objects == pools.size {
      if not could_fit(machine, objects, room) { return none }
      layer = Layer.new(machine, objects)
      room -= layer.bytes() + store_bytes(layer)
      if room < 0 or layer.total_words > most_words { return none }
      pools.push(Pool.new(layer, edit crew))
    }

    if objects > 0 {
      allocate(edit pools[objects - 1], edit pools[objects], edit crew)
    }

    if pools[objects].is_full() {
      objects += 1
      continue
    }

    since = pools[objects].fill(edit crew)
    if is_doomed(machine, pools[objects]) { return none }
    for lower in 0..objects {
      pools.edit_two(objects, lower, (from, to) => sweep(from, since, edit to, edit crew))
    }

    objects = pools.find_where(pool => not pool.is_full()) else objects + 1
  }

  pools.sum(pool => count_states(pool.layer, pool.store))
}
