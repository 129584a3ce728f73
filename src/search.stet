// Visits every state in order of its distance from the empty heap, so the first failure that it
// meets is a shortest one.
//
// Each depth is expanded in batches. All cores work out where a batch leads, and drop what has been
// seen, which is nearly all of it. One thread then adds the rest in a fixed order, so the answer is
// the same on every run and on any number of cores.
import parallel
import ./barrier { Barrier }
import ./failure { Failure }
import ./heap { Step }
import ./layout { Layout, State }
import ./machine { Machine }
import ./merging
import ./state_set { Depth, StateSet, shard_count, slot_bytes }

const empty_heap: State = 0
const worker_count = 32
const max_states_per_worker = 128
const prefetch_distance = 16

pub type Verdict =
  | failure(Failure)
  | exhausted
  | unfinished(safe_steps: Int)  // No failure has that many steps, or fewer.

pub data Outcome { verdict: Verdict, states: Int }

// How a memory limit is divided up.
type Budget { states_per_worker: Size, slots_per_shard: Size }

// The states and the steps between them. If it merges, one state stands for all of its renamings.
type Graph { machine: Machine, merges: Bool }

type Search { graph: Graph, seen: StateSet, outboxes: List<List<State>>, batch_size: Size }

// How the expansion of some states ended. A doomed state is one sweep away from a failure.
type Progress = done | doomed(State) | out_of_memory

pub fn run(barrier: Barrier, layout: Layout, memory_bytes: Size, merges: Bool = true) -> Outcome {
  // Once a state has been dropped for lack of room, the search is reported as unfinished.
  claim if StateSet.add returned :full { result.verdict is :unfinished(_) }

  // A failure is one of this barrier's, within these bounds.
  claim if result.verdict is :failure(found) {
    found.barrier == barrier and found.bounds == layout.bounds()
  }

  graph = Graph { machine: Machine.new(barrier, layout), merges }
  var search = Search.new(graph, memory_bytes), depth = 0
  if search.seen.add(empty_heap, 0) is :full { return search.outcome(:unfinished(0)) }
  loop {
    known = search.seen.size()
    match search.expand_level(depth) {
      :done => if search.seen.size() == known { return search.outcome(:exhausted) }
      :out_of_memory => return search.outcome(:unfinished(depth + 1))
      :doomed(state) => {
        steps = search.steps_to(state, depth + 1) + [:sweep]
        found = Failure.confirm(barrier, layout.bounds(), steps)
          else panic("the search found a failure that doesn't replay")
        return search.outcome(:failure(found.simplified()))
      }
    }

    depth += 1
  }
}

// The outboxes and the batch get up to a sixteenth. The rest is for the tables, with four to spare:
// one for a table that's being grown, and three for the list that a table's states are copied to.
fn Budget.new(layout: Layout, memory_bytes: Size) -> Budget {
  buffer_bytes = memory_bytes / 16
  bytes_per_state = (most_steps(layout) + 3) * slot_bytes
  Budget {
    states_per_worker: (buffer_bytes / (worker_count * bytes_per_state)).clamp(
      1,
      max_states_per_worker,
    ),
    slots_per_shard: max((memory_bytes - buffer_bytes) / ((shard_count + 4) * slot_bytes), 1),
  }
}

// Each slot can be given nil or any object, old or new, and each object can be scanned.
fn most_steps(layout: Layout) -> Int {
  (layout.roots + layout.objects * layout.fields) * (layout.objects + 1) + layout.objects
}

fn Search.new(graph: Graph, memory_bytes: Size) -> Search {
  budget = Budget.new(graph.machine.layout, memory_bytes)
  var outboxes = List.filled(worker_count, List<State>())
  for edit outbox in outboxes {
    outbox.reserve(budget.states_per_worker * most_steps(graph.machine.layout))
  }

  Search {
    graph,
    seen: StateSet.new(budget.slots_per_shard),
    outboxes,
    batch_size: worker_count * budget.states_per_worker,
  }
}

fn Search.outcome(self, take verdict: Verdict) -> Outcome {
  Outcome { verdict, states: @seen.size() }
}

// There's no queue. The states of a depth are read back from the tables, a table at a time.
fn Search.expand_level(edit self, depth: Depth) -> Progress {
  claim if StateSet.add returned :full { result is :out_of_memory }

  var pending = List<State>()
  for shard in 0..shard_count {
    @seen.collect(shard, depth, edit pending)
    while pending.size >= @batch_size or (shard == shard_count - 1 and not pending.is_empty()) {
      rest = max(pending.size - @batch_size, 0)
      progress = @expand_batch(pending[rest..], depth)
      if progress is not :done { return progress }
      pending.truncate(rest)
    }
  }

  :done
}

fn Search.expand_batch(edit self, batch: [State], depth: Depth) -> Progress {
  claim if StateSet.add returned :full { result is :out_of_memory }

  @outboxes.parallel_each((worker, edit outbox) => {
    share = batch[batch.size * worker / worker_count..batch.size * (worker + 1) / worker_count]
    @graph.list_successors(share, edit outbox)
    drop_seen(@seen, edit outbox)
  })

  for outbox in @outboxes {
    for i, state in outbox {
      if outbox.get(i + prefetch_distance) is some(later) { @seen.prefetch(later) }
      if @graph.machine.is_doomed(state) { return :doomed(state) }
      if @seen.add(state, depth + 1) is :full { return :out_of_memory }
    }
  }

  :done
}

fn Graph.replace_with_keys(self, edit states: [State]) {
  if @merges { merging.replace_with_keys(@machine.layout, edit states) }
}

fn Graph.list_successors(self, states: [State], edit successors: List<State>) {
  successors.clear()
  for state in states {
    @machine.each_step(state, (_, next) => if next != state { successors.push(next) })
  }

  @replace_with_keys(edit successors)
}

fn drop_seen(seen: StateSet, edit states: List<State>) {
  var kept = 0
  for i in 0..states.size {
    if states.get(i + prefetch_distance) is some(later) { seen.prefetch(later) }
    state = states[i]
    states[kept] = state
    kept += Int(not seen.has(state))
  }

  states.truncate(kept)
}

// States keep no link to their parents, so the route is found again from its end. Its states were
// each renamed, so it's then followed from the start, with names that stay the same.
fn Search.steps_to(self, goal: State, depth: Depth) -> List<Step> {
  var route: List<State> = [goal]
  for earlier in reverse 1..depth { route.push(@parent_of(route[route.size - 1], earlier)) }

  var steps = List<Step>(), state = empty_heap
  for waypoint in reverse route {
    (step, next) = @graph.step_toward(state, waypoint) else panic("a route has a gap")
    steps.push(step)
    state = next
  }

  steps
}

fn Search.parent_of(self, child: State, depth: Depth) -> State {
  var candidates = List<State>()
  for shard in 0..shard_count {
    candidates.clear()
    @seen.collect(shard, depth, edit candidates)
    found = parallel.find_where(candidates, state => @graph.step_toward(state, child) is not none)
    if found is some(i) { return candidates[i] }
  }

  panic("a state has no parent")
}

// Returns a step whose result has this key, and that result under its own names.
fn Graph.step_toward(self, state: State, goal: State) -> (Step, State)? {
  var moves = List<(Step, State)>()
  @machine.each_step(state, (step, next) => moves.push((step, next)))
  var keys = moves.map(move => move.1)
  @replace_with_keys(edit keys)
  moves[try keys.find(goal)]
}
