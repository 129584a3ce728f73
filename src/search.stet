// Visits every state in order of its distance from the empty heap, so the first failure that it
// meets is a shortest one.
//
// Each depth is expanded in batches. All cores work out where a batch leads, and drop what has been
// seen, which is nearly all of it. One core then adds the rest in a fixed order, so the answer is
// the same on every run and on any number of cores.
part proofs/search

import parallel
import ./barrier { Barrier }
import ./failure { Failure }
import ./heap { Bounds, Step }
import ./keys { is_key_for }
import ./layout { Layout, State }
import ./machine { Machine }
import ./merging
import ./model { World }
import ./state_set { Depth, StateSet, shard_count, slot_bytes, table_of }
import ./symmetry { are_alike }
import ./threads

const empty_heap: State = 0
const worker_count = 32
const max_states_per_worker = 128
const prefetch_distance = 16

pub type Verdict =
  | failure(Failure)
  | exhausted
  | unfinished(safe_steps: Int)  // No failure has that many steps, or fewer.

// No ordering in the model is a failure that the verdict leaves out, or a shorter one than it
// gives.
pub spec fn is_right(verdict: Verdict, barrier: Barrier, bounds: Bounds) -> Bool {
  match verdict {
    :failure(found) => model.is_safe_for(barrier, bounds, found.steps.size - 1)
    :exhausted => model.is_safe(barrier, bounds)
    :unfinished(safe_steps) => model.is_safe_for(barrier, bounds, safe_steps)
  }
}

pub data Outcome { verdict: Verdict, states: Int }

// How a memory limit is divided up.
type Budget { states_per_worker: Size, slots_per_shard: Size }

// The states and the steps between them. If it merges, one state stands for all of its renamings.
type Graph { machine: Machine, merges: Bool }

type Search { graph: Graph, seen: StateSet, outboxes: List<List<State>>, batch_size: Size }

// How the expansion of some states ended. A doomed state is one sweep away from a failure.
type Progress = done | doomed(State) | out_of_memory

pub fn run(barrier: Barrier, layout: Layout, memory_bytes: Size, merges: Bool = true) -> Outcome {
  // Once a state has been dropped for lack of room, the search is reported as unfinished.
  claim if StateSet.add returned :full { result.verdict is :unfinished(_) }

  // A failure is one of this barrier's, within these bounds.
  claim if result.verdict is :failure(found) {
    found.barrier == barrier and found.bounds == layout.bounds()
  }

  claim is_right(result.verdict, barrier, layout.bounds())
  claim if result.verdict is :failure(found) { found.steps.size <= 256 }

  graph = Graph { machine: Machine.new(barrier, layout), merges }
  var search = Search.new(graph, memory_bytes), depth = 0
  if search.seen.add(empty_heap, 0) is :full { return search.outcome(:unfinished(0)) }
  proof begins_safely(graph.machine)
  loop {
    // Every state that's nearer than this depth has been expanded, and none is farther.
    invariant has_reached(graph.machine, search.seen, depth)

    proof is_safe_so_far(graph.machine, search.seen, depth)
    spec before = search.seen
    known = search.seen.size()
    match search.expand_level(depth) {
      :done => {
        proof goes_deeper(graph.machine, search.seen, before, depth)
        if search.seen.size() == known {
          proof is_safe_for_good(graph.machine, search.seen, depth + 1)
          return search.outcome(:exhausted)
        }
      }
      :out_of_memory => return search.outcome(:unfinished(depth + 1))
      :doomed(state) => {
        steps = search.steps_to(state, depth + 1) + [:sweep]
        found = Failure.confirm(barrier, layout.bounds(), steps)
          else panic("the search found a failure that doesn't replay")
        return search.outcome(:failure(found.simplified()))
      }
    }

    depth += 1
  }
}

// If both searches finish, merging has changed neither the verdict nor the length of the failure.
pub proof fn merging_changes_nothing(barrier: Barrier, layout: Layout, memory: Size, more: Size) {
  claim if run(barrier, layout, memory, merges: true) returns merged {
    if run(barrier, layout, more, merges: false) returns apart {
      match (merged.verdict, apart.verdict) {
        (:failure(a), :failure(b)) => a.steps.size == b.steps.size
        (:failure(_), :exhausted) | (:exhausted, :failure(_)) => false
        else => true
      }
    }
  }

  bounds = layout.bounds()
  prove every found: Failure {
    if found.barrier == barrier and found.bounds == bounds {
      not model.is_safe(barrier, bounds) and every length: Int {
        length < found.steps.size or not model.is_safe_for(barrier, bounds, length)
      }
    }
  }
}

// A table that fails without threads is never exhausted with them, if each has as many roots.
pub proof fn threads_hide_no_failure(
  failure: Failure,
  threaded: Barrier,
  wide: Layout,
  memory: Size,
  merges: Bool,
) {
  require threads.is_threaded_form(threaded, wide.bounds(), failure.barrier, failure.bounds),
    failure.steps.size <= 256
  claim if run(threaded, wide, memory, merges) returns outcome { outcome.verdict is not :exhausted }

  threads.threads_keep_a_loss(
    threaded,
    wide.bounds(),
    failure.barrier,
    failure.bounds,
    failure.steps,
    failure.lost + 1,
  )
}

// The outboxes and the batch get up to a sixteenth. The rest is for the tables, with four to spare:
// one for a table that's being grown, and three for the list that a table's states are copied to.
fn Budget.new(layout: Layout, memory_bytes: Size) -> Budget {
  buffer_bytes = memory_bytes / 16
  bytes_per_state = (most_steps(layout) + 3) * slot_bytes
  Budget {
    states_per_worker: (buffer_bytes / (worker_count * bytes_per_state)).clamp(
      1,
      max_states_per_worker,
    ),
    slots_per_shard: max((memory_bytes - buffer_bytes) / ((shard_count + 4) * slot_bytes), 1),
  }
}

// Each slot can be given nil or any object, old or new, a field by each writer, and each object
// and stack can be scanned.
fn most_steps(layout: Layout) -> Int {
  writers = layout.threads else 1  // Without threads, the program is the only one.
  slots = layout.roots + writers * layout.objects * layout.fields
  slots * (layout.objects + 1) + layout.objects + layout.thread_count()
}

fn Search.new(graph: Graph, memory_bytes: Size) -> Search {
  claim identical(result.graph, graph) and result.is_ready()
  claim every state: State { result.seen.depth(state) == -1 }

  budget = Budget.new(graph.machine.layout, memory_bytes)
  var outboxes = List.filled(worker_count, List<State>())
  for edit outbox in outboxes {
    outbox.reserve(budget.states_per_worker * most_steps(graph.machine.layout))
  }

  Search {
    graph,
    seen: StateSet.new(budget.slots_per_shard),
    outboxes,
    batch_size: worker_count * budget.states_per_worker,
  }
}

fn Search.outcome(self, take verdict: Verdict) -> Outcome {
  Outcome { verdict, states: @seen.size() }
}

// There's no queue. The states of a depth are read back from the tables, a table at a time.
fn Search.expand_level(edit self, depth: Depth) -> Progress {
  proved require @is_ready() and are_safe(@graph.machine, @seen)
  proved require every state: State { @seen.depth(state) <= depth }
  claim if StateSet.add returned :full { result is :out_of_memory }
  claim @has_advanced(old self, depth)
  claim if result is :done {
    every state: State {
      if @seen.depth(state) == depth { is_expanded(@graph.machine, @seen, state, depth) }
    }
  }

  var pending = List<State>()
  for shard in 0..shard_count {
    invariant @has_advanced(old self, depth) and @has_expanded(pending, shard, depth)

    @seen.collect(shard, depth, edit pending)
    while pending.size >= @batch_size or (shard == shard_count - 1 and not pending.is_empty()) {
      invariant @has_advanced(old self, depth) and @has_expanded(pending, shard + 1, depth)

      rest = max(pending.size - @batch_size, 0)
      spec before = @seen
      progress = @expand_batch(pending[rest..], depth)
      if progress is not :done { return progress }
      proof stays_expanded(@graph.machine, @seen, before, depth)
      pending.truncate(rest)
    }
  }

  :done
}

fn Search.expand_batch(edit self, batch: [State], depth: Depth) -> Progress {
  proved require @is_ready() and are_safe(@graph.machine, @seen)
  proved require every state in batch { @seen.depth(state) == depth }
  proved require every state: State { @seen.depth(state) <= depth + 1 }
  claim if StateSet.add returned :full { result is :out_of_memory }
  claim @has_advanced(old self, depth)
  claim if result is :done {
    every state in batch { is_expanded(@graph.machine, @seen, state, depth) }
  }

  fill_outboxes(@graph, @seen, batch, edit @outboxes)
  progress = add_outboxes(@graph.machine, @outboxes, depth, edit @seen)
  prove if progress is :done {
    every state in batch { is_expanded(@graph.machine, @seen, state, depth) }
  } by {
    expands_batch(@graph.machine, @seen, old @seen, batch, @outboxes, depth)
  }

  progress
}

fn fill_outboxes(graph: Graph, seen: StateSet, batch: [State], edit outboxes: [List<State>]) {
  proved require outboxes.size == worker_count
    and every state in batch { graph.machine.is_valid(state) }
  claim every worker in 0..worker_count {
    has_news(graph.machine, seen, share_of(batch, worker), outboxes[worker])
  }

  outboxes.parallel_each((worker, edit outbox) => {
    invariant every done in 0..worker {
      has_news(graph.machine, seen, share_of(batch, done), outboxes[done])
    }

    graph.list_news(seen, share_of(batch, worker), edit outbox)
  })
}

inline fn share_of(batch: [State], worker: Int) -> [State] {
  batch[batch.size * worker / worker_count..batch.size * (worker + 1) / worker_count]
}

fn add_outboxes(
  machine: Machine,
  outboxes: [List<State>],
  depth: Depth,
  edit seen: StateSet,
) -> Progress {
  proved require are_safe(machine, seen)
  proved require every outbox in outboxes {
    every state in outbox { machine.is_valid(state) }
  }

  claim if StateSet.add returned :full { result is :out_of_memory }
  claim are_safe(machine, seen) and has_deepened(seen, old seen, depth)
  claim if result is :done {
    every outbox in outboxes { has_all(seen, outbox) }
  }

  for outbox in outboxes {
    for i, state in outbox {
      if outbox.get(i + prefetch_distance) is some(later) { seen.prefetch(later) }
      if machine.is_doomed(state) { return :doomed(state) }
      if seen.add(state, depth + 1) is :full { return :out_of_memory }
    }
  }

  :done
}

fn Graph.replace_with_keys(self, edit states: [State]) {
  claim every i in 0..states.size { stands_for(@machine, states[i], (old states)[i]) } by {
    keys_stand_in(@machine, states[i], (old states)[i])
  }

  if @merges { merging.replace_with_keys(@machine.layout, edit states) }
}

// Lists the keys of the states that these lead to, but for those that have been seen.
fn Graph.list_news(self, seen: StateSet, states: [State], edit news: List<State>) {
  proved require every state in states { @machine.is_valid(state) }
  claim has_news(@machine, seen, states, news)

  news.clear()
  for i, state in states {
    invariant every done in 0..i { lists_steps(@machine, states[done], news) }

    @machine.add_steps(state, edit news, (_, _) => {})
  }

  spec successors = news
  @replace_with_keys(edit news)
  spec their_keys = news
  drop_seen(seen, edit news)
  proof lists_news(@machine, seen, states, successors, their_keys, news)
}

fn drop_seen(seen: StateSet, edit states: List<State>) {
  claim every state: State {
    states.has(state) == ((old states).has(state) and seen.depth(state) < 0)
  }

  var kept = 0
  for i in 0..states.size {
    invariant every later in i..states.size { states[later] == (old states)[later] }
    invariant states[..kept] == (old states)[..i].filter(state => seen.depth(state) < 0)

    if states.get(i + prefetch_distance) is some(later) { seen.prefetch(later) }
    state = states[i]
    states[kept] = state
    kept += Int(not seen.has(state))
  }

  states.truncate(kept)
}

// States keep no link to their parents, so the route is found again from its end. Its states were
// each renamed, so it's then followed from the start, with names that stay the same.
fn Search.steps_to(self, goal: State, depth: Depth) -> List<Step> {
  claim result.size == max(depth, 1)

  var route: List<State> = [goal]
  for earlier in reverse 1..depth { route.push(@parent_of(route[route.size - 1], earlier)) }

  var steps = List<Step>(), state = empty_heap
  for waypoint in reverse route {
    (step, next) = @graph.step_toward(state, waypoint) else panic("a route has a gap")
    steps.push(step)
    state = next
  }

  steps
}

fn Search.parent_of(self, child: State, depth: Depth) -> State {
  var candidates = List<State>()
  for shard in 0..shard_count {
    candidates.clear()
    @seen.collect(shard, depth, edit candidates)
    found = parallel.find_where(candidates, state => @graph.step_toward(state, child) is not none)
    if found is some(i) { return candidates[i] }
  }

  panic("a state has no parent")
}

// Returns a step whose result has this key, and that result under its own names.
fn Graph.step_toward(self, state: State, goal: State) -> (Step, State)? {
  var moves = List<(Step, State)>()
  @machine.each_step(state, (step, next) => moves.push((step, next)))
  var keys = moves.map(move => move.1)
  @replace_with_keys(edit keys)
  moves[try keys.find(goal)]
}
