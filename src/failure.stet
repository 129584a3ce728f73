// An ordering that loses an object. Only this module can make one, and it replays the steps first.
import ./barrier { Barrier }
import ./heap { Bounds, Heap, Name, Slot, Step, replay }
import ./model

pub type Failure {
  pub readonly barrier: Barrier,
  pub readonly bounds: Bounds,
  pub readonly steps: List<Step>,
  pub readonly lost: Name,
  pub readonly path: List<Slot>,  // from a root to the lost object, just before it's freed
}
  claim loses(@barrier, @bounds, @steps, @lost, @path)
  claim model.loses(@barrier, @bounds, @steps, @lost + 1)

// Returns none unless the last of these steps frees a reachable object.
pub fn Failure.confirm(barrier: Barrier, bounds: Bounds, steps: [Step]) -> Failure? {
  claim if result is some(failure) {
    failure.barrier == barrier and failure.bounds == bounds and failure.steps == steps
  }

  if steps.is_empty() { return none }
  before = try replay(barrier, bounds, steps[..steps.size - 1])
  for lost, path in before.paths() {
    if loses(barrier, bounds, steps, lost, path) {
      return Failure { barrier, bounds, steps, lost, path }
    }
  }

  none
}

// Every step is allowed. Before the last one the path leads to the object, and after it the object
// is gone.
fn loses(barrier: Barrier, bounds: Bounds, steps: [Step], lost: Name, path: [Slot]) -> Bool {
  claim if result { model.loses(barrier, bounds, steps, lost + 1) }

  not steps.is_empty()
    and replay(barrier, bounds, steps[..steps.size - 1]) is some(before)
    and leads_to(before, path, lost)
    and replay(barrier, bounds, steps) is some(after)
    and not after.objects.has(lost)
}

fn leads_to(heap: Heap, path: [Slot], goal: Name) -> Bool {
  claim if result and heap.is_well_formed() { goal >= 0 and heap.world().reaches(goal + 1) }

  [:root(_), ..] = path else return false
  for i in 1..path.size {
    invariant if heap.is_well_formed() { heap.world().reaches(model.holder_of(path[i - 1])) }

    :field(holder, _) = path[i] else return false
    if heap.read(path[i - 1]) != holder { return false }
  }

  heap.read(path[path.size - 1]) == goal
}

// A search is as likely to erase a reference with another object as with nil, which is easier to
// follow. So this stores nil wherever an object is still lost that way.
pub fn Failure.simplified(self) -> Failure {
  claim result.barrier == @barrier and result.bounds == @bounds
  claim result.steps.size == @steps.size

  var simplest = copy self
  for i in reverse 0..@steps.size {
    var steps = copy simplest.steps
    match steps[i] {
      :write(writer, slot, _) | :allocate(writer, slot, _) => steps[i] = :write(writer, slot, none)
      else => continue
    }

    if Failure.confirm(@barrier, @bounds, steps) is some(simpler) { simplest = simpler }
  }

  simplest
}

// The most objects that exist at once, garbage included.
pub fn Failure.objects_used(self) -> Int {
  claim result <= @bounds.objects

  var heap = Heap.empty(@bounds), most = 0
  for i, step in @steps {
    invariant heap.bounds == @bounds and heap.is_valid(@barrier)
    invariant heap.world() == model.run(@barrier, @bounds, @steps[..i])
    invariant most <= @bounds.objects

    heap.apply(@barrier, step)
    proof pigeonhole_in_range(heap.objects.keys(), name => name, 0, @bounds.objects)
    most = max(most, heap.objects.size)
  }

  most
}

// The most fields that are written in any one object, and at least 1.
pub fn Failure.fields_used(self) -> Int {
  var written = Map<Name, Set<Int>>(), most = 1
  for step in @steps {
    if step is :write(_, :field(holder, field), _) | :allocate(_, :field(holder, field), _) {
      written[holder].add(field)
      most = max(most, written[holder].size)
    }

    // A freed object's name may be used again.
    if step is :allocate(_, _, name) { written[name] = Set() }
  }

  most
}
