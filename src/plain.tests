// Slow and obvious versions, for the tests of the packed code.
import ./barrier { Barrier, Color }
import ./heap { Bounds, Heap, Name, Object, Slot, Step, Writer }
import ./layout { Layout, State }

pub fn numbers_below(count: Int) -> List<Int> { List.filled_by(count, i => i) }

// Every step that the heap allows. A new object takes the first name that's free.
pub fn allowed_steps(heap: Heap, barrier: Barrier) -> List<Step> {
  names = numbers_below(heap.bounds.objects)
  var steps: List<Step> = [:start, :rescan, :sweep]
  var slots = numbers_below(heap.bounds.roots).map(root => Slot.root(root))
  for name in names {
    steps.push(:scan(name))
    for field in 0..heap.bounds.fields {
      steps.push(:scan_field(name, field))
      slots.push(:field(name, field))
    }
  }

  var writers: List<Writer> = [:program]
  for thread in 0..heap.bounds.thread_count() {
    steps.push(:scan_stack(thread))
    writers.push(:thread(thread))
  }

  for writer in writers {
    for slot in slots {
      steps.push(:write(writer, slot, none))
      for name in names { steps.push(:write(writer, slot, name)) }
      if names.first_where(name => not heap.objects.has(name)) is some(fresh) {
        steps.push(:allocate(writer, slot, fresh))
      }
    }
  }

  steps.filter(step => heap.allows(barrier, step))
}

pub fn after(heap: Heap, barrier: Barrier, step: Step) -> Heap {
  var next = copy heap
  next.apply(barrier, step)
  next
}

pub fn can_lose_object(heap: Heap, barrier: Barrier) -> Bool {
  if not heap.allows(barrier, :sweep) { return false }
  swept = after(heap, barrier, :sweep)
  heap.paths().any((name, _) => not swept.objects.has(name))
}

// Reads the bits one part after another, in the order that layout.stet gives.
pub fn unpack(layout: Layout, state: State) -> Heap {
  var heap = Heap.empty(layout.bounds()), rest = state
  for thread, edit is_scanned in heap.scanned {
    bit = u64(1) << (63 - thread)
    is_scanned = rest >= bit
    rest %= bit
  }

  heap.is_marking = take_bits(edit rest, 1) == 1
  scanning = take_reference(edit rest)
  next_field = take_bits(edit rest, 2)
  if scanning is some(name) { heap.cursor = (name, next_field) } else { expect next_field == 0 }
  for edit held in heap.roots { held = take_reference(edit rest) }
  for name in 0..layout.objects {
    code = take_bits(edit rest, 2)
    var fields = List<Name?>()
    for _ in 0..layout.fields { fields.push(take_reference(edit rest)) }
    if code == 0 {
      expect fields.all(held => held is none)
    } else {
      heap.objects[name] = Object { color: Color.all[code - 1], fields }
    }
  }

  expect rest == 0
  heap
}

fn take_reference(edit rest: u64) -> Name? {
  code = take_bits(edit rest, 3)
  if code == 0 { none } else { code - 1 }
}

fn take_bits(edit rest: u64, count: Int) -> Int {
  low = rest % (u64(1) << count)
  rest >>= count
  Int(low)
}

// The length of a shortest failure, if there is one, and the heaps that were seen on the way.
pub data Explored { shortest: Int?, heaps: List<Heap> }

pub fn explore(barrier: Barrier, bounds: Bounds) -> Explored {
  var level: List<Heap> = [Heap.empty(bounds)], heaps = List<Heap>(), depth = 0
  var seen = Set.of([describe(level[0], numbers_below(bounds.objects))])
  while not level.is_empty() {
    heaps.extend(level)
    if level.any(heap => can_lose_object(heap, barrier)) {
      return Explored { shortest: depth + 1, heaps }
    }

    var next_level = List<Heap>()
    for heap in level {
      for step in allowed_steps(heap, barrier) {
        next = after(heap, barrier, step)
        key = describe(next, numbers_below(bounds.objects))
        if seen.has(key) { continue }
        seen.add(key)
        next_level.push(next)
      }
    }

    level = next_level
    depth += 1
  }

  Explored { shortest: none, heaps }
}

// Two heaps have the same shape if they differ only in the names of their objects and threads, and
// of the roots within a thread.
pub fn shape(heap: Heap) -> List<Int> {
  var descriptions = List<List<Int>>()
  for order in orders_of(heap.objects.keys()) {
    descriptions.push(describe(with_sorted_roots(heap, order), order))
  }

  descriptions.min() else panic("there's always an order")
}

fn with_sorted_roots(heap: Heap, order: [Name]) -> Heap {
  size = heap.bounds.roots / (heap.bounds.threads else 1)
  stacks = heap.roots.chunks(size).map(roots => roots.sorted_by(held => place_in(order, held)))
  if heap.bounds.threads is none { return Heap { ..heap, roots: stacks[0] } }

  threads = numbers_below(heap.bounds.thread_count()).sorted_by(thread => {
    (heap.scanned[thread], stacks[thread].map(held => place_in(order, held)))
  })

  Heap {
    ..heap,
    roots: threads.flat_map(thread => stacks[thread]),
    scanned: threads.map(thread => heap.scanned[thread]),
  }
}

fn orders_of(names: List<Name>) -> List<List<Name>> {
  if names.is_empty() { return [[]] }
  names.flat_map(last => orders_of(names.filter(name => name != last)).map(rest => rest + [last]))
}

// All that's in a heap, with the objects in this order, and each named by its place in it.
fn describe(heap: Heap, order: [Name]) -> List<Int> {
  var parts: List<Int> = [Int(heap.is_marking)]
  for is_scanned in heap.scanned { parts.push(Int(is_scanned)) }
  parts.extend(
    if heap.cursor is some((name, field)) { [place_in(order, name), field] } else { [-1, -1] }
  )
  for held in heap.roots { parts.push(place_in(order, held)) }
  for name in order {
    if heap.objects.get(name) is some(object) {
      parts.push(Int(object.color))
      for held in object.fields { parts.push(place_in(order, held)) }
    } else {
      parts.push(-1)
    }
  }

  parts
}

fn place_in(order: [Name], held: Name?) -> Int {
  name = held else return -1
  order.find(name) else panic("the order has every name")
}
