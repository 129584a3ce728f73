// The rules of the program and the collector, on a heap that's stored plainly. Failures are
// replayed here, so this shares no code with the searches.
import ./barrier { Barrier, Color, Holder, Mark, Target }
import ./model

// An object's place in the heap, from 0.
pub type Name = Int

// A place that holds a reference: a numbered root, or a numbered field of an object.
pub type Slot = root(Int) | field(Name, Int)

pub type Step =
  | write(Slot, Name?)     // The program stores a reachable object, or nil.
  | allocate(Slot, Name)   // The program stores a new object.
  | start                  // The collector marks what the roots hold, and turns the barrier on.
  | scan(Name)             // It marks what a gray object holds, and turns that object black.
  | scan_field(Name, Int)  // It marks what one field holds, if it scans a field at a time.
  | rescan                 // It marks what the roots hold now.
  | sweep                  // It frees the white objects, and turns the barrier off.

// The most objects that exist at once, the fields that each one has, and the roots.
pub data Bounds { objects: Size, fields: Size, roots: Size }

pub data Object { color: Color, fields: List<Name?> }

pub data Heap {
  bounds: Bounds,
  is_marking: Bool,
  cursor: (Name, Int)? = none,  // the next field of an object that's partly scanned
  roots: List<Name?>,
  objects: Map<Name, Object>,
}

pub fn Heap.empty(bounds: Bounds) -> Heap {
  Heap { bounds, is_marking: false, roots: List.filled(bounds.roots, none), objects: Map() }
}

// Returns the heap that these steps leave, or none if one of them isn't allowed.
pub fn replay(barrier: Barrier, bounds: Bounds, steps: [Step]) -> Heap? {
  var heap = Heap.empty(bounds)
  for step in steps {
    if not heap.allows(barrier, step) { return none }
    heap.apply(barrier, step)
  }

  heap
}

pub fn Heap.allows(self, barrier: Barrier, step: Step) -> Bool {
  is_drained =
    @is_marking and @cursor is none and @objects.all((_, object) => object.color != :gray)
  needs_rescan = barrier.rescans_roots and @roots.any(held => @target(held) == :white)
  match step {
    :write(slot, some(name)) => @can_write(slot) and @paths().has(name)
    :write(slot, none) => @can_write(slot)
    :allocate(slot, name) => {
      @can_write(slot) and 0 <= name < @bounds.objects and not @objects.has(name)
    }
    :start => not @is_marking
    :scan(name) => barrier.scan == :whole and @is_gray(name)
    :scan_field(name, 0) => barrier.scan != :whole and @cursor is none and @is_gray(name)
    :scan_field(name, field) => @cursor == (name, field)
    :rescan => is_drained and needs_rescan
    :sweep => is_drained and not needs_rescan
  }
}

// The step has to be one that's allowed.
pub fn Heap.apply(edit self, barrier: Barrier, step: Step) {
  match step {
    :write(slot, value) => @write(barrier, slot, value)
    :allocate(slot, name) => {
      color: Color = if @is_marking { barrier.new_color } else { :white }
      @objects[name] = Object { color, fields: List.filled(@bounds.fields, none) }
      @write(barrier, slot, name)
    }
    :start | :rescan => {
      @is_marking = true
      for held in copy @roots { @shade(held) }
    }
    :scan(name) => {
      for held in copy @objects[name].fields { @shade(held) }
      @objects[name].color = :black
    }
    :scan_field(name, field) => {
      is_last = field == @bounds.fields - 1
      turns_black = if barrier.scan == :black_first { field == 0 } else { is_last }
      @shade(@objects[name].fields[field])
      if turns_black { @objects[name].color = :black }
      @cursor = if is_last { none } else { (name, field + 1) }
    }
    :sweep => @sweep()
  }
}

// Returns a shortest chain of references from a root to each reachable object.
pub fn Heap.paths(self) -> Map<Name, List<Slot>> {
  var paths = Map<Name, List<Slot>>(), pending = Deque<List<Slot>>()
  for root in 0..@roots.size { pending.push_back([:root(root)]) }
  while pending.pop_front() is some(path) {
    name = @read(path[path.size - 1]) else continue
    if paths.has(name) { continue }
    for field in 0..@bounds.fields { pending.push_back(path + [:field(name, field)]) }
    paths[name] = path
  }

  paths
}

pub fn Heap.read(self, slot: Slot) -> Name? {
  match slot {
    :root(root) => @roots[root]
    :field(name, field) => @objects[name].fields[field]
  }
}

fn Heap.is_gray(self, name: Name) -> Bool { @objects.get(name)?.color == :gray }

fn Heap.can_write(self, slot: Slot) -> Bool {
  match slot {
    :root(root) => 0 <= root < @bounds.roots
    :field(name, field) => @paths().has(name) and 0 <= field < @bounds.fields
  }
}

fn Heap.write(edit self, barrier: Barrier, slot: Slot, value: Name?) {
  if @is_marking { @run_barrier(barrier, slot, value) }
  match slot {
    :root(root) => @roots[root] = value
    :field(name, field) => @objects[name].fields[field] = value
  }
}

// Rows are matched against the colors from before any of them has marked anything.
fn Heap.run_barrier(edit self, barrier: Barrier, slot: Slot, value: Name?) {
  overwritten = @read(slot)
  holder: Holder = if slot is :field(name, _) { @objects[name].color.as_holder() } else { :root }
  marks = marks_for(barrier, holder, @target(overwritten), @target(value))
  if marks.has(:old_target) { @shade(overwritten) }
  if marks.has(:new_target) { @shade(value) }
  if marks.has(:holder) and slot is :field(name, _) { @objects[name].color = :gray }
}

// The searches use Barrier.marks. If this did too, a slip there would pass the replay.
fn marks_for(barrier: Barrier, holder: Holder, old: Target, new: Target) -> List<Mark> {
  claim every mark: Mark {
    result.has(mark) == model.has_row(barrier, mark, holder, old, new)
  }

  var marks = List<Mark>()
  for row in barrier.rows {
    if row.holders.has(holder) and row.old_targets.has(old) and row.new_targets.has(new) {
      marks.extend(row.marks)
    }
  }

  marks
}

fn Heap.target(self, held: Name?) -> Target {
  if held is some(name) { @objects[name].color.as_target() } else { :nil }
}

fn Heap.shade(edit self, held: Name?) {
  if held is some(name) and @objects[name].color == :white { @objects[name].color = :gray }
}

// A reference to a freed object becomes nil. Unless an object was lost, only garbage holds one.
fn Heap.sweep(edit self) {
  @objects.retain((_, object) => object.color != :white)
  kept = @objects.keys()
  forget_freed(edit @roots, kept)
  for _, edit object in @objects {
    object.color = :white
    forget_freed(edit object.fields, kept)
  }

  @is_marking = false
}

fn forget_freed(edit references: [Name?], kept: [Name]) {
  for edit held in references {
    if held is some(name) and not kept.has(name) { held = none }
  }
}
