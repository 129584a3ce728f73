// A proposed collector, as its designer describes it.

pub type Color = white | gray | black

// What a reference points at, as a barrier sees it.
pub type Target = nil | white | gray | black

// Where the reference that's being written is kept: in a root, or in an object of some color.
pub type Holder = root | white | gray | black

// The objects that a write can mark: the one that's written into, the one whose reference is
// overwritten, and the one whose reference is stored. Marking turns a white object gray. It also
// turns a black holder gray, so that it's scanned again.
pub type Mark = holder | old_target | new_target

// An object is scanned in one step, or else a field at a time, with the program running in between.
// Then it turns black either with its first field or with its last.
pub type Scan = whole | black_first | black_last

// The roots are all read as marking starts, or else a thread's at a time, while the others run.
pub type Stacks = together | one_at_a_time

// Whether the collector has read the writer's roots yet in this cycle.
pub type Stack = scanned | unscanned

pub data Row {
  holders: List<Holder>,
  old_targets: List<Target>,
  new_targets: List<Target>,
  marks: List<Mark>,
  stacks: List<Stack> = [:scanned, :unscanned],
}

pub data Barrier {
  rows: List<Row>,
  new_color: Color,  // of an object that's allocated during marking
  rescans_roots: Bool,
  chosen_scan: Scan? = none,  // none if the table has no line for it
  stacks: Stacks = :together,
}

pub fn Barrier.scan(self) -> Scan { @chosen_scan else :whole }

// Every row that matches a write applies to it, so the order of the rows doesn't matter.
pub fn Barrier.marks(
  self,
  mark: Mark,
  stack: Stack,
  holder: Holder,
  old_target: Target,
  new_target: Target,
) -> Bool {
  @rows.any(row => {
    row.marks.has(mark)
      and row.stacks.has(stack)
      and row.holders.has(holder)
      and row.old_targets.has(old_target)
      and row.new_targets.has(new_target)
  })
}

pub table Color.as_target(self) -> Target {
  :white => :white
  :gray  => :gray
  :black => :black
}

pub table Color.as_holder(self) -> Holder {
  :white => :white
  :gray  => :gray
  :black => :black
}
