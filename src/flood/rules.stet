// What each step does to a coloring, and the tables that do it to whole sets of them. heap.stet has
// the same rules in their plain form.
import parallel
import ../layout { ColorCode, Ref, Refs, black, each_ref, free, gray, nil, white }
import ../machine { Machine, Marks }
import ./catalog { Catalog }
import ./palette { Coloring, Cursor, Move, Palette, Recoloring, idle_bit }
import ./permutation { ObjectTotal }
import ./roots { Roots }
import ./row { Row, lanes, row_of }

// A root stands in for the holder with the Ref that nil has.
pub const a_root = nil

pub type Rules {
  // Whether each write leaves the same colors as a write of nil and then one of the new value.
  pub readonly splits_writes: Bool,
  pub readonly roots_move_freely: Bool,

  // Those to the last object, by the old Ref and then the new one.
  pub readonly field_writes: List<Recoloring>,

  // From the palette of one object fewer, by the holder and then the old Ref.
  pub readonly allocations: List<Recoloring>,
  pub readonly scans: List<Recoloring>,  // by the object, from 0, and then by its record

  // The starts of marking, rescans, sweeps that free nothing, and writes to roots unless they're
  // free.
  pub readonly root_moves: List<RootMoves>,
  pub readonly starts: List<RootMoves>,
}

// A move from one tuple to another, which is allowed if the first reaches the Ref in `needs`.
data RootMove { move: Move, before: Int, after: Int, needs: Refs }

// One of those in each lane.
pub data RootMoves { from: Row, to: Row, mask: Row, turn: Row, before: Row, after: Row, needs: Row }

pub fn palette_for(machine: Machine, objects: ObjectTotal) -> Palette {
  cursor: Cursor = match machine.scan {
    :whole => :unused
    :black_last => :one_color(gray)
    :black_first if ever_marks(machine, black, marks => marks.holder) => :any_color
    :black_first => :one_color(black)
  }

  Palette.new(objects, machine.layout.fields, cursor)
}

pub fn Rules.new(machine: Machine, palette: Palette, catalog: Catalog, roots: Roots) -> Rules {
  last = palette.objects
  refs = last + 1
  records = catalog.family_size
  fewer = palette_for(machine, max(last - 1, 0))
  root_moves = list_root_moves(machine, palette, roots)
  Rules {
    splits_writes: splits_writes(machine),
    roots_move_freely: can_roots_move_freely(machine),
    field_writes: parallel.filled_by(refs * refs, i => {
      palette.recoloring(palette, c => written(machine, c, last, i / refs, i % refs))
    }),
    allocations: parallel.filled_by(last * last, i => {
      fewer.recoloring(palette, c => allocated(machine, c, i / last, i % last, last))
    }),
    scans: parallel.filled_by(last * records, i => {
      held = catalog.targets[i % records][..catalog.fields]
      palette.recoloring(palette, c => scanned(machine, c, 1 + i / records, held))
    }),
    starts: in_lanes(root_moves.filter(step => step.move.mask >> idle_bit != 0)),
    root_moves: in_lanes(root_moves),
  }
}

fn list_root_moves(machine: Machine, palette: Palette, roots: Roots) -> List<RootMove> {
  refs = palette.objects + 1
  writes = parallel.filled_by(if can_roots_move_freely(machine) { 0 } else { refs * refs }, i => {
    palette.recoloring(palette, c => written(machine, c, a_root, i / refs, i % refs))
  })

  by_tuple = parallel.filled_by(roots.tuples.size, number => {
    tuple = roots.tuples[number]
    var steps = palette
      .recoloring(palette, c => swept_of_nothing(c) else roots_shaded(machine, c, tuple.refs))
      .map(move => RootMove { move, before: number, after: number, needs: 1 << nil })
    for i, write in writes {
      (old, new) = (i / refs, i % refs)
      if (tuple.refs >> old) & 1 == 0 { continue }
      after = roots.after_write(tuple, old, new)
      for move in write {
        steps.push(RootMove { move, before: number, after, needs: u32(1) << new })
      }
    }

    steps
  })

  by_tuple.join([])
}

// A lane that's left over repeats the last move.
fn in_lanes(steps: [RootMove]) -> List<RootMoves> {
  List.filled_by(steps.size.ceil_div(lanes), number => {
    bank = List.filled_by(lanes, k => steps[min(number * lanes + k, steps.size - 1)])
    RootMoves {
      from: row_of(k => bank[k].move.from),
      to: row_of(k => bank[k].move.to),
      mask: row_of(k => bank[k].move.mask),
      turn: row_of(k => bank[k].move.turn),
      before: row_of(k => u32(bank[k].before)),
      after: row_of(k => u32(bank[k].after)),
      needs: row_of(k => bank[k].needs),
    }
  })
}

// Whether no write to a root can mark anything.
pub fn can_roots_move_freely(machine: Machine) -> Bool {
  not ever_marks(machine, free, marks => marks.old_target or marks.new_target)
}

fn ever_marks(machine: Machine, holder: ColorCode, test: fn(Marks) -> Bool) -> Bool {
  for old in free..=black {
    for new in free..=black {
      if test(machine.marks_for(holder, old, new)) { return true }
    }
  }

  false
}

// A write involves at most three objects, so this tries every case.
fn splits_writes(machine: Machine) -> Bool {
  holder = 3
  exceptions = Palette.new(holder, 1, :unused).set_where(coloring => {
    for old in 1..=holder {
      erased = written(machine, coloring, holder, old, nil)
      for new in 1..=holder {
        whole = written(machine, coloring, holder, old, new)
        if written(machine, erased, holder, nil, new) != whole { return true }
      }
    }

    false
  })

  exceptions.all(word => word == 0)
}

inline fn written(machine: Machine, before: Coloring, holder: Ref, old: Ref, new: Ref) -> Coloring {
  if not before.is_marking { return before }

  marks = machine.marks_for(before.color(holder), before.color(old), before.color(new))
  var after = before
  if marks.old_target { after = shaded(after, old) }
  if marks.new_target { after = shaded(after, new) }
  if marks.holder and holder != a_root { after = after.painted(holder, gray) }
  after
}

fn allocated(machine: Machine, before: Coloring, holder: Ref, old: Ref, new: Ref) -> Coloring {
  color = if before.is_marking { machine.new_color } else { white }
  written(machine, before.painted(new, color), holder, old, new)
}

// The object's whole scan, or else that of its next field.
inline fn scanned(machine: Machine, before: Coloring, object: Ref, held: [u8]) -> Coloring? {
  can_begin = before.scanning == nil and before.color(object) == gray
  if not can_begin and before.scanning != object { return none }

  var after = Coloring { colors: before.colors }
  if machine.scan is :whole {
    for target in held { after = shaded(after, Int(target)) }
    return after.painted(object, black)
  }

  field = Int(before.next_field)
  is_last = field == held.size - 1
  turns_black = if machine.scan is :black_first { field == 0 } else { is_last }
  after = shaded(after, Int(held[field]))
  if turns_black { after = after.painted(object, black) }
  if is_last {
    after
  } else {
    Coloring { ..after, scanning: u8(object), next_field: u8(field + 1) }
  }
}

// The start of marking, or else a rescan.
inline fn roots_shaded(machine: Machine, before: Coloring, held: Refs) -> Coloring? {
  if before.is_marking and not (is_drained(before) and needs_rescan(machine, before, held)) {
    return none
  }

  var after = Coloring { colors: before.colors }
  each_ref(held, object => { after = shaded(after, object) })
  after
}

fn swept_of_nothing(before: Coloring) -> Coloring? {
  if not is_drained(before) or colored(before, white) != 0 { return none }
  Coloring { colors: before.colors & low_bits, is_marking: false }
}

// The lower bit of each color. Only gray lacks it.
const low_bits: u16 = 0x5555

inline fn is_drained(coloring: Coloring) -> Bool {
  grays = (coloring.colors >> 1) & ~coloring.colors & low_bits
  coloring.is_marking and coloring.scanning == nil and grays == 0
}

inline fn needs_rescan(machine: Machine, coloring: Coloring, held: Refs) -> Bool {
  machine.rescans_roots and colored(coloring, white) & held != 0
}

pub fn colored(coloring: Coloring, color: ColorCode) -> Refs {
  var found: Refs = 0
  for object in 1..8 { found |= u32(coloring.color(object) == color) << object }
  found
}

inline fn shaded(coloring: Coloring, object: Ref) -> Coloring {
  if coloring.color(object) == white { coloring.painted(object, gray) } else { coloring }
}
