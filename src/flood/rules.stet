// What each step does to a coloring, and the tables that do it to whole sets of them. The steps are
// proved to leave the model's colors, and the tables are only tested. The flood has no threads, so
// every writer's stack has been scanned.
part proofs/rules

import parallel
import ../heap { Slot, Step }
import ../layout {
  ColorCode, Ref, Refs, black, free, gray, has_ref, is_empty, nil, overlap, take_first, white,
  with_if,
}
import ../machine { Machine, Marks }
import ../model { World }
import ./catalog { Catalog }
import ./palette { Coloring, Cursor, Move, Palette, Recoloring, color_in, idle_bit }
import ./permutation { ObjectTotal }
import ./roots { Roots }
import ./row { Row, lanes, row_of }

// A root stands in for the holder with the Ref that nil has.
pub const a_root = nil

pub type Rules {
  // Whether each write leaves the same colors as a write of nil and then one of the new value.
  pub readonly splits_writes: Bool,
  pub readonly roots_move_freely: Bool,

  // Those to the last object, by the old Ref and then the new one.
  pub readonly field_writes: List<Recoloring>,

  // From the palette of one object fewer, by the holder and then the old Ref.
  pub readonly allocations: List<Recoloring>,
  pub readonly scans: List<Recoloring>,  // by the object, from 0, and then by its record

  // The starts of marking, rescans, sweeps that free nothing, and writes to roots unless they're
  // free.
  pub readonly root_moves: List<RootMoves>,
  pub readonly starts: List<RootMoves>,
}

// A move from one tuple to another, which is allowed if the first reaches the Ref in `needs`.
data RootMove { move: Move, before: Int, after: Int, needs: Refs }

// One of those in each lane.
pub data RootMoves { from: Row, to: Row, mask: Row, turn: Row, before: Row, after: Row, needs: Row }

pub fn palette_for(machine: Machine, objects: ObjectTotal) -> Palette {
  Palette.new(objects, machine.layout.fields, cursor_for(machine))
}

fn cursor_for(machine: Machine) -> Cursor {
  // The palette has a bit for each coloring that a step can lead to.
  claim every world: World {
    every step: Step {
      is_covered = is_possible(machine, world) and has_room_for(result, world)
      if is_covered and world.allows(machine.barrier, step) {
        has_room_for(result, world.after(machine.barrier, step))
      }
    }
  }

  match machine.scan {
    :whole => :unused
    :black_last => :one_color(gray)
    :black_first if ever_marks(machine, black, marks => marks.holder) => :any_color
    :black_first => :one_color(black)
  }
}

pub fn Rules.new(machine: Machine, palette: Palette, catalog: Catalog, roots: Roots) -> Rules {
  last = palette.objects
  refs = last + 1
  records = catalog.family_size
  fewer = palette_for(machine, max(last - 1, 0))
  root_moves = list_root_moves(machine, palette, roots)
  Rules {
    splits_writes: splits_writes(machine),
    roots_move_freely: can_roots_move_freely(machine),
    field_writes: parallel.filled_by(refs * refs, i => {
      palette.recoloring(palette, c => written(machine, c, last, i / refs, i % refs))
    }),
    allocations: parallel.filled_by(last * last, i => {
      fewer.recoloring(palette, c => allocated(machine, c, i / last, i % last, last))
    }),
    scans: parallel.filled_by(last * records, i => {
      held = catalog.targets[i % records][..catalog.fields]
      palette.recoloring(palette, c => scanned(machine, c, 1 + i / records, held))
    }),
    starts: in_lanes(root_moves.filter(step => step.move.mask >> idle_bit != 0)),
    root_moves: in_lanes(root_moves),
  }
}

fn list_root_moves(machine: Machine, palette: Palette, roots: Roots) -> List<RootMove> {
  refs = palette.objects + 1
  writes = parallel.filled_by(if can_roots_move_freely(machine) { 0 } else { refs * refs }, i => {
    palette.recoloring(palette, c => written(machine, c, a_root, i / refs, i % refs))
  })

  by_tuple = parallel.filled_by(roots.tuples.size, number => {
    tuple = roots.tuples[number]
    var steps = palette
      .recoloring(palette, c => swept_of_nothing(c) else roots_shaded(machine, c, tuple.refs))
      .map(move => RootMove { move, before: number, after: number, needs: 1 << nil })
    for i, write in writes {
      (old, new) = (i / refs, i % refs)
      if (tuple.refs >> old) & 1 == 0 { continue }
      after = roots.after_write(tuple, old, new)
      for move in write {
        steps.push(RootMove { move, before: number, after, needs: u32(1) << new })
      }
    }

    steps
  })

  by_tuple.join([])
}

// A lane that's left over repeats the last move.
fn in_lanes(steps: [RootMove]) -> List<RootMoves> {
  List.filled_by(steps.size.ceil_div(lanes), number => {
    bank = List.filled_by(lanes, k => steps[min(number * lanes + k, steps.size - 1)])
    RootMoves {
      from: row_of(k => bank[k].move.from),
      to: row_of(k => bank[k].move.to),
      mask: row_of(k => bank[k].move.mask),
      turn: row_of(k => bank[k].move.turn),
      before: row_of(k => u32(bank[k].before)),
      after: row_of(k => u32(bank[k].after)),
      needs: row_of(k => bank[k].needs),
    }
  })
}

// Whether no write to a root can mark anything.
pub fn can_roots_move_freely(machine: Machine) -> Bool {
  claim every world: World {
    every old in 0..8 {
      every new in 0..8 {
        every object in 0..8 {
          if result and is_possible(machine, world) {
            world.color_after_write(machine.barrier, :scanned, a_root, old, new, object)
              == world.color(object)
          }
        }
      }
    }
  }

  not ever_marks(machine, free, marks => marks.old_target or marks.new_target)
}

inline fn ever_marks(machine: Machine, holder: ColorCode, test: fn(Marks) -> Bool) -> Bool {
  claim result == any old in 0..4 {
    any new in 0..4 { test(machine.marks_for(:scanned, holder, old, new)) }
  }

  for old in 0..4 {
    for new in 0..4 {
      if test(machine.marks_for(:scanned, holder, old, new)) { return true }
    }
  }

  false
}

// A write involves at most three objects, so this tries every case. A write of nil, or over nil,
// isn't made of two others, and has to be taken by itself.
fn splits_writes(machine: Machine) -> Bool {
  claim every before: Coloring {
    every holder in 1..8 {
      every old in 1..8 {
        every new in 1..8 {
          if result and has_objects(before, holder, old, new) {
            splits(machine, before, holder, old, new)
          }
        }
      }
    }
  }

  for first in white..black + 1 {
    for second in white..black + 1 {
      for third in white..black + 1 {
        if not splits_among(machine, three_objects(first, second, third)) { return false }
      }
    }
  }

  proof three_are_enough(machine)
  true
}

fn three_objects(first: ColorCode, second: ColorCode, third: ColorCode) -> Coloring {
  Coloring { colors: 0 }.painted(1, first).painted(2, second).painted(3, third)
}

fn splits_among(machine: Machine, three: Coloring) -> Bool {
  claim result == every old in 1..4 {
    every new in 1..4 { splits(machine, three, 3, old, new) }
  }

  for old in 1..4 {
    for new in 1..4 {
      if not splits(machine, three, 3, old, new) { return false }
    }
  }

  true
}

fn splits(machine: Machine, before: Coloring, holder: Ref, old: Ref, new: Ref) -> Bool {
  erased = written(machine, before, holder, old, nil)
  written(machine, erased, holder, nil, new) == written(machine, before, holder, old, new)
}

inline fn written(machine: Machine, before: Coloring, holder: Ref, old: Ref, new: Ref) -> Coloring {
  claim is_written(machine, before, holder, old, new, result)
  claim every world: World {
    every index in 0..4 {
      if describes(machine, before, world)
          and holder <= machine.layout.objects
          and world.held(holder, index) == old {
        is_colored_as(result, world.written(machine.barrier, :scanned, holder, index, new))
      }
    }
  }

  if not before.is_marking { return before }

  marks = machine.marks_for(:scanned, before.color(holder), before.color(old), before.color(new))
  var after = before
  if marks.old_target { after = shaded(after, old) }
  if marks.new_target { after = shaded(after, new) }
  if marks.holder and holder != a_root { after = after.painted(holder, gray) }
  after
}

fn allocated(machine: Machine, before: Coloring, holder: Ref, old: Ref, new: Ref) -> Coloring {
  claim every world: World {
    every slot: Slot {
      step = Step.allocate(:program, slot, new - 1)
      is_this = model.holder_of(slot) == holder and world.held(holder, model.index_of(slot)) == old
      if describes(machine, before, world) and is_this and world.allows(machine.barrier, step) {
        is_colored_as(result, world.after(machine.barrier, step))
      }
    }
  }

  color = if before.is_marking { machine.new_color } else { white }
  written(machine, before.painted(new, color), holder, old, new)
}

// The object's whole scan, or else that of its next field.
inline fn scanned(machine: Machine, before: Coloring, object: Ref, held: [u8]) -> Coloring? {
  claim every world: World {
    step: Step = if machine.scan is :whole {
      :scan(object - 1)
    } else {
      :scan_field(object - 1, Int(before.next_field))
    }

    if describes(machine, before, world) and object != nil and are_held(world, object, held) {
      follows(machine, world, step, result)
    }
  }

  can_begin = before.scanning == nil and before.color(object) == gray
  if not can_begin and before.scanning != object { return none }

  var after = Coloring { colors: before.colors }
  if machine.scan is :whole {
    for i, target in held {
      invariant after == Coloring { colors: after.colors }
      invariant every each in 0..8 {
        was = color_in(before.colors, each)
        color_in(after.colors, each)
          == if was == white and any k in 0..i { held[k] == each } { gray } else { was }
      }

      after = shaded(after, Int(target))
    }

    return after.painted(object, black)
  }

  field = Int(before.next_field)
  is_last = field == held.size - 1
  turns_black = if machine.scan is :black_first { field == 0 } else { is_last }
  after = shaded(after, Int(held[field]))
  if turns_black { after = after.painted(object, black) }
  if is_last {
    after
  } else {
    Coloring { ..after, scanning: u8(object), next_field: u8(field + 1) }
  }
}

// The start of marking, or else a rescan.
inline fn roots_shaded(machine: Machine, before: Coloring, held: Refs) -> Coloring? {
  claim every world: World {
    is_held = every each in 0..8 { has_ref(held, each) == world.holds(a_root, each) }
    if describes(machine, before, world) and is_held {
      follows(machine, world, if before.is_marking { :rescan } else { :start }, result)
    }
  }

  if before.is_marking and not (is_drained(before) and needs_rescan(machine, before, held)) {
    return none
  }

  var after = Coloring { colors: before.colors }, left = held
  while take_first(edit left) is some(object) {
    invariant after == Coloring { colors: after.colors }
    invariant every each in 0..8 {
      was = color_in(before.colors, each)
      is_done = has_ref(held, each) and not has_ref(left, each)
      (has_ref(held, each) or not has_ref(left, each))
        and color_in(after.colors, each) == if was == white and is_done { gray } else { was }
    }

    after = shaded(after, object)
  }

  after
}

fn swept_of_nothing(before: Coloring) -> Coloring? {
  claim every machine: Machine {
    every world: World {
      frees = any object in 0..8 { world.color(object) == white }
      if describes(machine, before, world) {
        if frees { result is none } else { follows(machine, world, :sweep, result) }
      }
    }
  }

  if not is_drained(before) or not is_empty(colored(before, white)) { return none }
  Coloring { colors: whitened(before.colors), is_marking: false }
}

// The lower bit of each color. Only gray lacks it.
const low_bits: u16 = 0x5555

inline fn whitened(colors: u16) -> u16 {
  claim every each in 0..8 { color_in(result, each) == color_in(colors, each) % 2 }

  colors & low_bits
}

inline fn is_drained(coloring: Coloring) -> Bool {
  claim result
    == (coloring.is_marking
      and coloring.scanning == nil
      and every each in 0..8 { color_in(coloring.colors, each) != gray })

  grays = (coloring.colors >> 1) & ~coloring.colors & low_bits
  coloring.is_marking and coloring.scanning == nil and grays == 0
}

inline fn needs_rescan(machine: Machine, coloring: Coloring, held: Refs) -> Bool {
  machine.rescans_roots and overlap(colored(coloring, white), held)
}

pub fn colored(coloring: Coloring, color: ColorCode) -> Refs {
  claim every each in 0..32 {
    has_ref(result, each) == (1 <= each < 8 and color_in(coloring.colors, each) == color)
  }

  var found: Refs = 0
  for object in 1..8 {
    found = with_if(found, object, coloring.color(object) == color)
  }

  found
}

inline fn shaded(coloring: Coloring, object: Ref) -> Coloring {
  if coloring.color(object) == white { coloring.painted(object, gray) } else { coloring }
}
