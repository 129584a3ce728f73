// Gives each state a key: a renaming of it that's the same for all of its renamings.
//
// States are handled 16 at a time, one in each lane of a vector. Each object gets a signature that
// doesn't depend on names, and the objects are sorted by it. The few states in which that leaves
// the order open go to renaming.stet. Whether a state does is the same for all of its renamings.
part proofs/merging

import ./keys { Numbering, is_key_for, no_root, placed_roots }
import ./layout {
  Layout, State, color_bits, cursor_at, differ_within, is_marking_in, nil, ref_bits, root_at,
  stays_in_record, three_bits, two_bits,
}
import ./renaming
import ./stack_order

const lanes = 16

// Each round lets a signature see one reference further.
const rounds = 2

// What each kind of holder adds to an object's count of them. Fewer than 32 fields can hold it, and
// only one cursor, so the three kinds have bits of their own and are never mistaken for each other.
const field_weight: u16 = 1
const cursor_weight: u16 = 32
const root_weight: u16 = 2 * cursor_weight

// A number for each of the states.
type Row = [u16; lanes]

// A row for each Ref. Nil's isn't used.
type Rows = [Row; 8]

const zeros: Row = [0; lanes]

pub simd fn replace_with_keys(layout: Layout, edit states: [State]) {
  claim every i in 0..states.size { is_key_for(layout, states[i], (old states)[i]) }

  for start in 0..states.size by lanes {
    invariant has_keys_up_to(layout, states, old states, start)

    count = min(lanes, states.size - start)
    var group = [State(0); lanes]
    group[..count].copy_from(states[start..start + count])

    records = records_in(layout, group)
    (signatures, holds) = sign(layout, group, records)
    (new_refs, is_open) = sort_objects(layout, records, signatures, holds)
    renamed = rename(layout, group, records, new_refs)
    for k in 0..count {
      invariant has_keys_up_to(layout, states, old states, start + k)

      states[start + k] = if is_open[k] != 0 {
        renaming.canonical(layout, group[k])
      } else if layout.threads is not none {
        stack_order.sorted(layout, renamed[k])
      } else {
        renamed[k]
      }
    }
  }
}

inline fn records_in(layout: Layout, group: [State; lanes]) -> Rows {
  claim are_records(layout, result, group, layout.objects + 1)

  var records = [zeros; 8]
  for object in 1..layout.objects + 1 {
    records[object] = records_at(group, layout.color_at(object), layout.record_bits())
  }

  records
}

// Returns each object's signature, and a number that's 0 only if nothing holds the object.
inline fn sign(layout: Layout, group: [State; lanes], records: Rows) -> (Rows, Rows) {
  var signatures = [zeros; 8], holds = [zeros; 8]
  add_where_held(layout, edit holds, refs_at(group, cursor_at), [cursor_weight; lanes])
  for root in 0..layout.roots {
    add_where_held(layout, edit holds, refs_at(group, root_at(root)), [root_weight; lanes])
  }

  for object in 1..=layout.objects {
    for field in 0..layout.fields {
      add_where_held(layout, edit holds, field_of(records[object], field), [field_weight; lanes])
    }
  }

  for object in 1..=layout.objects {
    for k in 0..lanes {
      signatures[object][k] = (holds[object][k] <<% color_bits) | (records[object][k] & 3)
    }
  }

  for _ in 0..rounds { signatures = refine(layout, records, signatures) }
  (signatures, holds)
}

// Mixes into each signature those of the objects that it holds, and of those that hold it.
inline fn refine(layout: Layout, records: Rows, signatures: Rows) -> Rows {
  var refined = signatures
  for object in 1..=layout.objects {
    var trail = signatures[object]
    for field in 0..layout.fields {
      held = field_of(records[object], field)
      trail = mix(trail, look_up(layout, signatures, held))
      add_where_held(layout, edit refined, held, trail)
    }

    trail = mix(trail, trail)
    for k in 0..lanes { refined[object][k] = refined[object][k] +% trail[k] }
  }

  refined
}

// Returns each object's new Ref, and a row that isn't 0 where a tie leaves the order open. A tie
// doesn't matter between objects that are alike and that nothing holds, such as free ones.
inline fn sort_objects(
  layout: Layout,
  records: Rows,
  signatures: Rows,
  holds: Rows,
) -> (Rows, Row) {
  claim every k in 0..lanes { numbering(layout, result.0, k).is_one_to_one(layout.objects) } by {
    places_differ(layout, signatures, result.0, k)
  }

  var new_refs = [[u16(1); lanes]; 8], is_open = zeros
  for a in 2..layout.objects + 1 {
    for b in 1..a {
      order_pair(signatures, a, b, edit new_refs)
      for k in 0..lanes {
        difference = (records[a][k] ^ records[b][k]) | holds[a][k] | holds[b][k]
        is_open[k] |= if signatures[a][k] == signatures[b][k] { difference } else { 0 }
      }
    }

    proof next_row_of_pairs(signatures, a)
  }

  (new_refs, is_open)
}

// Whichever of the two comes second moves a place later.
inline fn order_pair(signatures: Rows, a: Int, b: Int, edit new_refs: Rows) {
  proved require 1 <= b < a <= 7 and are_places(signatures, new_refs, a, b)
  claim are_places(signatures, new_refs, a, b + 1)

  proof next_pair(signatures, a, b)
  var of_a = zeros, of_b = zeros
  for k in 0..lanes {
    a_is_first = u16(signatures[a][k] < signatures[b][k])
    of_b[k] = new_refs[b][k] +% a_is_first
    of_a[k] = new_refs[a][k] +% (1 -% a_is_first)
  }

  (new_refs[a], new_refs[b]) = (of_a, of_b)
}

inline fn rename(
  layout: Layout,
  group: [State; lanes],
  records: Rows,
  new_refs: Rows,
) -> [State; lanes] {
  proved require are_records(layout, records, group, layout.objects + 1)
  proved require every k in 0..lanes {
    numbering(layout, new_refs, k).is_one_to_one(layout.objects)
  }

  claim every k in 0..lanes { is_key_for(layout, result[k], group[k]) } by {
    keys.renamed_is_key(layout, numbering(layout, new_refs, k), result[k], group[k])
  }

  var renamed = headers_and_roots(layout, group, new_refs)
  record_bits = u16(layout.record_bits())
  first_at = u16(layout.color_at(1))
  for object in 1..layout.objects + 1 {
    invariant every k in 0..lanes {
      is_built_up_to(layout, numbering(layout, new_refs, k), renamed[k], group[k], object)
    }

    record = renamed_record(layout, records[object], new_refs)
    var at = zeros
    for k in 0..lanes {
      at[k] = record_at(first_at, record_bits, new_refs[object][k])
    }

    spec before = renamed
    for k in 0..lanes { renamed[k] = with_record(renamed[k], record[k], at[k]) }
    prove every k in 0..lanes {
      is_built_up_to(layout, numbering(layout, new_refs, k), renamed[k], group[k], object + 1)
    } by {
      places_record(layout, new_refs[object][k], first_at, record_bits)
      builds_object(
        layout,
        numbering(layout, new_refs, k),
        before[k],
        group[k],
        object,
        record[k],
        at[k],
      )
    }
  }

  renamed
}

inline fn record_at(first_at: u16, record_bits: u16, object: u16) -> u16 {
  first_at +% (object -% 1) *% record_bits
}

inline fn with_record(key: State, record: u16, at: u16) -> State {
  key | (u64(record) <<% Int(at & 63))
}

inline fn headers_and_roots(
  layout: Layout,
  group: [State; lanes],
  new_refs: Rows,
) -> [State; lanes] {
  proved require every k in 0..lanes {
    numbering(layout, new_refs, k).is_one_to_one(layout.objects)
  }

  claim every k in 0..lanes {
    is_built_up_to(layout, numbering(layout, new_refs, k), result[k], group[k], 1)
  }

  scanning = look_up(layout, new_refs, refs_at(group, cursor_at))
  var held = [[no_root; lanes]; 4]
  for root in 0..layout.roots {
    invariant every i in 0..4 {
      every k in 0..lanes {
        held[i][k]
          == if i < root {
            numbering(layout, new_refs, k).of(layout.held_by(group[k], nil, i))
          } else {
            no_root
          }
      }
    }

    held[root] = look_up(layout, new_refs, refs_at(group, root_at(root)))
  }

  var roots = zeros, started = [State(0); lanes]
  for k in 0..lanes {
    roots[k] = packed_roots(layout, held[0][k], held[1][k], held[2][k], held[3][k])
  }

  for k in 0..lanes {
    started[k] = start_of_key(layout, group[k], scanning[k], roots[k])
  }

  prove every k in 0..lanes {
    is_built_up_to(layout, numbering(layout, new_refs, k), started[k], group[k], 1)
  } by {
    builds_start(
      layout,
      numbering(layout, new_refs, k),
      group[k],
      scanning[k],
      held[0][k],
      held[1][k],
      held[2][k],
      held[3][k],
    )
  }

  started
}

// The mask turns no_root into nil.
inline fn packed_roots(layout: Layout, a: u16, b: u16, c: u16, d: u16) -> u16 {
  sorted = placed_roots(layout, a, b, c, d)
  four_refs(sorted.0, sorted.1, sorted.2, sorted.3)
}

inline fn four_refs(a: u16, b: u16, c: u16, d: u16) -> u16 {
  (a & 7) | ((b & 7) << 3) | ((c & 7) << 6) | ((d & 7) << 9)
}

inline fn start_of_key(layout: Layout, state: State, scanning: u16, roots: u16) -> State {
  header_mask = ((u64(1) << root_at(0)) - 1) ^ (7 << cursor_at)
  (state & (header_mask | layout.stack_bits()))
    | (u64(scanning) << cursor_at)
    | (u64(roots) << root_at(0))
}

inline fn renamed_record(layout: Layout, original: Row, new_refs: Rows) -> Row {
  proved require every k in 0..lanes {
    numbering(layout, new_refs, k).is_one_to_one(layout.objects)
  }

  claim every k in 0..lanes {
    has_renamed_fields(numbering(layout, new_refs, k), result[k], original[k], layout.fields)
  }

  var record = zeros
  for k in 0..lanes { record[k] = just_color(original[k]) }
  for field in 0..layout.fields {
    invariant every k in 0..lanes {
      has_renamed_fields(numbering(layout, new_refs, k), record[k], original[k], field)
    }

    held = look_up(layout, new_refs, field_of(original, field))
    for k in 0..lanes { record[k] = with_field(record[k], field, held[k]) }
  }

  record
}

inline fn just_color(record: u16) -> u16 {
  claim color_in(result) == color_in(record)
    and every field in 0..4 { field_in(result, field) == nil }
  claim fits(result, 0)

  record & 3
}

inline fn with_field(record: u16, field: Int, held: u16) -> u16 {
  claim if 0 <= field < 4 and held <= 7 and fits(record, field) {
    fits(result, field + 1)
      and color_in(result) == color_in(record)
      and field_in(result, field) == held
      and every earlier in 0..field { field_in(result, earlier) == field_in(record, earlier) }
  }

  record | (held <<% (color_bits + ref_bits * field))
}

inline fn refs_at(group: [State; lanes], at: Int) -> Row {
  require 0 <= at < 64
  claim every k in 0..lanes { result[k] == three_bits(group[k], at) }

  var row = zeros
  for k in 0..lanes { row[k] = u16.wrap(group[k] >> at) & 7 }
  row
}

inline fn records_at(group: [State; lanes], at: Int, width: Int) -> Row {
  require 0 <= at < 64, 0 <= width < 16
  claim every k in 0..lanes { is_record(result[k], group[k], at, width) } by {
    cuts_record(group[k], at, width)
  }

  var row = zeros
  for k in 0..lanes { row[k] = cut_record(group[k], at, width) }
  row
}

inline fn cut_record(state: State, at: Int, width: Int) -> u16 {
  require 0 <= at < 64, 0 <= width < 16

  u16.wrap(state >> at) & u16((1 << width) - 1)
}

inline fn field_of(record: Row, field: Int) -> Row {
  require 0 <= field < 4
  claim every k in 0..lanes { result[k] == field_in(record[k], field) }

  var row = zeros
  for k in 0..lanes { row[k] = (record[k] >> (color_bits + ref_bits * field)) & 7 }
  row
}

// In each lane, the value for the object that's held, or 0 for nil.
inline fn look_up(layout: Layout, values: Rows, held: Row) -> Row {
  claim every k in 0..lanes {
    result[k] == if 1 <= held[k] <= layout.objects { values[Int(held[k])][k] } else { 0 }
  }

  var row = zeros
  for object in 1..layout.objects + 1 {
    for k in 0..lanes {
      row[k] = if held[k] == u16(object) { values[object][k] } else { row[k] }
    }
  }

  row
}

inline fn add_where_held(layout: Layout, edit totals: Rows, held: Row, amount: Row) {
  for object in 1..=layout.objects {
    for k in 0..lanes {
      totals[object][k] = totals[object][k] +% if held[k] == u16(object) { amount[k] } else { 0 }
    }
  }
}

inline fn mix(a: Row, b: Row) -> Row {
  var row = zeros
  for k in 0..lanes {
    product = (a[k] *% 0x9e37 +% b[k]) *% 0x6d2b
    row[k] = product ^ (product >> 7)
  }

  row
}
