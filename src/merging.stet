// Gives each state a key: a renaming of it that's the same for all of its renamings.
//
// States are handled 16 at a time, one in each lane of a vector. Each object gets a signature that
// doesn't depend on names, and the objects are sorted by it. The few states in which that leaves
// the order open go to renaming.stet. Whether a state does is the same for all of its renamings.
import ./layout { Layout, State, color_bits, cursor_at, ref_bits, root_at }
import ./renaming

const lanes = 16

// Each round lets a signature see one reference further.
const rounds = 2

// A number for each of the states.
type Row = [u16; lanes]

// A row for each Ref. Nil's isn't used.
type Rows = [Row; 8]

const zeros: Row = [0; lanes]

pub simd fn replace_with_keys(layout: Layout, edit states: [State]) {
  for start in 0..states.size by lanes {
    count = min(lanes, states.size - start)
    var group = [State(0); lanes]
    group[..count].copy_from(states[start..start + count])

    var records = [zeros; 8]
    for object in 1..=layout.objects {
      records[object] = extract(group, layout.color_at(object), layout.record_bits())
    }

    (signatures, holds) = sign(layout, group, records)
    (new_refs, is_open) = sort_objects(layout, records, signatures, holds)
    keys = rename(layout, group, records, new_refs)
    for k in 0..count {
      states[start + k] = if is_open[k] == 0 {
        keys[k]
      } else {
        renaming.canonical(layout, group[k])
      }
    }
  }
}

// Returns each object's signature, and a number that's 0 only if nothing holds the object.
inline fn sign(layout: Layout, group: [State; lanes], records: Rows) -> (Rows, Rows) {
  var signatures = [zeros; 8], holds = [zeros; 8]
  add_where_held(layout, edit holds, extract(group, cursor_at, ref_bits), [32; lanes])
  for root in 0..layout.roots {
    add_where_held(layout, edit holds, extract(group, root_at(root), ref_bits), [64; lanes])
  }

  for object in 1..=layout.objects {
    for field in 0..layout.fields {
      add_where_held(layout, edit holds, field_of(records[object], field), [1; lanes])
    }
  }

  for object in 1..=layout.objects {
    for k in 0..lanes {
      signatures[object][k] = (holds[object][k] <<% color_bits) | (records[object][k] & 3)
    }
  }

  for _ in 0..rounds { signatures = refine(layout, records, signatures) }
  (signatures, holds)
}

// Mixes into each signature those of the objects that it holds, and of those that hold it.
inline fn refine(layout: Layout, records: Rows, signatures: Rows) -> Rows {
  var refined = signatures
  for object in 1..=layout.objects {
    var trail = signatures[object]
    for field in 0..layout.fields {
      held = field_of(records[object], field)
      trail = mix(trail, look_up(layout, signatures, held))
      add_where_held(layout, edit refined, held, trail)
    }

    trail = mix(trail, trail)
    for k in 0..lanes { refined[object][k] = refined[object][k] +% trail[k] }
  }

  refined
}

// Returns each object's new Ref, and a row that isn't 0 where a tie leaves the order open. A tie
// doesn't matter between objects that are alike and that nothing holds, such as free ones.
inline fn sort_objects(
  layout: Layout,
  records: Rows,
  signatures: Rows,
  holds: Rows,
) -> (Rows, Row) {
  var new_refs = [[u16(1); lanes]; 8], is_open = zeros
  for a in 2..=layout.objects {
    for b in 1..a {
      for k in 0..lanes {
        a_is_first = u16(signatures[a][k] < signatures[b][k])
        new_refs[b][k] = new_refs[b][k] +% a_is_first
        new_refs[a][k] = new_refs[a][k] +% (a_is_first ^ 1)
        difference = (records[a][k] ^ records[b][k]) | holds[a][k] | holds[b][k]
        is_open[k] |= if signatures[a][k] == signatures[b][k] { difference } else { 0 }
      }
    }
  }

  (new_refs, is_open)
}

inline fn rename(
  layout: Layout,
  group: [State; lanes],
  records: Rows,
  new_refs: Rows,
) -> [State; lanes] {
  var keys = [State(0); lanes]
  header_mask = ((u64(1) << root_at(0)) - 1) ^ (7 << cursor_at)
  scanning = look_up(layout, new_refs, extract(group, cursor_at, ref_bits))
  for k in 0..lanes {
    keys[k] = (group[k] & header_mask) | (u64(scanning[k]) << cursor_at)
  }

  // This is an insertion sort.
  var roots = [zeros; 4]
  for root in 0..layout.roots {
    var held = look_up(layout, new_refs, extract(group, root_at(root), ref_bits))
    for earlier in 0..root {
      for k in 0..lanes {
        (roots[earlier][k], held[k]) =
          (min(roots[earlier][k], held[k]), max(roots[earlier][k], held[k]))
      }
    }

    roots[root] = held
  }

  for root in 0..layout.roots {
    for k in 0..lanes { keys[k] |= u64(roots[root][k]) << root_at(root) }
  }

  record_bits = u16(layout.record_bits())
  first_at = u16(layout.color_at(1))
  for object in 1..=layout.objects {
    var record = zeros
    for k in 0..lanes { record[k] = records[object][k] & 3 }
    for field in 0..layout.fields {
      held = look_up(layout, new_refs, field_of(records[object], field))
      for k in 0..lanes { record[k] |= held[k] <<% (color_bits + ref_bits * field) }
    }

    var at = zeros
    for k in 0..lanes {
      at[k] = first_at +% (new_refs[object][k] -% 1) *% record_bits
    }

    for k in 0..lanes { keys[k] |= u64(record[k]) <<% Int(at[k] & 63) }
  }

  keys
}

inline fn extract(group: [State; lanes], at: Int, width: Int) -> Row {
  require 0 <= at < 64, 0 <= width < 16

  var row = zeros
  for k in 0..lanes { row[k] = u16.wrap(group[k] >> at) & u16((1 << width) - 1) }
  row
}

inline fn field_of(record: Row, field: Int) -> Row {
  require 0 <= field < 4

  var row = zeros
  for k in 0..lanes { row[k] = (record[k] >> (color_bits + ref_bits * field)) & 7 }
  row
}

// In each lane, the value for the object that's held, or 0 for nil.
inline fn look_up(layout: Layout, values: Rows, held: Row) -> Row {
  var row = zeros
  for object in 1..=layout.objects {
    for k in 0..lanes {
      row[k] |= if held[k] == u16(object) { values[object][k] } else { 0 }
    }
  }

  row
}

inline fn add_where_held(layout: Layout, edit totals: Rows, held: Row, amount: Row) {
  for object in 1..=layout.objects {
    for k in 0..lanes {
      totals[object][k] = totals[object][k] +% if held[k] == u16(object) { amount[k] } else { 0 }
    }
  }
}

inline fn mix(a: Row, b: Row) -> Row {
  var row = zeros
  for k in 0..lanes {
    product = (a[k] *% 0x9e37 +% b[k]) *% 0x6d2b
    row[k] = product ^ (product >> 7)
  }

  row
}
