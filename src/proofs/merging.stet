// Terms and lemmas for the proof that each lane's key is a renaming of its state. It holds whatever
// the signatures are.
part of merging

spec fn has_keys_up_to(layout: Layout, states: [State], originals: [State], end: Int) -> Bool {
  states.size == originals.size and every i in 0..states.size {
    if i < end { is_key_for(layout, states[i], originals[i]) } else { states[i] == originals[i] }
  }
}

spec fn color_in(record: u16) -> Int {
  opaque

  Int(record & 3)
}

spec fn field_in(record: u16, field: Int) -> Int {
  opaque

  claim 0 <= result <= 7

  if 0 <= field < 4 { Int((record >> (2 + 3 * field)) & 7) } else { nil }
}

// It has no bits beyond this many fields.
spec fn fits(record: u16, fields: Int) -> Bool {
  opaque

  0 <= fields <= 4 and record >> (2 + 3 * fields) == 0
}

spec fn is_record(record: u16, state: State, at: Int, width: Int) -> Bool {
  (width < 2 or color_in(record) == two_bits(state, at)) and every field in 0..4 {
    if 5 + 3 * field <= width and at + width <= 64 {
      field_in(record, field) == three_bits(state, at + 2 + 3 * field)
    }
  }
}

proof fn cuts_record(state: State, at: Int, width: Int) {
  require 0 <= at < 64, 0 <= width < 16
  claim is_record(cut_record(state, at, width), state, at, width)
}

spec fn are_records(layout: Layout, records: Rows, group: [State; lanes], end: Int) -> Bool {
  every object in 1..min(end, 8) {
    every k in 0..lanes {
      color_in(records[object][k]) == layout.color_of(group[k], object)
        and every field in 0..layout.fields {
          field_in(records[object][k], field) == layout.held_by(group[k], object, field)
        }
    }
  }
}

spec fn numbering(layout: Layout, new_refs: Rows, lane: Int) -> Numbering {
  opaque

  require 0 <= lane < lanes
  claim every object in 0..8 {
    result.of(object) == if 1 <= object <= layout.objects { new_refs[object][lane] } else { nil }
  }

  Numbering {
    refs: range_list(0, 8)
      .map(object => if 1 <= object <= layout.objects { Int(new_refs[object][lane]) } else { nil }),
  }
}

// It's 1 if the other object goes first, and the sort compared the two before it got to a and b.
spec fn is_ahead(signatures: Rows, lane: Int, other: Int, object: Int, a: Int, b: Int) -> Int {
  require 0 <= lane < lanes, 0 <= other < 8, 0 <= object < 8

  (mine, theirs) = (signatures[object][lane], signatures[other][lane])
  is_compared = max(other, object) < a or (max(other, object) == a and min(other, object) < b)
  Int(is_compared and (theirs < mine or (theirs == mine and other < object)))
}

spec fn place(signatures: Rows, lane: Int, object: Int, a: Int, b: Int) -> Int {
  opaque

  require 0 <= lane < lanes, 0 <= object < 8
  claim 1 <= result <= 8

  1
    + is_ahead(signatures, lane, 1, object, a, b)
    + is_ahead(signatures, lane, 2, object, a, b)
    + is_ahead(signatures, lane, 3, object, a, b)
    + is_ahead(signatures, lane, 4, object, a, b)
    + is_ahead(signatures, lane, 5, object, a, b)
    + is_ahead(signatures, lane, 6, object, a, b)
    + is_ahead(signatures, lane, 7, object, a, b)
}

spec fn are_places(signatures: Rows, new_refs: Rows, a: Int, b: Int) -> Bool {
  every object in 1..8 {
    every k in 0..lanes { new_refs[object][k] == place(signatures, k, object, a, b) }
  }
}

proof fn next_row_of_pairs(signatures: Rows, a: Int) {
  claim every object in 1..8 {
    every k in 0..lanes {
      place(signatures, k, object, a + 1, 1) == place(signatures, k, object, a, a)
    }
  }
}

proof fn next_pair(signatures: Rows, a: Int, b: Int) {
  require 1 <= b < a <= 7
  claim every object in 1..8 {
    every k in 0..lanes {
      second = if signatures[a][k] < signatures[b][k] { b } else { a }
      place(signatures, k, object, a, b + 1)
        == place(signatures, k, object, a, b) + Int(object == second)
    }
  }
}

proof fn places_differ(layout: Layout, signatures: Rows, new_refs: Rows, lane: Int) {
  require 0 <= lane < lanes, are_places(signatures, new_refs, layout.objects + 1, 1)
  claim numbering(layout, new_refs, lane).is_one_to_one(layout.objects)

  prove every a in 1..layout.objects + 1 {
    every b in 1..layout.objects + 1 {
      new_refs[a][lane] <= layout.objects and (a == b or new_refs[a][lane] != new_refs[b][lane])
    }
  } by {
    two_places_differ(signatures, lane, layout.objects, a, b)
  }
}

proof fn two_places_differ(signatures: Rows, lane: Int, objects: Int, a: Int, b: Int) {
  require 0 <= lane < lanes, objects <= 7, 1 <= a <= objects, 1 <= b <= objects
  claim place(signatures, lane, a, objects + 1, 1) <= objects
  claim a == b
    or place(signatures, lane, a, objects + 1, 1) != place(signatures, lane, b, objects + 1, 1)
}

spec fn has_renamed_fields(names: Numbering, record: u16, original: u16, fields: Int) -> Bool {
  fits(record, fields) and color_in(record) == color_in(original) and every field in 0..fields {
    field_in(record, field) == names.of(field_in(original, field))
  }
}

// The key has its header, its roots and the objects before this one. The others' places are blank.
spec fn is_built_up_to(
  layout: Layout,
  names: Numbering,
  key: State,
  state: State,
  end: Int,
) -> Bool {
  names.has_renamed_header(key, state)
    and names.has_renamed_roots(layout, key, state)
    and every object in 1..layout.objects + 1 {
      if object < end {
        names.has_renamed(layout, key, state, object)
      } else {
        is_blank(layout, key, names.of(object))
      }
    }
}

spec fn is_blank(layout: Layout, key: State, object: Int) -> Bool {
  layout.color_of(key, object) == 0
    and every field in 0..layout.fields { layout.held_by(key, object, field) == nil }
}

proof fn places_record(layout: Layout, object: u16, first_at: u16, record_bits: u16) {
  require 1 <= object <= layout.objects,
    first_at == layout.record_at(1),
    record_bits == 2 + 3 * layout.fields
  claim record_at(first_at, record_bits, object) == layout.record_at(Int(object))
}

proof fn adds_record(key: State, record: u16, at: u16, fields: Int) {
  require 1 <= fields <= 4, fits(record, fields), 1 <= at <= 62 - 3 * fields
  claim differ_within(with_record(key, record, at), key, at, at + 2 + 3 * fields)
  claim if two_bits(key, at) == 0 {
    two_bits(with_record(key, record, at), at) == color_in(record)
  }

  claim every field in 0..fields {
    if three_bits(key, at + 2 + 3 * field) == nil {
      three_bits(with_record(key, record, at), at + 2 + 3 * field) == field_in(record, field)
    }
  }
}

proof fn builds_object(
  layout: Layout,
  names: Numbering,
  key: State,
  state: State,
  object: Int,
  record: u16,
  at: u16,
) {
  require names.is_one_to_one(layout.objects), 1 <= object <= layout.objects
  require is_built_up_to(layout, names, key, state, object),
    at == layout.record_at(names.of(object))
  require fits(record, layout.fields), color_in(record) == layout.color_of(state, object)
  require every field in 0..layout.fields {
    field_in(record, field) == names.of(layout.held_by(state, object, field))
  }

  claim is_built_up_to(layout, names, with_record(key, record, at), state, object + 1)

  adds_record(key, record, at, layout.fields)
  stays_in_record(layout, with_record(key, record, at), key, names.of(object))
  prove names.has_renamed(layout, with_record(key, record, at), state, object)
}

proof fn starts_key(layout: Layout, state: State, scanning: u16, a: u16, b: u16, c: u16, d: u16) {
  spec roots = layout.roots

  require scanning <= 7
  require a <= 7,
    if roots > 1 { b <= 7 } else { b == 8 },
    if roots > 2 { c <= 7 } else { c == 8 },
    if roots > 3 { d <= 7 } else { d == 8 }

  spec key = start_of_key(layout, state, scanning, four_refs(a, b, c, d))
  claim is_marking_in(key) == is_marking_in(state)
    and three_bits(key, cursor_at) == scanning
    and two_bits(key, 4) == two_bits(state, 4)
    and layout.have_same_stacks(key, state)
  claim three_bits(key, 6) == a
    and (roots < 2 or three_bits(key, 9) == b)
    and (roots < 3 or three_bits(key, 12) == c)
    and (roots < 4 or three_bits(key, 15) == d)
  claim every at in 6 + 3 * roots..62 - layout.thread_count() {
    three_bits(key, at) == 0 and two_bits(key, at) == 0
  }
}

proof fn builds_start(
  layout: Layout,
  names: Numbering,
  state: State,
  scanning: u16,
  a: u16,
  b: u16,
  c: u16,
  d: u16,
) {
  require names.is_one_to_one(layout.objects), every object in 0..8 { 0 <= names.of(object) <= 7 }
  require scanning == names.of(three_bits(state, cursor_at))
  require a == root_for(layout, names, state, 0), b == root_for(layout, names, state, 1)
  require c == root_for(layout, names, state, 2), d == root_for(layout, names, state, 3)
  claim is_built_up_to(
    layout,
    names,
    start_of_key(layout, state, scanning, packed_roots(layout, a, b, c, d)),
    state,
    1,
  )

  sorted = placed_roots(layout, a, b, c, d)
  starts_key(layout, state, scanning, sorted.0, sorted.1, sorted.2, sorted.3)
}

spec fn root_for(layout: Layout, names: Numbering, state: State, root: Int) -> Int {
  if root < layout.roots { names.of(layout.held_by(state, nil, root)) } else { no_root }
}
