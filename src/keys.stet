// What a state's key has to be, and the parts of making one that merging.stet and renaming.stet
// share.
import ./layout { Layout, State, cursor_at, is_marking_in, nil, three_bits, two_bits }
import ./symmetry { Names, count_among }

// The key differs from the state only in the names of its objects, its threads, and the roots
// within a thread. Without threads, any two roots can trade names.
pub spec fn is_key_for(layout: Layout, key: State, state: State) -> Bool {
  opaque

  not layout.is_in_range(state)
    or symmetry.are_alike(layout.world(state), layout.world(key), layout.bounds())
}

// The roots are sorted unless they belong to threads, which stack_order.stet sees to afterward. A
// root that doesn't exist has to be given no_root, which goes last.
pub inline fn placed_roots(layout: Layout, a: u16, b: u16, c: u16, d: u16) -> (u16, u16, u16, u16) {
  if layout.threads == 0 { sorted_roots(a, b, c, d) } else { (a, b, c, d) }
}

inline fn sorted_roots(a: u16, b: u16, c: u16, d: u16) -> (u16, u16, u16, u16) {
  claim result.0 <= result.1 <= result.2 <= result.3
  claim every value in 0..9 {
    count_among(4, result.0, result.1, result.2, result.3, value)
      == count_among(4, a, b, c, d, value)
  }

  claim result.3 == max(max(a, b), max(c, d))

  (low, high) = (min(a, b), max(a, b))
  (other_low, other_high) = (min(c, d), max(c, d))
  (second, third) = (max(low, other_low), min(high, other_high))
  (min(low, other_low), min(second, third), max(second, third), max(high, other_high))
}

pub const no_root: u16 = 8

// A new Ref for each old one.
pub spec data Numbering { refs: [Int] }

pub spec fn Numbering.of(self, object: Int) -> Int { @refs.get(object) else nil }

// Nil stays nil, and each object gets a name of its own.
pub spec fn Numbering.is_one_to_one(self, objects: Int) -> Bool {
  @of(nil) == nil and every a in 1..objects + 1 {
    1 <= @of(a) <= objects and every b in 1..objects + 1 { a == b or @of(a) != @of(b) }
  }
}

pub spec fn Numbering.has_renamed_header(self, key: State, state: State) -> Bool {
  is_marking_in(key) == is_marking_in(state)
    and three_bits(key, cursor_at) == @of(three_bits(state, cursor_at))
    and two_bits(key, 4) == two_bits(state, 4)
}

pub spec fn Numbering.has_renamed_roots(self, layout: Layout, key: State, state: State) -> Bool {
  every value in 0..8 {
    count_among(
      layout.roots,
      layout.held_by(key, nil, 0),
      layout.held_by(key, nil, 1),
      layout.held_by(key, nil, 2),
      layout.held_by(key, nil, 3),
      value,
    )
      == count_among(
        layout.roots,
        @of(layout.held_by(state, nil, 0)),
        @of(layout.held_by(state, nil, 1)),
        @of(layout.held_by(state, nil, 2)),
        @of(layout.held_by(state, nil, 3)),
        value,
      )
  }
}

pub spec fn Numbering.has_renamed(
  self,
  layout: Layout,
  key: State,
  state: State,
  object: Int,
) -> Bool {
  layout.color_of(key, @of(object)) == layout.color_of(state, object)
    and every field in 0..layout.fields {
      layout.held_by(key, @of(object), field) == @of(layout.held_by(state, object, field))
    }
}

pub proof fn renamed_is_key(layout: Layout, numbering: Numbering, key: State, state: State) {
  require numbering.is_one_to_one(layout.objects)
  require numbering.has_renamed_header(key, state), numbering.has_renamed_roots(layout, key, state)
  require every object in 1..layout.objects + 1 {
    numbering.has_renamed(layout, key, state, object)
  }

  claim is_key_for(layout, key, state)

  if layout.is_in_range(state) {
    names = names_for(numbering, layout.objects)
    is_shuffle(numbering, layout.objects)
    (a, b) = (layout.world(state), layout.world(key))
    prove every object in 0..layout.objects + 1 {
      symmetry.roots_holding(b, names.of(object)) == symmetry.roots_holding(a, object)
    } by {
      keeps_roots(layout, numbering, key, state, object)
    }

    prove every root in 0..layout.roots { layout.held_by(key, nil, root) <= layout.objects } by {
      roots_stay_in_range(layout, numbering, key, state, root, layout.held_by(key, nil, root))
    }

    prove names.turn_into(a, b, layout.bounds())
  }
}

proof fn keeps_roots(layout: Layout, numbering: Numbering, key: State, state: State, object: Int) {
  require numbering.is_one_to_one(layout.objects), numbering.has_renamed_roots(layout, key, state)
  require layout.is_in_range(state), 0 <= object <= layout.objects
  claim symmetry.roots_holding(layout.world(key), numbering.of(object))
    == symmetry.roots_holding(layout.world(state), object)

  prove every root in 0..layout.roots {
    (numbering.of(layout.held_by(state, nil, root)) == numbering.of(object))
      == (layout.held_by(state, nil, root) == object)
  }
}

proof fn roots_stay_in_range(
  layout: Layout,
  numbering: Numbering,
  key: State,
  state: State,
  root: Int,
  held: Int,
) {
  require numbering.is_one_to_one(layout.objects), numbering.has_renamed_roots(layout, key, state)
  require layout.is_in_range(state),
    0 <= root < layout.roots,
    held == layout.held_by(key, nil, root)
  claim held <= layout.objects
}

spec fn names_for(numbering: Numbering, objects: Int) -> Names {
  all = range_list(0, objects + 1)
  Names {
    new_numbers: numbering.refs,
    old_numbers: all.map(new => all.first_where(old => numbering.of(old) == new) else nil),
  }
}

proof fn is_shuffle(numbering: Numbering, objects: Int) {
  require 0 <= objects <= 7, numbering.is_one_to_one(objects)
  claim names_for(numbering, objects).is_shuffle(objects)

  pigeonhole_in_range(range_list(0, objects + 1), old => numbering.of(old), 0, objects + 1)
}
