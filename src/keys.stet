// What a state's key has to be, and the parts of making one that merging.stet and renaming.stet
// share.
import ./layout { Layout, State, cursor_at, is_marking_in, nil, three_bits, two_bits }
import ./symmetry { Names, Shuffle, in_place }

// The key differs from the state only in the names of its objects, its threads, and the roots
// within a thread. Without threads, any two roots can trade names.
pub spec fn is_key_for(layout: Layout, key: State, state: State) -> Bool {
  opaque

  not layout.is_in_range(state)
    or symmetry.are_alike(layout.world(state), layout.world(key), layout.bounds())
}

pub proof fn key_of_key(layout: Layout, second: State, first: State, state: State) {
  require is_key_for(layout, second, first), is_key_for(layout, first, state)
  claim is_key_for(layout, second, state)

  if layout.is_in_range(state) {
    (a, b) = (layout.world(state), layout.world(first))
    symmetry.stays_in_range(a, b, layout.bounds())
    symmetry.likeness_carries_over(a, b, layout.world(second), layout.bounds())
  }
}

// The roots are sorted unless they belong to threads, which stack_order.stet sees to afterward. A
// root that doesn't exist has to be given no_root, which goes last.
pub inline fn placed_roots(layout: Layout, a: u16, b: u16, c: u16, d: u16) -> (u16, u16, u16, u16) {
  if layout.threads is none { sorted_roots(a, b, c, d) } else { (a, b, c, d) }
}

inline fn sorted_roots(a: u16, b: u16, c: u16, d: u16) -> (u16, u16, u16, u16) {
  claim result.0 <= result.1 <= result.2 <= result.3
  claim every value in 0..9 {
    count_among(4, result.0, result.1, result.2, result.3, value)
      == count_among(4, a, b, c, d, value)
  }

  claim result.3 == max(max(a, b), max(c, d))

  (low, high) = (min(a, b), max(a, b))
  (other_low, other_high) = (min(c, d), max(c, d))
  (second, third) = (max(low, other_low), min(high, other_high))
  (min(low, other_low), min(second, third), max(second, third), max(high, other_high))
}

// How many of the first few are this value.
spec fn count_among(size: Int, a: Int, b: Int, c: Int, d: Int, value: Int) -> Int {
  Int(size > 0 and a == value)
    + Int(size > 1 and b == value)
    + Int(size > 2 and c == value)
    + Int(size > 3 and d == value)
}

pub const no_root: u16 = 8

// A new Ref for each old one.
pub spec data Numbering { refs: [Int] }

pub spec fn Numbering.of(self, object: Int) -> Int { @refs.get(object) else nil }

// Nil stays nil, and each object gets a name of its own.
pub spec fn Numbering.is_one_to_one(self, objects: Int) -> Bool {
  @of(nil) == nil and every a in 1..objects + 1 {
    1 <= @of(a) <= objects and every b in 1..objects + 1 { a == b or @of(a) != @of(b) }
  }
}

pub spec fn Numbering.has_renamed_header(self, key: State, state: State) -> Bool {
  is_marking_in(key) == is_marking_in(state)
    and three_bits(key, cursor_at) == @of(three_bits(state, cursor_at))
    and two_bits(key, 4) == two_bits(state, 4)
}

pub spec fn Numbering.has_renamed_roots(self, layout: Layout, key: State, state: State) -> Bool {
  if layout.threads is not none {
    return layout.have_same_stacks(key, state) and every root in 0..layout.roots {
      layout.held_by(key, nil, root) == @of(layout.held_by(state, nil, root))
    }
  }

  every value in 0..8 {
    count_among(
      layout.roots,
      layout.held_by(key, nil, 0),
      layout.held_by(key, nil, 1),
      layout.held_by(key, nil, 2),
      layout.held_by(key, nil, 3),
      value,
    )
      == count_among(
        layout.roots,
        @of(layout.held_by(state, nil, 0)),
        @of(layout.held_by(state, nil, 1)),
        @of(layout.held_by(state, nil, 2)),
        @of(layout.held_by(state, nil, 3)),
        value,
      )
  }
}

pub spec fn Numbering.has_renamed(
  self,
  layout: Layout,
  key: State,
  state: State,
  object: Int,
) -> Bool {
  layout.color_of(key, @of(object)) == layout.color_of(state, object)
    and every field in 0..layout.fields {
      layout.held_by(key, @of(object), field) == @of(layout.held_by(state, object, field))
    }
}

pub proof fn renamed_is_key(layout: Layout, numbering: Numbering, key: State, state: State) {
  require numbering.is_one_to_one(layout.objects)
  require numbering.has_renamed_header(key, state), numbering.has_renamed_roots(layout, key, state)
  require every object in 1..layout.objects + 1 {
    numbering.has_renamed(layout, key, state, object)
  }

  claim is_key_for(layout, key, state)

  if layout.is_in_range(state) {
    (a, b) = (layout.world(state), layout.world(key))
    news = range_list(0, 4).map(root => layout.held_by(key, nil, root))
    olds = range_list(0, 4).map(root => numbering.of(layout.held_by(state, nil, root)))
    roots = if layout.threads is not none {
      in_place(layout.roots)
    } else {
      matching(news, olds, layout.roots)
    }

    if layout.threads is none { matches_up(news, olds, layout.roots) }
    prove roots.is_of(layout.roots)
    prove every root in 0..layout.roots {
      b.held(nil, roots.of(root)) == numbering.of(a.held(nil, root))
    }

    is_shuffle(numbering.refs, layout.objects + 1)
    names = Names {
      objects: shuffle_for(numbering.refs, layout.objects + 1),
      roots,
      threads: in_place(layout.thread_count()),
    }

    prove names.turn_into(a, b, layout.bounds())
  }
}

// The nth copy of a value in one list of four goes to the nth copy in the other.
spec fn match_in(news: [Int], olds: [Int], old: Int) -> Int {
  opaque

  require news.size == 4, olds.size == 4, 0 <= old < 4

  value = olds[old]
  earlier = count_among(old, olds[0], olds[1], olds[2], olds[3], value)
  Int(count_among(1, news[0], news[1], news[2], news[3], value) <= earlier)
    + Int(count_among(2, news[0], news[1], news[2], news[3], value) <= earlier)
    + Int(count_among(3, news[0], news[1], news[2], news[3], value) <= earlier)
}

spec fn matching(news: [Int], olds: [Int], count: Int) -> Shuffle {
  require news.size == 4, olds.size == 4

  shuffle_for(range_list(0, 4).map(old => match_in(news, olds, old)), count)
}

proof fn finds_match(news: [Int], olds: [Int], count: Int, old: Int) {
  require news.size == 4, olds.size == 4, 0 <= old < count <= 4
  require count_among(count, news[0], news[1], news[2], news[3], olds[old])
    == count_among(count, olds[0], olds[1], olds[2], olds[3], olds[old])
  claim 0 <= match_in(news, olds, old) < count and news[match_in(news, olds, old)] == olds[old]
  claim count_among(match_in(news, olds, old), news[0], news[1], news[2], news[3], olds[old])
    == count_among(old, olds[0], olds[1], olds[2], olds[3], olds[old])
}

proof fn matches_up(news: [Int], olds: [Int], count: Int) {
  require news.size == 4, olds.size == 4, 0 <= count <= 4
  require every old in 0..count {
    count_among(count, news[0], news[1], news[2], news[3], olds[old])
      == count_among(count, olds[0], olds[1], olds[2], olds[3], olds[old])
  }

  claim matching(news, olds, count).is_of(count)
  claim every old in 0..count { news[matching(news, olds, count).of(old)] == olds[old] }

  prove every a in 0..count {
    every b in 0..count {
      new = match_in(news, olds, a)
      0 <= new < count and news[new] == olds[a] and (a == b or new != match_in(news, olds, b))
    }
  } by {
    finds_match(news, olds, count, a)
    finds_match(news, olds, count, b)
  }

  is_shuffle(range_list(0, 4).map(old => match_in(news, olds, old)), count)
}

spec fn shuffle_for(numbers: [Int], count: Int) -> Shuffle {
  all = range_list(0, count)
  Shuffle {
    new_numbers: numbers,
    old_numbers: all.map(new => all.first_where(old => (numbers.get(old) else 0) == new) else 0),
  }
}

proof fn is_shuffle(numbers: [Int], count: Int) {
  require 0 <= count <= 8
  require every a in 0..count {
    0 <= (numbers.get(a) else 0) < count
      and every b in 0..count { a == b or (numbers.get(a) else 0) != (numbers.get(b) else 0) }
  }

  claim shuffle_for(numbers, count).is_of(count)

  pigeonhole_in_range(range_list(0, count), old => numbers.get(old) else 0, 0, count)
}
