// What the roots can hold, and which of those choices are as good as each other in some graph.
//
// The roots' names don't matter, so what they hold is a sorted tuple. If writes to roots run no
// barrier, the program can move its roots to any tuple of reachable objects and change no color.
// So the tuples that reach the same objects have the same colorings, and are kept as one class.
import ../layout { Ref, Refs, RootCount, each_ref, nil }
import ./catalog { Catalog, Graph }
import ./permutation { ObjectTotal, factorials, renamed }
import ./row { Lanes, Row, lanes, row_of }

pub data Tuple { held: [u8; 4], refs: Refs }

// For each Ref, a byte with those that it leads to. That includes itself and nil.
pub type Reach = u64

pub type Roots {
  pub readonly count: RootCount,
  pub readonly tuples: List<Tuple>,  // Those of fewer objects come first, in the same order.
  originals: List<u16> = [],  // by permutation and tuple, the tuple that's renamed to that one
}

pub data Class {
  reached: Refs,
  tuple: u16,  // the first one
  size: u16,
}

// The classes of any graph with some Reach. Each takes a lane, in as many banks as they need.
pub type Shape {
  pub readonly reach: Reach,
  pub readonly classes: List<Class>,
  pub readonly class_of: List<u16>,  // by tuple
  pub readonly banks: Size,
  followers: List<Lanes>,  // by bank, and then by class
}

pub fn Roots.new(objects: ObjectTotal, count: RootCount) -> Roots {
  var roots = Roots { count, tuples: tuples_up_to(objects, count) }
  size = roots.tuples.size
  var originals = List.filled_by(size, tuple => u16(tuple))
  originals.reserve(factorials[objects] * size)
  for last in 2..=objects {
    for other in reverse 1..last {
      swap = permutation.swapping(other, last)
      swapped = roots.tuples.map(tuple => roots.number(renamed(tuple.held, swap)))
      for i in 0..factorials[last - 1] * size { originals.push(u16(swapped[Int(originals[i])])) }
    }
  }

  roots.originals = originals
  roots
}

fn tuples_up_to(last: Ref, count: Int) -> List<Tuple> {
  if count == 0 { return [Tuple { held: [0; 4], refs: 0 }] }
  var tuples = List<Tuple>()
  for highest in 0..=last {
    for lower in tuples_up_to(highest, count - 1) {
      var held = copy lower.held
      held[count - 1] = u8(highest)
      tuples.push(Tuple { held, refs: lower.refs | (u32(1) << highest) })
    }
  }

  tuples
}

pub fn Roots.bytes(self) -> Int { 2 * @originals.size }

// The tuple that a renaming turns into this one.
pub inline fn Roots.original(self, renaming: Int, tuple: Int) -> Int {
  Int(@originals[renaming * @tuples.size + tuple])
}

// The same, in each lane.
pub inline fn Roots.originals_of(self, renamings: Row, tuples: Row) -> Row {
  size = u32(@tuples.size)
  at = row_of(k => renamings[k] * size + tuples[k])
  row_of(k => @originals[Int(at[k])])
}

// The number of the tuple that's left when a root that holds `old` is given `new`.
pub fn Roots.after_write(self, tuple: Tuple, old: Ref, new: Ref) -> Int {
  var held = copy tuple.held
  held[held.find(u8(old)) else panic("no root holds it")] = u8(new)
  @number(held)
}

fn Roots.number(self, held: [u8; 4]) -> Int {
  var sorted = held, number = 0
  sorted[..@count].sort()
  for root in 0..@count { number += tuple_count(Int(sorted[root]), root + 1) }
  number
}

// How many tuples of this length there are, with this many values to choose from.
pub fn tuple_count(values: Int, length: Int) -> Int {
  var count = 1
  for i in 0..length { count = count * (values + i) / (i + 1) }
  count
}

pub inline fn reach_of(catalog: Catalog, graph: Graph) -> Reach {
  low_bits: u64 = 0x0101_0101_0101_0101
  var reach: u64 = 0x8040_2010_0804_0201 | low_bits
  for object in 1..=catalog.objects {
    for target in catalog.targets[Int(graph[object])] { reach |= u64(1) << (8 * object + target) }
  }

  // This is Warshall's algorithm: whatever leads to an object gets all that the object leads to.
  for object in 1..=catalog.objects {
    reach |= ((reach >> object) & low_bits) * u64(reached_from(reach, object))
  }

  reach
}

pub inline fn reached_from(reach: Reach, object: Ref) -> Refs { u32((reach >> (8 * object)) & 255) }

// Unless the roots move freely, each tuple is a class of its own.
pub fn Shape.new(roots: Roots, reach: Reach, moves_freely: Bool) -> Shape {
  unseen = u16.max_value()
  var classes = List<Class>(), class_of = List<u16>(), by_reached = [unseen; 256]
  for number, tuple in roots.tuples {
    var reached: Refs = 0
    each_ref(tuple.refs, held => { reached |= reached_from(reach, held) })
    edit class = by_reached[Int(reached)]
    if class == unseen or not moves_freely {
      class = u16(classes.size)
      classes.push(Class { reached, tuple: u16(number), size: 0 })
    }

    class_of.push(class)
    classes[Int(class)].size += 1
  }

  banks = classes.size.ceil_div(lanes)
  var followers = List.filled(classes.size * banks, Lanes(0))
  for from, wider in classes {
    for to, class in classes {
      follows = if moves_freely { class.reached & ~wider.reached == 0 } else { to == from }
      followers[to / lanes * classes.size + from] |= u32(follows) << (to % lanes)
    }
  }

  Shape { reach, classes, class_of, banks, followers }
}

pub fn Shape.bytes(self) -> Int { 8 * @classes.size + 2 * @class_of.size + 4 * @followers.size }

pub inline fn Shape.class(self, tuple: Int) -> Class { @classes[Int(@class_of[tuple])] }

// For each class, those of the bank that have every coloring that it has, since the roots can move
// to them. A class is one of its own followers.
pub inline fn Shape.followers_in(self, bank: Int) -> [Lanes] {
  @followers.chunk(bank, @classes.size)
}
