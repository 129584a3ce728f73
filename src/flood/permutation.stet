// The ways to rename some objects, each with a number.
//
// The numbers don't depend on how many objects there are: the first n! are those that only move
// the first n objects. Each run of (n - 1)! among them begins by swapping object n with another.
import ../layout { Ref }

pub type ObjectTotal = Int where 0 <= it <= 7

// The new Ref for each old one. Nil stays nil.
pub type Permutation = [u8; 8]

pub const identity: Permutation = [0, 1, 2, 3, 4, 5, 6, 7]
pub const factorials: [Int; 8] = [1, 1, 2, 6, 24, 120, 720, 5040]

// These two are indexed by a permutation's number.
pub const all: List<Permutation> = list_all()
pub const inverses: List<u16> = all.map(each => u16(number_of(invert(each))))

fn list_all() -> List<Permutation> {
  var found: List<Permutation> = [identity]
  for last in 2..=7 {
    for other in reverse 1..last {
      for i in 0..factorials[last - 1] { found.push(compose(swapping(other, last), found[i])) }
    }
  }

  found
}

pub fn number_of(permutation: Permutation) -> Int {
  var rest = permutation, sources = invert(permutation), number = 0
  for last in reverse 2..=7 {
    other = Int(sources[last])
    number += swap_number(other, last)
    rest[other] = rest[last]
    sources[Int(rest[last])] = u8(other)
  }

  number
}

// The number of the swap of two objects. To follow it with a permutation of the objects before
// `last`, add that one's number.
pub inline fn swap_number(other: Ref, last: Ref) -> Int { (last - other) * factorials[last - 1] }

pub fn swapping(a: Ref, b: Ref) -> Permutation {
  var swapped = identity
  swapped.swap(a, b)
  swapped
}

pub fn compose(first: Permutation, second: Permutation) -> Permutation {
  var both = identity
  for object in 0..8 { both[object] = second[Int(first[object])] }
  both
}

// Some Refs, such as those in an object's fields, under their new names.
pub fn renamed(refs: [u8; 4], names: Permutation) -> [u8; 4] {
  var result = copy refs
  for edit held in result { held = names[Int(held)] }
  result
}

fn invert(permutation: Permutation) -> Permutation {
  var inverse = identity
  for object in 0..8 { inverse[Int(permutation[object])] = u8(object) }
  inverse
}
