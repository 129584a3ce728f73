// Lists the graphs of some number of objects, with one to stand for all of its renamings. A graph
// is just what the objects' fields hold, with no colors or roots.
//
// A family is the graphs that differ only in the fields of their last object, so the program's
// writes to that object lead from one member to another. Any object can be renamed to be the last,
// and so each graph is a member of a family for each of its objects.
import ../layout { FieldCount, Ref }
import ./permutation { ObjectTotal, factorials }
import ./row { Row, gather, row_of }

// An object's fields, as the digits of a number in base objects + 1. Field 0 is the lowest.
pub type Record = u8

// A record for each Ref. Nil's is 0.
pub type Graph = [Record; 8]

// A numbered graph or family, with the number of a permutation. What that renames is said wherever
// one is kept.
type Link = u32

const unlinked: Link = u32.max_value()

pub type Catalog {
  pub readonly objects: ObjectTotal,
  pub readonly fields: FieldCount,
  pub readonly family_size: Size,
  pub readonly targets: List<[u8; 4]>,  // the Ref in each field of each record
  pub readonly families: List<Graph>,   // the first member of each, whose last record is 0
  renamed_records: List<Record>,        // by permutation, and then by record
  link_shift: Int where 0 <= it < 16,

  // For all records of the objects but the last, their family and the renaming that leads to it.
  family_links: List<Link> = [],

  // By family and last record, the graph that stands for a member, and the renaming that leads from
  // that graph to the member.
  member_links: List<Link> = [],

  // Each graph is its first member, under the same names.
  first_members: List<u32> = [],
  graph_symmetries: Symmetries = Symmetries {},
  family_symmetries: Symmetries = Symmetries {},
}

// For each graph or family in turn, the permutations that leave it as it is, but for the identity.
type Symmetries { numbers: List<u16> = [], starts: List<u32> = [0] }

// There are at least this many graphs. There are less than twice as many, unless they're few.
pub fn fewest_graphs(objects: ObjectTotal, fields: FieldCount) -> Int? {
  (try (objects + 1).checked_pow(objects * fields)) / factorials[objects]
}

// Whether links have the bits to number this many graphs.
pub fn can_link(objects: ObjectTotal, graphs: Int) -> Bool {
  graphs < unlinked >> link_shift_for(objects)
}

fn link_shift_for(objects: ObjectTotal) -> Int { (factorials[objects] - 1).bit_width() }

pub fn Catalog.new(objects: ObjectTotal, fields: FieldCount) -> Catalog {
  base = objects + 1
  targets = List.filled_by(base.pow(fields), record => {
    var held = [u8(0); 4]
    for field in 0..fields { held[field] = u8(record / base.pow(field) % base) }
    held
  })

  var renamed_records = List<Record>()
  for renaming in permutation.all[..factorials[objects]] {
    for held in targets {
      var record = 0
      for field in reverse 0..fields { record = record * base + renaming[Int(held[field])] }
      renamed_records.push(u8(record))
    }
  }

  var catalog = Catalog {
    objects,
    fields,
    family_size: targets.size,
    targets,
    families: [],
    renamed_records,
    link_shift: link_shift_for(objects),
  }

  catalog.find_families()
  catalog.find_graphs()
  catalog
}

pub inline fn Catalog.size(self) -> Size { @first_members.size }

pub fn Catalog.bytes(self) -> Int {
  words = @family_links.size + @member_links.size + 2 * @size() + 2 * @families.size
  4 * words + 2 * @graph_symmetries.numbers.size + @renamed_records.size
}

pub inline fn Catalog.graph(self, number: Int) -> Graph {
  first = @first_members[number]
  var graph = @families[Int(first / u32(@family_size))]
  graph[@objects] = u8(first % u32(@family_size))
  graph
}

pub inline fn Catalog.record_of(self, held: [u8; 4]) -> Record {
  var record = 0
  for target in reverse held { record = record * (@objects + 1) + target }
  u8(record)
}

// Returns the number of a member's graph, and of the renaming that leads from it to the member.
pub inline fn Catalog.member(self, family: Int, record: Int) -> (Int, Int) {
  @follow(@member_links[family * @family_size + record])
}

// The same, for a family in each lane.
pub inline fn Catalog.members(self, families: Row, record: Int) -> (Row, Row) {
  size = u32(@family_size)
  links = gather(@member_links[record..], row_of(k => families[k] * size))
  mask = (u32(1) << @link_shift) - 1
  (row_of(k => links[k] >> @link_shift), row_of(k => links[k] & mask))
}

// Returns the number of the graph that stands for this one, and of the renaming that leads from it
// to this one.
pub fn Catalog.locate(self, graph: Graph) -> (Int, Int) {
  (family, to_family) = @follow(@family_links[@code(graph, 0)])
  (number, to_member) = @member(family, Int(@rename(graph[@objects], to_family)))
  (number, then(to_member, Int(permutation.inverses[to_family])))
}

pub inline fn Catalog.symmetries(self, graph: Int) -> [u16] { @graph_symmetries.of(graph) }

// These leave the last object where it is.
pub fn Catalog.symmetries_of_family(self, family: Int) -> [u16] { @family_symmetries.of(family) }

fn Catalog.find_families(edit self) {
  others = max(@objects - 1, 0)
  orders = factorials[others]

  // What each record of each object adds to a code, under each renaming.
  var terms = List<u32>()
  terms.reserve(others * @family_size * orders)
  places = List.filled_by(others, i => u32(@family_size.pow(i)))
  for object in 1..=others {
    for record in 0..@family_size {
      for order in 0..orders {
        terms.push(places[permutation.all[order][object] - 1] * @rename(u8(record), order))
      }
    }
  }

  var links = List.filled(@family_size.pow(others), unlinked)
  var codes = List.filled(orders, u32(0)), symmetries = Symmetries {}
  for code in 0..links.size {
    if links[code] != unlinked { continue }
    var graph: Graph = [0; 8], rest = code
    codes.fill(0)
    for object in 1..=others {
      graph[object] = u8(rest % @family_size)
      rest /= @family_size
      add_each(edit codes, terms.chunk((object - 1) * @family_size + graph[object], orders))
    }

    family = @link(@families.size, 0)
    for order, renamed in codes {
      if renamed == code and order != 0 {
        symmetries.numbers.push(u16(order))
      } else {
        links[Int(renamed)] = family | permutation.inverses[order]
      }
    }

    symmetries.end_item()
    @families.push(graph)
  }

  (@family_links, @family_symmetries) = (links, symmetries)
}

simd fn add_each(edit sums: [u32], terms: [u32]) {
  require sums.size == terms.size

  for i in 0..sums.size { sums[i] += terms[i] }
}

// How a family's members look once some holder has been swapped with the last object.
data Swap {
  number: Int,
  code: Int,   // of the family that's then found, if the last record was 0
  place: Int,  // what each unit of the last record, once it's renamed, adds to that
  record: Record,
}

fn Catalog.find_graphs(edit self) {
  size = @family_size
  var links = List.filled(@families.size * size, unlinked), swaps = List<Swap>()
  var first_members = List<u32>(), symmetries = Symmetries {}
  for family, graph in @families {
    swaps.clear()
    var place = 1
    for holder in 1..@objects {
      number = permutation.swap_number(holder, @objects)
      swaps.push(Swap { number, code: @code(graph, number), place, record: graph[holder] })
      place *= size
    }

    for record in 0..size {
      first = family * size + record
      if links[first] != unlinked { continue }

      // This is a new graph, so each member that's a renaming of it is linked to it.
      link = @link(first_members.size, 0)
      first_members.push(u32(first))
      @each_renaming(family, u8(record), swaps, (member, swap, symmetry) => {
        if member != first and links[member] != unlinked { return }
        renaming = if symmetry == 0 { swap } else { then(swap, symmetry) }
        if member == first and renaming != 0 {
          symmetries.numbers.push(u16(renaming))
        } else {
          links[member] = link | u16(renaming)
        }
      })

      symmetries.end_item()
    }
  }

  (@member_links, @first_members, @graph_symmetries) = (links, first_members, symmetries)
}

// Calls visit with each member that this one can be renamed to, and two renamings that lead there
// one after the other.
inline fn Catalog.each_renaming(
  self,
  family: Int,
  last: Record,
  swaps: [Swap],
  visit: fn(Int, Int, Int),
) {
  for i in 0..=swaps.size {
    var other = family, renaming = 0, record = last
    if i < swaps.size {
      swap = swaps[i]
      (other, renaming) =
        @follow(@family_links[swap.code + swap.place * @rename(last, swap.number)])
      renaming += swap.number
      record = @rename(swap.record, renaming)
    }

    visit(other * @family_size + record, renaming, 0)
    for symmetry in @family_symmetries.of(other) {
      visit(other * @family_size + @rename(record, Int(symmetry)), renaming, Int(symmetry))
    }
  }
}

// The records of all objects but the last, after a swap, as the digits of a number.
inline fn Catalog.code(self, graph: Graph, swap: Int) -> Int {
  var code = 0
  for object in reverse 1..@objects {
    code = code * @family_size + @rename(graph[Int(permutation.all[swap][object])], swap)
  }

  code
}

inline fn Catalog.rename(self, record: Record, renaming: Int) -> Record {
  @renamed_records[renaming * @family_size + record]
}

inline fn Catalog.link(self, number: Int, renaming: Int) -> Link {
  u32((number << @link_shift) | renaming)
}

inline fn Catalog.follow(self, link: Link) -> (Int, Int) {
  (Int(link >> @link_shift), Int(link) & ((1 << @link_shift) - 1))
}

fn then(first: Int, second: Int) -> Int {
  permutation.number_of(permutation.compose(permutation.all[first], permutation.all[second]))
}

inline fn Symmetries.of(self, item: Int) -> [u16] {
  @numbers[Int(@starts[item])..Int(@starts[item + 1])]
}

inline fn Symmetries.end_item(edit self) { @starts.push(u32(@numbers.size)) }
