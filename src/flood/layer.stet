// All that's fixed about the states that have some number of objects. Such a state is a graph, a
// tuple for the roots and a coloring. Each graph has a word for each row and class, with the
// classes of a row together.
import parallel
import ../layout { Refs }
import ../machine { Machine }
import ./catalog { Catalog }
import ./palette { Palette }
import ./permutation { ObjectTotal }
import ./renamer { Renamer }
import ./roots { Reach, Roots, Shape, reach_of }
import ./row { Row, gather, lanes, row_of, zeros }
import ./rules { Rules, palette_for }

pub type Layer {
  pub readonly objects: ObjectTotal,
  pub readonly catalog: Catalog,
  pub readonly palette: Palette,
  pub readonly renamer: Renamer,
  pub readonly roots: Roots,
  pub readonly rules: Rules,
  pub readonly shapes: List<Shape>,
  pub readonly total_words: Int,
  graph_shapes: List<u32>,
  pub readonly writers: List<Writer>,
  pub readonly family_reaches: List<Reach>,  // those of their first members

  cells: List<Cell>,  // by shape, and then by tuple
}

// What a shape says of a tuple, in one word so that a lane can fetch it at once.
pub type Cell = u32

pub inline fn class_in(cell: Cell) -> u32 { cell & 0xfff }
pub inline fn width_in(cell: Cell) -> u32 { (cell >> 12) & 0xfff }  // how many classes there are
pub inline fn reached_in(cell: Cell) -> Refs { cell >> 24 }

// A class of a family's first member that reaches the last object.
pub data Writer { family: u32, tuple: u16, reached: u8 }

// In each lane, one of the catalog's graphs under other names, and a tuple under those names.
pub data View { graphs: Row, renamings: Row, tuples: Row }

pub fn Layer.new(machine: Machine, objects: ObjectTotal) -> Layer {
  catalog = Catalog.new(objects, machine.layout.fields)
  palette = palette_for(machine, objects)
  roots = Roots.new(objects, machine.layout.roots)
  rules = Rules.new(machine, palette, catalog, roots)
  family_reaches = parallel.map(catalog.families, first => reach_of(catalog, first))
  writers = list_writers(catalog, roots, rules, family_reaches)
  reaches = parallel.filled_by(catalog.size(), graph => reach_of(catalog, catalog.graph(graph)))
  (shapes, graph_shapes) = shapes_for(reaches, roots, rules)
  cells = list_cells(shapes, roots)
  renamer = Renamer.new(palette)
  total_words = palette.rows * graph_shapes.sum(shape => shapes[Int(shape)].classes.size)
  Layer {
    objects,
    catalog,
    palette,
    renamer,
    roots,
    rules,
    shapes,
    total_words,
    graph_shapes,
    writers,
    family_reaches,
    cells,
  }
}

// Returns the shapes that differ, and the number of the one for each Reach.
fn shapes_for(reaches: [Reach], roots: Roots, rules: Rules) -> (List<Shape>, List<u32>) {
  var known = Map<Reach, u32>()
  numbers = reaches.map(reach => known.get_or_insert(reach, u32(known.size)))
  (parallel.map(known.keys(), reach => Shape.new(roots, reach, rules.roots_move_freely)), numbers)
}

fn list_cells(shapes: [Shape], roots: Roots) -> List<Cell> {
  var cells = List<Cell>()
  cells.reserve(shapes.size * roots.tuples.size)
  for shape in shapes {
    for class in shape.class_of {
      reached = shape.classes[Int(class)].reached
      cells.push(class | (u32(shape.classes.size) << 12) | (reached << 24))
    }
  }

  cells
}

// Of the classes that a family's symmetries turn into each other, the first is enough.
fn list_writers(catalog: Catalog, roots: Roots, rules: Rules, reaches: [Reach]) -> List<Writer> {
  if catalog.objects == 0 { return [] }
  (shapes, numbers) = shapes_for(reaches, roots, rules)
  var writers = List<Writer>()
  for family, number in numbers {
    shape = shapes[Int(number)]
    for i, class in shape.classes {
      if (class.reached >> catalog.objects) & 1 == 0 { continue }
      is_first = catalog.symmetries_of_family(family).all(symmetry => {
        shape.class_of[roots.original(Int(symmetry), Int(class.tuple))] >= i
      })

      if is_first {
        writers.push(Writer { family: u32(family), tuple: class.tuple, reached: u8(class.reached) })
      }
    }
  }

  writers
}

pub fn Layer.bytes(self) -> Int {
  lists = 4 * (@graph_shapes.size + @cells.size) + 8 * (@writers.size + @family_reaches.size)
  @catalog.bytes() + @roots.bytes() + @shapes.sum(shape => shape.bytes()) + lists
}

pub inline fn Layer.shape(self, graph: Int) -> read Shape { @shapes[Int(@graph_shapes[graph])] }

// By tuple.
pub inline fn Layer.cells_of(self, graph: Int) -> [Cell] {
  @cells.chunk(Int(@graph_shapes[graph]), @roots.tuples.size)
}

pub inline fn Layer.word_count(self, graph: Int) -> Int {
  @palette.rows * @shape(graph).classes.size
}

// The class of a tuple that's under other names than the graph.
pub inline fn Layer.class_of(self, graph: Int, renaming: Int, tuple: Int) -> Int {
  Int(@shape(graph).class_of[@roots.original(renaming, tuple)])
}

// Reads the view's sets, given where each graph's words start, and gives the places that they had.
pub inline fn Layer.load(
  self,
  view: View,
  starts: Row,
  words: [u32],
  edit places: [Row],
  edit sets: [Row],
) {
  shapes = gather(@graph_shapes, view.graphs)
  tuples = @roots.originals_of(view.renamings, view.tuples)
  size = u32(@roots.tuples.size)
  cells = gather(@cells, row_of(k => shapes[k] * size + tuples[k]))
  firsts = row_of(k => starts[k] + class_in(cells[k]))
  @renamer.load(
    view.renamings,
    firsts,
    row_of(k => width_in(cells[k])),
    words,
    edit places,
    edit sets,
  )
}

// One graph under one set of names. A lane that's left over repeats the last tuple.
pub inline fn View.of(graph: Int, renaming: Int, tuples: [u16]) -> View {
  var view = View { graphs: [u32(graph); lanes], renamings: [u32(renaming); lanes], tuples: zeros }
  for lane in 0..lanes { view.tuples[lane] = tuples[min(lane, tuples.size - 1)] }
  view
}

// Where each lane's class has its word for some row, among its graph's words.
pub inline fn words_at(rows: Row, cells: Row) -> Row {
  row_of(k => rows[k] * width_in(cells[k]) + class_in(cells[k]))
}
