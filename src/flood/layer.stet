// All that's fixed about the states that have some number of objects. Such a state is a graph, a
// tuple for the roots and a coloring. Each graph has a word for each row and class, with the
// classes of a row together.
import parallel
import ../machine { Machine }
import ./catalog { Catalog, can_link, fewest_graphs }
import ./palette { Palette, rows_for }
import ./permutation { ObjectTotal }
import ./renamer { Renamer }
import ./roots { Reach, Roots, Shape, reach_of }
import ./row { Row, include, lanes, read_row, row_of, zeros }
import ./rules { Rules, palette_for }

pub type Layer {
  pub readonly objects: ObjectTotal,
  pub readonly catalog: Catalog,
  pub readonly palette: Palette,
  pub readonly renamer: Renamer,
  pub readonly roots: Roots,
  pub readonly rules: Rules,
  pub readonly shapes: List<Shape>,
  pub readonly total_words: Int,
  graph_shapes: List<u32>,
  family_shapes: List<u32>,
}

// One of the catalog's graphs under other names, with some of its classes in the lanes of a row.
pub data View {
  graph: Int,
  renaming: Int,  // from the catalog's names
  classes: Row,   // no_class in a lane that's unused
}

const no_class = u32.max_value()

// Whether it's worth building the layer to see how large it is. If so, that fits in the room.
pub fn could_fit(machine: Machine, objects: ObjectTotal, room: Int) -> Bool {
  graphs = fewest_graphs(objects, machine.layout.fields) else return false

  // A graph has a link for each object, a few more words, and at least one for each row.
  words = objects + 8 + rows_for(objects)
  can_link(objects, 2 * graphs) and 4 * words * graphs <= room
}

pub fn Layer.new(machine: Machine, objects: ObjectTotal) -> Layer {
  catalog = Catalog.new(objects, machine.layout.fields)
  palette = palette_for(machine, objects)
  roots = Roots.new(objects, machine.layout.roots)
  rules = Rules.new(machine, palette, catalog, roots)
  var numbers = Map<Reach, u32>()
  graph_shapes = List.filled_by(catalog.size(), graph => {
    numbers.get_or_insert(reach_of(catalog, catalog.graph(graph)), u32(numbers.size))
  })

  family_shapes = catalog.families.map(first => {
    numbers.get_or_insert(reach_of(catalog, first), u32(numbers.size))
  })

  shapes = parallel.map(numbers.keys(), reach => Shape.new(roots, reach, rules.roots_move_freely))
  renamer = Renamer.new(palette)
  total_words = palette.rows * graph_shapes.sum(shape => shapes[Int(shape)].classes.size)
  Layer {
    objects,
    catalog,
    palette,
    renamer,
    roots,
    rules,
    shapes,
    total_words,
    graph_shapes,
    family_shapes,
  }
}

pub fn Layer.bytes(self) -> Int {
  shape_numbers = @graph_shapes.size + @family_shapes.size
  @catalog.bytes() + @roots.bytes() + @shapes.sum(shape => shape.bytes()) + 4 * shape_numbers
}

pub inline fn Layer.shape(self, graph: Int) -> read Shape { @shapes[Int(@graph_shapes[graph])] }

// That of its first member.
pub inline fn Layer.family_shape(self, family: Int) -> read Shape {
  @shapes[Int(@family_shapes[family])]
}

pub inline fn Layer.word_count(self, graph: Int) -> Int {
  @palette.rows * @shape(graph).classes.size
}

// The tuples are under the view's names, and each gets a lane.
pub inline fn Layer.view(self, graph: Int, renaming: Int, tuples: [u16]) -> View {
  class_of = @shape(graph).class_of[..]
  original = @roots.renamed(Int(permutation.inverses[renaming]))
  var classes = [no_class; lanes]
  for lane, tuple in tuples { classes[lane] = u32(class_of[Int(original[Int(tuple)])]) }
  View { graph, renaming, classes }
}

// Reads the view's sets from the graph's words, which have a row's worth of others after them.
pub inline fn Layer.load(self, view: View, words: [u32], edit sets: [Row]) {
  width = @shape(view.graph).classes.size
  @renamer.rename(view.renaming, edit sets, row => {
    var gathered = pick(read_row(words, row * width), view.classes, 0)
    var first = lanes
    while first < width {
      include(edit gathered, pick(read_row(words, row * width + first), view.classes, first))
      first += lanes
    }

    gathered
  })
}

// The bank begins with the class `first`.
inline fn pick(bank: Row, classes: Row, first: Int) -> Row {
  picked = row_of(k => bank[Int(classes[k] & 15)])
  row_of(k => if classes[k] & ~15 == u32.wrap(first) { picked[k] } else { 0 })
}
