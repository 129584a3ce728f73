fn sorted_held(roots: Roots, tuple: Int) -> List<u8> {
  roots.tuples[tuple].held[..roots.count].sorted()
}

test "each tuple is listed once, and follows a renaming" {
  (objects, count) = each((0, 2), (1, 4), (3, 4), (4, 3), (5, 2), (7, 1))
  roots = Roots.new(objects, count)
  expect roots.tuples.size == tuple_count(objects + 1, count)
  for number, tuple in roots.tuples { expect roots.number(tuple.held) == number }
  for renaming, names in permutation.all[..factorials[objects]] {
    for tuple in 0..roots.tuples.size {
      original = sorted_held(roots, roots.original(renaming, tuple))
      expect original.map(held => names[Int(held)]).sorted() == sorted_held(roots, tuple)
    }
  }
}

test "a write replaces one of the roots that hold the old object" {
  roots = Roots.new(3, 3)
  tuple = roots.tuples[roots.number([1, 1, 2, 0])]
  expect sorted_held(roots, roots.after_write(tuple, 1, 3)) == [1, 2, 3]
}

fn plainly_reached(catalog: Catalog, graph: Graph, held: [u8]) -> List<u8> {
  var reached: List<u8> = [nil]
  for object in held { reached.push_unique(object) }
  var i = 0
  while i < reached.size {
    for target in catalog.targets[Int(graph[Int(reached[i])])] { reached.push_unique(target) }
    i += 1
  }

  reached
}

// The tuples that some writes to roots lead to, one write at a time.
fn plain_followers(catalog: Catalog, graph: Graph, roots: Roots, start: Int) -> List<Int> {
  var found: List<Int> = [start], i = 0
  while i < found.size {
    held = sorted_held(roots, found[i])
    for new in plainly_reached(catalog, graph, held) {
      for old in held {
        found.push_unique(roots.after_write(roots.tuples[found[i]], Int(old), Int(new)))
      }
    }

    i += 1
  }

  found
}

test "a tuple's followers are just those that writes to roots lead to" {
  (objects, fields, count) = each((2, 2, 4), (3, 1, 3), (4, 1, 1), (5, 1, 2), (5, 1, 3))
  catalog = Catalog.new(objects, fields)
  roots = Roots.new(objects, count)
  for number in 0..catalog.size() by 3 {
    graph = catalog.graph(number)
    shape = Shape.new(roots, reach_of(catalog, graph), moves_freely: true)
    expect shape.classes.sum(class => Int(class.size)) == roots.tuples.size
    for from, from_class in shape.class_of {
      expected = plain_followers(catalog, graph, roots, from)
      for to, class in shape.class_of {
        followers = shape.followers_in(class / lanes)[Int(from_class)]
        expect ((followers >> (class % lanes)) & 1 == 1) == expected.has(to)
      }
    }
  }
}
