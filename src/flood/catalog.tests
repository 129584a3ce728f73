fn Catalog.renamed(self, graph: Graph, renaming: Int) -> Graph {
  names = permutation.all[renaming]
  var result: Graph = [0; 8]
  for object in 1..=@objects {
    var held = copy @targets[Int(graph[object])]
    for edit target in held { target = names[Int(target)] }
    result[Int(names[object])] = u8(@targets.find(held) else panic("every record is listed"))
  }

  result
}

// These are the numbers of partial functions on unlabeled points, which is OEIS A126285.
test "graphs with one field are counted as in the literature" {
  expect List.filled_by(7, objects => Catalog.new(objects, 1).size()) == [1, 2, 6, 16, 45, 121, 338]
}

test "a graph stands for just its renamings, and its symmetries are all listed" {
  (objects, fields) = each((0, 2), (1, 4), (2, 3), (3, 2), (4, 1), (5, 1))
  catalog = Catalog.new(objects, fields)
  var labeled = 0
  for number in 0..catalog.size() {
    graph = catalog.graph(number)
    var symmetries = List<u16>()
    for renaming in 0..factorials[objects] {
      renamed = catalog.renamed(graph, renaming)
      (found, to_renamed) = catalog.locate(renamed)
      expect found == number and catalog.renamed(graph, to_renamed) == renamed
      if renamed == graph and renaming != 0 { symmetries.push(u16(renaming)) }
    }

    expect catalog.symmetries(number).sorted() == symmetries
    labeled += factorials[objects] / (symmetries.size + 1)
  }

  expect labeled == (objects + 1).pow(objects * fields)
}

test "each member of a family is linked to its graph" {
  (objects, fields) = each((1, 4), (2, 3), (3, 2), (5, 1))
  catalog = Catalog.new(objects, fields)
  for family, first in catalog.families {
    var member = copy first
    for record in 0..catalog.family_size {
      member[objects] = u8(record)
      (number, to_member) = catalog.member(family, record)
      expect catalog.renamed(catalog.graph(number), to_member) == member
    }
  }
}
