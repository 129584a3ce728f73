test "each permutation has a number of its own, and an inverse" {
  expect all.size == factorials[7]
  for number, permutation in all {
    expect permutation.sorted() == identity.list() and permutation[0] == 0
    expect number_of(permutation) == number
    expect compose(permutation, all[Int(inverses[number])]) == identity
  }
}

test "the first numbers move only the first objects" {
  objects = each(0..7)
  for permutation in all[..factorials[objects]] {
    expect permutation[objects + 1..] == identity[objects + 1..]
  }
}
