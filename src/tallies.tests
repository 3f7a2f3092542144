test "two copies are needed when two are wanted, and a third changes nothing" {
  var supplies = Supplies([2])
  one = supplies.or_whole(nothing, 0)
  two = supplies.sum(one, one)
  expect not supplies.is_complete(one) and supplies.is_complete(two)
  expect supplies.sum(two, one) == two
}

test "a node is taken whole or in parts, but not both" {
  // One 木 and one 林 are wanted.
  var supplies = Supplies([1, 1])
  tree = supplies.or_whole(nothing, 0)
  grove = supplies.or_whole(supplies.sum(tree, tree), 1)
  expect not supplies.is_complete(grove)
  expect supplies.is_complete(supplies.sum(tree, grove))
  expect supplies.is_complete(supplies.sum(grove, grove))
}

test "a request for nothing is always met" {
  expect Supplies([]).is_complete(nothing) and not Supplies([1]).is_complete(nothing)
}
