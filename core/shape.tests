test "a tree is renumbered depth first from its new top" {
  shape = Shape { parents: [0, 0, 1, 1, 0], homes: [2, 3, 4] }
  expect shape.hung_from(0) == shape
  expect shape.hung_from(3) == Shape { parents: [0, 0, 1, 2, 1], homes: [4, 0, 3] }
}

test "a copy's gap doesn't hide the wording of another at the same node" {
  shape = Shape { parents: [0, 0, 0], homes: [1, 1, 2] }
  expect shape.known_wordings([4, none, none]) == [none, 4, none]
}

test "the middle of a chain is halfway along it" {
  expect Shape { parents: [0, 0, 1, 2, 3], homes: [0, 1, 2, 3, 4] }.middle() == 2
}
