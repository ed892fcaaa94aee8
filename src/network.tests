const road = Edge { from: 0, to: 1, money: 1, time: 1 }

test "loops and parallel edges are kept, under the node that they leave" {
  network = Network(3, [road, Edge { ..road, from: 1 }, road], source: 0)
  expect network.outgoing == [[0, 2], [1], []]
}

test "the source has to be a node" {
  expect Network(2, [road], source: 2) fails :no_such_node(2)
  expect Network(2, [road], source: -1) fails :no_such_node(-1)
  expect Network(each(0, -1), [], source: 0) fails :no_such_node(0)
}

test "a bad edge is refused by its number" {
  expect Network(2, [road, Edge { ..road, from: each(-1, 2) }], source: 0) fails :loose_edge(1)
  expect Network(2, [road, Edge { ..road, to: each(-1, 2) }], source: 0) fails :loose_edge(1)
  expect Network(2, [road, Edge { ..road, money: -1 }], source: 0) fails :negative_cost(1)
  expect Network(2, [road, Edge { ..road, time: -1 }], source: 0) fails :negative_cost(1)
}

test "each cost may add up to the largest Int, and no more" {
  top = Int.max_value()
  expect Network(2, [road, Edge { ..road, money: top - 1, time: top - 1 }], source: 0) succeeds
  expect Network(2, [road, Edge { ..road, money: top }], source: 0) fails :costs_too_large
  expect Network(2, [road, Edge { ..road, time: top }], source: 0) fails :costs_too_large
}
