import ../tests/model { SmallGraph, SmallNode }
import ./network { Edge }

// From 0 to 1 there's a free road and a toll road, which break even at 2. Then a road leads to 2.
fn two_roads() -> Network {
  edges = [
    Edge { from: 0, to: 1, money: 0, time: 5 },
    Edge { from: 0, to: 1, money: 6, time: 2 },
    Edge { from: 1, to: 2, money: 1, time: 1 },
  ]

  Network(4, edges, source: 0)
}

test "a tree has the cheapest route to each node that can be reached" {
  tree = Tree(two_roads(), Rate(1))
  expect tree.parents == [none, 0, 2, none]
  expect tree.costs == [Cost {}, Cost { time: 5 }, Cost { money: 1, time: 6 }, none]
}

test "the faster route wins a tie" {
  expect Tree(two_roads(), Rate(2)).parents == [none, 1, 2, none]
}

test "an improvement reaches the nodes beyond it" {
  network = two_roads()
  var tree = Tree(network, Rate(1))
  expect tree.settle(network, [1], Rate(2)) == [1, 2]
  expect tree.parents == [none, 1, 2, none]
  expect tree.costs[2] == Cost { money: 7, time: 3 }
}

test "a tree agrees with a plain search" (graph: SmallGraph, source: SmallNode, halves: u8) {
  edges = model.edges_of(graph)
  tree = Tree(Network(model.small_node_count, edges, source), Rate(halves, 2))
  weights = tree.costs.map(found => found.map(cost => i128(cost.money * 2 + cost.time * halves)))
  expect weights == model.search(model.small_node_count, edges, source, halves, 2)
}
