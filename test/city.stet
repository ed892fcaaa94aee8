// A square grid of two-way streets with random costs, for the scripts and the benchmark.
import bestroute { Edge }
import random

// `side` is the number of nodes on a side.
pub fn streets(side: Int) -> List<Edge> {
  var rng = random.new(1), edges = List<Edge>()
  for node in 0..side * side {
    var neighbors = List<Int>()
    if node % side + 1 < side { neighbors.push(node + 1) }
    if node / side + 1 < side { neighbors.push(node + side) }
    for neighbor in neighbors {
      street = Edge { from: node, to: neighbor, money: rng.below(1000), time: rng.below(1000) }
      edges.extend([street, Edge { ..street, from: neighbor, to: node }])
    }
  }

  edges
}
