// A grid of 10,000 nodes with random costs, for the scripts.
import bestroute { Edge }
import random

pub const side = 100

pub fn streets() -> List<Edge> {
  var rng = random.new(1), edges = List<Edge>()
  for node in 0..side * side {
    var neighbors = List<Int>()
    if node % side + 1 < side { neighbors.push(node + 1) }
    if node / side + 1 < side { neighbors.push(node + side) }
    for neighbor in neighbors {
      street = Edge { from: node, to: neighbor, money: rng.below(1000), time: rng.below(1000) }
      edges.extend([street, Edge { ..street, from: neighbor, to: node }])
    }
  }

  edges
}
