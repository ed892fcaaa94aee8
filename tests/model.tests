// Slow, plain answers to compare the package with, and graphs to ask about. It's written from
// SPEC.md, and calls none of the package's code.
import ../src/network { Edge }

// With so few nodes and costs, most graphs have ties, loops, parallel edges and free cycles.
pub const small_node_count = 5

pub type SmallNode = Int where 0 <= it < small_node_count
pub type SmallCost = Int where 0 <= it <= 4
pub data SmallEdge { from: SmallNode, to: SmallNode, money: SmallCost, time: SmallCost }
pub type SmallGraph = List<SmallEdge> where it.size <= 16

pub fn edges_of(graph: SmallGraph) -> List<Edge> {
  graph.map(edge => Edge { from: edge.from, to: edge.to, money: edge.money, time: edge.time })
}

// An edge's cost at the rate top/bottom, times bottom.
pub fn weight(edge: Edge, top: Int, bottom: Int) -> i128 {
  i128(edge.money) * bottom + i128(edge.time) * top
}

// A fresh search, by Bellman and Ford's method. Returns the least weight of a route to each node.
pub fn search(node_count: Int, edges: [Edge], source: Int, top: Int, bottom: Int) -> List<i128?> {
  var least: List<i128?> = List.filled(node_count, none)
  least[source] = 0
  loop {
    var is_done = true
    for edge in edges {
      total = (least[edge.from] else continue) + weight(edge, top, bottom)
      if least[edge.to] is some(known) and known <= total { continue }
      least[edge.to] = total
      is_done = false
    }

    if is_done { return least }
  }
}
