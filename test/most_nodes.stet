// Sweeps a graph that has as many nodes as the default limit allows.
import bestroute { Edge, Interval, Rate }

fn main() {
  node_count = bestroute.default_max_nodes
  last = node_count - 1
  edges = [
    Edge { from: 0, to: last, money: 0, time: 3 },
    Edge { from: 0, to: last, money: 1, time: 1 },
  ]

  atlas = bestroute.sweep(node_count, edges, source: 0, Interval(Rate(0), Rate(1)))
  if atlas.breakpoints() != [Rate(1, 2)] { panic("the two edges break even at 1/2") }
  if atlas.tree_at(Rate(1))[last] != 1 { panic("the faster edge wins at 1") }
}
