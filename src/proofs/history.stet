part of history

// Whether a search for a stage could end after this many of a node's arrivals.
spec fn is_position(arrivals: [Arrival], past: Int, stage: Int) -> Bool {
  0 <= past <= arrivals.size
    and (past == 0 or arrivals[past - 1].stage <= stage)
    and (past == arrivals.size or stage < arrivals[past].stage)
}

spec fn edge_before(arrivals: [Arrival], past: Int) -> Size? { arrivals.get(past - 1)?.edge }

// A search of a node's arrivals finds the edge that the node has in each tree.
spec fn agrees(arrivals: [Arrival], node: Int, trees: [Tree]) -> Bool {
  every stage, tree in trees {
    0 <= node < tree.parents.size and every past in 0..=arrivals.size {
      if is_position(arrivals, past, stage) { tree.parents[node] == edge_before(arrivals, past) }
    }
  }
}
