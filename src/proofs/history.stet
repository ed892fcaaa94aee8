part of history

// Whether a search for a stage could end after this many of a node's arrivals.
spec fn is_position(arrivals: [Arrival], past: Int, stage: Int) -> Bool {
  0 <= past <= arrivals.size
    and (past == 0 or arrivals[past - 1].stage <= stage)
    and (past == arrivals.size or stage < arrivals[past].stage)
}

spec fn edge_before(arrivals: [Arrival], past: Int) -> Size? { arrivals.get(past - 1)?.edge }

// A search of a node's arrivals finds the edge that the node has in each tree.
spec fn agrees(arrivals: [Arrival], node: Int, trees: [Tree]) -> Bool {
  every stage, tree in trees {
    0 <= node < tree.parents.size and every past in 0..=arrivals.size {
      if is_position(arrivals, past, stage) { tree.parents[node] == edge_before(arrivals, past) }
    }
  }
}

// The node takes this edge in this stage, and didn't have it in the stage before.
spec fn is_change(arrival: Arrival, node: Int, trees: [Tree]) -> Bool {
  trees.get(arrival.stage) is some(tree)
    and 0 <= node < tree.parents.size
    and tree.parents[node] == arrival.edge
    and if trees.get(arrival.stage - 1) is some(before) {
      node < before.parents.size and before.parents[node] != arrival.edge
    }
}

spec fn records(arrivals: [Arrival], node: Int, trees: [Tree]) -> Bool {
  opaque

  agrees(arrivals, node, trees) and every arrival in arrivals { is_change(arrival, node, trees) }
}

proof fn ends_with_last_tree(arrivals: [Arrival], node: Int, trees: [Tree]) {
  require trees.size > 0

  claim if records(arrivals, node, trees) {
    edge_before(arrivals, arrivals.size) == trees[trees.size - 1].parents[node]
  }
}

// A new stage needs an arrival just if the node's edge has changed.
proof fn records_stage(arrivals: [Arrival], node: Int, trees: [Tree], tree: Tree) {
  require 0 < trees.size <= Size.max_items(), 0 <= node < tree.parents.size

  claim if records(arrivals, node, trees) {
    if tree.parents[node] == trees[trees.size - 1].parents[node] {
      records(arrivals, node, trees + [tree])
    } else if tree.parents[node] is some(edge) {
      records(arrivals + [Arrival { stage: trees.size, edge }], node, trees + [tree])
    }
  }
}

// What a search of a node's arrivals has found, if it ends after this many of them.
proof fn found_at(arrivals: [Arrival], node: Int, trees: [Tree], past: Int, stage: Int) {
  require records(arrivals, node, trees), is_position(arrivals, past, stage)
  require 0 <= stage < trees.size

  spec end = arrivals.get(past)?.stage else trees.size

  claim stage < end <= trees.size
  claim every each in stage..end { trees[each].parents[node] == edge_before(arrivals, past) }
  claim end == trees.size or trees[end].parents[node] != edge_before(arrivals, past)
}

// The swaps up to each stage's start turn the first tree into that stage's.
spec fn lead_through(swaps: [Swap], trees: [Tree], low: Rate, breakpoints: [Rate]) -> Bool {
  opaque

  are_at(swaps, breakpoints) and every stage, tree in trees {
    after_swaps(trees[0].parents, swaps_up_to(swaps, breakpoints.get(stage - 1) else low))
      == tree.parents
  }
}

proof fn all_are_past(history: History, rate: Rate) {
  spec last = history.trees.size - 1

  require history.start(last).is_below(rate)

  claim every stage in 0..=last { history.start(stage).is_below(rate) }
  claim every swap in history.swaps { swap.rate.is_below(rate) }
  claim after_swaps(history.trees[0].parents, history.swaps) == history.trees[last].parents

  prove swaps_up_to(history.swaps, history.start(last)) == history.swaps
}

proof fn lead_further(history: History, added: [Swap], tree: Tree, rate: Rate) {
  spec first = history.trees[0].parents
  spec swaps = history.swaps + added

  require history.start(history.trees.size - 1).is_below(rate)
  require added.size > 0, every swap in added { swap.rate == rate }
  require after_swaps(first, swaps) == tree.parents

  claim lead_through(swaps, history.trees + [tree], history.range.low, history.breakpoints + [rate])

  all_are_past(history, rate)
  prove are_at(history.swaps, history.breakpoints)
  prove every swap in swaps { swap.rate.is_at_most(rate) }
  prove swaps_up_to(swaps, rate) == swaps
  prove every stage, each in history.trees {
    after_swaps(first, swaps_up_to(swaps, history.start(stage))) == each.parents
  } by {
    later_swaps_wait(history.swaps, added, history.start(stage))
  }
}

proof fn more_save_time(history: History, added: [Swap], tree: Tree, rate: Rate) {
  spec last = history.trees.size - 1
  spec trees = history.trees + [tree]
  spec breakpoints = history.breakpoints + [rate]

  require every swap in added {
    swap.rate == rate and tree.is_faster_at(swap.node, history.trees[last])
  }

  claim all_save_time(history.swaps + added, trees, breakpoints)
}

// A rate has the same order among the stages' starts as its stage has among the stages.
pub proof fn stages_are_in_order(history: History, rate: Rate, stage: Int) {
  require history.range.has(rate), 0 <= stage < history.trees.size

  claim history.start(stage).is_at_most(rate) == (stage <= history.stage_at(rate))

  found = history.stage_at(rate)
  if stage <= found {
    order_is_transitive(history.start(stage), history.start(found), rate)
  } else {
    // The rate is below the start of the next stage, and so below that of any later one.
    order_is_transitive(history.start(found + 1), history.start(stage), rate)
  }
}

pub proof fn swaps_lead_to(history: History, rate: Rate) {
  require history.range.has(rate)

  spec stage = history.stage_at(rate)

  claim are_at(history.swaps, history.breakpoints)
  claim after_swaps(history.trees[0].parents, swaps_up_to(history.swaps, rate))
    == history.trees[stage].parents

  start = history.start(stage)
  prove every at, each in history.breakpoints {
    each.is_at_most(rate) == each.is_at_most(start)
  } by {
    stages_are_in_order(history, rate, at + 1)
  }

  filter_same(
    history.swaps,
    swap => swap.rate.is_at_most(rate),
    swap => swap.rate.is_at_most(start),
  )
}
