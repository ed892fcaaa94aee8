// Every tree that a sweep passed through. The breakpoints divide the range into stages, which are
// numbered from 0 and have one tree each. Only the differences between the trees are stored.

part proofs/history

import ./network { Network }
import ./rate { Interval, Rate }
import ./tree { Tree }

// At this rate, the route to a node stops arriving by one edge, and starts arriving by another.
pub data Swap { rate: Rate, node: Int, old_edge: Int, new_edge: Int }

// From this stage on, a node's route arrives by this edge.
type Arrival { stage: Size, edge: Size }

// The last edge of a node's route in some stage, and how long it stays so.
pub data Parent { edge: Size, last_stage: Size }

pub type History {
  pub readonly range: Interval,
  pub readonly breakpoints: List<Rate> = [],
  pub readonly swaps: List<Swap> = [],
  // For each node, in order of stage. The source has none, and nor does a node that isn't reached.
  arrivals: List<List<Arrival>>,
  // Each stage's whole tree, for claims. It takes no memory.
  pub readonly trees: ProofOnly<List<Tree>>,
}
  claim @trees.size == @breakpoints.size + 1
  claim every tree in @trees { tree.parents.size == @arrivals.size }
  claim every arrivals in @arrivals { arrivals.all(arrival => arrival.stage < @trees.size) }
  claim every node, arrivals in @arrivals { agrees(arrivals, node, @trees) }

// A history with one stage.
pub fn History.new(range: Interval, tree: Tree) -> History {
  claim result.range == range and result.trees == [tree]

  var arrivals = List.filled(tree.parents.size, List<Arrival>())
  for node, parent in tree.parents {
    if parent is some(edge) { arrivals[node].push(Arrival { stage: 0, edge }) }
  }

  History { range, arrivals, trees: proof_only([tree]) }
}

// Starts a new stage, given its tree and every node whose route differs from the stage before.
pub fn History.add_stage(edit self, rate: Rate, tree: Tree, improved: [Size]) {
  proved require tree.differs_only_at(@trees[@trees.size - 1], improved)

  claim @range == old @range
  claim @breakpoints == old @breakpoints + [rate] and @trees == old @trees + [tree]

  @breakpoints.push(rate)
  for at, node in improved {
    invariant every each, arrivals in @arrivals {
      improved[at..].has(each) or edge_before(arrivals, arrivals.size) == tree.parents[each]
    }

    old_edge = @arrivals[node].last()?.edge else panic("the same nodes are reached at every rate")
    new_edge = tree.parents[node] else panic("an improved node has a route")

    // The edge is the same if only an earlier part of the route changed.
    if old_edge == new_edge { continue }
    @swaps.push(Swap { rate, node, old_edge, new_edge })
    @arrivals[node].push(Arrival { stage: @breakpoints.size, edge: new_edge })
  }

  @trees = proof_only(@trees + [tree])
}

// The stage that has a rate. A breakpoint counts as part of the stage that it starts.
pub fn History.stage_at(self, rate: Rate) -> Size {
  claim result < @trees.size
  claim if @range.has(rate) { rate.is_between(@start(result), @start(result + 1)) }

  @breakpoints.partition_point(breakpoint => not rate.is_below(breakpoint))
}

pub fn History.last_stage(self) -> Size { @breakpoints.size }

// The rate at which a stage starts. Past the last stage, it's the end of the range.
pub fn History.start_of(self, stage: Size) -> Rate {
  claim result == @start(stage)

  if stage == 0 { @range.low } else { @breakpoints.get(stage - 1) else @range.high }
}

// Returns none for the source, and for a node that isn't reached.
pub fn History.parent(self, node: Size, stage: Size) -> Parent? {
  require stage <= @last_stage()

  claim if result is some(found) {
    stage <= found.last_stage < @trees.size
      and every each in stage..=found.last_stage { @trees[each].parents[node] == found.edge }
  } else {
    @trees[stage].parents[node] is none
  }

  arrivals = @arrivals[node]
  past = arrivals.partition_point(arrival => arrival.stage <= stage)
  if past == 0 { return none }
  last_stage = if past < arrivals.size { arrivals[past].stage - 1 } else { @last_stage() }
  Parent { edge: arrivals[past - 1].edge, last_stage }
}

// The terms in which the claims about a history are written.

pub spec fn History.start(self, stage: Int) -> Rate {
  if stage <= 0 { @range.low } else { @breakpoints.get(stage - 1) else @range.high }
}

// The stages are in order, and each one's tree is the best at both of its ends.
pub spec fn History.is_right(self, network: Network) -> Bool {
  @is_right_so_far(network, @range.high) and @trees[@trees.size - 1].is_best(network, @range.high)
}

// The same, but the last stage hasn't ended yet.
pub spec fn History.is_right_so_far(self, network: Network, now: Rate) -> Bool {
  (every stage, tree in @trees {
    tree.adds_up(network)
      and tree.is_best(network, @start(stage))
      and (stage == @trees.size - 1 or tree.is_best(network, @start(stage + 1)))
      and @start(stage).is_at_most(now)
  })
    and every later in 0..@trees.size {
      every stage in 0..later { @start(stage).is_at_most(@start(later)) }
    }
}
