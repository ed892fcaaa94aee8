// Every tree that a sweep passed through. The breakpoints divide the range into stages, which are
// numbered from 0 and have one tree each. Only the differences between the trees are stored.

part proofs/history

import ./network { Network }
import ./rate { Interval, Rate, order_is_transitive }
import ./swap as swapping {
  Swap, after_swaps, are_in_turn, later_swaps_wait, leave_best_trees, mix, swaps_up_to,
  takes_its_turn,
}
import ./tree { Tree }

// From this stage on, a node's route arrives by this edge.
type Arrival { stage: Size, edge: Size }

// The last edge of a node's route in some stage, and how long it stays so.
pub data Parent { edge: Size, last_stage: Size }

pub type History {
  pub readonly range: Interval,
  pub readonly breakpoints: List<Rate> = [],
  pub readonly swaps: List<Swap> = [],
  // For each node, in order of stage. The source has none, and nor does a node that isn't reached.
  arrivals: List<List<Arrival>>,
  // Each stage's whole tree, for claims. It takes no memory.
  pub readonly trees: ProofOnly<List<Tree>>,
}
  claim @trees.size == @breakpoints.size + 1
  claim every tree in @trees { tree.parents.size == @arrivals.size }
  claim every node, arrivals in @arrivals { records(arrivals, node, @trees) }
  claim rise_inside(@breakpoints, @range)
  claim every at, rate in @breakpoints { @trees[at + 1].speeds_up(@trees[at], rate) }
  claim are_in_turn(@trees[0].parents, @swaps)
  claim all_save_time(@swaps, @trees, @breakpoints)
  claim lead_through(@swaps, @trees, @range.low, @breakpoints)

// A history with one stage.
pub fn History.new(range: Interval, tree: Tree) -> History {
  claim result.range == range and result.trees == [tree]
  claim every network: Network { result.has_best_swaps(network) }

  var arrivals = List.filled(tree.parents.size, List<Arrival>())
  for node, parent in tree.parents {
    if parent is some(edge) { arrivals[node].push(Arrival { stage: 0, edge }) }
  }

  History { range, arrivals, trees: proof_only([tree]) }
}

// Starts a new stage, given its tree and every node whose route differs from the stage before.
pub fn History.add_stage(edit self, rate: Rate, tree: Tree, improved: [Size]) {
  proved require tree.differs_only_at(@trees[@trees.size - 1], improved)
  proved require tree.speeds_up(@trees[@trees.size - 1], rate)
  proved require every node in improved {
    tree.has_parent(node) and @trees[@trees.size - 1].has_parent(node)
  }

  proved require every node in improved { tree.is_faster_at(node, @trees[@trees.size - 1]) }
  proved require tree.parents != @trees[@trees.size - 1].parents
  proved require @start(@trees.size - 1).is_below(rate), rate.is_below(@range.high)

  claim @range == old @range
  claim @breakpoints == old @breakpoints + [rate] and @trees == old @trees + [tree]
  claim every network: Network {
    if (old self).can_mix_in(network, tree, improved, rate) { @has_best_swaps(network) }
  }

  proof all_are_past(self, rate)
  spec first = @trees[0].parents
  spec before = @trees[@trees.size - 1].parents
  spec var added: List<Swap> = []
  @breakpoints.push(rate)
  for at, node in improved {
    invariant @arrivals.size == tree.parents.size
    invariant every each, arrivals in @arrivals {
      records(arrivals, each, if improved[..at].has(each) { @trees + [tree] } else { @trees })
    }

    invariant @swaps == old @swaps + added and are_in_turn(first, @swaps)
    invariant every swap in added { swap.rate == rate and improved[..at].has(swap.node) }
    invariant after_swaps(first, @swaps) == mix(before, tree.parents, improved[..at])
    invariant every network: Network {
      if (old self).can_mix_in(network, tree, improved, rate) {
        leave_best_trees(network, first, @swaps)
      }
    }

    proof ends_with_last_tree(@arrivals[node], node, @trees)
    proof ends_with_last_tree(@arrivals[node], node, @trees + [tree])
    old_edge = @arrivals[node].last()?.edge else panic("the same nodes are reached at every rate")
    new_edge = tree.parents[node] else panic("an improved node has a route")

    // The edge is the same if only an earlier part of the route changed.
    if old_edge == new_edge { continue }
    swap = Swap { rate, node, old_edge, new_edge }
    prove not improved[..at].has(node)
    proof takes_its_turn(first, @swaps, swap)
    prove after_swaps(first, @swaps + [swap]) == mix(before, tree.parents, improved[..at + 1])

    spec added = added + [swap]
    @swaps.push(swap)
    @arrivals[node].push(Arrival { stage: @breakpoints.size, edge: new_edge })
  }

  prove every node, arrivals in @arrivals { records(arrivals, node, @trees + [tree]) } by {
    records_stage(arrivals, node, @trees, tree)
  }

  prove after_swaps(first, @swaps) == tree.parents
  proof lead_further(old self, added, tree, rate)
  proof more_save_time(old self, added, tree, rate)
  @trees = proof_only(@trees + [tree])
}

// The stage that has a rate. A breakpoint counts as part of the stage that it starts.
pub fn History.stage_at(self, rate: Rate) -> Size {
  claim result < @trees.size
  claim if @range.has(rate) { rate.is_between(@start(result), @start(result + 1)) }

  claim result == @last_stage() or rate.is_below(@start(result + 1))

  @breakpoints.partition_point(breakpoint => not rate.is_below(breakpoint))
}

pub fn History.last_stage(self) -> Size { @breakpoints.size }

// The rate at which a stage starts. Past the last stage, it's the end of the range.
pub fn History.start_of(self, stage: Size) -> Rate {
  claim result == @start(stage)

  if stage == 0 { @range.low } else { @breakpoints.get(stage - 1) else @range.high }
}

// The rates from the start of one stage to the end of another.
pub fn History.rates_of(self, first: Size, last: Size) -> Interval {
  proved require first <= last <= @last_stage()

  claim result.low == @start(first) and result.high == @start(last + 1)

  Interval(@start_of(first), @start_of(last + 1)) catch _ { panic("the stages are in order") }
}

// Returns none for the source, and for a node that isn't reached.
pub fn History.parent(self, node: Size, stage: Size) -> Parent? {
  require stage <= @last_stage()
  proved require node < @trees[0].parents.size

  claim if result is some(found) {
    stage <= found.last_stage < @trees.size
      and every each in stage..=found.last_stage { @trees[each].parents[node] == found.edge }
  } else {
    @trees[stage].parents[node] is none
  }

  // The edge really changes after that stage.
  claim if result is some(found) and found.last_stage < @last_stage() {
    @trees[found.last_stage + 1].parents[node] != found.edge
  }

  arrivals = @arrivals[node]
  past = arrivals.partition_point(arrival => arrival.stage <= stage)
  proof found_at(arrivals, node, @trees, past, stage)
  if past == 0 { return none }
  last_stage = if past < arrivals.size { arrivals[past].stage - 1 } else { @last_stage() }
  Parent { edge: arrivals[past - 1].edge, last_stage }
}

// The terms in which the claims about a history are written.

pub spec fn History.start(self, stage: Int) -> Rate {
  if stage <= 0 { @range.low } else { @breakpoints.get(stage - 1) else @range.high }
}

pub spec fn History.has_best_swaps(self, network: Network) -> Bool {
  leave_best_trees(network, @trees[0].parents, @swaps)
}

// The swaps so far leave best trees, and so does giving these nodes their new edges one by one.
pub spec fn History.can_mix_in(
  self,
  network: Network,
  tree: Tree,
  nodes: [Size],
  rate: Rate,
) -> Bool {
  @has_best_swaps(network) and every count in 0..=nodes.size {
    network.is_best_tree(mix(@trees[@trees.size - 1].parents, tree.parents, nodes[..count]), rate)
  }
}

// Each swap's node is faster in the stage that starts at its rate than in the one before.
spec fn all_save_time(swaps: [Swap], trees: [Tree], breakpoints: [Rate]) -> Bool {
  opaque

  every swap in swaps { saves_time(swap, trees, breakpoints) }
}

spec fn saves_time(swap: Swap, trees: [Tree], breakpoints: [Rate]) -> Bool {
  any at, rate in breakpoints {
    rate == swap.rate and at + 1 < trees.size and trees[at + 1].is_faster_at(swap.node, trees[at])
  }
}

// The swaps are at the breakpoints and nowhere else, and each of those has one.
pub spec fn are_at(swaps: [Swap], breakpoints: [Rate]) -> Bool {
  (every swap in swaps { breakpoints.has(swap.rate) })
    and every rate in breakpoints { swaps.any(swap => swap.rate == rate) }
}

// Each rate is above those before it, and none is at an end of the range or beyond.
pub spec fn rise_inside(rates: [Rate], range: Interval) -> Bool {
  every at, rate in rates {
    range.low.is_below(rate)
      and rate.is_below(range.high)
      and every earlier in 0..at { rates[earlier].is_below(rate) }
  }
}

// Each stage's tree is the best at both of its ends, and has the fastest such routes at its start.
pub spec fn History.is_right(self, network: Network) -> Bool {
  @is_right_so_far(network, @range.high) and @trees[@trees.size - 1].is_best(network, @range.high)
}

// The same, but the last stage hasn't ended yet.
pub spec fn History.is_right_so_far(self, network: Network, now: Rate) -> Bool {
  @has_best_swaps(network) and every stage, tree in @trees {
    tree.adds_up(network)
      and tree.is_settled(network, @start(stage))
      and (stage == @trees.size - 1 or tree.is_best(network, @start(stage + 1)))
      and @start(stage).is_at_most(now)
  }
}
