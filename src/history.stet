// Every tree that a sweep passed through. The breakpoints divide the range into stages, which are
// numbered from 0 and have one tree each. Only the differences between the trees are stored.
import ./rate { Interval, Rate }
import ./tree { Tree }

// At this rate, the route to a node stops arriving by one edge, and starts arriving by another.
pub data Swap { rate: Rate, node: Int, old_edge: Int, new_edge: Int }

// From this stage on, a node's route arrives by this edge.
type Arrival { stage: Size, edge: Size }

// The last edge of a node's route in some stage, and how long it stays so.
pub data Parent { edge: Size, last_stage: Size }

pub type History {
  pub readonly range: Interval,
  pub readonly breakpoints: List<Rate> = [],
  pub readonly swaps: List<Swap> = [],
  // For each node, in order of stage. The source has none, and nor does a node that isn't reached.
  arrivals: List<List<Arrival>>,
}

// A history with one stage.
pub fn History.new(range: Interval, tree: Tree) -> History {
  var arrivals = List.filled(tree.parents.size, List<Arrival>())
  for node, parent in tree.parents {
    if parent is some(edge) { arrivals[node].push(Arrival { stage: 0, edge }) }
  }

  History { range, arrivals }
}

// Starts a new stage, given its tree and every node whose route differs from the stage before.
pub fn History.add_stage(edit self, rate: Rate, tree: Tree, improved: [Size]) {
  @breakpoints.push(rate)
  for node in improved {
    old_edge = @arrivals[node].last()?.edge else panic("the same nodes are reached at every rate")
    new_edge = tree.parents[node] else panic("an improved node has a route")

    // The edge is the same if only an earlier part of the route changed.
    if old_edge == new_edge { continue }
    @swaps.push(Swap { rate, node, old_edge, new_edge })
    @arrivals[node].push(Arrival { stage: @breakpoints.size, edge: new_edge })
  }
}

// The stage that has a rate. A breakpoint counts as part of the stage that it starts.
pub fn History.stage_at(self, rate: Rate) -> Size {
  @breakpoints.partition_point(breakpoint => not rate.is_below(breakpoint))
}

pub fn History.last_stage(self) -> Size { @breakpoints.size }

// The rate at which a stage starts. Past the last stage, it's the end of the range.
pub fn History.start_of(self, stage: Size) -> Rate {
  if stage == 0 { @range.low } else { @breakpoints.get(stage - 1) else @range.high }
}

// Returns none for the source, and for a node that isn't reached.
pub fn History.parent(self, node: Size, stage: Size) -> Parent? {
  arrivals = @arrivals[node]
  past = arrivals.partition_point(arrival => arrival.stage <= stage)
  if past == 0 { return none }
  last_stage = if past < arrivals.size { arrivals[past].stage - 1 } else { @last_stage() }
  Parent { edge: arrivals[past - 1].edge, last_stage }
}
