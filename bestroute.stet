// Finds the best route to every destination at every exchange rate between two edge costs.
//
// At a rate, an edge costs money + rate * time. `sweep` works out the best routes from one source
// for a whole range of rates, and returns an Atlas to look them up in. All the answers are exact.

pub module

import ./src/cost
import ./src/history { History }
import ./src/network { Network }
import ./src/problem
import ./src/rate as rates
import ./src/sweep as sweeping

pub type Problem = problem.Problem
pub type Amount = rates.Amount
pub type Positive = rates.Positive
pub type Rate = rates.Rate
pub type Interval = rates.Interval
pub type Cost = cost.Cost
pub type Fraction = cost.Fraction
pub type Edge = network.Edge
pub type Swap = history.Swap

// The best routes from one source, at every rate in a range.
pub type Atlas { network: Network, history: History }

// Traces the best routes from a source, as the rate rises through a range. The nodes are numbered
// from 0 to node_count - 1. No cost may be negative, and each kind has to add up to an Int.
pub fn sweep(node_count: Int, edges: [Edge], source: Int, range: Interval) -> Atlas fails Problem {
  checked = Network(node_count, edges, source)
  Atlas { history: sweeping.run(checked, range), network: checked }
}

// The range that was swept.
pub fn Atlas.range(self) -> Interval { @history.range }

// The rates at which the route to some node changes, in rising order. All are strictly inside the
// range.
pub fn Atlas.breakpoints(self) -> [Rate] { @history.breakpoints }

// The changes that turn the tree at the low end of the range into the one at the high end, in
// order. Several may share a rate, and each leaves a tree that's best at that rate.
pub fn Atlas.swaps(self) -> [Swap] { @history.swaps }

// The best tree at a rate, as the last edge of each node's route. That's none for the source, and
// for a node that can't be reached.
pub fn Atlas.tree_at(self, rate: Rate) -> List<Int?> fails Problem {
  stage = @stage_at(rate)
  List.filled_by(@network.node_count(), node => @history.parent(node, stage))
}

fn Atlas.stage_at(self, rate: Rate) -> Size fails Problem {
  if not @range().has(rate) { fail :rate_out_of_range }
  @history.stage_at(rate)
}
