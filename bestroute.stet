// Finds the best route to every destination at every exchange rate between two edge costs.
//
// At a rate, an edge costs money + rate * time. `sweep` works out the best routes from one source
// for a whole range of rates, and returns an Atlas to look them up in. All the answers are exact.
//
// trips.stet has the calls for a route's loss, and survey.stet those for many travelers.

pub module

must not panic
must terminate

part trips, survey, lookup, terms
part proofs/bestroute, proofs/lookup, proofs/trips, proofs/survey

import ./problem
import ./src/cost { added, times }
import ./src/envelope { Envelope, EnvelopeSum }
import ./src/history { History, are_at, rise_inside, swaps_lead_to }
import ./src/line
import ./src/loss {
  Choice, has_no_exact_answer, is_closest, is_loss, is_sound, is_turning_point, is_within,
  lossless_between, scaled_loss,
}
import ./src/network { Network, is_valid_graph }
import ./src/rate as rates
import ./src/swap as swapping { after_swaps, are_in_turn, leave_best_trees, swaps_up_to }
import ./src/sweep as sweeping

pub type Problem = problem.Problem
pub type Amount = rates.Amount
pub type Positive = rates.Positive
pub type Rate = rates.Rate
pub type Interval = rates.Interval
pub type Cost = cost.Cost
pub type Fraction = cost.Fraction
pub type Edge = network.Edge
pub type Swap = swapping.Swap
pub type Closest = loss.Closest

// Only claims use this. It's public because they can call `Cost.line`, which returns one.
pub type Line = line.Line

// The numbers of a route's edges, from the source on, and their total cost.
pub data Route { edges: List<Int>, cost: Cost }

// A route, and the rates at which it wins.
pub data Winner { rates: Interval, route: Route }

// A winner without its edges.
pub data WinningCost { rates: Interval, cost: Cost }

// The best routes from one source, at every rate in a range.
pub type Atlas { network: Network, history: History }
  claim @history.is_right(@network)

// A node takes up to 90 bytes even if no edge touches it, so this many stay within a gigabyte.
pub const default_max_nodes = 10_000_000

// Traces the best routes from a source, as the rate rises through a range. The nodes are numbered
// from 0 to node_count - 1. No cost may be negative, and each kind has to add up to an Int.
// `max_nodes` keeps a wild node count from using up the memory, so raise it for a larger graph.
pub fn sweep(
  node_count: Int,
  edges: [Edge],
  source: Int,
  range: Interval,
  max_nodes: Int = default_max_nodes,
) -> Atlas fails Problem {
  claim succeeds == (node_count <= max_nodes and is_valid_graph(node_count, edges, source))
  claim if succeeds {
    result.network.is_graph(node_count, edges, source) and result.range() == range
  }

  if node_count > max_nodes { fail :too_many_nodes(node_count, max_nodes) }
  checked = Network(node_count, edges, source)
  Atlas { history: sweeping.run(checked, range), network: checked }
}

// The winning routes to a destination, from the low end of the range to the high end. Each interval
// starts where the one before it ends, and its route takes more money and less time. The list is
// empty if the destination can't be reached. If you don't need the edges, use `costs_to`.
pub fn Atlas.routes_to(self, destination: Int) -> List<Winner> fails Problem {
  claim succeeds == (0 <= destination < @network.node_count())
  claim if succeeds { result.is_empty() == not @network.reaches(destination) }
  claim if succeeds { result.all(winner => @wins(winner, destination)) }

  // The intervals cover the range, and the routes on both sides of a breakpoint cost the same
  // there.
  claim if succeeds and not result.is_empty() { covers(result, @range().low, @range().high) }
  claim if succeeds {
    every at in 1..result.size {
      tie(result[at - 1].route, result[at].route, result[at].rates.low)
    }
  }

  // No interval is split where nothing changes, and no winner is listed for just one rate.
  claim if succeeds {
    every at in 1..result.size {
      trades_money_for_time(result[at - 1].route, result[at].route)
    }
  }

  claim if succeeds { result.all(winner => @is_wide(winner.rates)) }

  claim if succeeds { result.all(winner => @is_in_trees(winner)) }
  claim if succeeds { result == @winners_from(destination, 0) }

  node = @network.checked_node(destination)
  proof lists_winners(self, node, 0)
  Walk { atlas: self, destination: node }.list()
}

// The winners that `routes_to` lists, without their edges. It only holds one route at a time, so on
// a long road it takes far less memory.
pub fn Atlas.costs_to(self, destination: Int) -> List<WinningCost> fails Problem {
  claim succeeds == (@routes_to(destination) succeeds)
  claim if succeeds and @routes_to(destination) returns winners { result == without_edges(winners) }

  walk = Walk { atlas: self, destination: @network.checked_node(destination) }
  walk.map(winner => WinningCost { rates: winner.rates, cost: winner.route.cost })
}

// The best route to a destination at one rate, or none if it can't be reached. At a breakpoint,
// it's the faster of the two routes that meet there.
pub fn Atlas.route_at(self, destination: Int, rate: Rate) -> Route? fails Problem {
  claim succeeds == (0 <= destination < @network.node_count() and @range().has(rate))
  claim if succeeds {
    match result {
      some(found) =>
        @is_route(found, destination) and @network.is_best(found.edges, destination, rate)
      none => not @network.reaches(destination)
    }
  }

  claim if succeeds and result is some(found) {
    @network.keeps_to(found.edges, @tree(rate)) and @wins_ties(found, destination, rate)
  }

  node = @network.checked_node(destination)
  stage = @stage_at(rate)
  (route, _) = try @route_in(node, stage)
  proof wins_stages(self, route, node, stage, stage)
  proof is_in_tree(self, route, node, stage)
  proof breaks_ties(self, route, node, stage, rate)
  route
}

// The rates in the range at which a chosen route is as cheap as any to where it ends, or none if
// there are no such rates. The route is the numbers of its edges, from the source on. It needn't be
// one that `routes_to` lists, since a tie explains it too.
pub fn Atlas.explain(self, chosen: [Int]) -> Interval? fails Problem {
  claim succeeds == @network.accepts(chosen)
  claim if succeeds {
    every node in 0..@network.node_count() {
      if @network.is_route(chosen, node) { @explains(result, chosen, node) }
    }
  }

  trip = @trip(chosen)

  // Winners get faster as the rate rises. The chosen route gains on those that are slower, and
  // falls behind those that are faster. So it's closest between the two, and wins there or nowhere.
  low = trip.turning_point_by_stages(trip.cost.time)
  high = trip.turning_point_by_stages(trip.cost.time - 1)
  proof lossless_between(trip, low, high)
  proof best_is_lossless(trip, chosen)
  if trip.best_at(low).is_cheaper(trip.cost, low) { return none }
  Interval(low, high)
}

// The range that was swept.
pub fn Atlas.range(self) -> Interval { @history.range }

// The rates at which the route to some node changes, in rising order. All are strictly inside the
// range.
pub fn Atlas.breakpoints(self) -> [Rate] {
  claim rise_inside(result, @range())
  claim every rate: Rate { result.has(rate) == @is_breakpoint(rate) } by {
    if @history.breakpoints.find(rate) is some(at) {
      breakpoint_is_real(self, at)
    } else {
      no_breakpoint_is_missed(self, rate)
    }
  }

  @history.breakpoints
}

// The changes that turn the tree at the low end of the range into the one at the high end, in
// order. Several may share a rate, and each leaves a tree that's best at that rate.
pub fn Atlas.swaps(self) -> [Swap] {
  spec first = @tree(@range().low)

  claim are_in_turn(first, result) and are_at(result, @breakpoints())
  claim leave_best_trees(@network, first, result)
  claim every rate: Rate {
    if @range().has(rate) { after_swaps(first, swaps_up_to(result, rate)) == @tree(rate) }
  } by {
    swaps_lead_to(@history, rate)
  }

  // No node is swapped unless it gets a faster route.
  claim every swap in result { @network.changes_winner(swap.node, swap.rate) } by {
    swap_speeds_up(self, swap)
  }

  prove @history.stage_at(@range().low) == 0
  @history.swaps
}

// The best tree at a rate, as the last edge of each node's route. That's none for the source, and
// for a node that can't be reached.
pub fn Atlas.tree_at(self, rate: Rate) -> List<Int?> fails Problem {
  claim succeeds == @range().has(rate)
  claim if succeeds {
    result == @tree(rate) and @network.is_best_tree(result, rate)
  }

  stage = @stage_at(rate)
  proof best_in_stage(self, stage, rate)
  List.filled_by(@network.node_count(), node => @history.parent(node, stage)?.edge)
}
