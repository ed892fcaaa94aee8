// Lemmas for the calls in bestroute.stet.
part of bestroute

// Parts share their imports, so these are for all the files in this folder.
import ../src/cost { same_totals_are_equal }
import ../src/history { Parent, stages_are_in_order }
import ../src/line { faster_gains, speed_has_a_price, totals_scale }
import ../src/loss { never_undercuts }
import ../src/network { best_between, prepend }
import ../src/rate as rates { order_is_transitive, same_rates_are_equal }
import ../src/tree {
  follows_edge, has_best_parents, has_best_route, no_route_beats, no_route_undercuts, route_is_real,
  stays_best,
}

proof fn best_in_stage(atlas: Atlas, stage: Int, rate: Rate) {
  spec history = atlas.history

  require 0 <= stage < history.trees.size
  require rate.is_between(history.start(stage), history.start(stage + 1))

  claim atlas.network.is_best_tree(history.trees[stage].parents, rate)

  stays_best(
    history.trees[stage],
    atlas.network,
    history.start(stage),
    rate,
    history.start(stage + 1),
  )
  has_best_parents(history.trees[stage], atlas.network, rate)
}

// A route that tied with a stage's winner, and shouldn't lose to it, would be better at one end of
// the stage.
proof fn breaks_ties(atlas: Atlas, route: Route, node: Int, stage: Int, rate: Rate) {
  spec history = atlas.history
  spec network = atlas.network

  require history.range.has(rate), stage == history.stage_at(rate)
  require atlas.is_route_in(route, node, stage)

  claim atlas.wins_ties(route, node, rate)

  tree = history.trees[stage]
  low = history.start(stage)
  high = history.start(stage + 1)
  own = route.cost.line()
  same_rates_are_equal(rate, history.range.high)
  same_rates_are_equal(history.range.low, history.range.high)
  prove every rival: List<Int> {
    if network.is_route(rival, node) and network.line(rival).at(rate) == own.at(rate) {
      if rate == history.range.high and rate != history.range.low {
        own.time >= network.line(rival).time
      } else {
        own.time <= network.line(rival).time
      }
    }
  } by {
    no_route_beats(tree, network, low, rival, node)
    no_route_undercuts(tree, network, high, rival, node)
    faster_gains(own, network.line(rival), low, rate)
    faster_gains(network.line(rival), own, rate, high)
  }
}

// A node that's faster after a breakpoint has a best route there in each of the two trees.
proof fn speeds_up_at(atlas: Atlas, at: Int, node: Int) {
  spec history = atlas.history

  require 0 <= at < history.breakpoints.size, 0 <= node < atlas.network.node_count()
  require history.trees[at + 1].is_faster_at(node, history.trees[at])

  claim atlas.network.changes_winner(node, history.breakpoints[at])

  rate = history.breakpoints[at]
  has_best_route(history.trees[at], atlas.network, rate, node)
  has_best_route(history.trees[at + 1], atlas.network, rate, node)
  route_is_real(history.trees[at], atlas.network, node)
  route_is_real(history.trees[at + 1], atlas.network, node)
}

proof fn swap_speeds_up(atlas: Atlas, swap: Swap) {
  spec history = atlas.history

  require history.swaps.has(swap)

  claim atlas.network.changes_winner(swap.node, swap.rate)

  prove every at, rate in history.breakpoints {
    if history.trees[at + 1].is_faster_at(swap.node, history.trees[at]) {
      atlas.network.changes_winner(swap.node, rate)
    }
  } by {
    speeds_up_at(atlas, at, swap.node)
  }
}

proof fn breakpoint_is_real(atlas: Atlas, at: Int) {
  spec history = atlas.history

  require 0 <= at < history.breakpoints.size

  claim atlas.is_breakpoint(history.breakpoints[at])

  prove every node in 0..atlas.network.node_count() {
    if history.trees[at + 1].is_faster_at(node, history.trees[at]) {
      atlas.network.changes_winner(node, history.breakpoints[at])
    }
  } by {
    speeds_up_at(atlas, at, node)
  }
}

// Inside a stage, a best route that was faster or slower than the tree's would undercut it at one
// of the stage's ends.
proof fn one_speed_inside(atlas: Atlas, stage: Int, rate: Rate, node: Int) {
  spec history = atlas.history
  spec network = atlas.network
  spec low = history.start(stage)
  spec high = history.start(stage + 1)

  require 0 <= stage < history.trees.size, low.is_below(rate), rate.is_below(high)

  claim not network.changes_winner(node, rate)

  tree = history.trees[stage]
  prove every edges: List<Int> {
    if network.is_route(edges, node) and network.is_best(edges, node, rate) {
      network.line(edges).time == tree.line(node).time
    }
  } by {
    no_route_undercuts(tree, network, low, edges, node)
    no_route_undercuts(tree, network, high, edges, node)
    route_is_real(tree, network, node)
    prove network.line(edges).at(rate) <= tree.line(node).at(rate)
    faster_gains(tree.line(node), network.line(edges), low, rate)
    faster_gains(network.line(edges), tree.line(node), rate, high)
  }
}

proof fn no_breakpoint_is_missed(atlas: Atlas, rate: Rate) {
  spec history = atlas.history

  require not history.breakpoints.has(rate)

  claim not atlas.is_breakpoint(rate)

  if history.range.low.is_below(rate) and rate.is_below(history.range.high) {
    stage = history.stage_at(rate)
    same_rates_are_equal(history.start(stage), rate)
    prove every node in 0..atlas.network.node_count() {
      not atlas.network.changes_winner(node, rate)
    } by {
      one_speed_inside(atlas, stage, rate, node)
    }
  }
}
