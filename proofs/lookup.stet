// Lemmas for lookup.stet.
part of bestroute

// No route leads to a node that a stage's tree doesn't have.
proof fn unreached(atlas: Atlas, node: Int, stage: Int) {
  require 0 <= stage < atlas.history.trees.size

  spec tree = atlas.history.trees[stage]

  claim tree.has(node) or not atlas.network.reaches(node)

  prove every edges: List<Int> {
    if atlas.network.is_route(edges, node) { tree.has(node) }
  } by {
    no_route_undercuts(tree, atlas.network, atlas.history.start(stage), edges, node)
  }
}

// The edges, read backward, are how the destination's route goes on from this node in each of these
// stages, and not in the next. `line` is what they cost.
spec fn Atlas.is_traced(
  self,
  destination: Int,
  first: Int,
  last: Int,
  node: Int,
  edges: [Int],
  line: Line,
) -> Bool {
  trees = @history.trees
  0 <= node < @network.node_count()
    and 0 <= first <= last < trees.size
    and @network.leads(node, edges.reversed(), destination)
    and @network.line(edges.reversed()) == line
    and trees[first].has(node) == trees[first].has(destination)
    and (every stage in first..=last {
      trees[stage].line(destination) == trees[stage].line(node).plus(line)
        and trees[stage].route(destination) == trees[stage].route(node) + edges.reversed()
    })
    and (last == trees.size - 1 or not @network.keeps_to(edges, trees[last + 1].parents))
}

// Taking the node's edge traces more of the route, for as long as the node keeps that edge.
proof fn steps_back(
  atlas: Atlas,
  destination: Int,
  first: Int,
  last: Int,
  node: Int,
  edges: [Int],
  line: Line,
  parent: Parent,
) {
  spec network = atlas.network
  spec trees = atlas.history.trees

  require atlas.is_traced(destination, first, last, node, edges, line)
  require atlas.history.parent(node, first) == parent

  spec link = network.links[parent.edge]
  spec until = min(last, parent.last_stage)
  spec longer = line.plus(link.cost.line())

  claim parent.edge < network.links.size
  claim atlas.is_traced(destination, first, until, link.from, edges + [parent.edge], longer)

  // There's room for the edge and its cost, and the source is nearer.
  claim edges.size < network.links.size and longer.fits()
  claim trees[first].route(link.from).size < trees[first].route(node).size

  prove every stage in first..=until {
    link.to == node
      and trees[stage].has(link.from)
      and trees[stage].line(node) == trees[stage].line_by(link)
      and trees[stage].route(node) == trees[stage].route(link.from) + [parent.edge]
  } by {
    follows_edge(trees[stage], network, node, parent.edge)
  }

  route_is_real(trees[first], network, destination)
  prepend(network, parent.edge, edges.reversed(), destination)
  prove (edges + [parent.edge]).reversed() == [parent.edge] + edges.reversed()
}

// A route that costs what the trees of two stages say is best from the first to the last.
proof fn wins_stages(atlas: Atlas, route: Route, node: Int, first: Int, last: Int) {
  spec trees = atlas.history.trees
  spec low = atlas.history.start(first)
  spec high = atlas.history.start(last + 1)

  require 0 <= first <= last < trees.size, atlas.is_route(route, node)
  require trees[first].line(node) == route.cost.line(), trees[last].line(node) == route.cost.line()

  claim every rate: Rate {
    if rate.is_between(low, high) { atlas.network.is_best(route.edges, node, rate) }
  }

  prove every rival: List<Int> {
    if atlas.network.is_route(rival, node) {
      route.cost.line().at(low) <= atlas.network.line(rival).at(low)
        and route.cost.line().at(high) <= atlas.network.line(rival).at(high)
    }
  } by {
    no_route_undercuts(trees[first], atlas.network, low, rival, node)
    no_route_undercuts(trees[last], atlas.network, high, rival, node)
  }

  best_between(atlas.network, route.edges, node, low, high)
}

// It's the route that a stage's tree has for the node.
spec fn Atlas.is_route_in(self, route: Route, node: Int, stage: Int) -> Bool {
  @history.trees.get(stage) is some(tree)
    and tree.route(node) == route.edges
    and tree.line(node) == route.cost.line()
}

// In this stage, the node's route takes more money and less time than this one.
spec fn Atlas.is_replaced_in(self, route: Route, node: Int, stage: Int) -> Bool {
  @history.trees.get(stage) is some(tree)
    and tree.line(node).money > route.cost.money
    and tree.line(node).time < route.cost.time
}

// A route only leaves the tree for a faster one.
proof fn replaced_for_speed(atlas: Atlas, route: Route, node: Int, stage: Int) {
  spec trees = atlas.history.trees

  require atlas.is_route(route, node), atlas.is_route_in(route, node, stage)

  claim if trees.get(stage + 1) is some(next)
      and not atlas.network.keeps_to(route.edges, next.parents) {
    atlas.is_replaced_in(route, node, stage + 1)
  }

  if trees.get(stage + 1) is some(next) and not atlas.network.keeps_to(route.edges, next.parents) {
    rate = atlas.history.breakpoints[stage]
    no_route_undercuts(next, atlas.network, rate, route.edges, node)
    route_is_real(next, atlas.network, node)
    prove next.speeds_up(trees[stage], rate)
    prove next.is_faster_at(node, trees[stage])
    speed_has_a_price(next.line(node), trees[stage].line(node), rate)
  }
}

// All that's known of the winners from a stage on. Each caller of a Walk takes what it needs.
proof fn lists_winners(atlas: Atlas, node: Int, stage: Int) {
  spec history = atlas.history
  spec winners = atlas.winners_from(node, stage)

  require 0 <= node < atlas.network.node_count(), 0 <= stage < history.trees.size
  decreases history.trees.size - stage

  claim winners.is_empty() == not atlas.network.reaches(node)
  claim if not winners.is_empty() {
    covers(winners, history.start(stage), history.range.high)
      and atlas.is_route_in(winners[0].route, node, stage)
      and atlas.is_route_in(winners[winners.size - 1].route, node, history.last_stage())
  }

  claim winners.all(winner => atlas.wins(winner, node))
  claim winners.all(winner => atlas.is_wide(winner.rates))
  claim winners.all(winner => atlas.is_in_trees(winner) and atlas.is_cost_in_trees(winner, node))
  claim every at in 1..winners.size {
    trades_money_for_time(winners[at - 1].route, winners[at].route)
  }

  if atlas.route_in(node, stage) is some((route, last)) {
    replaced_for_speed(atlas, route, node, last)
    spans_stages(atlas, stage, last)
    wins_stages(atlas, route, node, stage, last)
    stays_in_trees(atlas, winners[0], node, stage, last)
    if last < history.last_stage() { lists_winners(atlas, node, last + 1) }
  }
}

proof fn spans_stages(atlas: Atlas, first: Int, last: Int) {
  spec history = atlas.history

  require 0 <= first <= last < history.trees.size

  claim history.start(first).is_at_most(history.start(last + 1))
  claim history.start(first).is_below(history.start(last + 1))
    or history.range.low == history.range.high

  same_rates_are_equal(history.range.low, history.range.high)
}

proof fn is_in_tree(atlas: Atlas, route: Route, node: Int, stage: Int) {
  require atlas.is_route(route, node), atlas.is_route_in(route, node, stage)

  spec tree = atlas.history.trees[stage]

  claim atlas.network.keeps_to(route.edges, tree.parents)

  no_route_undercuts(tree, atlas.network, atlas.history.start(stage), route.edges, node)
  route_is_real(tree, atlas.network, node)
}

// Until the next winner's interval starts, the tree has this one's cost for the node.
spec fn Atlas.is_cost_in_trees(self, winner: Winner, node: Int) -> Bool {
  every rate: Rate {
    if winner.rates.has(rate) and (rate != winner.rates.high or rate == @range().high) {
      @history.trees[@history.stage_at(rate)].line(node) == winner.route.cost.line()
    }
  }
}

proof fn stays_in_trees(atlas: Atlas, winner: Winner, node: Int, first: Int, last: Int) {
  spec history = atlas.history

  require 0 <= first <= last < history.trees.size, atlas.is_route(winner.route, node)
  require winner.rates.low == history.start(first), winner.rates.high == history.start(last + 1)
  require every stage in first..=last { atlas.is_route_in(winner.route, node, stage) }

  claim atlas.is_in_trees(winner) and atlas.is_cost_in_trees(winner, node)

  prove every rate: Rate {
    if winner.rates.has(rate) and (rate != winner.rates.high or rate == history.range.high) {
      atlas.network.keeps_to(winner.route.edges, atlas.tree(rate))
        and atlas.is_route_in(winner.route, node, history.stage_at(rate))
    }
  } by {
    order_is_transitive(history.range.low, winner.rates.low, rate)
    same_rates_are_equal(rate, winner.rates.high)
    stages_are_in_order(history, rate, first)
    if last + 1 < history.trees.size { stages_are_in_order(history, rate, last + 1) }
    is_in_tree(atlas, winner.route, node, history.stage_at(rate))
  }
}
