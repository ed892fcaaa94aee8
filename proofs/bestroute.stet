part of bestroute

// No route leads to a node that a stage's tree doesn't have.
proof fn unreached(atlas: Atlas, node: Int, stage: Int) {
  require 0 <= stage < atlas.history.trees.size

  spec tree = atlas.history.trees[stage]

  claim tree.has(node) or not atlas.network.reaches(node)

  prove every edges: List<Int> {
    if atlas.network.is_route(edges, node) { tree.has(node) }
  } by {
    no_route_undercuts(tree, atlas.network, atlas.history.start(stage), edges, node)
  }
}

// A route that costs what the trees of two stages say is best from the first to the last.
proof fn wins_stages(atlas: Atlas, route: Route, node: Int, first: Int, last: Int) {
  spec trees = atlas.history.trees
  spec low = atlas.history.start(first)
  spec high = atlas.history.start(last + 1)

  require 0 <= first <= last < trees.size, atlas.is_route(route, node)
  require trees[first].line(node) == route.cost.line(), trees[last].line(node) == route.cost.line()

  claim every rate: Rate {
    if rate.is_between(low, high) { atlas.network.is_best(route.edges, node, rate) }
  }

  prove every rival: List<Int> {
    if atlas.network.is_route(rival, node) {
      route.cost.line().at(low) <= atlas.network.line(rival).at(low)
        and route.cost.line().at(high) <= atlas.network.line(rival).at(high)
    }
  } by {
    no_route_undercuts(trees[first], atlas.network, low, rival, node)
    no_route_undercuts(trees[last], atlas.network, high, rival, node)
  }

  best_between(atlas.network, route.edges, node, low, high)
}
