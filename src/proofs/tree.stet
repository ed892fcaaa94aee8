part of tree

// During a search, a node may not have heard yet that the route to its parent got better.
spec fn Tree.is_catching_up(self, network: Network, rate: Rate) -> Bool {
  @is_joined(network) and every node, parent in @parents {
    if parent is some(edge) { @is_current_or_behind(network, node, edge, rate) }
  }
}

spec fn Tree.is_current_or_behind(
  self,
  network: Network,
  node: Int,
  edge: Int,
  rate: Rate,
) -> Bool {
  network.links.get(edge) is some(link)
    and (@line_by(link).beats(@line(node), rate)
      or (@line(node) == @line_by(link) and @route(node) == @route_by(network, edge)))
}

// The node at an edge's end has taken that edge's better route, and nothing else has changed.
spec fn took_offer(before: Tree, after: Tree, network: Network, edge: Size, rate: Rate) -> Bool {
  network.links.get(edge) is some(link)
    and before.is_improved_by(link, rate)
    and link.to < before.costs.size
    and link.to < before.parents.size
    and after.parents == before.parents.with_item_at(link.to, edge)
    and link.to < before.routes.size
    and after.routes == before.routes.with_item_at(link.to, before.route_by(network, edge))
    and after.costs.size == before.costs.size
    and after.has(link.to)
    and after.line(link.to) == before.line_by(link)
    and every node, cost in after.costs { node == link.to or cost == before.costs[node] }
}

proof fn keeps_catching_up(before: Tree, after: Tree, network: Network, edge: Size, rate: Rate) {
  require before.is_catching_up(network, rate), took_offer(before, after, network, edge, rate)

  claim after.is_catching_up(network, rate)

  link = network.links[edge]
  prove link.to != link.from
  prove every node, parent in after.parents {
    if parent is some(each) { after.is_current_or_behind(network, node, each, rate) }
  } by {
    if parent is some(each) and node != link.to {
      other = network.links[each]
      if other.from == link.to {
        prove after.line(other.from).beats(before.line(other.from), rate)
        prove after.line_by(other).beats(before.line_by(other), rate)
      }
    }
  }
}

proof fn keeps_only_faster(
  first: Tree,
  before: Tree,
  after: Tree,
  network: Network,
  edge: Size,
  rate: Rate,
) {
  require took_offer(before, after, network, edge, rate), before.costs.size == network.outgoing.size

  claim if first.is_best(network, rate) and before.is_only_faster(first, rate) {
    after.is_only_faster(first, rate)
  }

  link = network.links[edge]
  if first.is_best(network, rate) and before.is_only_faster(first, rate) {
    prove not first.is_undercut_by(link, rate)
  }
}

// If no edge undercuts a tree, then no route does.
pub proof fn no_route_undercuts(tree: Tree, network: Network, rate: Rate, route: [Int], to: Int) {
  require tree.is_joined(network), tree.is_best(network, rate)

  claim if network.is_route(route, to) {
    tree.has(to) and tree.line(to).at(rate) <= network.line(route).at(rate)
  }

  if route.last() is some(last) and network.links.get(last) is some(link) {
    no_route_undercuts(tree, network, rate, route[..route.size - 1], link.from)
    prove network.line(route) == network.line(route[..route.size - 1]).plus(link.cost.line())
  }
}

pub proof fn follows_edge(tree: Tree, network: Network, node: Int, edge: Int) {
  require tree.adds_up(network), tree.has_parent(node), tree.parents[node] == edge

  claim network.links.get(edge) is some(link)
    and link.to == node
    and tree.has(link.from)
    and tree.line(node) == tree.line_by(link)
    and tree.route(node) == tree.route(link.from) + [edge]
}

// A node's route is a real one, costs what the tree says, and keeps to the tree's edges.
pub proof fn route_is_real(tree: Tree, network: Network, node: Int) {
  require tree.adds_up(network), tree.has(node)
  decreases tree.route(node).size

  claim network.is_route(tree.route(node), node)
  claim network.line(tree.route(node)) == tree.line(node)
  claim network.keeps_to(tree.route(node), tree.parents)
  claim tree.route(node).size <= network.links.size

  route_is_simple(tree, network, node)
  pigeonhole_in_range(tree.route(node), edge => edge, 0, network.links.size)
  if tree.parents[node] is some(edge) {
    from = network.links[edge].from
    route_is_real(tree, network, from)
    prove tree.route(node) == tree.route(from) + [edge]
  }
}

// A route doesn't come back to a node, since those that it passes have shorter routes.
proof fn route_is_simple(tree: Tree, network: Network, node: Int) {
  require tree.adds_up(network), tree.has(node)
  decreases tree.route(node).size

  claim network.is_simple(tree.route(node))
  claim every edge in tree.route(node) {
    tree.has(network.start_of(edge))
      and tree.route(network.start_of(edge)).size < tree.route(node).size
      and tree.line(network.start_of(edge)).is_within(tree.line(node))
  }

  if tree.parents[node] is some(edge) {
    from = network.links[edge].from
    route_is_simple(tree, network, from)
  }
}

// A tree that no edge undercuts has a best route to each node that can be reached.
pub proof fn has_best_route(tree: Tree, network: Network, rate: Rate, node: Int) {
  require tree.adds_up(network), tree.is_best(network, rate)

  claim tree.has(node) == network.reaches(node)
  claim if tree.has(node) { network.is_best(tree.route(node), node, rate) }

  if tree.has(node) { route_is_real(tree, network, node) }
  prove every rival: List<Int> {
    if network.is_route(rival, node) {
      tree.has(node) and tree.line(node).at(rate) <= network.line(rival).at(rate)
    }
  } by {
    no_route_undercuts(tree, network, rate, rival, node)
  }
}

pub proof fn has_best_parents(tree: Tree, network: Network, rate: Rate) {
  require tree.adds_up(network), tree.is_best(network, rate)

  claim network.is_best_tree(tree.parents, rate)

  prove every node in 0..tree.parents.size {
    if network.reaches(node) {
      network.has_best_in(tree.parents, node, rate)
    } else {
      tree.parents[node] is none
    }
  } by {
    has_best_route(tree, network, rate, node)
    if tree.has(node) { route_is_real(tree, network, node) }
  }
}

// A tree that's the best at two rates is the best at every rate between them.
pub proof fn stays_best(tree: Tree, network: Network, low: Rate, rate: Rate, high: Rate) {
  require tree.is_best(network, low), tree.is_best(network, high), rate.is_between(low, high)

  claim tree.is_best(network, rate)

  prove every link in network.links { not tree.is_undercut_by(link, rate) } by {
    if tree.has(link.from) {
      cheap_between(tree.line(link.to), tree.line_by(link), low, rate, high)
    }
  }
}

// If no edge improves a tree, then no route does.
pub proof fn no_route_beats(tree: Tree, network: Network, rate: Rate, route: [Int], to: Int) {
  require tree.is_joined(network), tree.is_settled(network, rate)

  claim if network.is_route(route, to) {
    tree.has(to) and not network.line(route).beats(tree.line(to), rate)
  }

  if route.last() is some(last) and network.links.get(last) is some(link) {
    no_route_beats(tree, network, rate, route[..route.size - 1], link.from)
    prove network.line(route) == network.line(route[..route.size - 1]).plus(link.cost.line())
    prove not tree.is_improved_by(link, rate)
  }
}

// A tree's edges settle what each node costs.
pub proof fn same_edges_same_cost(a: Tree, b: Tree, network: Network, node: Int) {
  require a.adds_up(network), b.adds_up(network), a.parents == b.parents, 0 <= node < a.costs.size
  decreases a.route(node).size

  claim a.line(node) == b.line(node)

  if a.parents[node] is some(edge) {
    same_edges_same_cost(a, b, network, network.links[edge].from)
  }
}
