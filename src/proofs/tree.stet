part of tree

spec fn has_offer(offers: Heap<Offer>, edge: Int) -> Bool {
  any offer in offers.items() { offer.edge == edge }
}

// During a search, a node may not have heard yet that the route to its parent got better.
spec fn Tree.is_catching_up(self, network: Network, rate: Rate) -> Bool {
  @is_joined(network) and every node, parent in @parents {
    if parent is some(edge) { not @line(node).beats(@line_by(network.links[edge]), rate) }
  }
}

// The node at an edge's end has taken that edge's better route, and nothing else has changed.
spec fn took_offer(before: Tree, after: Tree, network: Network, edge: Size, rate: Rate) -> Bool {
  network.links.get(edge) is some(link)
    and before.is_improved_by(link, rate)
    and link.to < before.costs.size
    and link.to < before.parents.size
    and after.parents == before.parents.with_item_at(link.to, edge)
    and after.costs.size == before.costs.size
    and after.has(link.to)
    and after.line(link.to) == before.line_by(link)
    and every node, cost in after.costs { node == link.to or cost == before.costs[node] }
}

proof fn keeps_catching_up(before: Tree, after: Tree, network: Network, edge: Size, rate: Rate) {
  require before.is_catching_up(network, rate), took_offer(before, after, network, edge, rate)

  claim after.is_catching_up(network, rate)

  link = network.links[edge]
  prove link.to != link.from
  prove link.to != network.source
  prove after.is_joined(network)
  prove every node, parent in after.parents {
    if parent is some(each) {
      not after.line(node).beats(after.line_by(network.links[each]), rate)
    }
  } by {
    if parent is some(each) and node != link.to {
      other = network.links[each]
      prove before.parents[node] == parent and after.line(node) == before.line(node)
      prove not before.line(other.from).beats(after.line(other.from), rate)
    }
  }
}

proof fn keeps_only_faster(
  first: Tree,
  before: Tree,
  after: Tree,
  network: Network,
  edge: Size,
  rate: Rate,
) {
  require took_offer(before, after, network, edge, rate), before.costs.size == network.outgoing.size

  claim if first.is_best(network, rate) and before.is_only_faster(first, rate) {
    after.is_only_faster(first, rate)
  }

  link = network.links[edge]
  if first.is_best(network, rate) and before.is_only_faster(first, rate) {
    prove not first.is_undercut_by(link, rate)
  }
}

// If no edge undercuts a tree, then no route does.
pub proof fn no_route_undercuts(tree: Tree, network: Network, rate: Rate, route: [Int], to: Int) {
  require tree.is_joined(network), tree.is_best(network, rate)

  claim if network.is_route(route, to) {
    tree.has(to) and tree.line(to).at(rate) <= network.line(route).at(rate)
  }

  if route.last() is some(last) and network.links.get(last) is some(link) {
    no_route_undercuts(tree, network, rate, route[..route.size - 1], link.from)
    prove network.line(route) == network.line(route[..route.size - 1]).plus(link.cost.line())
  }
}
