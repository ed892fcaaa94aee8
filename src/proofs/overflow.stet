// Why no sum in a search overflows. Each cost in a tree is that of a route with no cycle, even
// partway through a search. So no sum counts an edge twice, and all the edges together fit.
part of tree

// The node's route only passes other nodes, and none whose route is worse than its own.
spec fn Tree.has_no_cycle_at(self, network: Network, node: Int, rate: Rate) -> Bool {
  network.is_simple(@route(node))
    and network.line(@route(node)) == @line(node)
    and every edge in @route(node) { @comes_before(network.start_of(edge), node, rate) }
}

spec fn Tree.comes_before(self, other: Int, node: Int, rate: Rate) -> Bool {
  other != node and @has(other) and not @line(node).beats(@line(other), rate)
}

spec fn Tree.has_no_cycles(self, network: Network, rate: Rate) -> Bool {
  opaque

  every node in 0..@costs.size { not @has(node) or @has_no_cycle_at(network, node, rate) }
}

proof fn starts_without_cycles(tree: Tree, network: Network, rate: Rate) {
  require tree.adds_up(network)

  claim tree.has_no_cycles(network, rate)

  prove every node in 0..tree.costs.size {
    if tree.has(node) { tree.has_no_cycle_at(network, node, rate) }
  } by {
    route_is_real(tree, network, node)
    route_is_simple(tree, network, node)
  }
}

// An edge can't improve a node that the route to its start has already passed.
proof fn makes_no_cycle(before: Tree, after: Tree, network: Network, edge: Size, rate: Rate) {
  require before.has_no_cycles(network, rate), took_offer(before, after, network, edge, rate)

  claim after.has_no_cycles(network, rate)

  link = network.links[edge]
  larger_never_beats(before.line(link.from), before.line_by(link), rate)
  prove every each in before.route(link.from) {
    after.comes_before(network.start_of(each), link.to, rate)
  }
}

proof fn leaves_room(tree: Tree, network: Network, rate: Rate) {
  require tree.is_joined(network), tree.has_no_cycles(network, rate)

  claim tree.has_room(network)

  prove every edge, link in network.links { tree.line_by(link).fits() } by {
    if tree.has(link.from) { simple_route_fits(network, tree.route(link.from), edge) }
  }
}
