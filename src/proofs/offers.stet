// Why a search updates each node only once, and after the node before it. This is Dijkstra's
// argument: the least offer is taken first, and no later offer can be less.
part of tree

spec fn Offer.beats(self, line: Line, rate: Rate) -> Bool {
  @total < line.at(rate) or (@total == line.at(rate) and @time < line.time)
}

// There's an offer of just what this edge would cost now.
spec fn Tree.has_offer(self, network: Network, offers: [Offer], edge: Int, rate: Rate) -> Bool {
  network.links.get(edge) is some(link) and any offer in offers {
    offer.edge == edge
      and offer.total == @line_by(link).at(rate)
      and offer.time == @line_by(link).time
  }
}

// An offer may be out of date, but it never promises more than its edge gives.
spec fn Tree.can_use(self, network: Network, offers: [Offer], rate: Rate) -> Bool {
  every offer in offers {
    network.links.get(offer.edge) is some(link)
      and @has(link.from)
      and not offer.beats(@line_by(link), rate)
  }
}

// No edge that's still to be taken gives a route that beats this.
spec fn Tree.is_least(self, network: Network, line: Line, rate: Rate) -> Bool {
  every link in network.links {
    not (@is_improved_by(link, rate) and @line_by(link).beats(line, rate))
  }
}

spec fn Tree.is_final(self, network: Network, node: Int, rate: Rate) -> Bool {
  @has(node) and @is_least(network, @line(node), rate)
}

// The search won't update these nodes again, or the ones that their edges come from.
spec fn Tree.has_finished(self, network: Network, nodes: [Size], rate: Rate) -> Bool {
  opaque

  @lists_parents_first(network, nodes) and every node in nodes {
    @is_final(network, node, rate) and @is_final(network, @node_before(network, node), rate)
  }
}

proof fn takes_least_offer(
  tree: Tree,
  network: Network,
  offers: [Offer],
  least: Offer,
  rate: Rate,
) {
  require tree.can_use(network, offers, rate), offers.has(least)
  require every offer in offers { not offer < least }
  require every edge, link in network.links {
    if tree.is_improved_by(link, rate) { tree.has_offer(network, offers, edge, rate) }
  }

  claim network.links.get(least.edge) is some(link)
    and tree.is_least(network, tree.line_by(link), rate)
}

// An update only puts out of date the offers of the edges that leave its node.
proof fn keeps_offers(
  before: Tree,
  after: Tree,
  network: Network,
  offers: [Offer],
  edge: Size,
  rate: Rate,
) {
  require took_offer(before, after, network, edge, rate), before.can_use(network, offers, rate)

  claim after.can_use(network, offers, rate)
  claim every each, link in network.links {
    if link.from != network.end_of(edge) and after.is_improved_by(link, rate) {
      each != edge
        and before.is_improved_by(link, rate)
        and after.has_offer(network, offers, each, rate)
          == before.has_offer(network, offers, each, rate)
    }
  }
}

proof fn stays_least(
  before: Tree,
  after: Tree,
  network: Network,
  edge: Size,
  line: Line,
  rate: Rate,
) {
  require took_offer(before, after, network, edge, rate), before.is_least(network, line, rate)

  claim after.is_least(network, line, rate)
}

proof fn finishes_node(
  before: Tree,
  after: Tree,
  network: Network,
  nodes: [Size],
  edge: Size,
  rate: Rate,
) {
  require took_offer(before, after, network, edge, rate), before.has_finished(network, nodes, rate)

  spec link = network.links[edge]

  require before.is_least(network, before.line_by(link), rate)

  claim after.has_finished(network, nodes + [link.to], rate)
  claim nodes.size < after.costs.size

  larger_never_beats(before.line(link.from), before.line_by(link), rate)
  prove every node in 0..before.costs.size {
    if before.is_final(network, node, rate) { after.is_final(network, node, rate) }
  } by {
    stays_least(before, after, network, edge, before.line(node), rate)
  }

  stays_least(before, after, network, edge, before.line_by(link), rate)

  pigeonhole_in_range(nodes + [link.to], node => node, 0, after.costs.size)
}
