// A tree of best routes from the source, and the search that brings it up to date at a rate.
part proofs/tree, proofs/overflow, proofs/offers, proofs/mixing

import ./cost { Cost, added }
import ./line { Line, cheap_between, larger_never_beats }
import ./network { Link, Network, are_edges, simple_route_fits }
import ./rate { Rate }
import ./swap as swapping { mix }

pub type Tree {
  // What each node's route costs, or none if the source doesn't reach it.
  pub readonly costs: List<Cost?>,
  // The last edge of each node's route.
  pub readonly parents: List<Size?>,
  // All the edges of each node's route, for claims. It takes no memory.
  pub readonly routes: ProofOnly<List<List<Int>>>,
}

// An edge that would give the node at its end a better route. The least offer is taken first, so
// a search updates each node only once. In a tie, a node keeps the edge that it has, though it may
// not if that edge is free.
type Offer { total: i128, time: Int, is_swap: Bool, edge: Size }

Offer is Ordered

// The best tree at a rate.
pub fn Tree.new(network: Network, rate: Rate) -> Tree {
  claim result.adds_up(network) and result.is_settled(network, rate) and result.has_room(network)

  var tree = Tree {
    costs: List.filled(network.node_count(), none),
    parents: List.filled(network.node_count(), none),
    routes: proof_only(range_list(0, network.node_count()).map(_ => no_edges())),
  }

  tree.costs[network.source] = Cost {}
  _ = tree.settle(network, network.outgoing[network.source], rate)
  tree
}

// Makes this the best tree at a rate, given every edge that could improve it there. This is
// Dijkstra's search, but it only visits the nodes whose routes get better, and it returns those.
pub fn Tree.settle(edit self, network: Network, edges: [Size], rate: Rate) -> List<Size> {
  proved require @adds_up(network) and are_edges(edges, network.links.size)
  proved require every edge, link in network.links {
    if @is_improved_by(link, rate) { edges.has(edge) }
  }

  claim @adds_up(network) and @is_settled(network, rate)
  claim @has_room(network)
  claim @differs_only_at(old self, result)
  claim if (old self).is_best(network, rate) { @is_only_faster(old self, rate) }
  claim every node in result { @is_better_at(node, old self, rate) }
  claim @lists_parents_first(network, result)

  var offers = Heap<Offer>(), improved = List<Size>()
  proof starts_without_cycles(self, network, rate)
  proof leaves_room(self, network, rate)
  @add_offers(network, edges, rate, edit offers)
  spec var waiting = offers.items()
  while offers.pop((a, b) => a < b) is some(offer) {
    decreases (@costs.size - improved.size, offers.size)

    invariant @is_catching_up(network, rate)

    // No route has a cycle, so no sum overflows.
    invariant @has_no_cycles(network, rate) and @has_room(network)

    // A node that has been updated won't be again, so the search ends.
    invariant @has_finished(network, improved, rate) and improved.size <= @costs.size

    invariant every edge, link in network.links {
      if @is_improved_by(link, rate) { @has_offer(network, offers.items(), edge, rate) }
    }

    invariant waiting == offers.items() and @can_use(network, offers.items(), rate)
    invariant is_heap(offers.items(), (a, b) => a < b)
    invariant @differs_only_at(old self, improved)
    invariant every node in improved { @is_better_at(node, old self, rate) }

    proof takes_least_offer(self, network, waiting, offer, rate)
    spec waiting = offers.items()
    cost = @improvement(network, offer.edge, rate) else continue
    node = network.links[offer.edge].to
    spec before = self
    @costs[node] = cost
    @parents[node] = offer.edge
    @routes = proof_only(@routes.with_item_at(node, @route_by(network, offer.edge)))
    proof keeps_catching_up(before, self, network, offer.edge, rate)
    proof makes_no_cycle(before, self, network, offer.edge, rate)
    proof leaves_room(self, network, rate)
    proof keeps_only_faster(old self, before, self, network, offer.edge, rate)
    proof keeps_offers(before, self, network, offers.items(), offer.edge, rate)
    proof finishes_node(before, self, network, improved, offer.edge, rate)
    improved.push(node)
    @add_offers(network, network.outgoing[node], rate, edit offers)
    spec waiting = offers.items()
  }

  improved
}

// If an edge offers a faster route to the node at its end, returns what that costs, and what the
// node's route costs now.
pub fn Tree.shortcut(self, network: Network, edge: Size) -> (Cost, Cost)? {
  proved require @has_room(network) and edge < network.links.size
  proved require any rate: Rate { @is_settled(network, rate) }

  spec edge_link = network.links[edge]

  claim (result is not none) == @is_shortcut(edge_link)
  claim if result is some((faster, slower)) {
    faster.line() == @line_by(edge_link) and slower.line() == @line(edge_link.to)
  }

  link = network.links[edge]
  offered = added(try @costs[link.from], link.cost)
  current = @costs[link.to] else panic("a best tree has every node that the source reaches")
  if offered.time < current.time { (offered, current) } else { none }
}

fn Tree.add_offers(self, network: Network, edges: [Size], rate: Rate, edit offers: Heap<Offer>) {
  proved require @has_room(network) and are_edges(edges, network.links.size)
  proved require @can_use(network, offers.items(), rate), is_heap(offers.items(), (a, b) => a < b)

  claim @can_use(network, offers.items(), rate) and is_heap(offers.items(), (a, b) => a < b)
  claim every edge, link in network.links {
    if @has_offer(network, (old offers).items(), edge, rate)
        or (edges.has(edge) and @is_improved_by(link, rate)) {
      @has_offer(network, offers.items(), edge, rate)
    }
  }

  for at, edge in edges {
    invariant every each, link in network.links {
      if @has_offer(network, (old offers).items(), each, rate)
          or (edges[..at].has(each) and @is_improved_by(link, rate)) {
        @has_offer(network, offers.items(), each, rate)
      }
    }

    cost = @improvement(network, edge, rate) else continue
    is_swap = @parents[network.links[edge].to] != edge
    offers.push(Offer { total: cost.scaled(rate), time: cost.time, is_swap, edge }, (a, b) => a < b)
  }
}

// What the node at an edge's end would cost by that edge, if that's better than its route.
fn Tree.improvement(self, network: Network, edge: Size, rate: Rate) -> Cost? {
  proved require @has_room(network) and edge < network.links.size

  claim (result is not none) == @is_improved_by(network.links[edge], rate)
  claim if result is some(found) { found.line() == @line_by(network.links[edge]) }

  link = network.links[edge]
  cost = added(try @costs[link.from], link.cost)
  if @costs[link.to] is some(current) and not cost.is_better(current, rate) { return none }
  cost
}

// The terms in which the claims above are written.

pub spec fn Tree.has(self, node: Int) -> Bool {
  0 <= node < @costs.size and @costs[node] is not none
}

pub spec fn Tree.has_parent(self, node: Int) -> Bool {
  0 <= node < @parents.size and @parents[node] is not none
}

pub spec fn Tree.line(self, node: Int) -> Line {
  if 0 <= node < @costs.size and @costs[node] is some(cost) { cost.line() } else { Cost {}.line() }
}

// The cost of going to an edge's start in the tree, and then along that edge.
pub spec fn Tree.line_by(self, link: Link) -> Line { @line(link.from).plus(link.cost.line()) }

pub spec fn Tree.route(self, node: Int) -> [Int] {
  if 0 <= node < @routes.size { @routes[node] } else { [] }
}

// The route to an edge's start, followed by that edge.
pub spec fn Tree.route_by(self, network: Network, edge: Int) -> [Int] {
  @route(network.start_of(edge)) + [edge]
}

spec fn no_edges() -> List<Int> { [] }

pub spec fn Tree.is_improved_by(self, link: Link, rate: Rate) -> Bool {
  @has(link.from) and (not @has(link.to) or @line_by(link).beats(@line(link.to), rate))
}

pub spec fn Tree.is_undercut_by(self, link: Link, rate: Rate) -> Bool {
  @has(link.from) and (not @has(link.to) or @line_by(link).at(rate) < @line(link.to).at(rate))
}

pub spec fn Tree.is_shortcut(self, link: Link) -> Bool {
  @has(link.from) and @line_by(link).time < @line(link.to).time
}

// It has a place for each node. Any edge can be added to the route to its start, with no overflow.
pub spec fn Tree.has_room(self, network: Network) -> Bool {
  @costs.size == network.outgoing.size
    and @parents.size == @costs.size
    and every link in network.links { @line_by(link).fits() }
}

// No edge offers a cheaper route.
pub spec fn Tree.is_best(self, network: Network, rate: Rate) -> Bool {
  every link in network.links { not @is_undercut_by(link, rate) }
}

// No edge offers a cheaper route, or one that's as cheap and faster.
pub spec fn Tree.is_settled(self, network: Network, rate: Rate) -> Bool {
  every link in network.links { not @is_improved_by(link, rate) }
}

// The source costs nothing, and each other node that has a cost is joined to one that has too.
pub spec fn Tree.is_joined(self, network: Network) -> Bool {
  @costs.size == network.outgoing.size
    and @parents.size == @costs.size
    and @routes.size == @costs.size
    and @costs[network.source] == Cost {}
    and @parents[network.source] is none
    and @route(network.source).size == 0
    and every node, parent in @parents {
      match parent {
        some(edge) => network.links.get(edge) is some(link)
          and link.to == node
          and @has(node)
          and @has(link.from)
        none => node == network.source or not @has(node)
      }
    }
}

// Each node's cost and route are those of the node before it, plus its parent edge. So there's no
// cycle, since routes get shorter toward the source.
pub spec fn Tree.adds_up(self, network: Network) -> Bool {
  @is_joined(network) and every node, parent in @parents {
    if parent is some(edge) {
      @line(node) == @line_by(network.links[edge]) and @route(node) == @route_by(network, edge)
    }
  }
}

pub spec fn Tree.differs_only_at(self, before: Tree, nodes: [Size]) -> Bool {
  @costs.size == before.costs.size
    and @parents.size == before.parents.size
    and (every node, cost in @costs { cost == before.costs[node] or nodes.has(node) })
    and (every node, parent in @parents { parent == before.parents[node] or nodes.has(node) })
    and @routes.size == before.routes.size
    and every node, route in @routes { route == before.routes[node] or nodes.has(node) }
}

pub spec fn Tree.is_better_at(self, node: Int, before: Tree, rate: Rate) -> Bool {
  @has(node) and (not before.has(node) or @line(node).beats(before.line(node), rate))
}

pub spec fn Tree.is_faster_at(self, node: Int, before: Tree) -> Bool {
  @line(node).time < before.line(node).time
}

// The change at a breakpoint: some routes get faster for the same total, and the rest are kept.
pub spec fn Tree.speeds_up(self, before: Tree, rate: Rate) -> Bool {
  opaque

  @is_only_faster(before, rate)
    and (any node in 0..@costs.size { @is_faster_at(node, before) })
    and every node in 0..@costs.size {
      @is_faster_at(node, before) or @route(node) == before.route(node)
    }
}

// No node is listed twice, or before the one that its edge comes from.
pub spec fn Tree.lists_parents_first(self, network: Network, nodes: [Size]) -> Bool {
  nodes.all_distinct(node => node) and every at, node in nodes {
    @has_parent(node)
      and every later in at..nodes.size { nodes[later] != @node_before(network, node) }
  }
}

spec fn Tree.node_before(self, network: Network, node: Int) -> Int {
  if 0 <= node < @parents.size and @parents[node] is some(edge) {
    network.start_of(edge)
  } else {
    -1
  }
}

// The same nodes are reached, for the same total at this rate, and none takes longer.
pub spec fn Tree.is_only_faster(self, before: Tree, rate: Rate) -> Bool {
  every node in 0..@costs.size {
    @has(node) == before.has(node)
      and @line(node).at(rate) == before.line(node).at(rate)
      and @line(node).time <= before.line(node).time
  }
}
