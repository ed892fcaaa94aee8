// A tree of best routes from the source, and the search that brings it up to date at a rate.
import ./cost { Cost }
import ./network { Network }
import ./rate { Rate }

pub type Tree {
  // What each node's route costs, or none if the source doesn't reach it.
  pub readonly costs: List<Cost?>,
  // The last edge of each node's route.
  pub readonly parents: List<Size?>,
}

// An edge that would give the node at its end a better route. The least offer is taken first, so
// a search updates each node only once. In a tie, a node keeps the edge that it has.
type Offer { total: i128, time: Int, is_swap: Bool, edge: Size }

Offer is Ordered

// The best tree at a rate.
pub fn Tree.new(network: Network, rate: Rate) -> Tree {
  var tree = Tree {
    costs: List.filled(network.node_count(), none),
    parents: List.filled(network.node_count(), none),
  }

  tree.costs[network.source] = Cost {}
  _ = tree.settle(network, network.outgoing[network.source], rate)
  tree
}

// Makes this the best tree at a rate, given every edge that could improve it there. This is
// Dijkstra's search, but it only visits the nodes whose routes get better, and it returns those.
pub fn Tree.settle(edit self, network: Network, edges: [Size], rate: Rate) -> List<Size> {
  var offers = Heap<Offer>(), improved = List<Size>()
  @add_offers(network, edges, rate, edit offers)
  while offers.pop((a, b) => a < b) is some(offer) {
    cost = @improvement(network, offer.edge, rate) else continue
    node = network.links[offer.edge].to
    improved.push(node)
    @costs[node] = cost
    @parents[node] = offer.edge
    @add_offers(network, network.outgoing[node], rate, edit offers)
  }

  improved
}

// If an edge offers a faster route to the node at its end, returns what that costs, and what the
// node's route costs now.
pub fn Tree.shortcut(self, network: Network, edge: Size) -> (Cost, Cost)? {
  link = network.links[edge]
  offered = (try @costs[link.from]).add(link.cost)
  current = @costs[link.to] else panic("a best tree has every node that the source reaches")
  if offered.time < current.time { (offered, current) } else { none }
}

fn Tree.add_offers(self, network: Network, edges: [Size], rate: Rate, edit offers: Heap<Offer>) {
  for edge in edges {
    cost = @improvement(network, edge, rate) else continue
    is_swap = @parents[network.links[edge].to] != edge
    offers.push(Offer { total: cost.scaled(rate), time: cost.time, is_swap, edge }, (a, b) => a < b)
  }
}

// What the node at an edge's end would cost by that edge, if that's better than its route.
fn Tree.improvement(self, network: Network, edge: Size, rate: Rate) -> Cost? {
  link = network.links[edge]
  cost = (try @costs[link.from]).add(link.cost)
  if @costs[link.to] is some(current) and not cost.is_better(current, rate) { return none }
  cost
}
