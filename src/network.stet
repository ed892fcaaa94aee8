// The user's graph, once it has been checked.
import ./cost { Cost }
import ./problem { Problem }

// A one-way edge. Nodes are numbered from 0, and an edge's number is its index in the user's list.
pub data Edge { from: Int, to: Int, money: Int, time: Int }

// An edge that has been checked.
pub data Link { from: Size, to: Size, cost: Cost }

pub type Network {
  pub readonly source: Size,
  pub readonly links: List<Link>,
  // The numbers of the edges that leave each node.
  pub readonly outgoing: List<List<Size>>,
}

pub fn Network.new(node_count: Int, edges: [Edge], source: Int) -> Network fails Problem {
  if not 0 <= source < node_count { fail Problem.no_such_node(source) }

  // No best route uses an edge twice. So if this total fits, so does every sum in a search.
  var total = Cost {}
  var links = List<Link>(), outgoing = List.filled(node_count, List<Size>())
  for number, edge in edges {
    if not (0 <= edge.from < node_count and 0 <= edge.to < node_count) {
      fail Problem.loose_edge(number)
    }

    if edge.money < 0 or edge.time < 0 { fail Problem.negative_cost(number) }
    cost = Cost { money: edge.money, time: edge.time }
    total = total.checked_add(cost)
    links.push(Link { from: edge.from, to: edge.to, cost })
    outgoing[edge.from].push(number)
  }

  Network { source, links, outgoing }
}

pub fn Network.node_count(self) -> Size { @outgoing.size }

pub fn Network.checked_node(self, node: Int) -> Size fails Problem {
  if not 0 <= node < @node_count() { fail Problem.no_such_node(node) }
  node
}

// Checks a route that the user gave, and returns where it ends and what it costs.
pub fn Network.follow(self, edges: [Int]) -> (Size, Cost) fails Problem {
  var node = @source, cost = Cost {}
  for step, edge in edges {
    link = @links.get(edge) else fail Problem.no_such_edge(edge)
    if link.from != node { fail Problem.broken_route(step) }
    node = link.to
    cost = cost.checked_add(link.cost)
  }

  (node, cost)
}
