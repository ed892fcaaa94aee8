// The user's graph, once it has been checked.
part proofs/network

import ../problem { Problem }
import ./cost { Cost }
import ./line { Line, cheap_between }
import ./rate { Rate }

// A one-way edge. Nodes are numbered from 0, and an edge's number is its index in the user's list.
pub data Edge { from: Int, to: Int, money: Int, time: Int }

// An edge that has been checked.
pub data Link { from: Size, to: Size, cost: Cost }

pub type Network {
  pub readonly source: Size,
  pub readonly links: List<Link>,
  // The numbers of the edges that leave each node.
  pub readonly outgoing: List<List<Size>>,
}
  claim @source < @outgoing.size
  claim every link in @links { link.from < @outgoing.size and link.to < @outgoing.size }
  claim every edge, link in @links { @outgoing[link.from].has(edge) }
  claim every edges in @outgoing { are_edges(edges, @links.size) }
  claim total_of(@links).fits()

pub fn Network.new(node_count: Int, edges: [Edge], source: Int) -> Network fails Problem {
  claim if succeeds { result.is_graph(node_count, edges, source) }

  // Nothing else is refused.
  claim succeeds == is_valid_graph(node_count, edges, source)

  if not 0 <= source < node_count { fail Problem.no_such_node(source) }

  // No best route uses an edge twice. So if this total fits, so does every sum in a search.
  var total = Cost {}
  var links = List<Link>(), outgoing = List.filled(node_count, List<Size>())
  for number, edge in edges {
    invariant links.size == number and outgoing.size == node_count
    invariant every at, link in links { link.is_edge(edges[at]) }
    invariant every link in links { link.from < node_count and link.to < node_count }
    invariant total.money == edges[..number].sum(each => each.money)
    invariant every listed in outgoing { are_edges(listed, number) }

    if not (0 <= edge.from < node_count and 0 <= edge.to < node_count) {
      fail Problem.loose_edge(number)
    }

    if edge.money < 0 or edge.time < 0 { fail Problem.negative_cost(number) }
    cost = Cost { money: edge.money, time: edge.time }
    total = total.add(cost)
    links.push(Link { from: edge.from, to: edge.to, cost })
    outgoing[edge.from].push(number)
  }

  Network { source, links, outgoing }
}

pub fn Network.node_count(self) -> Size {
  // The package's claims count nodes by this too, so it needs a claim of its own.
  claim result == @outgoing.size

  @outgoing.size
}

pub fn Network.checked_node(self, node: Int) -> Size fails Problem {
  if not 0 <= node < @node_count() { fail Problem.no_such_node(node) }
  node
}

// Checks a route that the user gave, and returns where it ends and what it costs.
pub fn Network.follow(self, edges: [Int]) -> (Size, Cost) fails Problem {
  claim if succeeds { @is_route(edges, result.0) and @is_cost(edges, result.1) }

  // A route is only refused if its cost is too large.
  claim every node in 0..@node_count() {
    if @is_route(edges, node) and @has_small_cost(edges) { succeeds }
  }

  var node = @source, cost = Cost {}
  for step, edge in edges {
    prove every end in 0..@node_count() {
      if @is_route(edges, end) { @links.get(edge)?.from == node }
    } by {
      route_so_far(self, edges, end, step)
    }

    link = @links.get(edge) else fail Problem.no_such_edge(edge)
    if link.from != node { fail Problem.broken_route(step) }
    node = link.to
    cost = cost.add(link.cost)
  }

  (node, cost)
}

// The terms in which the package's claims are written.

// Whether the user's input is within the package's limits.
pub spec fn is_valid_graph(node_count: Int, edges: [Edge], source: Int) -> Bool {
  0 <= source < node_count
    and edges.all(edge => 0 <= edge.from < node_count and 0 <= edge.to < node_count)
    and edges.all(edge => edge.money >= 0 and edge.time >= 0)
    and edges.sum(edge => edge.money) <= Int.max_value()
    and edges.sum(edge => edge.time) <= Int.max_value()
}

// Whether this is the graph that the user gave.
pub spec fn Network.is_graph(self, node_count: Int, edges: [Edge], source: Int) -> Bool {
  @outgoing.size == node_count
    and @source == source
    and @links.size == edges.size
    and every number, link in @links { link.is_edge(edges[number]) }
}

pub spec fn are_edges(edges: [Size], edge_count: Int) -> Bool {
  every edge in edges { edge < edge_count }
}

spec fn total_of(links: [Link]) -> Line {
  Line { money: links.sum(link => link.cost.money), time: links.sum(link => link.cost.time) }
}

spec fn Link.is_edge(self, edge: Edge) -> Bool {
  @from == edge.from and @to == edge.to and @cost.money == edge.money and @cost.time == edge.time
}

// Whether the edges exist, and join up into a way from one node to another. It may have cycles.
pub spec fn Network.leads(self, from: Int, edges: [Int], to: Int) -> Bool {
  last = edges.last() else return from == to
  link = @links.get(last) else return false
  link.to == to and @leads(from, edges[..edges.size - 1], link.from)
}

pub spec fn Network.is_route(self, edges: [Int], to: Int) -> Bool { @leads(@source, edges, to) }

pub spec fn Network.reaches(self, node: Int) -> Bool {
  any edges: List<Int> { @is_route(edges, node) }
}

// What the edges' costs add up to.
pub spec fn Network.line(self, edges: [Int]) -> Line {
  Line {
    money: edges.sum(edge => if 0 <= edge < @links.size { @links[edge].cost.money } else { 0 }),
    time: edges.sum(edge => if 0 <= edge < @links.size { @links[edge].cost.time } else { 0 }),
  }
}

pub spec fn Network.is_cost(self, edges: [Int], cost: Cost) -> Bool { @line(edges) == cost.line() }

spec fn Network.has_small_cost(self, edges: [Int]) -> Bool { @line(edges).fits() }

// The routes that a user may ask about: any that start at the source, if their cost fits.
pub spec fn Network.accepts(self, edges: [Int]) -> Bool {
  @has_small_cost(edges) and any node in 0..@node_count() { @is_route(edges, node) }
}

// Whether no route to a node costs less at a rate than these edges do.
pub spec fn Network.is_best(self, edges: [Int], to: Int, rate: Rate) -> Bool {
  every rival: List<Int> {
    if @is_route(rival, to) { @line(edges).at(rate) <= @line(rival).at(rate) }
  }
}

// Whether a faster route to a node draws level with a slower one at this rate, and both are best.
pub spec fn Network.changes_winner(self, to: Int, rate: Rate) -> Bool {
  any slower: List<Int> {
    @is_route(slower, to) and @is_best(slower, to, rate) and any faster: List<Int> {
      @is_route(faster, to)
        and @is_best(faster, to, rate)
        and @line(faster).time < @line(slower).time
    }
  }
}

pub spec fn Network.start_of(self, edge: Int) -> Int { @links.get(edge)?.from else -1 }

pub spec fn Network.end_of(self, edge: Int) -> Int { @links.get(edge)?.to else -1 }

// The edges exist, and none is used twice.
pub spec fn Network.is_simple(self, edges: [Int]) -> Bool {
  edges.all_distinct(edge => edge) and every edge in edges { 0 <= edge < @links.size }
}

// Whether each of the edges is the one that a tree gives for the node at its end.
pub spec fn Network.keeps_to(self, edges: [Int], tree: [Int?]) -> Bool {
  every edge in edges { @is_in(edge, tree) }
}

pub spec fn Network.is_in(self, edge: Int, tree: [Int?]) -> Bool {
  0 <= @end_of(edge) < tree.size and tree[@end_of(edge)] is some(parent) and parent == edge
}

pub spec fn Network.has_best_in(self, tree: [Int?], node: Int, rate: Rate) -> Bool {
  any edges: List<Int> {
    @is_route(edges, node) and @keeps_to(edges, tree) and @is_best(edges, node, rate)
  }
}

// Following a tree's edges back from any node that can be reached gives a best route to it. The
// source and the other nodes have no edge.
pub spec fn Network.is_best_tree(self, tree: [Int?], rate: Rate) -> Bool {
  tree.size == @outgoing.size and tree[@source] is none and every node, parent in tree {
    if @reaches(node) { @has_best_in(tree, node, rate) } else { parent is none }
  }
}
