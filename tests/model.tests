// Slow, plain answers to compare the package with, and graphs to ask about. It's written from
// SPEC.md and NOTES.md, and calls none of the package's code.
import random
import ../src/network { Edge }

// With so few nodes and costs, most graphs have ties, loops, parallel edges and free cycles.
pub const small_node_count = 5

pub type SmallNode = Int where 0 <= it < small_node_count
pub type SmallCost = Int where 0 <= it <= 4
pub data SmallEdge { from: SmallNode, to: SmallNode, money: SmallCost, time: SmallCost }
pub type SmallGraph = List<SmallEdge> where it.size <= 16

pub fn edges_of(graph: SmallGraph) -> List<Edge> {
  graph.map(edge => Edge { from: edge.from, to: edge.to, money: edge.money, time: edge.time })
}

// A graph whose costs are below a limit. An edge that takes more money tends to take less time, so
// there are many breakpoints.
pub fn random_edges(seed: u64, node_count: Int, edge_count: Int, limit: Int) -> List<Edge> {
  var rng = random.new(seed), edges = List<Edge>()
  for _ in 0..edge_count {
    money = rng.below(limit)
    time = (limit - 1 - money) / (1 + rng.below(3))
    edges.push(Edge { from: rng.below(node_count), to: rng.below(node_count), money, time })
  }

  edges
}

// Drives along a route, and returns the whole trip as one edge, or none if the edges don't join up.
pub fn drive(edges: [Edge], source: Int, route: [Int]) -> Edge? {
  var trip = Edge { from: source, to: source, money: 0, time: 0 }
  for number in route {
    edge = try edges.get(number)
    if edge.from != trip.to { return none }
    trip = Edge { ..trip, to: edge.to, money: trip.money + edge.money, time: trip.time + edge.time }
  }

  trip
}

// Every route from the source that has at most this many edges, including those with cycles.
pub fn all_routes(edges: [Edge], source: Int, most_edges: Int) -> List<List<Int>> {
  var routes: List<List<Int>> = [[]]
  if most_edges == 0 { return routes }
  for number, edge in edges {
    if edge.from != source { continue }
    for rest in all_routes(edges, edge.to, most_edges - 1) { routes.push([number] + rest) }
  }

  routes
}

// An edge's cost at the rate top/bottom, times bottom.
pub fn weight(edge: Edge, top: Int, bottom: Int) -> i128 {
  i128(edge.money) * bottom + i128(edge.time) * top
}

// A fresh search, by Bellman and Ford's method. Returns the least weight of a route to each node.
pub fn search(node_count: Int, edges: [Edge], source: Int, top: Int, bottom: Int) -> List<i128?> {
  var least: List<i128?> = List.filled(node_count, none)
  least[source] = 0
  loop {
    var is_done = true
    for edge in edges {
      total = (least[edge.from] else continue) + weight(edge, top, bottom)
      if least[edge.to] is some(known) and known <= total { continue }
      least[edge.to] = total
      is_done = false
    }

    if is_done { return least }
  }
}

// What a route costs at the rate top/bottom, less what a fresh search finds, times bottom.
pub fn loss(
  node_count: Int,
  edges: [Edge],
  source: Int,
  route: [Int],
  top: Int,
  bottom: Int,
) -> i128 {
  trip = drive(edges, source, route) else panic("the route's edges don't join up")
  least = search(node_count, edges, source, top, bottom)[trip.to] else panic("it has a route")
  weight(trip, top, bottom) - least
}

// A drive from the source that takes a random edge at each node, and so may have cycles.
pub fn random_route(seed: u64, edges: [Edge], source: Int) -> List<Int> {
  var rng = random.new(seed), route = List<Int>(), node = source
  for _ in 0..rng.below(5) {
    exits =
      List.filled_by(edges.size, number => number).filter(number => edges[number].from == node)
    number = rng.choice(exits) else break
    route.push(number)
    node = edges[number].to
  }

  route
}
