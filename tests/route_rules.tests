// Tests the rules about routes in NOTES.md through the public interface, against the plain model.
import bestroute { Atlas, Edge, Interval, Rate, Route, WinningCost }
import ./helpers { Quarters, between, every_rate, range_of }
import ./model { SmallGraph, SmallNode }

data Question { node_count: Int, edges: List<Edge>, source: Int, range: Interval }

fn small_question(graph: SmallGraph, source: SmallNode, a: Quarters, b: Quarters) -> Question {
  range = range_of(a, b)
  Question { node_count: model.small_node_count, edges: model.edges_of(graph), source, range }
}

fn random_question(seed: u64, cost_limit: Int) -> Question {
  edges = model.random_edges(seed, node_count: 14, edge_count: 60, limit: cost_limit)
  Question { node_count: 14, edges, source: 0, range: every_rate() }
}

fn Question.sweep(self) -> Atlas { bestroute.sweep(@node_count, @edges, @source, @range) }

fn Question.search(self, rate: Rate) -> List<i128?> {
  model.search(@node_count, @edges, @source, rate.numerator, rate.denominator)
}

// Drives a listed route, and returns what it came to, in the same terms as a search.
fn Question.weigh(self, route: Route, destination: Int, rate: Rate) -> i128 {
  trip = model.drive(@edges, @source, route.edges) else panic("the route's edges don't join up")
  expect trip.to == destination and trip.money == route.cost.money and trip.time == route.cost.time
  model.weight(trip, rate.numerator, rate.denominator)
}

fn check_winners(question: Question, atlas: Atlas, node: Int) {
  winners = atlas.routes_to(node)
  expect atlas.costs_to(node)
    == winners.map(winner => WinningCost { rates: winner.rates, cost: winner.route.cost })
  expect winners.is_empty() == (question.search(question.range.low)[node] is none)
  if winners.is_empty() { return }
  expect winners[0].rates.low == question.range.low
  expect winners[winners.size - 1].rates.high == question.range.high
  for at, winner in winners {
    expect winner.rates.low != winner.rates.high or question.range.low == question.range.high
    expect atlas.route_at(node, winner.rates.low) == winner.route

    // Costs are straight lines, so a route that's best at both ends is best all the way between.
    for rate in [winner.rates.low, winner.rates.high] {
      expect question.weigh(winner.route, node, rate) == question.search(rate)[node]
    }

    before = winners.get(at - 1) else continue
    expect before.rates.high == winner.rates.low
    expect before.route.cost.at(winner.rates.low) == winner.route.cost.at(winner.rates.low)
    expect before.route.cost.time > winner.route.cost.time
    expect before.route.cost.money < winner.route.cost.money
  }
}

// Expects that each node's edges lead back to the source, by a route that no search can beat.
fn check_tree(question: Question, tree: [Int?], rate: Rate) {
  for node, least in question.search(rate) {
    var route = List<Int>(), at = node
    while tree[at] is some(edge) {
      expect route.size < question.node_count
      route.insert(0, edge)
      at = question.edges[edge].from
    }

    expect (at == question.source) == (least is not none)
    trip = model.drive(question.edges, at, route) else panic("the tree's edges don't join up")
    expect trip.to == node
    expect least is none or least == model.weight(trip, rate.numerator, rate.denominator)
  }
}

fn check_swaps(question: Question, atlas: Atlas) {
  var tree = atlas.tree_at(question.range.low), rates = List<Rate>()
  check_tree(question, tree, question.range.low)
  for at, swap in atlas.swaps() {
    expect tree[swap.node] == swap.old_edge and swap.new_edge != swap.old_edge
    expect not atlas.swaps()[..at].any(other => other.rate == swap.rate and other.node == swap.node)
    tree[swap.node] = swap.new_edge
    check_tree(question, tree, swap.rate)
    if atlas.swaps().get(at + 1)?.rate == swap.rate { continue }
    expect tree == atlas.tree_at(swap.rate)
    rates.push(swap.rate)
  }

  expect tree == atlas.tree_at(question.range.high)
  expect rates == atlas.breakpoints()
}

// Expects that a swapped node would do worse by its old edge, unless that edge is free.
fn check_ties(question: Question, atlas: Atlas) {
  for swap in atlas.swaps() {
    edge = question.edges[swap.old_edge]
    if edge.money == 0 and edge.time == 0 { continue }
    before = atlas.route_at(edge.from, swap.rate) else panic("the old edge was in the tree")
    route = atlas.route_at(swap.node, swap.rate) else panic("a swapped node has a route")
    expect route.cost.time < before.cost.time + edge.time
  }
}

// Expects that the breakpoints are the rates at which some destination's route changes.
fn check_breakpoints(question: Question, atlas: Atlas) {
  var changes = List<Rate>()
  for node in 0..question.node_count {
    for at, winner in atlas.routes_to(node) {
      if at > 0 { changes.push_unique(winner.rates.low) }
    }
  }

  changes.sort_with((a, b) => a.is_below(b))
  expect changes == atlas.breakpoints()
}

fn check_atlas(question: Question) {
  atlas = question.sweep()
  for node in 0..question.node_count { check_winners(question, atlas, node) }
  check_swaps(question, atlas)
  check_ties(question, atlas)
  check_breakpoints(question, atlas)
}

test "small graphs keep the rules" (
  graph: SmallGraph,
  source: SmallNode,
  a: Quarters,
  b: Quarters,
) {
  check_atlas(small_question(graph, source, a, b))
}

test "larger graphs keep the rules, with many ties or few" (seed: u64) {
  check_atlas(random_question(seed, cost_limit: each(3, 6, 1000)))
}

test "graphs with the largest costs keep the rules" (seed: u64) {
  check_atlas(random_question(seed, cost_limit: Int.max_value() / 60))
}

test "the route at any rate costs what a fresh search finds" (seed: u64, top: u16, bottom: u16) {
  question = random_question(seed, cost_limit: 20)
  atlas = question.sweep()
  rate = Rate(top, Int(bottom) + 1)
  for node, least in question.search(rate) {
    expect atlas.route_at(node, rate).map(route => question.weigh(route, node, rate)) == least
  }
}

test "a graph may have no edges" {
  check_atlas(Question { node_count: 2, edges: [], source: 1, range: between(0, 1) })
}

test "one route may have all the money there is, and another all the time" {
  top = Int.max_value()
  edges = [
    Edge { from: 0, to: 1, money: top, time: 0 },
    Edge { from: 0, to: 1, money: 0, time: top - 1 },
    Edge { from: 1, to: 0, money: 0, time: 1 },
  ]

  question = Question { node_count: 2, edges, source: 0, range: every_rate() }
  check_atlas(question)
  expect question.sweep().breakpoints() == [Rate(top, top - 1)]
}

test "a ring may have all the money and time there is" (graph: SmallGraph, source: SmallNode) {
  var edges = model.edges_of(graph)
  count = model.small_node_count
  for from in 0..count {
    money = (Int.max_value() - edges.sum(edge => edge.money)) / (count - from)
    time = (Int.max_value() - edges.sum(edge => edge.time)) / (count - from)
    edges.push(Edge { from, to: (from + 1) % count, money, time })
  }

  check_atlas(Question { node_count: count, edges, source, range: every_rate() })
}

test "a tie goes to the fastest route, or at the top of a range to the slowest" (
  graph: SmallGraph,
  source: SmallNode,
  a: Quarters,
  b: Quarters,
) {
  question = small_question(graph, source, a, b)
  atlas = question.sweep()
  for rival in model.all_routes(question.edges, source, most_edges: 3) {
    trip = model.drive(question.edges, source, rival) else panic("it's a route")
    for quarters in min(a, b)..=max(a, b) {
      rate = Rate(quarters, 4)
      route = atlas.route_at(trip.to, rate) else panic("it can be reached")
      weight = model.weight(trip, rate.numerator, rate.denominator)
      if question.weigh(route, trip.to, rate) < weight { continue }
      is_top = quarters == max(a, b) and a != b
      expect if is_top { route.cost.time >= trip.time } else { route.cost.time <= trip.time }
    }
  }
}

// Tries each rate at which a winner changes, and one between each two of those.
fn check_explanations(question: Question, most_edges: Int) {
  atlas = question.sweep()
  ends = [question.range.low] + atlas.breakpoints() + [question.range.high]
  var rates = copy ends
  for at in 1..ends.size {
    (a, b) = (ends[at - 1], ends[at])
    rates.push(Rate(a.numerator + b.numerator, a.denominator + b.denominator))
  }

  searches = rates.map(rate => question.search(rate))
  for chosen in model.all_routes(question.edges, question.source, most_edges) {
    trip = model.drive(question.edges, question.source, chosen) else panic("it's a route")
    explanation = atlas.explain(chosen)
    if explanation is some(found) { expect ends.has(found.low) and ends.has(found.high) }
    for at, rate in rates {
      is_best = searches[at][trip.to] == model.weight(trip, rate.numerator, rate.denominator)
      expect is_best == (explanation is some(interval) and interval.has(rate))
    }
  }
}

test "a route is explained by just the rates at which it's best" (
  graph: SmallGraph,
  source: SmallNode,
  a: Quarters,
  b: Quarters,
) {
  check_explanations(small_question(graph, source, a, b), most_edges: 3)
}

test "routes in larger graphs are explained too" (seed: u64) {
  question = random_question(seed, cost_limit: each(4, 1000))
  check_explanations(Question { ..question, range: between(0, 50) }, most_edges: 3)
}
