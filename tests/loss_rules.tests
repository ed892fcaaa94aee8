// Tests the rules about losses in NOTES.md through the public interface, against the plain model.
import bestroute { Atlas, Closest, Edge, Fraction, Interval, Rate }
import ./model { SmallGraph, SmallNode }

type Quarters = Int where 0 <= it <= 20

data Trip { node_count: Int, edges: List<Edge>, source: Int, route: List<Int> }

fn range_of(a: Quarters, b: Quarters) -> Interval {
  Interval(Rate(min(a, b), 4), Rate(max(a, b), 4))
}

fn small_trip(graph: SmallGraph, source: SmallNode, seed: u64) -> Trip {
  edges = model.edges_of(graph)
  route = model.random_route(seed, edges, source)
  Trip { node_count: model.small_node_count, edges, source, route }
}

fn random_trip(seed: u64, cost_limit: Int) -> Trip {
  edges = model.random_edges(seed, node_count: 6, edge_count: 40, limit: cost_limit)
  source = Int(seed % 6)
  Trip { node_count: 6, edges, source, route: model.random_route(seed +% 1, edges, source) }
}

fn Trip.sweep(self, range: Interval) -> Atlas {
  bestroute.sweep(@node_count, @edges, @source, range)
}

// The loss by a fresh search, times the rate's denominator.
fn Trip.loss(self, rate: Rate) -> i128 {
  model.loss(@node_count, @edges, @source, @route, rate.numerator, rate.denominator)
}

// The rates in the range that are whole twelfths, which include both of its ends.
fn twelfths(range: Interval) -> List<Rate> {
  List.filled_by(61, n => Rate(n, 12)).filter(rate => range.has(rate))
}

fn check_loss(trip: Trip, rate: Rate, loss: Fraction) {
  expect loss.numerator >= 0
  expect loss.numerator * rate.denominator == trip.loss(rate) * loss.denominator
}

// The ends of an interval, and the rates a hair to each side of them. A loss is convex, so if an
// answer is right at these, it's right at every other rate.
fn around(rates: Interval, range: Interval) -> List<Rate> {
  hair = 1_000_000
  var near = List<Rate>()
  for end in [rates.low, rates.high] {
    expect range.has(end)
    for top in max(end.numerator * hair - 1, 0)..=end.numerator * hair + 1 {
      near.push(Rate(top, end.denominator * hair))
    }
  }

  near.filter(rate => range.has(rate))
}

fn check_closest(trip: Trip, range: Interval, closest: Closest) {
  for rate in twelfths(range) + around(closest.rates, range) {
    excess = trip.loss(rate) * closest.loss.denominator - closest.loss.numerator * rate.denominator
    expect if closest.rates.has(rate) { excess == 0 } else { excess > 0 }
  }
}

// Allowances on both sides of the least loss, and some that reach past several breakpoints.
fn allowances(closest: Closest) -> List<Int> {
  least = Int(closest.loss.numerator / closest.loss.denominator)
  [0, 1, 3, 10, 100, 1000].map(extra => least + extra)
}

fn check_allowed(trip: Trip, range: Interval, closest: Closest, allowance: Int, answer: Interval?) {
  for rate in twelfths(range) + around(closest.rates, range) + around(answer else range, range) {
    is_allowed = trip.loss(rate) <= i128(allowance) * rate.denominator
    expect is_allowed == (answer is some(rates) and rates.has(rate))
  }
}

fn check_route(trip: Trip, range: Interval) {
  atlas = trip.sweep(range)
  for rate in twelfths(range) { check_loss(trip, rate, atlas.loss_at(trip.route, rate)) }
  closest = atlas.closest_rates(trip.route)
  check_closest(trip, range, closest)
  for allowance in allowances(closest) {
    check_allowed(trip, range, closest, allowance, atlas.rates_within(trip.route, allowance))
  }

  expect atlas.rates_within(trip.route, 0) == atlas.explain(trip.route)
}

test "routes in small graphs keep the rules" (
  graph: SmallGraph,
  source: SmallNode,
  seed: u64,
  a: Quarters,
  b: Quarters,
) {
  check_route(small_trip(graph, source, seed), range_of(a, b))
}

test "routes with many rivals keep the rules" (seed: u64, a: Quarters, b: Quarters) {
  check_route(random_trip(seed, cost_limit: each(6, 1000)), range_of(each(0, a), b))
}
