// Tests the rules about losses in NOTES.md through the public interface, against the plain model.
import bestroute { Atlas, Closest, Edge, Fraction, Interval, Rate, Survey }
import ./helpers { Quarters, range_of }
import ./model { SmallGraph, SmallNode }

data Trip { node_count: Int, edges: List<Edge>, source: Int, route: List<Int>, travelers: Int = 1 }

fn small_trip(graph: SmallGraph, source: SmallNode, seed: u64) -> Trip {
  edges = model.edges_of(graph)
  route = model.random_route(seed, edges, source)
  Trip { node_count: model.small_node_count, edges, source, route }
}

fn random_trip(seed: u64, cost_limit: Int) -> Trip {
  edges = model.random_edges(seed, node_count: 6, edge_count: 40, limit: cost_limit)
  source = Int(seed % 6)
  Trip { node_count: 6, edges, source, route: model.random_route(seed +% 1, edges, source) }
}

fn Trip.sweep(self, range: Interval) -> Atlas {
  bestroute.sweep(@node_count, @edges, @source, range)
}

// What all the travelers lose by fresh searches, times the rate's denominator.
fn total_loss(trips: [Trip], rate: Rate) -> i128 {
  (top, bottom) = (rate.numerator, rate.denominator)
  trips.sum(
    trip => model.loss(trip.node_count, trip.edges, trip.source, trip.route, top, bottom)
      * trip.travelers
  )
}

// The rates in the range that are whole twelfths, which include both of its ends.
fn twelfths(range: Interval) -> List<Rate> {
  List.filled_by(61, n => Rate(n, 12)).filter(rate => range.has(rate))
}

fn check_loss(trips: [Trip], rate: Rate, loss: Fraction) {
  expect loss.numerator >= 0
  expect loss.numerator * rate.denominator == total_loss(trips, rate) * loss.denominator
}

// The ends of an interval, and the rates a hair to each side of them. A loss is convex, so if an
// answer is right at these, it's right at every other rate.
fn around(rates: Interval, range: Interval) -> List<Rate> {
  hair = 1_000_000
  var near = List<Rate>()
  for end in [rates.low, rates.high] {
    expect range.has(end)
    for top in max(end.numerator * hair - 1, 0)..=end.numerator * hair + 1 {
      near.push(Rate(top, end.denominator * hair))
    }
  }

  near.filter(rate => range.has(rate))
}

fn check_closest(trips: [Trip], range: Interval, closest: Closest) {
  for rate in twelfths(range) + around(closest.rates, range) {
    excess =
      total_loss(trips, rate) * closest.loss.denominator - closest.loss.numerator * rate.denominator
    expect if closest.rates.has(rate) { excess == 0 } else { excess > 0 }
  }
}

// Allowances on both sides of the least loss, and some that reach past several breakpoints.
fn allowances(closest: Closest) -> List<Int> {
  least = Int(closest.loss.numerator / closest.loss.denominator)
  [0, 1, 3, 10, 100, 1000].map(extra => least + extra)
}

fn check_allowed(
  trips: [Trip],
  range: Interval,
  closest: Closest,
  allowance: Int,
  answer: Interval?,
) {
  for rate in twelfths(range) + around(closest.rates, range) + around(answer else range, range) {
    is_allowed = total_loss(trips, rate) <= i128(allowance) * rate.denominator
    expect is_allowed == (answer is some(rates) and rates.has(rate))
  }
}

fn check_route(trip: Trip, range: Interval) {
  atlas = trip.sweep(range)
  for rate in twelfths(range) { check_loss([trip], rate, atlas.loss_at(trip.route, rate)) }
  closest = atlas.closest_rates(trip.route)
  check_closest([trip], range, closest)
  for allowance in allowances(closest) {
    check_allowed([trip], range, closest, allowance, atlas.rates_within(trip.route, allowance))
  }

  expect atlas.rates_within(trip.route, 0) == atlas.explain(trip.route)
}

test "routes in small graphs keep the rules" (
  graph: SmallGraph,
  source: SmallNode,
  seed: u64,
  a: Quarters,
  b: Quarters,
) {
  check_route(small_trip(graph, source, seed), range_of(a, b))
}

test "routes with many rivals keep the rules" (seed: u64, a: Quarters, b: Quarters) {
  check_route(random_trip(seed, cost_limit: each(6, 1000)), range_of(each(0, a), b))
}

type Travelers = Int where 1 <= it <= 4
type Groups = List<(u64, Travelers)> where it.size <= 8

// Each trip is in a graph of its own.
fn random_trips(groups: Groups, cost_limit: Int) -> List<Trip> {
  groups.map(((seed, travelers)) => Trip { ..random_trip(seed, cost_limit), travelers })
}

fn check_survey(trips: [Trip], range: Interval, survey: Survey) {
  expect survey.range() == range
  expect survey.traveler_count() == trips.sum(trip => trip.travelers)
  for rate in twelfths(range) { check_loss(trips, rate, survey.loss_at(rate)) }
  closest = survey.closest_rates()
  check_closest(trips, range, closest)
  for allowance in allowances(closest) {
    check_allowed(trips, range, closest, allowance, survey.rates_within(allowance))
  }
}

test "a survey keeps the rules after each trip" (groups: Groups, a: Quarters, b: Quarters) {
  trips = random_trips(groups, cost_limit: each(6, 1000))
  range = range_of(a / 4, b)
  var survey = Survey(range)
  for at, trip in trips {
    survey.add(trip.sweep(range), trip.route, trip.travelers)
    check_survey(trips[..=at], range, survey)
  }
}

test "the order and the grouping of trips change no answer" (groups: Groups, allowance: u8) {
  trips = random_trips(groups, cost_limit: 20)
  range = range_of(0, 20)
  var grouped = Survey(range), single = Survey(range)
  for trip in trips { grouped.add(trip.sweep(range), trip.route, trip.travelers) }
  for trip in reverse trips {
    for _ in 0..trip.travelers { single.add(trip.sweep(range), trip.route) }
  }

  expect grouped.traveler_count() == single.traveler_count()
  expect twelfths(range).all(rate => grouped.loss_at(rate) == single.loss_at(rate))
  expect grouped.closest_rates() == single.closest_rates()
  expect grouped.rates_within(allowance) == single.rates_within(allowance)
}

test "a survey takes travelers right up to its limit" (groups: Groups, a: Quarters, b: Quarters) {
  range = range_of(a, b)
  var survey = Survey(range), money_left = Int.max_value(), time_left = Int.max_value()
  for trip in random_trips(groups, cost_limit: 1000) {
    atlas = trip.sweep(range)
    own = model.drive(trip.edges, trip.source, trip.route) else panic("it's a route")
    var money = own.money, time = own.time
    for winner in atlas.routes_to(own.to) {
      (money, time) = (max(money, winner.route.cost.money), max(time, winner.route.cost.time))
    }

    var room = Int.max_value() - survey.traveler_count()
    if money > 0 { room = min(room, money_left / money) }
    if time > 0 { room = min(room, time_left / time) }
    if room < Int.max_value() {
      expect survey.add(atlas, trip.route, room + 1) fails :survey_too_large
    }

    travelers = room / trip.travelers
    if travelers == 0 { continue }
    survey.add(atlas, trip.route, travelers)
    (money_left, time_left) = (money_left - travelers * money, time_left - travelers * time)
    closest = survey.closest_rates()
    expect survey.loss_at(closest.rates.high) == closest.loss
  }
}

// Each has some trips, and the rates that its range reaches down to and up to, if the pool's
// doesn't.
type Districts = List<(Groups, Quarters, Quarters)> where it.size <= 3

fn widened(range: Interval, below: Quarters, above: Quarters) -> Interval {
  (low, high) = (Rate(below, 4), Rate(above, 4))
  Interval(
    if low.is_below(range.low) { low } else { range.low },
    if range.high.is_below(high) { high } else { range.high },
  )
}

fn survey_of(trips: [Trip], range: Interval) -> Survey {
  var survey = Survey(range)
  for trip in trips { survey.add(trip.sweep(range), trip.route, trip.travelers) }
  survey
}

test "a survey keeps the rules after each pooling, and each trip between them" (
  districts: Districts,
  seed: u64,
  a: Quarters,
  b: Quarters,
) {
  cost_limit = each(6, 1000)
  range = range_of(a, b)
  var pool = Survey(range), trips = List<Trip>()
  for at, (groups, below, above) in districts {
    theirs = random_trips(groups, cost_limit)
    pool.pool(survey_of(theirs, widened(range, below, above)))
    trips.extend(theirs)
    check_survey(trips, range, pool)

    own = random_trip(seed +% u64(at), cost_limit)
    pool.add(own.sweep(range), own.route)
    trips.push(own)
  }

  check_survey(trips, range, pool)
}

test "whatever the two ranges, a pooling keeps the rules or is refused and changes nothing" (
  mine: Groups,
  theirs: Groups,
  ends: [Quarters; 4],
) {
  [a, b, c, d] = ends
  range = range_of(a, b)
  my_trips = random_trips(mine, cost_limit: 20)
  their_trips = random_trips(theirs, cost_limit: 20)
  var survey = survey_of(my_trips, range)
  other = survey_of(their_trips, range_of(c, d))
  is_free = their_trips.all(
    trip => trip.route.all(edge => trip.edges[edge].money == 0 and trip.edges[edge].time == 0)
  )

  if is_free or (min(c, d) <= min(a, b) and max(a, b) <= max(c, d)) {
    survey.pool(other)
    check_survey(my_trips + their_trips, range, survey)
  } else {
    expect survey.pool(other) fails :range_not_covered
    check_survey(my_trips, range, survey)
  }

  check_survey(their_trips, range_of(c, d), other)
}

test "the order and the grouping of poolings change no answer" (
  districts: Districts,
  a: Quarters,
  b: Quarters,
  allowance: u8,
) {
  range = range_of(a, b)
  surveys = districts.map(((groups, below, above)) => {
    survey_of(random_trips(groups, cost_limit: 20), widened(range, below, above))
  })

  var forward = Survey(range), backward = Survey(range), nested = Survey(range)
  for survey in reverse surveys { backward.pool(survey) }
  for survey in surveys {
    forward.pool(survey)
    inner = replace(edit nested, Survey(range))
    nested.pool(survey)
    nested.pool(inner)
  }

  for other in [backward, nested] {
    expect forward.traveler_count() == other.traveler_count()
    expect twelfths(range).all(rate => forward.loss_at(rate) == other.loss_at(rate))
    expect forward.closest_rates() == other.closest_rates()
    expect forward.rates_within(allowance) == other.rates_within(allowance)
  }
}
