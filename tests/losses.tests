// Worked cases for the loss of a route, and of a survey.
import bestroute { Atlas, Closest, Edge, Fraction, Interval, Rate, Survey }

const top = Int.max_value()

// Edges 0 and 1 break even at 1/4, and edges 2 and 5 at 1/2. Edges 3 and 4 never win.
const roads: List<Edge> = [
  Edge { from: 0, to: 1, money: 2, time: 35 },
  Edge { from: 0, to: 1, money: 7, time: 15 },
  Edge { from: 1, to: 2, money: 1, time: 20 },
  Edge { from: 0, to: 1, money: 6, time: 25 },
  Edge { from: 0, to: 1, money: 5, time: 35 },
  Edge { from: 1, to: 2, money: 6, time: 10 },
]

fn up_to(high: Int) -> Interval { Interval(Rate(0), Rate(high)) }

fn sweep_roads(source: Int = 0, range: Interval = up_to(2)) -> Atlas {
  bestroute.sweep(3, roads, source, range)
}

// One edge has all the time there is, and the other all the money.
fn sweep_extremes() -> Atlas {
  edges = [
    Edge { from: 0, to: 1, money: 0, time: top },
    Edge { from: 0, to: 1, money: top, time: 0 },
  ]
  bestroute.sweep(2, edges, source: 0, up_to(top))
}

test "a route that no rate explains has a loss at each rate in the range" {
  atlas = sweep_roads()
  expect atlas.explain([3]) is none
  expect "{atlas.loss_at([3], Rate(0))}" == "4"
  expect "{atlas.loss_at([3], Rate(1, 3))}" == "7/3"
  expect "{atlas.loss_at([3], Rate(2))}" == "19"
  expect atlas.loss_at([3], Rate(3)) fails :rate_out_of_range
  expect sweep_roads(range: Interval(Rate(1), Rate(2)))
    .loss_at([3], Rate(0)) fails :rate_out_of_range
}

test "a loss may be too large for an Int" {
  expect sweep_extremes().loss_at([0], Rate(top)).numerator == i128(top) * top - top
}

// Expects that each loss is below the later ones, and not below itself or an earlier one.
fn check_rising(losses: [Fraction]) {
  for at, loss in losses {
    for other_at, other in losses { expect loss.is_below(other) == (at < other_at) }
  }
}

test "one loss is below another just when it's smaller" {
  atlas = sweep_roads()
  losses = [Rate(0), Rate(2, 7), Rate(1, 3)].map(rate => atlas.loss_at([0], rate))
  expect "{losses}" == "[0, 5/7, 5/3]"
  check_rising(losses)
}

test "losses that a float can't tell apart are ordered exactly" {
  edges = [0, 1 << 53, (1 << 53) + 1].map(money => Edge { from: 0, to: 1, money, time: 0 })
  atlas = bestroute.sweep(2, edges, source: 0, up_to(2))
  check_rising([atlas.loss_at([1], Rate(1)), atlas.loss_at([2], Rate(1))])
}

test "losses are ordered even if their terms are too large to multiply out" {
  edges = [0, top].map(cost => Edge { from: 0, to: 1, money: cost, time: cost })
  atlas = bestroute.sweep(2, edges, source: 0, up_to(2))
  losses = [Rate(top, top - 1), Rate(top - 1, top - 2)].map(rate => atlas.loss_at([1], rate))
  expect "{losses[0]}" == "170141183460469231685570443531610226691/9223372036854775806"
  expect "{losses[1]}" == "170141183460469231667123699457900675077/9223372036854775805"
  check_rising(losses)
}

fn shown(closest: Closest) -> Text { "{closest.rates}, losing {closest.loss}" }

fn closest(route: List<Int>) -> Text { shown(sweep_roads().closest_rates(route)) }

test closest {
  [3]    => "1/4 to 1/4, losing 3/2"
  [4]    => "0 to 1/4, losing 3"
  [1, 2] => "1/4 to 1/2, losing 0"
  []     => "0 to 2, losing 0"
}

test "the closest rates keep to the range" {
  above = sweep_roads(range: Interval(Rate(1), Rate(2)))
  expect shown(above.closest_rates([3])) == "1 to 1, losing 9"
  below = sweep_roads(range: Interval(Rate(0), Rate(1, 5)))
  expect shown(below.closest_rates([3])) == "1/5 to 1/5, losing 2"
  single = sweep_roads(range: Interval(Rate(1, 4), Rate(1, 4)))
  expect shown(single.closest_rates([3])) == "1/4 to 1/4, losing 3/2"
}

fn listed(rates: Interval?) -> Text { rates.map(found => "{found}") else "none" }

fn allowed(route: List<Int>, allowance: Int) -> Text {
  listed(sweep_roads().rates_within(route, allowance))
}

test allowed {
  [3], 1    => "none"
  [3], 2    => "1/5 to 3/10"
  [3], top  => "0 to 2"
  [4], 2    => "none"
  [4], 3    => "0 to 1/4"
  [4], 8    => "0 to 1/2"
  [1, 2], 0 => "1/4 to 1/2"
  [1, 2], 1 => "1/5 to 3/5"
  [], 0     => "0 to 2"
}

test "the rates within an allowance keep to the range" {
  atlas = sweep_roads(range: Interval(Rate(1), Rate(2)))
  expect listed(atlas.rates_within([3], 10)) == "1 to 11/10"
  expect listed(atlas.rates_within([3], 8)) == "none"
}

test "a negative allowance is refused" {
  expect sweep_roads().rates_within([3], -1) fails :negative_allowance(-1)
}

// Edge 0 takes 2 in time, and edge 1 takes 2^62 in money.
fn sweep_steep_toll(high: Int = top) -> Atlas {
  edges = [
    Edge { from: 0, to: 1, money: 0, time: 2 },
    Edge { from: 0, to: 1, money: 1 << 62, time: 0 },
  ]

  bestroute.sweep(2, edges, source: 0, up_to(high))
}

test "an end is refused only if its numerator is too large in lowest terms" {
  expect sweep_steep_toll().rates_within([0], 1 << 62) == up_to(1 << 62)
  expect sweep_steep_toll().rates_within([0], (1 << 62) + 1) fails :rate_too_large
  expect sweep_steep_toll().rates_within([0], (1 << 62) - 1) == Interval(Rate(0), Rate(top, 2))
  expect sweep_extremes().rates_within([0], top) == up_to(2)
}

test "an end that's too large doesn't matter if it's beyond the range" {
  expect sweep_steep_toll(high: 1 << 62).rates_within([0], (1 << 62) + 1) == up_to(1 << 62)
}

test "a bad route is refused, as it is by explain" {
  atlas = sweep_roads()
  expect atlas.loss_at([2], each(Rate(1), Rate(3))) fails :broken_route(0)
  expect atlas.loss_at([0, 6], Rate(1)) fails :no_such_edge(6)
  expect atlas.closest_rates([2]) fails :broken_route(0)
  expect atlas.rates_within([2], each(1, -1)) fails :broken_route(0)
}

test "a route that circles until its cost overflows is refused" {
  atlas = bestroute.sweep(1, [Edge { from: 0, to: 0, money: top, time: 0 }], source: 0, up_to(1))
  expect atlas.loss_at([0], Rate(1)).numerator == top
  expect atlas.loss_at([0, 0], Rate(1)) fails :costs_too_large
  expect atlas.closest_rates([0, 0]) fails :costs_too_large
  expect atlas.rates_within([0, 0], 1) fails :costs_too_large
}

test "an empty survey loses nothing anywhere" {
  survey = Survey(up_to(2))
  expect survey.traveler_count() == 0 and "{survey.loss_at(Rate(1, 3))}" == "0"
  expect shown(survey.closest_rates()) == "0 to 2, losing 0"
  expect survey.rates_within(0) == up_to(2)
  expect survey.loss_at(Rate(3)) fails :rate_out_of_range
  expect survey.rates_within(-1) fails :negative_allowance(-1)
}

// One traveler took edge 0 from node 0, and two took edge 5 from node 1.
fn check_three_travelers(survey: Survey) {
  expect survey.traveler_count() == 3 and "{survey.loss_at(Rate(0))}" == "10"
  expect shown(survey.closest_rates()) == "1/4 to 1/2, losing 5"
  expect listed(survey.rates_within(4)) == "none"
  expect listed(survey.rates_within(6)) == "1/5 to 11/20"
}

test "a survey can be asked between trips from different sources" {
  var survey = Survey(up_to(2))
  survey.add(sweep_roads(), [0])
  survey.add(sweep_roads(source: 1), [5])
  expect shown(survey.closest_rates()) == "1/4 to 1/4, losing 5/2"
  survey.add(sweep_roads(source: 1), [5])
  check_three_travelers(survey)
}

test "a refused trip leaves the survey as it was" {
  var survey = Survey(up_to(2))
  survey.add(sweep_roads(source: 1), [5], travelers: 2)
  survey.add(sweep_roads(), [0])
  check_three_travelers(survey)
  expect survey.add(sweep_roads(), [0], travelers: 0) fails :too_few_travelers(0)
  check_three_travelers(survey)
  expect survey.add(sweep_roads(source: 1), [0]) fails :broken_route(0)
  check_three_travelers(survey)
  expect survey.add(sweep_roads(range: up_to(3)), [0]) fails :different_range
  check_three_travelers(survey)

  // There's room for their money, at 7 each, but not for their time.
  expect survey.add(sweep_roads(), [0], travelers: top / 10) fails :survey_too_large
  check_three_travelers(survey)
}

test "a trip with several faults is refused for the first" {
  var survey = Survey(up_to(3))
  expect survey.add(sweep_roads(), [6], travelers: -1) fails :no_such_edge(6)
  expect survey.add(sweep_roads(), [0], travelers: -1) fails :too_few_travelers(-1)
  expect survey.add(sweep_roads(), [0], travelers: top) fails :different_range
}

test "a survey takes as many travelers as fit in an Int" {
  var survey = Survey(up_to(2))
  survey.add(sweep_roads(), [], travelers: top)
  expect survey.add(sweep_roads(), []) fails :survey_too_large
  expect survey.traveler_count() == top
}

test "a winner's money counts toward the limit, though nobody chose it" {
  var survey = Survey(up_to(top))
  survey.add(sweep_steep_toll(), [0])
  expect survey.add(sweep_steep_toll(), [0]) fails :survey_too_large
  expect survey.rates_within(1 << 62) == up_to(1 << 62)
  expect survey.rates_within((1 << 62) + 1) fails :rate_too_large
}

test "a route that only ties at the top of the range isn't listed, so it doesn't count" {
  var survey = Survey(up_to(1 << 61))
  survey.add(sweep_steep_toll(high: 1 << 61), [0], travelers: 2)
  expect survey.closest_rates().rates == up_to(1 << 61)
}

test "a survey may have all the money and time there is" {
  var survey = Survey(up_to(top))
  survey.add(sweep_extremes(), [each(0, 1)])
  expect survey.loss_at(Rate(1)).numerator == 0 and survey.rates_within(top) is not none
  expect survey.add(sweep_roads(range: up_to(top)), [0]) fails :survey_too_large
}
