// Worked cases for the loss of one route.
import bestroute { Atlas, Edge, Fraction, Interval, Rate }
import ./helpers {
  between, listed, shown, sweep_extremes, sweep_roads, sweep_steep_toll, sweep_two_tolls_at_once,
  top,
}

// The shared roads, with two more that never win. Those are edges 4 and 5.
fn sweep_detours(range: Interval = between(0, 2)) -> Atlas {
  detours = [
    Edge { from: 0, to: 1, money: 6, time: 25 },
    Edge { from: 0, to: 1, money: 5, time: 35 },
  ]

  sweep_roads(range: range, extra: detours)
}

test "a route that no rate explains has a loss at each rate in the range" {
  atlas = sweep_detours()
  expect atlas.explain([4]) is none
  expect "{atlas.loss_at([4], Rate(0))}" == "4"
  expect "{atlas.loss_at([4], Rate(1, 3))}" == "7/3"
  expect "{atlas.loss_at([4], Rate(2))}" == "19"
  expect atlas.loss_at([4], Rate(3)) fails :rate_out_of_range
  expect sweep_detours(between(1, 2)).loss_at([4], Rate(0)) fails :rate_out_of_range
}

test "a loss may be too large for an Int" {
  expect sweep_extremes().loss_at([0], Rate(top)).numerator == i128(top) * top - top
}

// Expects that each loss is below the later ones, and not below itself or an earlier one.
fn check_rising(losses: [Fraction]) {
  for at, loss in losses {
    for other_at, other in losses { expect loss.is_below(other) == (at < other_at) }
  }
}

test "one loss is below another just when it's smaller" {
  atlas = sweep_detours()
  losses = [Rate(0), Rate(2, 7), Rate(1, 3)].map(rate => atlas.loss_at([0], rate))
  expect "{losses}" == "[0, 5/7, 5/3]"
  check_rising(losses)
}

test "losses that a float can't tell apart are ordered exactly" {
  edges = [0, 1 << 53, (1 << 53) + 1].map(money => Edge { from: 0, to: 1, money, time: 0 })
  atlas = bestroute.sweep(2, edges, source: 0, between(0, 2))
  check_rising([atlas.loss_at([1], Rate(1)), atlas.loss_at([2], Rate(1))])
}

test "losses are ordered even if their terms are too large to multiply out" {
  edges = [0, top].map(cost => Edge { from: 0, to: 1, money: cost, time: cost })
  atlas = bestroute.sweep(2, edges, source: 0, between(0, 2))
  losses = [Rate(top, top - 1), Rate(top - 1, top - 2)].map(rate => atlas.loss_at([1], rate))
  expect "{losses[0]}" == "170141183460469231685570443531610226691/9223372036854775806"
  expect "{losses[1]}" == "170141183460469231667123699457900675077/9223372036854775805"
  check_rising(losses)
}

fn closest(route: List<Int>) -> Text { shown(sweep_detours().closest_rates(route)) }

test closest {
  [4]    => "1/4 to 1/4, losing 3/2"
  [5]    => "0 to 1/4, losing 3"
  [1, 2] => "1/4 to 1/2, losing 0"
  []     => "0 to 2, losing 0"
}

test "the closest rates keep to the range" {
  above = sweep_detours(between(1, 2))
  expect shown(above.closest_rates([4])) == "1 to 1, losing 9"
  below = sweep_detours(Interval(Rate(0), Rate(1, 5)))
  expect shown(below.closest_rates([4])) == "1/5 to 1/5, losing 2"
  single = sweep_detours(Interval(Rate(1, 4), Rate(1, 4)))
  expect shown(single.closest_rates([4])) == "1/4 to 1/4, losing 3/2"
}

fn allowed(route: List<Int>, allowance: Int) -> Text {
  listed(sweep_detours().rates_within(route, allowance))
}

test allowed {
  [4], 1    => "none"
  [4], 2    => "1/5 to 3/10"
  [4], top  => "0 to 2"
  [5], 2    => "none"
  [5], 3    => "0 to 1/4"
  [5], 8    => "0 to 1/2"
  [1, 2], 0 => "1/4 to 1/2"
  [1, 2], 1 => "1/5 to 3/5"
  [], 0     => "0 to 2"
}

test "the rates within an allowance keep to the range" {
  atlas = sweep_detours(between(1, 2))
  expect listed(atlas.rates_within([4], 10)) == "1 to 11/10"
  expect listed(atlas.rates_within([4], 8)) == "none"
}

test "a route that takes one of two tolls that pay at the same rate is best only there" {
  atlas = sweep_two_tolls_at_once()
  route = each([0, 3], [1, 2])
  expect listed(atlas.explain(route)) == "1/4 to 1/4"
  expect shown(atlas.closest_rates(route)) == "1/4 to 1/4, losing 0"
  expect listed(atlas.rates_within(route, 1)) == "1/5 to 3/10"
}

test "a range that's just a breakpoint explains the routes on both sides of it, and no other" {
  atlas = sweep_roads(range: Interval(Rate(1, 4), Rate(1, 4)))
  expect listed(atlas.explain(each([0, 2], [1, 2]))) == "1/4 to 1/4"
  expect atlas.explain([1, 3]) is none
  expect shown(atlas.closest_rates([1, 3])) == "1/4 to 1/4, losing 5/2"
  expect listed(atlas.rates_within([1, 3], 2)) == "none"
  expect listed(atlas.rates_within([1, 3], 3)) == "1/4 to 1/4"
}

test "a loop that only takes time loses nothing at a rate of 0" {
  atlas = sweep_roads(extra: [Edge { from: 1, to: 1, money: 0, time: 3 }])
  expect listed(atlas.explain([0, 4])) == "0 to 0"
  expect shown(atlas.closest_rates([0, 4])) == "0 to 0, losing 0"
  expect listed(atlas.rates_within([0, 4], 3)) == "0 to 8/23"
}

test "a negative allowance is refused" {
  expect sweep_detours().rates_within([4], -1) fails :negative_allowance(-1)
}

test "an end is refused only if its numerator is too large in lowest terms" {
  expect sweep_steep_toll().rates_within([0], 1 << 62) == between(0, 1 << 62)
  expect sweep_steep_toll().rates_within([0], (1 << 62) + 1) fails :rate_too_large
  expect sweep_steep_toll().rates_within([0], (1 << 62) - 1) == Interval(Rate(0), Rate(top, 2))
  expect sweep_extremes().rates_within([0], top) == between(0, 2)
}

test "an end that's too large doesn't matter if it's beyond the range" {
  expect sweep_steep_toll(high: 1 << 62).rates_within([0], (1 << 62) + 1) == between(0, 1 << 62)
}

test "a bad route is refused, as it is by explain" {
  atlas = sweep_detours()
  expect atlas.loss_at([2], each(Rate(1), Rate(3))) fails :broken_route(0)
  expect atlas.loss_at([0, 6], Rate(1)) fails :no_such_edge(6)
  expect atlas.closest_rates([2]) fails :broken_route(0)
  expect atlas.rates_within([2], each(1, -1)) fails :broken_route(0)
}

test "a route that circles until its cost overflows is refused" {
  atlas =
    bestroute.sweep(1, [Edge { from: 0, to: 0, money: top, time: 0 }], source: 0, between(0, 1))
  expect atlas.loss_at([0], Rate(1)).numerator == top
  expect atlas.loss_at([0, 0], Rate(1)) fails :costs_too_large
  expect atlas.closest_rates([0, 0]) fails :costs_too_large
  expect atlas.rates_within([0, 0], 1) fails :costs_too_large
}
