// The graphs that the worked cases share, and short ways to write ranges and answers.
import bestroute { Atlas, Closest, Edge, Interval, Rate, Survey }

pub const top = Int.max_value()

pub fn between(low: Int, high: Int) -> Interval { Interval(Rate(low), Rate(high)) }

pub fn every_rate() -> Interval { Interval(Rate(0), Rate.highest()) }

// A generated rate from 0 to 5, as a count of quarters.
pub type Quarters = Int where 0 <= it <= 20

pub fn range_of(a: Quarters, b: Quarters) -> Interval {
  Interval(Rate(min(a, b), 4), Rate(max(a, b), 4))
}

// Edges 0 and 1 break even at 1/4, and edges 2 and 3 at 1/2.
pub const roads: List<Edge> = [
  Edge { from: 0, to: 1, money: 2, time: 35 },
  Edge { from: 0, to: 1, money: 7, time: 15 },
  Edge { from: 1, to: 2, money: 1, time: 20 },
  Edge { from: 1, to: 2, money: 6, time: 10 },
]

// Any extra edges are numbered from 4.
pub fn sweep_roads(source: Int = 0, range: Interval = between(0, 2), extra: [Edge] = []) -> Atlas {
  bestroute.sweep(3, roads + extra, source, range)
}

// The roads, but edge 3 takes no time, so that both legs break even at 1/4.
pub fn sweep_two_tolls_at_once() -> Atlas {
  bestroute.sweep(3, roads[..3] + [Edge { ..roads[3], time: 0 }], source: 0, between(0, 2))
}

// Edge 0 takes 2 in time, and edge 1 takes 2^62 in money.
pub fn sweep_steep_toll(high: Int = top) -> Atlas {
  edges = [
    Edge { from: 0, to: 1, money: 0, time: 2 },
    Edge { from: 0, to: 1, money: 1 << 62, time: 0 },
  ]

  bestroute.sweep(2, edges, source: 0, between(0, high))
}

// One edge has all the time there is, and the other all the money.
pub fn sweep_extremes() -> Atlas {
  edges = [
    Edge { from: 0, to: 1, money: 0, time: top },
    Edge { from: 0, to: 1, money: top, time: 0 },
  ]

  bestroute.sweep(2, edges, source: 0, between(0, top))
}

pub fn survey_of(atlas: Atlas, route: [Int], travelers: Int = 1) -> Survey {
  var survey = Survey(atlas.range())
  survey.add(atlas, route, travelers)
  survey
}

// One traveler took edge 0 from node 0.
pub fn survey_a(range: Interval = between(0, 2)) -> Survey { survey_of(sweep_roads(0, range), [0]) }

// Two travelers took edge 3 from node 1.
pub fn survey_b(range: Interval = between(0, 2)) -> Survey {
  survey_of(sweep_roads(1, range), [3], travelers: 2)
}

// Expects the answers for the travelers of those two surveys together.
pub fn check_a_and_b(survey: Survey) {
  expect summary(survey) == "3 closest at 1/4 to 1/2, losing 5"
  expect "{survey.loss_at(Rate(0))}" == "10"
  expect listed(survey.rates_within(4)) == "none"
  expect listed(survey.rates_within(6)) == "1/5 to 11/20"
}

pub fn listed(rates: Interval?) -> Text { rates.map(found => "{found}") else "none" }

pub fn shown(closest: Closest) -> Text { "{closest.rates}, losing {closest.loss}" }

pub fn summary(survey: Survey) -> Text {
  "{survey.traveler_count()} closest at {shown(survey.closest_rates())}"
}
