// A wrapper that offers the package to other languages, and catches none of its refusals.
// test/wrapper.sh copies it into a project of its own, as tolls.stet.
import local/bestroute { Atlas, Edge, Interval, Problem, Rate, Survey }

pub data Road { start: Int, end: Int, money: Int, time: Int }

export fn count_winners(toll: Int) -> Int fails Problem { sweep_toll(toll).routes_to(1).size }

export fn count_swaps(node_count: Int, roads: [Road], source: Int) -> Int fails Problem {
  bestroute.sweep(node_count, edges_of(roads), source, between(0, 10)).swaps().size
}

export fn show_range(low: Int, high: Int) -> Text fails Problem { "{between(low, high)}" }

export fn show_loss(route: [Int], numerator: Int, denominator: Int) -> Text fails Problem {
  "{sweep_toll(3).loss_at(route, Rate(numerator, denominator))}"
}

export fn is_within(roads: [Road], allowance: Int) -> Bool fails Problem {
  atlas = bestroute.sweep(2, edges_of(roads), source: 0, Interval(Rate(0), Rate.highest()))
  atlas.rates_within([0], allowance) is not none
}

// Adds a trip to a survey of the rates from 0 to `district_high`, and pools that into another.
export fn count_travelers(travelers: Int, district_high: Int, region_high: Int) -> Int
    fails Problem {
  var district = Survey(between(0, district_high)), region = Survey(between(0, region_high))
  district.add(sweep_toll(3), [0], travelers)
  region.pool(district)
  region.traveler_count()
}

fn edges_of(roads: [Road]) -> List<Edge> {
  roads.map(road => Edge { from: road.start, to: road.end, money: road.money, time: road.time })
}

fn between(low: Int, high: Int) -> Interval { Interval(Rate(low), Rate(high)) }

fn sweep_toll(toll: Int) -> Atlas {
  edges = [
    Edge { from: 0, to: 1, money: 0, time: 2 },
    Edge { from: 0, to: 1, money: toll, time: 1 },
  ]

  bestroute.sweep(2, edges, source: 0, between(0, 10))
}
