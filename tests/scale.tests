// Shapes on which a careless sweep or survey takes quadratic time, at sizes where that would time
// out.
import bestroute { Atlas, Edge, Interval, Rate, Survey }
import ./helpers { every_rate }

const size = 50_000

test "a long road whose every stretch has the same toll changes all at once" {
  var edges = List<Edge>()
  for node in 0..size {
    edges.push(Edge { from: node, to: node + 1, money: 0, time: 3 })
    edges.push(Edge { from: node, to: node + 1, money: 5, time: 1 })
  }

  atlas = bestroute.sweep(size + 1, edges, source: 0, every_rate())
  expect atlas.breakpoints() == [Rate(5, 2)] and atlas.swaps().size == size
  winners = atlas.routes_to(size)
  expect winners.map(winner => winner.route.cost.time) == [3 * size, size]
  expect atlas.explain(winners[1].route.edges) == Interval(Rate(5, 2), Rate.highest())
}

test "each of many parallel edges can win in turn" {
  edges = List.filled_by(size, n => Edge { from: 0, to: 1, money: n * n, time: size - n })
  atlas = bestroute.sweep(2, edges, source: 0, every_rate())
  winners = atlas.routes_to(1)
  expect winners.size == size
  for n in 1..size - 1 {
    expect winners[n].rates == Interval(Rate(2 * n - 1), Rate(2 * n + 1))
    expect winners[n].route.edges == [n] and atlas.explain([n]) == winners[n].rates
  }
}

test "a swap at one spoke of a hub leaves the others alone" {
  var edges = List<Edge>()
  for node in 1..=size {
    edges.push(Edge { from: 0, to: node, money: 0, time: 1 })
    edges.push(Edge { from: 0, to: node, money: node, time: 0 })
    edges.push(Edge { from: node, to: 0, money: 0, time: 0 })
  }

  atlas = bestroute.sweep(size + 1, edges, source: 0, every_rate())
  expect atlas.breakpoints() == List.filled_by(size, n => Rate(n + 1))
  expect atlas.routes_to(size).map(winner => winner.rates.low) == [Rate(0), Rate(size)]
}

test "each of many winners has its closest rates found without listing the others" {
  edges = List.filled_by(size, n => Edge { from: 0, to: 1, money: n * n, time: size - n })
  atlas = bestroute.sweep(2, edges, source: 0, every_rate())
  for n in 2..size - 2 by 5 {
    expect atlas.closest_rates([n]).rates == Interval(Rate(2 * n - 1), Rate(2 * n + 1))
    expect atlas.rates_within([n], 1) == Interval(Rate(2 * n - 2), Rate(2 * n + 2))
  }
}

// Edge 1 pays the toll, and saves 1 in time.
fn sweep_toll(toll: Int) -> Atlas {
  edges = [
    Edge { from: 0, to: 1, money: 0, time: 1 },
    Edge { from: 0, to: 1, money: toll, time: 0 },
  ]

  bestroute.sweep(2, edges, source: 0, every_rate())
}

test "a survey whose every trip has a breakpoint of its own can be asked after each" {
  var survey = Survey(every_rate())
  for toll in 1..=size {
    // Every other traveler pays the toll, so the closest rates are at the median of the tolls.
    survey.add(sweep_toll(toll), [toll % 2])
    expect survey.closest_rates().rates.low == Rate((toll + 1) / 2)
  }
}

test "many surveys, each with breakpoints of its own, can be pooled and asked after each" {
  var pool = Survey(every_rate())
  for first in 1..=size by 2 {
    var survey = Survey(every_rate())
    for toll in first..first + 2 { survey.add(sweep_toll(toll), [toll % 2]) }
    pool.pool(survey)
    expect pool.closest_rates().rates.low == Rate((first + 1) / 2)
  }
}
