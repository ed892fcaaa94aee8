// A wrapper that offers the package to other languages, and catches none of its refusals.

must terminate

import bestroute { Atlas, Edge, Interval, Problem, Rate }

export fn count_winners(toll: Int) -> Int fails Problem { sweep_toll(toll).routes_to(1).size }

fn sweep_toll(toll: Int) -> Atlas {
  edges = [
    Edge { from: 0, to: 1, money: 0, time: 2 },
    Edge { from: 0, to: 1, money: toll, time: 1 },
  ]

  bestroute.sweep(2, edges, source: 0, Interval(Rate(0), Rate(10)))
}
