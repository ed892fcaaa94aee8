// Worked cases for listing a destination's winners without their edges.
import bestroute { Edge, Interval, Problem, Rate }

// Edges 0 and 1 break even at 1/4, and edges 2 and 3 at 1/2.
const roads: List<Edge> = [
  Edge { from: 0, to: 1, money: 2, time: 35 },
  Edge { from: 0, to: 1, money: 7, time: 15 },
  Edge { from: 1, to: 2, money: 1, time: 20 },
  Edge { from: 1, to: 2, money: 6, time: 10 },
]

fn listing(
  source: Int,
  destination: Int,
  range: Interval = Interval(Rate(0), Rate(2)),
) -> List<Text> {
  winners = bestroute.sweep(3, roads, source, range).costs_to(destination)
  winners.map(winner => "{winner.rates}: {winner.cost.money}, {winner.cost.time}")
}

test "each winner is listed with its interval, its money and its time" {
  expect listing(0, 2) == ["0 to 1/4: 3, 55", "1/4 to 1/2: 8, 35", "1/2 to 2: 13, 25"]
}

test "the listing keeps to the range, which may be a single rate" {
  expect listing(0, 2, Interval(Rate(1, 4), Rate(1, 2))) == ["1/4 to 1/2: 8, 35"]
  expect listing(0, 2, Interval(Rate(1, 2), Rate(1, 2))) == ["1/2 to 1/2: 13, 25"]
}

test "the source has one winner that costs nothing, and a node that can't be reached has none" {
  expect listing(1, 1) == ["0 to 2: 0, 0"]
  expect listing(1, 0).is_empty()
}

test "a destination has to be a node" {
  node = each(-1, 3)
  expect listing(1, node) fails Problem.no_such_node(named) and named == node
}
