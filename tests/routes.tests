// Worked cases for a sweep's trees and routes, and for the rates that explain a route.
import bestroute { Atlas, Cost, Edge, Interval, Problem, Rate, Route, Swap, sweep }
import ./helpers { between, every_rate }

// From 0 to 1 there's a lane, a road and a highway, which break even at 1/2 and at 2. Node 2 is
// just beyond 1, and has a direct toll road that wins above 7/2. Nothing leads to node 3.
const highways: List<Edge> = [
  Edge { from: 0, to: 1, money: 0, time: 9 },
  Edge { from: 0, to: 1, money: 2, time: 5 },
  Edge { from: 0, to: 1, money: 8, time: 2 },
  Edge { from: 1, to: 2, money: 1, time: 1 },
  Edge { from: 0, to: 2, money: 16, time: 1 },
  Edge { from: 3, to: 0, money: 0, time: 0 },
]

fn sweep_highways(range: Interval = between(0, 10)) -> Atlas {
  sweep(4, highways, source: 0, range)
}

test "edges are swapped in one at a time as the rate rises" {
  atlas = sweep_highways()
  expect atlas.breakpoints() == [Rate(1, 2), Rate(2), Rate(7, 2)]
  expect atlas.swaps() == [
    Swap { rate: Rate(1, 2), node: 1, old_edge: 0, new_edge: 1 },
    Swap { rate: Rate(2), node: 1, old_edge: 1, new_edge: 2 },
    Swap { rate: Rate(7, 2), node: 2, old_edge: 3, new_edge: 4 },
  ]
}

test "a breakpoint has the tree that comes after it" {
  atlas = sweep_highways()
  expect atlas.tree_at(each(Rate(0), Rate(49, 100))) == [none, 0, 3, none]
  expect atlas.tree_at(Rate(1, 2)) == [none, 1, 3, none]
  expect atlas.tree_at(each(Rate(7, 2), Rate(10))) == [none, 2, 4, none]
}

test "a tie at either end of the range isn't a breakpoint" {
  atlas = sweep_highways(Interval(Rate(1, 2), Rate(2)))
  expect atlas.swaps().is_empty() and atlas.breakpoints().is_empty()
  expect atlas.tree_at(each(Rate(1, 2), Rate(2))) == [none, 1, 3, none]
}

test "a rate outside the range is refused" {
  atlas = sweep_highways(between(1, 2))
  expect atlas.tree_at(each(Rate(99, 100), Rate(201, 100))) fails :rate_out_of_range
}

test "an edge that only ties with the winners at a breakpoint is never swapped in" {
  middling = Edge { from: 0, to: 1, money: 1, time: 7 }
  atlas = sweep(4, highways + [middling], source: 0, between(0, 1))
  expect atlas.swaps() == [Swap { rate: Rate(1, 2), node: 1, old_edge: 0, new_edge: 1 }]
}

fn listing(atlas: Atlas, destination: Int) -> List<Text> {
  atlas.routes_to(destination).map(winner => "{winner.rates}: {winner.route.edges}")
}

test "a destination's intervals end only where its own route changes" {
  atlas = sweep_highways()
  expect listing(atlas, 1) == ["0 to 1/2: [0]", "1/2 to 2: [1]", "2 to 10: [2]"]
  expect listing(atlas, 2)
    == ["0 to 1/2: [0, 3]", "1/2 to 2: [1, 3]", "2 to 7/2: [2, 3]", "7/2 to 10: [4]"]
}

test "the source has one empty route, and a node that can't be reached has none" {
  atlas = sweep_highways()
  expect listing(atlas, 0) == ["0 to 10: []"]
  expect atlas.route_at(0, Rate(1)) == Route { edges: [], cost: Cost {} }
  expect atlas.routes_to(3).is_empty() and atlas.route_at(3, Rate(1)) is none
}

test "a range may be a single rate" {
  expect listing(sweep_highways(between(2, 2)), 2) == ["2 to 2: [2, 3]"]
}

test "a route can be looked up by its rate" {
  atlas = sweep_highways()
  expect atlas.route_at(2, Rate(1)) == Route { edges: [1, 3], cost: Cost { money: 3, time: 6 } }
  expect atlas.route_at(2, Rate(2))?.edges == [2, 3]
  expect atlas.route_at(2, Rate(11)) fails :rate_out_of_range
}

test "a destination has to be a node" {
  atlas = sweep_highways()
  node = each(-1, 4)
  expect atlas.routes_to(node) fails Problem.no_such_node(named) and named == node
  expect atlas.route_at(node, Rate(1)) fails Problem.no_such_node(named) and named == node
}

test "a winning route is explained by its interval" {
  atlas = sweep_highways()
  expect atlas.explain([1, 3]) == Interval(Rate(1, 2), Rate(2))
  expect atlas.explain([4]) == Interval(Rate(7, 2), Rate(10))
  expect atlas.explain([]) == atlas.range()
}

test "a route that isn't listed is explained where it ties" {
  twin = highways[1]
  middling = Edge { from: 0, to: 1, money: 1, time: 7 }
  atlas = sweep(4, highways + [twin, middling], source: 0, between(0, 10))
  expect atlas.explain([6, 3]) == Interval(Rate(1, 2), Rate(2))
  expect atlas.explain([7, 3]) == Interval(Rate(1, 2), Rate(1, 2))
}

test "no rate explains a compromise that never wins, though nothing beats it on both costs" {
  compromise = Edge { from: 0, to: 1, money: 6, time: 4 }
  atlas = sweep(4, highways + [compromise], source: 0, every_rate())
  expect atlas.explain([6]) is none
}

test "only rates in the range explain a route" {
  atlas = sweep_highways(Interval(Rate(1, 2), Rate(2)))
  expect atlas.explain([0]) == Interval(Rate(1, 2), Rate(1, 2))
  expect atlas.explain([2]) == between(2, 2)
  expect atlas.explain([4]) is none
}

test "a chosen route has to start at the source, and join up" {
  atlas = sweep_highways()
  expect atlas.explain([3]) fails :broken_route(0)
  expect atlas.explain([0, 4]) fails :broken_route(1)
  expect atlas.explain([0, 6]) fails :no_such_edge(6)
  expect atlas.explain([-1]) fails :no_such_edge(-1)
}

test "a chosen route that circles until its cost overflows is refused" {
  circle = Edge { from: 0, to: 0, money: 0, time: Int.max_value() }
  atlas = sweep(1, [circle], source: 0, between(0, 1))
  expect atlas.explain([0]) == between(0, 0)
  expect atlas.explain([0, 0]) fails :costs_too_large
}

test "a node keeps its edge if another one only ties with it" {
  // At 1, the way through node 2 catches up, just as the way through node 1 gets as fast.
  (money, time) = each((1, 1), (0, 1), (1, 0))
  edges = [
    Edge { from: 0, to: 1, money: 0, time: 5 },
    Edge { from: 0, to: 1, money: 4, time: 1 },
    Edge { from: 0, to: 2, money: 4, time: 1 },
    Edge { from: 2, to: 3, money, time },
    Edge { from: 1, to: 3, money, time },
  ]

  atlas = sweep(4, edges, source: 0, between(0, 2))
  expect atlas.swaps() == [Swap { rate: Rate(1), node: 1, old_edge: 0, new_edge: 1 }]
}

test "a node count that would use up the memory is refused" {
  range = between(0, 1)
  expect sweep(Int.max_value(), [], source: 0, range) fails :too_many_nodes(_, 10_000_000)
  expect sweep(10_000_001, [], source: 0, range) fails :too_many_nodes(10_000_001, 10_000_000)
}

test "the caller can choose the limit on nodes" {
  range = between(0, 1)
  expect sweep(4, highways, source: 0, range, max_nodes: 4) succeeds
  expect sweep(4, highways, source: 0, range, max_nodes: 3) fails :too_many_nodes(4, 3)
}
