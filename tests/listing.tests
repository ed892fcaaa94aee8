// Worked cases for listing a destination's winners without their edges.
import bestroute { Atlas, Interval, Problem, Rate }
import ./helpers { sweep_roads, sweep_two_tolls_at_once }

fn listing(atlas: Atlas, destination: Int) -> List<Text> {
  winners = atlas.costs_to(destination)
  winners.map(winner => "{winner.rates}: {winner.cost.money}, {winner.cost.time}")
}

test "each winner is listed with its interval, its money and its time" {
  expect listing(sweep_roads(), 2) == ["0 to 1/4: 3, 55", "1/4 to 1/2: 8, 35", "1/2 to 2: 13, 25"]
}

test "the listing keeps to the range, which may be a single rate" {
  middle = sweep_roads(range: Interval(Rate(1, 4), Rate(1, 2)))
  expect listing(middle, 2) == ["1/4 to 1/2: 8, 35"]
  single = sweep_roads(range: Interval(Rate(1, 2), Rate(1, 2)))
  expect listing(single, 2) == ["1/2 to 1/2: 13, 25"]
}

test "a change elsewhere in the tree doesn't split a winner's interval" {
  expect sweep_roads().breakpoints() == [Rate(1, 4), Rate(1, 2)]
  expect listing(sweep_roads(), 1) == ["0 to 1/4: 2, 35", "1/4 to 2: 7, 15"]
  expect listing(sweep_roads(range: Interval(Rate(0), Rate(1, 4))), 1) == ["0 to 1/4: 2, 35"]
}

test "two legs that change at once have one breakpoint, with no winner between them" {
  atlas = sweep_two_tolls_at_once()
  expect atlas.swaps().size == 2 and atlas.breakpoints() == [Rate(1, 4)]
  expect listing(atlas, 2) == ["0 to 1/4: 3, 55", "1/4 to 2: 13, 15"]
}

test "the source has one winner that costs nothing, and a node that can't be reached has none" {
  expect listing(sweep_roads(source: 1), 1) == ["0 to 2: 0, 0"]
  expect listing(sweep_roads(source: 1), 0).is_empty()
}

test "a destination has to be a node" {
  node = each(-1, 3)
  expect listing(sweep_roads(source: 1), node) fails Problem.no_such_node(named) and named == node
}
