// Times the package on a square grid of two-way streets, given the number of nodes on a side.
import bestroute { Interval, Rate }
import /test/city

fn main() -> u8 {
  side = Env.args().first()?.to_int() else 0
  if side < 1 {
    Log.line("usage: bench SIDE")
    return 2
  }

  edges = city.streets(side)
  corner = side * side - 1
  start = Clock.monotonic()
  atlas = bestroute.sweep(side * side, edges, source: 0, Interval(Rate(0), Rate.highest()))
  swept = Clock.monotonic()
  winners = atlas.routes_to(corner)
  listed = Clock.monotonic()
  for winner in winners {
    if atlas.explain(winner.route.edges) != winner.rates { panic("a winner wasn't explained") }
  }

  explained = Clock.monotonic()
  Console.print("{edges.size} edges, {atlas.swaps().size} swaps: {swept - start}")
  Console.print("{winners.size} routes to the far corner: {listed - swept}")
  Console.print("explaining them all: {explained - listed}")
  0
}
