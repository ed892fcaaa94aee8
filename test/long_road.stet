// Lists the winners of a road whose 5,000 stretches each have a toll lane at a price of their own.
// The whole run has to stay under 50 MB, where all their edges would take about 300.
import bestroute { Cost, Edge, Interval, Rate, WinningCost }
import unix

const stretches = 5000

fn main() {
  var edges = List<Edge>()
  for n in 1..=stretches {
    edges.push(Edge { from: n - 1, to: n, money: 0, time: 2 })
    edges.push(Edge { from: n - 1, to: n, money: n, time: 1 })
  }

  atlas = bestroute.sweep(stretches + 1, edges, source: 0, Interval(Rate(0), Rate.highest()))
  winners = atlas.costs_to(stretches)
  if winners.size != stretches + 1 { panic("each toll lane adds a winner") }
  for k, winner in winners {
    rates = Interval(Rate(k), if k == stretches { Rate.highest() } else { Rate(k + 1) })
    cost = Cost { money: k * (k + 1) / 2, time: 2 * stretches - k }
    if winner != WinningCost { rates, cost } { panic("winner {k} takes the {k} cheapest lanes") }
  }

  :ok(_, _, peak) = Process.resource_usage() else panic("the memory can't be measured")
  Console.print("{winners.size} winners took {peak / 1_000_000} MB")
  if peak >= 50_000_000 { panic("the run took 50 MB or more") }
}
