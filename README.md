# bestroute

Whether a toll road is worth taking depends on what an hour is worth. This Stet package finds the
best route to every destination at every such exchange rate, with the exact rates at which the
winner changes.

Each edge has two costs, called `money` and `time`, though they can stand for anything that adds up.
At a rate, the edge costs `money + rate * time`. The package finds the best tree at the low end of
your range, and swaps in one edge at a time as the rate rises.

## Finding the routes

In your own project, run `stet add DIR local/bestroute`, where DIR is this folder. Then save this
program as routes.stet, and run it with `stet run routes.stet`. It sweeps three roads over the rates
from 0 to 2, and lists the routes that win at node 2. Each example here is a whole program, and is
followed by what it prints.

```stet
import local/bestroute { Edge, Interval, Rate }

fn main() {
  edges = [
    Edge { from: 0, to: 1, money: 2, time: 35 },  // Edge 0 is the free road.
    Edge { from: 0, to: 1, money: 7, time: 15 },  // Edge 1 is the toll road.
    Edge { from: 1, to: 2, money: 1, time: 20 },
  ]

  atlas = bestroute.sweep(node_count: 3, edges, source: 0, range: Interval(Rate(0), Rate(2)))
  for winner in atlas.routes_to(2) { Console.print("{winner.rates}: edges {winner.route.edges}") }
  if atlas.explain([1, 2]) is some(rates) { Console.print("The toll pays at {rates}") }
}
```
```text
0 to 1/4: edges [0, 2]
1/4 to 2: edges [1, 2]
The toll pays at 1/4 to 2
```

## Fitting a rate to the routes that people chose

Real drivers misjudge, so often no rate explains their route. Its *loss* at a rate is what it costs
there, less what the best route to the same place costs. You can ask where that's least, or within
an allowance, for one route or for a whole survey:

```stet
import local/bestroute { Edge, Interval, Rate, Survey }

fn main() {
  edges = [
    Edge { from: 0, to: 1, money: 2, time: 35 },
    Edge { from: 0, to: 1, money: 7, time: 15 },
    Edge { from: 1, to: 2, money: 1, time: 20 },
    Edge { from: 1, to: 2, money: 6, time: 10 },
  ]

  range = Interval(Rate(0), Rate(2))
  var survey = Survey(range)
  survey.add(bestroute.sweep(node_count: 3, edges, source: 0, range), [0])
  survey.add(bestroute.sweep(node_count: 3, edges, source: 1, range), [3], travelers: 2)

  closest = survey.closest_rates()
  Console.print("{survey.traveler_count()} travelers lose {closest.loss} at {closest.rates}")
  if survey.rates_within(6) is some(rates) { Console.print("They lose at most 6 at {rates}") }
}
```
```text
3 travelers lose 5 at 1/4 to 1/2
They lose at most 6 at 1/5 to 11/20
```

If you keep a survey for each district, `pool` fits one rate to several of them, with no need to
sweep or add their trips again. Start from an empty survey, so that they all stay as they are. A
survey doesn't know its losses outside its range, so each district's range has to cover the
region's. If their ranges differ, as they do here, give the region the rates that they share:

```stet
import local/bestroute { Edge, Interval, Rate, Survey }

fn main() {
  edges = [
    Edge { from: 0, to: 1, money: 2, time: 35 },
    Edge { from: 0, to: 1, money: 7, time: 15 },
    Edge { from: 1, to: 2, money: 1, time: 20 },
    Edge { from: 1, to: 2, money: 6, time: 10 },
  ]

  var north = Survey(Interval(Rate(0), Rate(2)))
  north.add(bestroute.sweep(node_count: 3, edges, source: 0, north.range()), [0])
  var south = Survey(Interval(Rate(1), Rate(3)))
  south.add(bestroute.sweep(node_count: 3, edges, source: 1, south.range()), [3], travelers: 2)

  (a, b) = (north.range(), south.range())
  low = if a.low.is_below(b.low) { b.low } else { a.low }
  high = if a.high.is_below(b.high) { a.high } else { b.high }
  var region = Survey(Interval(low, high))  // This is refused if they share none.
  region.pool(north)
  region.pool(south)
  Console.print("They share {region.range()}, and are closest at {region.closest_rates().rates}")
}
```
```text
They share 1 to 2, and are closest at 1 to 1
```

demo/main.stet is a longer example, with named towns, hourly rates and a survey. Run it from this
folder with `stet run demo/main.stet`.

## The calls

| Call | What it returns |
|-|-|
| `sweep(node_count, edges, source, range)` | An `Atlas` of the best routes from the source |
| `atlas.routes_to(destination)` | The winning routes in order, each with its interval. It's empty if there's no route |
| `atlas.costs_to(destination)` | The same winners without their edges, each as a `WinningCost` with its `rates` and its `cost` |
| `atlas.route_at(destination, rate)` | The winner at one rate, or none if there's no route |
| `atlas.explain(edges)` | The interval of rates at which that route is as cheap as any, or none |
| `atlas.loss_at(edges, rate)` | That route's loss, as an exact fraction |
| `atlas.closest_rates(edges)` | A `Closest`, with the `rates` at which its loss is least, and that `loss` |
| `atlas.rates_within(edges, allowance)` | The interval of rates at which it loses at most so much money, or none |
| `Survey(range)` | An empty survey, for sweeps of that range |
| `survey.add(atlas, edges, travelers)` | Nothing. It adds a trip, which has 1 traveler unless you say |
| `survey.pool(other)` | Nothing. It adds all the other survey's travelers, and leaves that one as it was |
| `survey.loss_at(rate)`, `survey.closest_rates()`, `survey.rates_within(allowance)` | The same answers, for the sum of all its travelers' losses |
| `atlas.range()`, `survey.range()` | The range that it was swept or made with |
| `survey.traveler_count()` | How many travelers it has |
| `atlas.tree_at(rate)` | The last edge of each node's best route |
| `atlas.swaps()`, `atlas.breakpoints()` | Each change to the tree, and the rates of those changes |
| `route.cost.at(rate)` | The route's total, as an exact fraction |
| `route.cost.add(other)` | The cost of two routes together. It's refused if a sum is over 2^63 - 1 |
| `cost.is_cheaper(other, rate)` | Whether one cost's total at that rate is less than another's |
| `a.is_below(b)` | Whether one loss or total is less than another, exactly. It works for two rates too |
| `rate.to_float()`, `loss.to_float()` | An approximation of a rate, a loss or a total, for display |
| `Rate(25, 2)`, `Rate.highest()` | The rate 25/2, and a rate that no breakpoint is above |
| `Interval(low, high)` | The rates from `low` to `high`. It's refused if it runs backward |
| `interval.has(rate)` | Whether the rate is in the interval, which includes both of its ends |

## Rules and limits

- Nodes are numbered from 0, and an edge's number is its index in your list. Edges are one-way.
  Loops, parallel edges and costs of 0 are fine.
- Costs are whole numbers, so pick a small enough unit. All the edges' money has to add up to at
  most 2^63 - 1, and so does their time.
- If you build or change a `Cost` yourself, a negative part panics in your own code. So check a
  number from outside with `Amount.of(n)`, which is none if it's negative. No such check is needed
  for an `Edge`, since `sweep` refuses a bad one.
- A node takes up to 90 bytes even if it has no edges, so `sweep` refuses more than 10,000,000. For
  a larger graph, pass it a higher `max_nodes`. A graph that's too large for your machine still
  stops the program, and so can a node count alone if you raise `max_nodes` that far.
- A rate can't be negative, since an edge could then cost less than nothing.
- Answers keep to the range that was swept, and asking about a rate outside it is refused. If only
  such a rate would explain a route, none does.
- An interval includes both of its ends, so neighbors share their breakpoint. There, `route_at` and
  `tree_at` give the faster route, which wins just above it.
- A chosen route may have cycles, but its money and its time each have to be at most 2^63 - 1.
- An allowance is a whole amount of money, and can't be negative. `rates_within` is also refused if
  an end of its answer has a numerator over 2^63 - 1, in lowest terms.
- A survey's trips may come from different sources and graphs, and you may ask between trips. Its
  travelers, money and time each have to add up to at most 2^63 - 1. For that, a traveler counts the
  most money of their own route and the winners listed for their destination, and likewise the most
  time. A refused trip leaves the survey as it was.
- A survey keeps its own range when you pool another into it. The other's range has to cover it,
  unless the other is empty or its routes cost nothing. Toward the limits, a pooled traveler counts
  what they did in the survey that they came from. A refused pooling leaves the survey as it was.
- Pooling a survey twice counts its travelers twice. What you add to either survey afterward doesn't
  change the other.
- A survey lasts only for the run that made it, since it can't be saved.
- Bad input to a call fails with a `Problem` that says what's wrong.
- A wrapper for another language can pass that on, as in
  `export fn f(toll: Int) -> Int fails bestroute.Problem`. Its caller gets the reason and its
  numbers. For Python, its arguments and results need types of its own, even for an `Edge` or a
  `Cost`. test/wrapper/ has an example.

## Speed and memory

A swap changes the route to its node, and to every node beyond it. The sweep then looks again at
each edge that leaves any of those nodes, but it only stores the swap. Routes are put together when
you ask for them. bench/main.stet times a square grid with random costs, over all rates. On one
core:

| Nodes | Edges | Swaps | The sweep | Memory | Listing the far corner's routes |
|-|-|-|-|-|-|
| 10,000 | 39,600 | 11,523 | 45 ms | 7 MB | 0.3 ms |
| 90,000 | 358,800 | 114,100 | 2.3 s | 70 MB | 3 ms |
| 490,000 | 1,957,200 | 671,898 | 40 s | 350 MB | 19 ms |

So the time is quadratic if many swaps, at different rates, each have much of the graph beyond them.
A road of 50,000 stretches, each with a toll lane at a price of its own, takes about a minute. Three
nodes take 12 s if 10,000 edges win in turn on the first leg, and the second has 10,000 too. A
narrower range helps, since only the swaps inside it are made.

Many fares that win in turn near the source are enough to make a sweep slow. With 300 at the
entrance to a grid of 90,000 nodes it took 15 s, against 0.1 s with one.

The memory of `routes_to` grows with the edges of all its routes together. At the far end of a road
of 20,000 stretches, each with a toll of its own, that's 5 GB. `costs_to` only holds the winners and
one route at a time, so there the whole run takes under 25 MB. It still follows each route, so it
isn't much faster.

Adding a trip to a survey takes about as long as listing its destination's routes. A survey keeps no
atlas, but only 32 bytes for each breakpoint of its trips, and it merges those that repeat. Its peak
memory is two to three times that. A question takes a few binary searches. test/city_survey.stet
adds 20,000 trips from 20 sources in the grid of 10,000 nodes, and takes under 3 s and 20 MB,
including its sweeps. Asking after every trip adds less than a second.

Pooling copies the other survey's breakpoints and merges them in. In that grid,
test/city_pooling.stet pools 1,000 surveys of 20 trips each in 20 ms. Adding those trips takes
700 ms, and their 200 sweeps take 9 s.

## What's proved

The package's main promises are proved, for every graph and range:

1. **The listed route is the best one.** A route from `routes_to` or `route_at` leads from the
   source to the destination, and costs what its edges add up to. No other is cheaper at any rate in
   its interval, or at the rate that you asked about, so a fresh search would find the same cost.
   You're only told that there's no route if there is none.
2. **The intervals cover the whole range,** in order, and each starts where the one before it ends.
3. **Breakpoints are exact fractions,** and the routes on both sides of one cost the same there.
4. **The tree changes one edge at a time.** The `swaps` up to any rate turn the tree at the low end
   into `tree_at` of that rate, and each of them leaves a best tree.
5. **`explain` gives all the rates in the range at which no route is cheaper than yours,** and no
   others.

These are proved too:

- **Listings.** Each winner takes more money and less time than the one before it, and wins at more
  than one rate unless the range is a single one. `costs_to` matches `routes_to` in all but the
  edges. `tree_at`, `route_at` and `routes_to` agree on the route, and a tie goes to a fastest one,
  or to a slowest at the top of a range that's more than a single rate.
- **Breakpoints.** `breakpoints` has just the rates strictly inside the range at which some node has
  two best routes that take different times. The swaps are at those rates, in order, and a node is
  only swapped where its best route gets faster.
- **Losses.** A route's loss is exactly its cost less the best route's, and is never negative. For a
  route or a survey, `closest_rates` and `rates_within` give all the rates in the range that they
  should, and no others. With an allowance of 0, a route gets just what `explain` gives.
- **Surveys.** A trip or a pooling adds exactly its travelers' losses, and one that's refused
  changes nothing. The answers depend only on the range and the losses, so if none is refused, the
  order of the trips and poolings doesn't matter.
- **Numbers.** `at`, `add`, `is_cheaper`, `is_below` and `has` are exact, and `==` is true of two
  rates or totals just when they're the same number. No interval runs backward.
- **Refusals.** A call is refused just when its input is bad, or breaks one of the rules and limits
  above. What counts toward a survey's limits is partly just tested, as the next section says. Every
  call ends, and none panics or overflows.

## What's only tested

The proofs say nothing about time or memory. Tests check these, and the other figures above were
measured by hand, as was the rule that `costs_to` takes no longer than `routes_to`:

- Three shapes of graph don't take quadratic time, though others do.
- `costs_to` lists a road of 5,000 stretches in under 50 MB.
- A survey's time doesn't grow with the square of its trips, even if it's asked after each, and
  pooling takes no longer than adding the trips did.
- `max_nodes` is 10,000,000 by default, and so many nodes can be swept.

These are only tested too:

- Each refusal gives the right `Problem`, values print as shown here, and `to_float` is close.
- A wrapper that passes on a `Problem` builds for each language, and every reason reaches Python
  with its numbers.
- A node isn't swapped to an edge whose route has the same money and time as its own. That can still
  happen if its own edge costs no money and no time.
- The winners that count toward a survey's limits are those that `routes_to` lists. A survey whose
  routes cost nothing counts no money and no time, so it can be pooled whatever its range.
  `traveler_count` and `range` return the count and the range that a survey goes by.
- Pooling leaves the second survey alone, and the two share nothing afterward. The language sees to
  that too, since `pool` can only read it.
