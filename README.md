# bestroute

Whether a toll road is worth taking depends on what an hour is worth. This Stet package finds the
best route to every destination at every such exchange rate, with the exact rates at which the
winner changes.

Each edge has two costs, called `money` and `time`, though they can stand for anything that adds up.
At a rate, the edge costs `money + rate * time`. The package finds the best tree at the low end of
your range, and swaps in one edge at a time as the rate rises.

Add it to your project with `stet add DIR local/bestroute`, where DIR is this folder.

```stet
import local/bestroute { Edge, Interval, Rate }

fn main() {
  edges = [
    Edge { from: 0, to: 1, money: 2, time: 35 },  // Edge 0 is the free road.
    Edge { from: 0, to: 1, money: 7, time: 15 },  // Edge 1 is the toll road.
    Edge { from: 1, to: 2, money: 1, time: 20 },
  ]

  atlas = bestroute.sweep(node_count: 3, edges, source: 0, range: Interval(Rate(0), Rate(2)))
  for winner in atlas.routes_to(2) { Console.print("{winner.rates}: edges {winner.route.edges}") }
  if atlas.explain([1, 2]) is some(rates) { Console.print("The toll pays at {rates}") }
}
```
```text
0 to 1/4: edges [0, 2]
1/4 to 2: edges [1, 2]
The toll pays at 1/4 to 2
```

Real drivers misjudge, so often no rate explains their route. Its *loss* at a rate is what it costs
there, less what the best route to the same place costs. You can ask where that's least, or within
an allowance, for one route or for a whole survey:

```stet
import local/bestroute { Edge, Interval, Rate, Survey }

fn main() {
  edges = [
    Edge { from: 0, to: 1, money: 2, time: 35 },
    Edge { from: 0, to: 1, money: 7, time: 15 },
    Edge { from: 1, to: 2, money: 1, time: 20 },
    Edge { from: 1, to: 2, money: 6, time: 10 },
  ]

  range = Interval(Rate(0), Rate(2))
  var survey = Survey(range)
  survey.add(bestroute.sweep(node_count: 3, edges, source: 0, range), [0])
  survey.add(bestroute.sweep(node_count: 3, edges, source: 1, range), [3], travelers: 2)

  closest = survey.closest_rates()
  Console.print("{survey.traveler_count()} travelers lose {closest.loss} at {closest.rates}")
  if survey.rates_within(6) is some(rates) { Console.print("They lose at most 6 at {rates}") }
}
```
```text
3 travelers lose 5 at 1/4 to 1/2
They lose at most 6 at 1/5 to 11/20
```

If you keep a survey for each district, `pool` fits one rate to several of them, with no need to
sweep or add their trips again. Start from an empty survey, so that they all stay as they are:

```stet
var region = Survey(range)
region.pool(north)
region.pool(south)
Console.print("Together they're closest at {region.closest_rates().rates}")
```

A survey doesn't know its losses outside its range, so each district's range has to cover the
region's. If their ranges differ, give the region the rates that they share:

```stet
(a, b) = (north.range(), south.range())
low = if a.low.is_below(b.low) { b.low } else { a.low }
high = if a.high.is_below(b.high) { a.high } else { b.high }
var region = Survey(Interval(low, high))  // This is refused if they share none.
```

demo/main.stet is a longer example, with named towns, hourly rates and a survey. Build it with
`stet build demo/main.stet -o tmp/demo`.

## The calls

| Call | What it returns |
|-|-|
| `sweep(node_count, edges, source, range)` | An `Atlas` of the best routes from the source |
| `atlas.routes_to(destination)` | The winning routes in order, each with its interval. It's empty if there's no route |
| `atlas.costs_to(destination)` | The same winners without their edges, each as a `WinningCost` with its `rates` and its `cost` |
| `atlas.route_at(destination, rate)` | The winner at one rate, or none if there's no route |
| `atlas.explain(edges)` | The interval of rates at which that route is as cheap as any, or none |
| `atlas.loss_at(edges, rate)` | That route's loss, as an exact fraction |
| `atlas.closest_rates(edges)` | A `Closest`, with the `rates` at which its loss is least, and that `loss` |
| `atlas.rates_within(edges, allowance)` | The interval of rates at which it loses at most so much money, or none |
| `Survey(range)` | An empty survey, for sweeps of that range |
| `survey.add(atlas, edges, travelers)` | Nothing. It adds a trip, which has 1 traveler unless you say |
| `survey.pool(other)` | Nothing. It adds all the other survey's travelers, and leaves that one as it was |
| `survey.loss_at(rate)`, `survey.closest_rates()`, `survey.rates_within(allowance)` | The same answers, for the sum of all its travelers' losses |
| `atlas.range()`, `survey.range()` | The range that it was swept or made with |
| `survey.traveler_count()` | How many travelers it has |
| `atlas.tree_at(rate)` | The last edge of each node's best route |
| `atlas.swaps()`, `atlas.breakpoints()` | Each change to the tree, and the rates of those changes |
| `route.cost.at(rate)` | The route's total, as an exact fraction |
| `route.cost.add(other)` | The cost of two routes together. It's refused if a sum is over 2^63 - 1 |
| `a.is_below(b)` | Whether one loss or total is less than another, exactly. It works for two rates too |
| `Rate(25, 2)`, `Rate.highest()` | The rate 25/2, and a rate that no breakpoint is above |
| `Interval(low, high)` | The rates from `low` to `high`. It's refused if it runs backward |

- Nodes are numbered from 0, and an edge's number is its index in your list. Edges are one-way.
  Loops, parallel edges and costs of 0 are fine.
- Costs are whole numbers, so pick a small enough unit. All the edges' money has to add up to at
  most 2^63 - 1, and so does their time.
- A node takes up to 90 bytes even if it has no edges, so `sweep` refuses more than 10,000,000. For
  a larger graph, pass it a higher `max_nodes`.
- A rate can't be negative, since an edge could then cost less than nothing.
- Answers keep to the range that was swept, and asking about a rate outside it is refused. If only
  such a rate would explain a route, none does.
- An interval includes both of its ends, so neighbors share their breakpoint. There, `route_at` and
  `tree_at` give the faster route, which wins just above it.
- A chosen route may have cycles, but its money and its time each have to be at most 2^63 - 1.
- An allowance is a whole amount of money, and can't be negative. `rates_within` is also refused if
  an end of its answer has a numerator over 2^63 - 1, in lowest terms.
- A survey's trips may come from different sources and graphs, and you may ask between trips. Its
  travelers, money and time each have to add up to at most 2^63 - 1. For that, a traveler counts the
  most money of their own route and the winners listed for their destination, and likewise the most
  time. A refused trip leaves the survey as it was.
- A survey keeps its own range when you pool another into it. The other's range has to cover it,
  unless the other is empty or its routes cost nothing. Toward the limits, a pooled traveler counts
  what they did in the survey that they came from. A refused pooling leaves the survey as it was.
- Pooling a survey twice counts its travelers twice. What you add to either survey afterward doesn't
  change the other.
- A survey lasts only for the run that made it, since it can't be saved.
- Bad input to a call fails with a `Problem` that says what's wrong.
- A wrapper for another language can pass that on, as in
  `export fn f(toll: Int) -> Int fails bestroute.Problem`. Its caller gets the reason and its
  numbers. For Python, its arguments and results need types of its own, even for an `Edge` or a
  `Cost`. test/wrapper/ has an example.

## Speed

A swap changes the route to its node, and to every node beyond it. The sweep then looks again at
each edge that leaves any of those nodes, but it only stores the swap. Routes are put together when
you ask for them. bench/main.stet times a square grid with random costs, over all rates. On one
core:

| Nodes | Edges | Swaps | The sweep | Memory | Listing the far corner's routes |
|-|-|-|-|-|-|
| 10,000 | 39,600 | 11,523 | 45 ms | 7 MB | 0.3 ms |
| 90,000 | 358,800 | 114,100 | 2.3 s | 70 MB | 3 ms |
| 490,000 | 1,957,200 | 671,898 | 40 s | 350 MB | 19 ms |

So the time is quadratic if many swaps, at different rates, each have much of the graph beyond them.
A road of 50,000 stretches, each with a toll lane at a price of its own, takes about a minute. Three
nodes take 12 s if 10,000 edges win in turn on the first leg, and the second has 10,000 too. A
narrower range helps, since only the swaps inside it are made.

Many fares that win in turn near the source are enough to make a sweep slow. With 300 at the
entrance to a grid of 90,000 nodes it took 15 s, against 0.1 s with one.

The memory of `routes_to` grows with the edges of all its routes together. At the far end of a road
of 20,000 stretches, each with a toll of its own, that's 5 GB. `costs_to` only holds the winners and
one route at a time, so there the whole run takes under 25 MB. It still follows each route, so it
isn't much faster.

Adding a trip to a survey takes about as long as listing its destination's routes. A survey keeps no
atlas, but only 32 bytes for each breakpoint of its trips, and it merges those that repeat. Its peak
memory is two to three times that. A question takes a few binary searches. test/city_survey.stet
adds 20,000 trips from 20 sources in the grid of 10,000 nodes, and takes under 3 s and 20 MB,
including its sweeps. Asking after every trip adds less than a second.

Pooling copies the other survey's breakpoints and merges them in. In that grid,
test/city_pooling.stet pools 1,000 surveys of 20 trips each in 20 ms. Adding those trips takes
700 ms, and their 200 sweeps take 9 s.

## What's proved

These hold for every graph and range.

**Routes**
- A route from `routes_to` or `route_at` leads from the source to the destination, and its cost is
  what its edges add up to. You're told that there's no route only if there is none.
- No other route is cheaper, at the rate that you asked about or at any rate in the listed interval.
- A destination's intervals run from one end of the range to the other, and each starts where the
  one before it ends. The routes on both sides of a breakpoint cost exactly the same there.
- Each winner takes more money and less time than the one before it. Its interval is more than a
  single rate, unless the range is one.
- `costs_to` gives exactly the intervals, money and time that `routes_to` does, in the same order.
  It's empty, or refused, just when that is.
- Of the cheapest routes at a rate, `route_at` gives a fastest one. At the top of a range that's
  more than a single rate, it gives a slowest one.
- `explain` gives all the rates in the range at which no route is cheaper than yours, and no others.

**The tree**
- Following the edges of `tree_at` back from any node that can be reached gives a best route to it.
  It's the route that `route_at` gives, and the one that `routes_to` lists for that rate, or the
  later of the two at a breakpoint. The source has no edge, and nor has a node that can't be
  reached.
- `breakpoints` has, in rising order, just the rates strictly inside the range at which some node
  has two best routes that take different times.
- Starting from the tree at the low end, the `swaps` up to any rate give `tree_at` of that rate.
  They come in order of rate, each is at a breakpoint, and each breakpoint has one.
- A swap replaces the edge that its node has by then with another, and leaves a best tree. A node is
  only swapped at a rate where its best route gets faster, and at most once there.

**Losses and surveys**
- A route's loss is exactly what it costs, less what the best route to the same place costs. No loss
  is negative.
- An empty survey loses 0, and a trip adds its loss, times its travelers, at every rate in the
  range.
- For a route or a survey, `closest_rates` gives all the rates in the range at which the loss is
  least, and no others, along with that loss.
- `rates_within` gives all the rates in the range at which the loss is at most the allowance, and no
  others. Each end is an end of the range, or else loses exactly the allowance.
- With an allowance of 0, a route gets just what `explain` gives.
- `loss_at`, `closest_rates` and `rates_within` accept the same routes as `explain`. Beyond that,
  they only refuse a rate outside the range, a negative allowance, or an answer with an end that no
  `Rate` can hold exactly.
- A survey accepts a trip just when `explain` accepts its route, it has at least one traveler, its
  atlas has the survey's range, and the survey stays within its limits.
- Toward those limits, a traveler counts their own route's money or the last winner's, whichever is
  more. They count their own route's time or the first winner's, whichever is more.
- Pooling adds the second survey's loss to the first's, at every rate in the first's range, and adds
  its travelers and the money and time that they counted. The first keeps its range.
- A pooling is accepted just when the first survey stays within its limits, and the second's range
  covers the first's. Any range will do if the second counts no money and no time, as when it's
  empty.
- A refused trip or pooling changes nothing.
- Two surveys with the same range and the same losses give the same `loss_at`, `closest_rates` and
  `rates_within`. So if none is refused, the order of the trips and poolings changes none of those.

**Numbers and limits**
- `cost.at(rate)` is exactly `money + rate * time`, and `cost.add` is exact or else refused.
- Rates and totals are in lowest terms, so `==` is true of two just when they're the same number.
- One loss or total `is_below` another just when it's the smaller number. That's never refused.
- No interval runs backward.
- Every call ends, and none panics. In particular, the limit on costs keeps every sum from
  overflowing.
- `sweep`, `routes_to`, `route_at`, `explain`, `tree_at`, `Rate` and `Interval` refuse bad input,
  and nothing else. That includes input over the limits above, and a chosen route whose money or
  time adds up to more than 2^63 - 1, which can only happen if it repeats an edge.

The proofs say nothing about time or memory. A graph that's too large for your machine still stops
the program, and so can a node count alone if you raise `max_nodes` that far.

These are only tested:
- Which `Problem` a refusal gives, how values are printed, and `to_float`.
- That a wrapper which passes on a `Problem` builds for each language, and that every reason reaches
  Python with its numbers.
- That a node isn't swapped to an edge whose route has the same money and time as its own. That can
  still happen if its own edge costs no money and no time.
- That three shapes of graph don't take quadratic time. Others do, as Speed says above.
- That the first and last winners that count toward a survey's limits are those that `routes_to`
  lists.
- That `traveler_count` returns the number of travelers that the survey has counted, and `range` its
  range.
- That `costs_to` lists a road of 5,000 stretches in under 50 MB. That it takes no longer than
  `routes_to` was only measured by hand.
- That a survey's time doesn't grow with the square of its trips, even if it's asked after each.
- That pooling takes no longer than adding the trips did.
- That a survey whose routes cost nothing counts no money and no time, so that any range will do.
- That pooling leaves the second survey alone, and that the two share nothing afterward. The
  language sees to that too, since `pool` can only read it.
- That `max_nodes` is 10,000,000 by default, and that so many nodes can be swept.

One thing is checked at run time, in your own code. If you build or change a `Cost` yourself, a
negative part panics there. So check a number from outside with `Amount.of(n)`, which is none if
it's negative. No such check is needed for an `Edge`, since `sweep` refuses a bad one.
