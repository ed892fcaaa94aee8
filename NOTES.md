# Notes

## Open questions
- **May a rate be negative?** SPEC.md doesn't say. It's refused, since an edge could then cost less
  than nothing, and there might be no best route.
- **Are costs whole numbers?** They're taken to be, in a unit that the user picks, such as cents and
  seconds. That's what lets a breakpoint be an exact fraction.
- **What if only a rate outside the range explains a route?** The answer is that no rate does, since
  only the range was traced.
- **How many nodes are too many?** SPEC.md gives no limit, but a node count alone can ask for more
  memory than there is. The limit is 10,000,000, unless the caller passes another. So many fit in a
  gigabyte without edges, and take about 3 GB when joined in one road. Edges have no limit.
- **How fast does a long toll road have to be?** SPEC.md gives no size or speed. A sweep updates
  every route that changes, so a road with a different toll on each stretch takes quadratic time
  (README.md, Speed). Sweeping the parts of a graph apart, where all routes pass through one node,
  would mend a single road, but not two side by side with ramps between them.
- **Must a node keep a free edge in a tie?** It may be swapped to an edge that's just as good,
  depending on the order of the edges. No cost or breakpoint changes, but `swaps` is longer than it
  has to be. Keeping the edge isn't always possible, since free edges can form a cycle, so it would
  take a search for one at each such tie.
- **Should a caller be able to write a `Cost`?** They can, and a negative part panics in their code.
  It could come only from a call that refuses one, as a `Rate` or an `Interval` does, but then
  `Cost {}` and `Cost { money: 5 }` would stop compiling.

## Rules that must always hold
1. At any rate in the range, the listed route costs exactly what a fresh shortest-path search would
   find.
2. A listed route is one that I can drive, from the source to my destination, and it costs what its
   edges add up to. I'm only told that there's no route if there is none.
3. A destination's intervals cover the whole range, in order, with no gap and no overlap.
4. A breakpoint is an exact fraction, and the routes on both sides of it cost the same there.
5. The rates that explain my route are all the rates in the range at which no route beats it, and no
   others.
6. No number is rounded or wraps around. Input that's too large is refused.
7. The swaps turn the tree at the low end of the range into the best one at any rate, one edge at a
   time, and there's a best tree after each.
8. No breakpoint is listed where nothing changes, for the tree or for a destination.

## Other rules
- At a breakpoint, `route_at` and `tree_at` give the faster route, which is the one that wins just
  above it. The same goes for a tie at the low end of the range.
- A tie at the high end of the range isn't a breakpoint, and the slower route is listed there,
  unless the range is a single rate.
- A route that's only best at a single rate isn't listed, unless that's the whole range, but
  `explain` gives that rate.
- Of routes with the same money and the same time, just one is listed, and `explain` accepts them
  all.
- The route from the source to itself has no edges, and wins on the whole range.
- A chosen route may have cycles. It's refused if its money or its time adds up to more than 2^63 -
  1.
- Asking for a route or a tree at a rate outside the range is refused.
