# Notes

## Rules that must always hold
1. A listed route is one that I can drive, from the source to my destination, and it costs what its
   edges add up to. At any rate in its interval, that's exactly what a fresh shortest-path search
   would find. I'm only told that there's no route if there is none.
2. A destination's intervals cover the whole range, in order, with no gap and no overlap.
3. A breakpoint is an exact fraction, and the routes on both sides of it cost the same there. None
   is listed where nothing changes, for the tree or for a destination.
4. The swaps turn the tree at the low end of the range into the best one at any rate, one edge at a
   time, and there's a best tree after each.
5. The listing without edges has exactly the intervals, money and time of the full listing, and is
   empty, or refused, just when that is. It takes no longer. Its memory may grow with the number of
   winners and with the length of one route, but not with their product.
6. A loss is never negative, and is exactly what fresh shortest-path searches would give. A survey's
   loss is the sum of all its travelers' losses, including those that were pooled into it.
7. The closest rates, and the rates within an allowance, are all such rates in the range and no
   others, for a route or a survey. The rates that explain my route are those at which no route
   beats it, which are those within an allowance of 0.
8. If none is refused, the order of a survey's trips and poolings changes no answer. A trip with
   three travelers is the same as three trips.
9. A trip or a pooling only changes the survey that it's added to, and if it's refused, it changes
   nothing. What I add to either of two pooled surveys later doesn't change the other.
10. A survey keeps no sweep in memory, and its time doesn't grow with the square of its trips.
11. No number is rounded or wraps around, and input that's too large is refused. One loss or total
    is below another just when it's the smaller number, and asking that is never refused.

## Other rules
- A tie at either end of the range isn't a breakpoint. The faster route is listed at the low end,
  and the slower one at the high end, unless the range is a single rate.
- A route that's only best at a single rate isn't listed, unless that's the whole range, but
  `explain` gives that rate.
- Of routes with the same money and the same time, just one is listed, and `explain` accepts them
  all.
- The route from the source to itself has no edges, and wins on the whole range.
- A trip with several faults is refused for the first of these: a bad route, fewer than 1 traveler,
  a range that isn't the survey's, and the survey's limits. A bad route is also named before a bad
  rate or allowance.
- A pooling with both faults is refused for its range, and not for the survey's limits.
- A survey's own range decides what it can be pooled into, even if all its travelers came from
  surveys with wider ones.
- A survey may be pooled into itself, which counts its travelers twice.
