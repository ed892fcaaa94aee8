# Notes

## Open questions
None.

## Rules that must always hold
1. At any rate in the range, the listed route costs exactly what a fresh shortest-path search would
   find.
2. A listed route is one that I can drive, from the source to my destination, and it costs what its
   edges add up to. I'm only told that there's no route if there is none.
3. A destination's intervals cover the whole range, in order, with no gap and no overlap.
4. A breakpoint is an exact fraction, and the routes on both sides of it cost the same there.
5. The rates that explain my route are all the rates in the range at which no route beats it, and no
   others.
6. No number is rounded or wraps around. Input that's too large is refused.
7. The swaps turn the tree at the low end of the range into the best one at any rate, one edge at a
   time, and there's a best tree after each.
8. No breakpoint is listed where nothing changes, for the tree or for a destination.
9. A loss is never negative, and is exactly what fresh shortest-path searches would give. A survey's
   loss is the sum of all its travelers' losses, including those that were pooled into it.
10. The closest rates, and the rates within an allowance, are all such rates in the range and no
    others, for a route or a survey.
11. With an allowance of 0, a route gets just the rates that explain it.
12. The order of a survey's trips changes no answer, and a trip with three travelers is the same as
    three trips.
13. A refused trip or pooling leaves the survey as it was.
14. A survey keeps no sweep in memory, and its time doesn't grow with the square of its trips.
15. Pooling never changes the second survey, and what I add to either one later doesn't change the
    other.
16. If none is refused, the order in which I pool surveys into one changes no answer.
17. The listing without edges has exactly the intervals, money and time of the full listing. It's
    empty, or refused, just when that is.
18. That listing's memory may grow with the number of winners and with the length of one route, but
    not with their product. It takes no longer than the full listing.
19. One loss or total is below another just when it's the smaller number. Asking is never refused.

## Other rules
- A negative rate is refused, since an edge could then cost less than nothing.
- Answers keep to the range that was swept. If only a rate outside it explains a route, none does.
- At a breakpoint, `route_at` and `tree_at` give the faster route, which is the one that wins just
  above it. The same goes for a tie at the low end of the range.
- A tie at the high end of the range isn't a breakpoint, and the slower route is listed there,
  unless the range is a single rate.
- A route that's only best at a single rate isn't listed, unless that's the whole range, but
  `explain` gives that rate.
- Of routes with the same money and the same time, just one is listed, and `explain` accepts them
  all.
- The route from the source to itself has no edges, and wins on the whole range.
- A chosen route may have cycles. It's refused if its money or its time adds up to more than 2^63 -
  1.
- Asking for a route, a tree or a loss at a rate outside the range is refused.
- A trip with several faults is refused for the first of these: a bad route, fewer than 1 traveler,
  a range that isn't the survey's, and the survey's limits. A bad route is also named before a bad
  rate or allowance.
- A pooling with both faults is refused for its range, and not for the survey's limits.
- A survey's own range decides what it can be pooled into, even if all its travelers came from
  surveys with wider ones.
- A survey may be pooled into itself, which counts its travelers twice.
