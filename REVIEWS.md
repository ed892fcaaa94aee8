# Reviews

## 2027-01-09, at 6eaf5f1

**No bug found.**

What I tried, from a separate project that added the package, and from scratch programs:
- About 5 million answers against a model in Python, which lists every simple route and uses exact
  fractions. They covered 36,000 graphs of up to 5 nodes, with ties, loops, free edges, nodes that
  can't be reached, costs that add up to 2^63 - 1, and ranges of a single rate. Trips, poolings and
  questions were mixed, with ranges that differ, surveys pooled into themselves, and refusals at
  each limit. Every route's cost, interval, breakpoint, loss and reason for a refusal agreed.
- Bad nodes, edges, routes, rates, allowances and counts, out to the ends of an Int. Each was
  refused with the right reason.
- Pooling 1,000 surveys of 20 trips in the city, with long and short trips, and with wide, narrow
  and single-rate ranges. Pooling was always at least 5 times as fast as adding the trips.
- Grids of up to 490,000 nodes, with equal costs, no costs, few tolls, or money opposed to time; a
  complete graph; a random one; and 10,000,000 nodes. No sweep took over 6 s.
- The two whole programs in README.md, which print what it says, and the demo.

### For the owner to decide

These aren't bugs, since README.md or NOTES.md allows them, but a user could run into each.

1. **A narrower survey can't be pooled into a wider one.** In the ticket's case 5, pool A (0 to 2)
   into B (0 to 3) instead. It's refused with `range_not_covered`, though the ticket says that the
   ranges needn't be the same. This is the open question in NOTES.md. I think that refusing is
   right, since A doesn't know its losses above 2. But the advice is to start from the rates that
   the districts share, and a `Survey` has no `range()`, so the caller has to keep each range too.
2. **A long road with many different tolls takes quadratic time, and listing it takes quadratic
   memory.** Give stretch n two edges, one with money 0 and time 2, and one with money n and time 1.
   With 20,000 stretches, over all rates, the sweep takes 10 s, and adding one trip to the far end
   takes 6 s. `routes_to` there takes 12 s and 5 GB, since it returns 20,001 routes of 20,000 edges.
   README.md gives the sweep's time for 50,000 stretches. It doesn't say that listing those would
   take some 30 GB, going by this, and no call gives the intervals and costs without the edges.
3. **The largest Int doesn't work as "any allowance".** Take two edges from node 0 to node 1, with
   money and time (2, 35) and (7, 16), swept from 0 to `Rate.highest()`. Then
   `rates_within([0], Int.max_value())` is refused with `rate_too_large`, as the answer would end at
   (2^63 + 4)/19. With (7, 14) it's answered, because that fraction happens to cancel.
