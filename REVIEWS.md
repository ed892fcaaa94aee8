# Reviews

## 2027-01-09, at 6eaf5f1

**No bug found.**

What I tried, from a separate project that added the package, and from scratch programs:
- About 5 million answers against a model in Python, which lists every simple route and uses exact
  fractions. They covered 36,000 graphs of up to 5 nodes, with ties, loops, free edges, nodes that
  can't be reached, costs that add up to 2^63 - 1, and ranges of a single rate. Trips, poolings and
  questions were mixed, with ranges that differ, surveys pooled into themselves, and refusals at
  each limit. Every route's cost, interval, breakpoint, loss and reason for a refusal agreed.
- Bad nodes, edges, routes, rates, allowances and counts, out to the ends of an Int. Each was
  refused with the right reason.
- Pooling 1,000 surveys of 20 trips in the city, with long and short trips, and with wide, narrow
  and single-rate ranges. Pooling was always at least 5 times as fast as adding the trips.
- Grids of up to 490,000 nodes, with equal costs, no costs, few tolls, or money opposed to time; a
  complete graph; a random one; and 10,000,000 nodes. No sweep took over 6 s.
- The two whole programs in README.md, which print what it says, and the demo.

### For the owner to decide

These aren't bugs, since README.md or NOTES.md allows them, but a user could run into each.

1. **A narrower survey can't be pooled into a wider one.** In the ticket's case 5, pool A (0 to 2)
   into B (0 to 3) instead. It's refused with `range_not_covered`, though the ticket says that the
   ranges needn't be the same. This is the open question in NOTES.md. I think that refusing is
   right, since A doesn't know its losses above 2. But the advice is to start from the rates that
   the districts share, and a `Survey` has no `range()`, so the caller has to keep each range too.
2. **A long road with many different tolls takes quadratic time, and listing it takes quadratic
   memory.** Give stretch n two edges, one with money 0 and time 2, and one with money n and time 1.
   With 20,000 stretches, over all rates, the sweep takes 10 s, and adding one trip to the far end
   takes 6 s. `routes_to` there takes 12 s and 5 GB, since it returns 20,001 routes of 20,000 edges.
   README.md gives the sweep's time for 50,000 stretches. It doesn't say that listing those would
   take some 30 GB, going by this, and no call gives the intervals and costs without the edges.
3. **The largest Int doesn't work as "any allowance".** Take two edges from node 0 to node 1, with
   money and time (2, 35) and (7, 16), swept from 0 to `Rate.highest()`. Then
   `rates_within([0], Int.max_value())` is refused with `rate_too_large`, as the answer would end at
   (2^63 + 4)/19. With (7, 14) it's answered, because that fraction happens to cancel.

## 2027-01-09, at b6bfc73

**No bug found.**

The first review checked routes and losses in graphs of up to 5 nodes, so I tried the rest, from
separate projects that added the package:
- The trees. In 10,000 graphs of 6 to 150 nodes (grids, layers, hubs and random ones, with ties,
  free cycles and the largest costs), I replayed all 171,000 swaps. The tree after each, `tree_at`,
  `breakpoints` and every node's intervals agreed with exact searches in Python.
- Large surveys: 229,000 trips by drivers who misjudge, from different graphs and ranges, pooled,
  copied and pooled again. Fresh searches at and just beyond each end confirmed 5,300 answers.
- Printing and `to_float`, for 100,000 rates and totals out to the largest. The text was exact, and
  the floats were within 2 units in the last place.
- Use as a dependency. Its claims are proved there, and a caller can be released. 64 tasks that
  shared an atlas gave the same answer as one did. Native, JavaScript and WebAssembly builds agreed
  on 800 fits. A `Rate`, a `Fraction` or a `Survey` can't be built by hand.
- Hubs, fan-ins, free cycles and scale-free graphs of 200,000 nodes, each swept in under 3 s.
- The figures under Speed in README.md, which held to within a factor of about 2. A survey's peak
  memory was 52 to 66 bytes for each distinct breakpoint, where README.md says that it keeps 32.
  4,000,000 trips with 1,000 breakpoints between them took under 1 MB.

### For the owner to decide

These aren't bugs, and the first review's three points still stand.

1. **One choice near the source makes the sweep search the whole city again.** Let 300 edges lead
   from the source to the corner of a grid of 90,000 nodes, where edge k has money k^2 and time
   300 - k, and the streets cost only time. The sweep takes 16 s for its 299 swaps, though the tree
   inside the city never changes. With one such edge it takes 48 ms. README.md allows for this, but
   its examples are extreme ones, and random costs will do too: two parallel streets with 50,000
   cross streets take 27 s, and listing the far end's routes then takes 5 GB.
2. **A survey can't be saved.** It can't be encoded, and doesn't give out enough to rebuild it. So
   districts can only be pooled within the run that swept them, and a later run has to sweep and
   add every trip again. The ticket doesn't ask for saving, but that's the cost it wants to avoid.
3. **A free edge can cause a swap that isn't needed,** as README.md says. Sweep these edges (from,
   to, money, time) from node 0, over 0 to 2: (0, 2, 1, 1), (0, 1, 0, 2), (0, 1, 1, 1) and
   (1, 2, 0, 0). At rate 1, node 2 is swapped from edge 3 to edge 0, though once node 1 is swapped,
   both give it the same money and time. List the first edge last, and that swap is gone. No cost or
   breakpoint changes, but a count of swaps depends on the order of the edges.
4. **Two losses can't be ordered exactly by any call.** A `Fraction` has `==`, but no `<` or
   `is_below`. To ask which district fits better, a caller has to use `to_float` or multiply the
   terms out.
5. **A wrapper for Python can't pass on a `Problem`.** An `export fn` that `fails bestroute.Problem`
   is refused by `stet build --lib python`, since that type is in a private module. It builds if the
   wrapper catches the failure, and JavaScript takes it as it is.
