// Pools 1,000 surveys of 20 trips each, from 200 sources in a city of 10,000 nodes. That has to
// take no longer than adding the trips did.
import bestroute { Interval, Rate, Survey }
import random
import ./city

const side = 100

fn main() {
  edges = city.streets(side)
  range = Interval(Rate(0), Rate.highest())
  var rng = random.new(3), districts = List<Survey>(), whole = Survey(range), adding = 0s
  for _ in 0..200 {
    atlas = bestroute.sweep(side * side, edges, source: rng.below(side * side), range)
    for _ in 0..5 {
      var district = Survey(range)
      for _ in 0..20 {
        // Each driver has a rate of their own.
        rate = Rate(50 + rng.below(101), 100)
        route = atlas.route_at(rng.below(side * side), rate) else panic("the city is connected")
        start = Clock.monotonic()
        district.add(atlas, route.edges)
        adding += Clock.monotonic() - start
        whole.add(atlas, route.edges)
      }

      districts.push(district)
    }
  }

  start = Clock.monotonic()
  var pool = Survey(range)
  for district in districts { pool.pool(district) }
  pooling = Clock.monotonic() - start

  closest = pool.closest_rates()
  allowance = 2 * Int(closest.loss.numerator / closest.loss.denominator)
  if pool.traveler_count() != 20_000
      or closest != whole.closest_rates()
      or pool.rates_within(allowance) != whole.rates_within(allowance) {
    panic("the pool doesn't answer as one survey of all the trips does")
  }

  Console.print("Adding took {adding}, and pooling took {pooling}")
  if pooling > adding { panic("pooling took longer than adding") }
}
