// Fits a rate to 20,000 trips from 20 sources in a city of 10,000 nodes. The drivers value time at
// 1, but misjudge each street by up to 15%.
import bestroute { Edge, Interval, Rate, Survey }
import random
import ./city

const side = 100

fn main() {
  edges = city.streets(side)
  range = Interval(Rate(0), Rate.highest())
  var rng = random.new(2), survey = Survey(range), total: i128 = 0
  for _ in 0..20 {
    source = rng.below(side * side)
    atlas = bestroute.sweep(side * side, edges, source, range)
    guesses = edges.map(edge => Edge { ..edge, time: edge.time * (85 + rng.below(31)) / 100 })
    believed = bestroute.sweep(side * side, guesses, source, Interval(Rate(1), Rate(1)))
    for _ in 0..1000 {
      route = believed.route_at(rng.below(side * side), Rate(1)) else panic("the city is connected")
      survey.add(atlas, route.edges)
      total += atlas.loss_at(route.edges, Rate(1)).numerator
    }
  }

  if survey.loss_at(Rate(1)).numerator != total { panic("the loss isn't the sum of the trips'") }
  closest = survey.closest_rates()
  if not Interval(Rate(9, 10), Rate(11, 10)).has(closest.rates.low) {
    panic("the fit isn't near 1")
  }

  allowed = survey.rates_within(Int(total)) else panic("the loss at 1 is allowed")
  if allowed.low != Rate(1) and allowed.high != Rate(1) { panic("the allowance runs out at 1") }
  Console.print("{survey.traveler_count()} travelers are closest at {closest.rates}")
}
