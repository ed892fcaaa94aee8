// Is the toll road worth it? Money is in dollars, and time is in minutes.
import bestroute { Atlas, Edge, Interval, Rate, Survey }

table Town | title: Str {
  home     | "Home"
  mill     | "Mill"
  bridge   | "Bridge"
  airport  | "Airport"
  island   | "Island"
}

table Road   | from: Town | to: Town | dollars: Int | minutes: Int {
  lane       | :home      | :mill    | 2            | 35
  turnpike   | :home      | :mill    | 7            | 15
  ferry      | :mill      | :bridge  | 3            | 40
  causeway   | :mill      | :bridge  | 9            | 12
  avenue     | :bridge    | :airport | 1            | 20
  coast_road | :mill      | :airport | 9            | 45
  expressway | :home      | :airport | 31           | 28
}

// The package's rates are money per unit of time, so here they're dollars a minute.
fn hourly(dollars: Int) -> Rate { Rate(dollars, 60) }

fn describe(rates: Interval) -> Text {
  low = Rate(rates.low.numerator * 60, rates.low.denominator)
  high = Rate(rates.high.numerator * 60, rates.high.denominator)
  "${low} to ${high} an hour"
}

fn print_routes(atlas: Atlas, town: Town) {
  winners = atlas.routes_to(Int(town))
  Console.print(
    if winners.is_empty() { "No road leads to {town.title}." } else { "To {town.title}:" }
  )
  for winner in winners {
    cost = winner.route.cost
    roads = winner.route.edges.map(edge => Road.all[edge].name).join(", ")
    Console.print("  {describe(winner.rates)}: {roads} (${cost.money}, {cost.time} min)")
  }
}

fn numbers(roads: [Road]) -> List<Int> { roads.map(road => Int(road)) }

fn print_explanation(atlas: Atlas, driver: Str, roads: [Road]) {
  match atlas.explain(numbers(roads)) {
    some(rates) => Console.print("{driver}'s route makes sense at {describe(rates)}.")
    none => {
      Console.print("No rate in the range explains {driver}'s route.")
      closest = atlas.closest_rates(numbers(roads))
      Console.print("  It's closest at {describe(closest.rates)}, where it loses ${closest.loss}.")
    }
  }
}

fn print_survey(from_home: Atlas, from_mill: Atlas) {
  var survey = Survey(from_home.range())
  survey.add(from_home, numbers([:turnpike, :causeway, :avenue]), travelers: 3)
  survey.add(from_home, numbers([:lane, :coast_road]))
  survey.add(from_mill, numbers([:ferry]), travelers: 2)

  closest = survey.closest_rates()
  Console.print("A survey of {survey.traveler_count()} travelers:")
  Console.print("  It's closest at {describe(closest.rates)}, where it loses ${closest.loss}.")
  if survey.rates_within(10) is some(rates) {
    Console.print("  It loses at most $10 at {describe(rates)}.")
  }
}

fn main() {
  edges = Road.all.map(road => Edge {
    from: Int(road.from),
    to: Int(road.to),
    money: road.dollars,
    time: road.minutes,
  })

  range = Interval(hourly(0), hourly(100))
  atlas = bestroute.sweep(Town.all.size, edges, source: Int(Town.home), range)
  for town in [Town.mill, :airport, :island] { print_routes(atlas, town) }
  print_explanation(atlas, "Ada", [:turnpike, :causeway, :avenue])
  print_explanation(atlas, "Ben", [:lane, :coast_road])
  print_survey(atlas, bestroute.sweep(Town.all.size, edges, source: Int(Town.mill), range))
}
