// How far a chosen route is from being the best. Its loss at a rate is what it costs there, less
// what the best route to the same place costs.
part of bestroute

// A chosen route's loss at a rate. The route is given as it is to `explain`.
pub fn Atlas.loss_at(self, chosen: [Int], rate: Rate) -> Fraction fails Problem {
  loss.loss_at(@trip(chosen), rate)
}

// All the rates in the range at which a chosen route's loss is least, and that loss.
pub fn Atlas.closest_rates(self, chosen: [Int]) -> Closest fails Problem {
  loss.closest_rates(@trip(chosen))
}

// All the rates in the range at which a chosen route loses at most this much money, or none if
// there are no such rates. It's refused if an end of the interval is too large to be a Rate.
pub fn Atlas.rates_within(self, chosen: [Int], allowance: Int) -> Interval? fails Problem {
  loss.rates_within(@trip(chosen), allowance)
}

// A chosen route that has been checked.
type Trip { atlas: read Atlas, destination: Size, cost: Cost }

Trip is Choice {
  fn range(self) -> Interval { @atlas.range() }

  fn chosen(self) -> Cost { @cost }

  fn best_at(self, rate: Rate) -> Cost {
    @atlas.winner_in(@destination, @atlas.history.stage_at(rate)).cost
  }
}

fn Atlas.trip(self, chosen: [Int]) -> Trip fails Problem {
  (destination, cost) = @network.follow(chosen)
  Trip { atlas: self, destination, cost }
}

// The costs of the winners that `routes_to` lists for the trip's destination. It doesn't call that,
// since on a long road all their edges would take much more memory than the atlas.
fn Trip.winners(self) -> Envelope {
  var winners = Envelope(), stage: Size = 0
  while stage <= @atlas.history.last_stage() {
    (route, last_stage) = @atlas.route_in(@destination, stage) else panic("the trip got there")
    winners.push(@atlas.history.start_of(stage), route.cost)
    stage = last_stage + 1
  }

  winners
}
