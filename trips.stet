// How far a chosen route is from being the best. Its loss at a rate is what it costs there, less
// what the best route to the same place costs.
part of bestroute

// A chosen route's loss at a rate. The route is given as it is to `explain`.
pub fn Atlas.loss_at(self, chosen: [Int], rate: Rate) -> Fraction fails Problem {
  claim succeeds == (@trip(chosen) succeeds and @range().has(rate))
  claim if succeeds { is_loss(@trip(chosen), rate, result) }

  loss.loss_at(@trip(chosen), rate)
}

// All the rates in the range at which a chosen route's loss is least, and that loss.
pub fn Atlas.closest_rates(self, chosen: [Int]) -> Closest fails Problem {
  claim succeeds == (@trip(chosen) succeeds)
  claim if succeeds { is_closest(@trip(chosen), result) }

  loss.closest_rates(@trip(chosen))
}

// All the rates in the range at which a chosen route loses at most this much money, or none if
// there are no such rates. It's refused if an end of the interval is too large to be a Rate.
pub fn Atlas.rates_within(self, chosen: [Int], allowance: Int) -> Interval? fails Problem {
  claim if succeeds {
    allowance >= 0 and is_within(@trip(chosen), allowance, result)
  }

  claim if fails and @trip(chosen) returns trip {
    allowance < 0 or has_no_exact_answer(trip, allowance)
  }

  loss.rates_within(@trip(chosen), allowance)
}

// With an allowance of 0, a route gets just the rates that explain it.
pub proof fn no_allowance_explains(atlas: Atlas, chosen: List<Int>) {
  claim if atlas.explain(chosen) returns rates { atlas.rates_within(chosen, 0) == rates }

  if atlas.explain(chosen) returns rates and atlas.trip(chosen) returns trip {
    best_is_lossless(trip, chosen)
    prove is_within(trip, 0, rates)
    prove atlas.rates_within(chosen, 0) succeeds
    if atlas.rates_within(chosen, 0) returns within { one_answer(trip, 0, rates, within) }
  }
}

// A chosen route that has been checked.
type Trip { atlas: read Atlas, destination: Size, cost: Cost }
  claim @destination < @atlas.network.node_count() and @atlas.network.reaches(@destination)

Trip is Choice {
  fn range(self) -> Interval { @atlas.range() }

  fn chosen(self) -> Cost { @cost }

  fn best_at(self, rate: Rate) -> Cost {
    @atlas.winner_in(@destination, @atlas.history.stage_at(rate)).cost
  }

  spec fn best(self, rate: Rate) -> Line { @line_in(@atlas.history.stage_at(rate)) }
}

fn Atlas.trip(self, chosen: [Int]) -> Trip fails Problem {
  claim succeeds == @network.accepts(chosen)
  claim if succeeds { identical(result.atlas, self) and is_sound(result) }
  claim if succeeds {
    @network.is_route(chosen, result.destination) and @network.is_cost(chosen, result.cost)
  }

  // Its loss is what it costs, less what any fresh search for the best route would find.
  claim if succeeds { result.loses_to_best_route(chosen) }

  (destination, cost) = @network.follow(chosen)
  trip = Trip { atlas: self, destination, cost }
  proof trip_is_sound(trip, chosen)
  proof loss_is_real(trip, chosen)
  trip
}

// The lowest rate whose winner takes at most this much time, or else the end of the range.
//
// `turning_point` in src/loss.stet finds such a rate too, but from costs alone, since a survey has
// no stages. Each of its steps has to work out a rate and then look up that rate's stage. This one
// just halves the stages, which makes `explain` about three times as fast when 50,000 parallel
// edges win in turn. `closest_rates` doesn't use it, as it takes more steps in a city, where few of
// the stages change any one route.
fn Trip.turning_point_by_stages(self, time: Int) -> Rate {
  claim is_turning_point(self, time, result)

  var first: Size = 0, end = @atlas.history.last_stage() + 1
  while first < end {
    invariant first <= end <= @atlas.history.last_stage() + 1

    // The stage before `first` is too slow, and the one at `end` isn't.
    invariant first == 0 or @line_in(first - 1).time > time
    invariant end > @atlas.history.last_stage() or @line_in(end).time <= time

    middle = (first + end) / 2
    if @atlas.winner_in(@destination, middle).cost.time <= time {
      end = middle
    } else {
      first = middle + 1
    }
  }

  proof turns_at_stage(self, time, first)
  @atlas.history.start_of(first)
}

// The costs of the winners that `routes_to` lists for the trip's destination.
fn Trip.winners(self) -> Envelope {
  spec listing = @atlas.winners_from(@destination, 0)

  claim every rate: Rate {
    if @atlas.range().has(rate) { result.line(rate) == Choice.best(self, rate) }
  }

  claim result.most.line() == @most_until(@atlas.history.last_stage())

  proof lists_winners(@atlas, @destination, 0)
  var winners = Envelope()
  for at, winner in (Walk { atlas: @atlas, destination: @destination }) {
    invariant at <= listing.size and _rest.remaining() == listing[at..]
    invariant @has_winners(winners, at)

    spec before = winners
    winners.push(winner.rates.low, winner.route.cost)
    proof gains_winner(self, before, winners, at)
  }

  winners
}

// The terms in which the claims above are written. src/loss.stet has the rest.

spec fn Trip.loses_to_best_route(self, chosen: [Int]) -> Bool {
  network = @atlas.network
  every rate: Rate {
    if @atlas.range().has(rate) {
      best = @best_route(rate)
      network.is_route(best, @destination)
        and network.is_best(best, @destination, rate)
        and scaled_loss(self, rate) == network.line(chosen).at(rate) - network.line(best).at(rate)
    }
  }
}

spec fn Trip.best_route(self, rate: Rate) -> [Int] {
  @atlas.history.trees[@atlas.history.stage_at(rate)].route(@destination)
}

// The cost of the winner in a stage.
spec fn Trip.line_in(self, stage: Int) -> Line {
  if @atlas.history.trees.get(stage) is some(tree) {
    tree.line(@destination)
  } else {
    Cost {}.line()
  }
}

// Of the winners up to a stage, the last takes the most money, and the first the most time.
spec fn Trip.most_until(self, stage: Int) -> Line {
  Line { money: @line_in(stage).money, time: @line_in(0).time }
}
