// Lemmas for trips.stet.
part of bestroute

// A trip's best cost is that of a real route, which no other route undercuts.
proof fn best_is_real(trip: Trip, rate: Rate) {
  spec network = trip.atlas.network
  spec history = trip.atlas.history
  spec route = trip.best_route(rate)

  require history.range.has(rate)

  claim network.is_route(route, trip.destination) and network.line(route) == Choice.best(trip, rate)
  claim network.is_best(route, trip.destination, rate)
    and trip.atlas.history.trees[history.stage_at(rate)].is_best(network, rate)
  claim route.size <= network.links.size and every edge in route { 0 <= edge < network.links.size }

  stage = history.stage_at(rate)
  stays_best(history.trees[stage], network, history.start(stage), rate, history.start(stage + 1))
  has_best_route(history.trees[stage], network, rate, trip.destination)
  route_is_real(history.trees[stage], network, trip.destination)
}

proof fn route_never_undercuts(trip: Trip, edges: [Int]) {
  require trip.atlas.network.is_route(edges, trip.destination)

  claim never_undercuts(trip, trip.atlas.network.line(edges))

  prove every rate: Rate {
    if trip.atlas.range().has(rate) {
      Choice.best(trip, rate).at(rate) <= trip.atlas.network.line(edges).at(rate)
    }
  } by {
    history = trip.atlas.history
    best_is_real(trip, rate)
    no_route_undercuts(
      history.trees[history.stage_at(rate)],
      trip.atlas.network,
      rate,
      edges,
      trip.destination,
    )
  }
}

proof fn trip_is_sound(trip: Trip, chosen: [Int]) {
  spec network = trip.atlas.network
  spec history = trip.atlas.history

  require network.is_route(chosen, trip.destination), network.is_cost(chosen, trip.cost)

  claim is_sound(trip)

  route_never_undercuts(trip, chosen)
  prove every rate: Rate {
    if history.range.has(rate) { never_undercuts(trip, Choice.best(trip, rate)) }
  } by {
    best_is_real(trip, rate)
  }
}

proof fn loss_is_real(trip: Trip, chosen: [Int]) {
  spec network = trip.atlas.network

  require network.is_cost(chosen, trip.cost)

  claim trip.loses_to_best_route(chosen)

  prove every rate: Rate {
    if trip.atlas.range().has(rate) {
      best = trip.best_route(rate)
      network.is_route(best, trip.destination)
        and network.is_best(best, trip.destination, rate)
        and network.line(best) == Choice.best(trip, rate)
    }
  } by {
    best_is_real(trip, rate)
  }
}

// The envelope has the first so many winners, and so has the best cost as far as they go.
spec fn Trip.has_winners(self, envelope: Envelope, count: Int) -> Bool {
  listing = @atlas.winners_from(@destination, 0)
  last = listing.get(count - 1)
    else return envelope.last_rate() is none and envelope.most == Cost {}
  envelope.last_rate() == last.rates.low
    and envelope.most == Cost { money: last.route.cost.money, time: listing[0].route.cost.time }
    and every rate: Rate {
      if @atlas.range().has(rate) and (rate.is_below(last.rates.high) or count == listing.size) {
        envelope.line(rate) == Choice.best(self, rate)
      }
    }
}

proof fn gains_winner(trip: Trip, before: Envelope, after: Envelope, at: Int) {
  spec listing = trip.atlas.winners_from(trip.destination, 0)

  require 0 <= at < listing.size, trip.has_winners(before, at)
  require after.extends(before, listing[at].rates.low, listing[at].route.cost)

  claim trip.has_winners(after, at + 1)

  lists_winners(trip.atlas, trip.destination, 0)
  prove trip.atlas.is_cost_in_trees(listing[at], trip.destination)
}

// A stage's winner is best at both ends of that stage.
proof fn stage_is_best(trip: Trip, stage: Int, rate: Rate) {
  spec history = trip.atlas.history

  require 0 <= stage < history.trees.size
  require rate == history.start(stage) or rate == history.start(stage + 1)

  claim any cost: Cost {
    loss.is_best(trip, cost.line(), rate) and cost.time == trip.line_in(stage).time
  }

  winner = trip.atlas.winner_in(trip.destination, stage)
  best_is_real(trip, rate)
  route_never_undercuts(trip, winner.edges)
  prove loss.is_best(trip, winner.cost.line(), rate)
}

proof fn turns_at_stage(trip: Trip, time: Int, stage: Int) {
  spec history = trip.atlas.history
  spec rate = history.start(stage)

  require 0 <= stage <= history.trees.size
  require stage == 0 or trip.line_in(stage - 1).time > time
  require stage == history.trees.size or trip.line_in(stage).time <= time

  claim is_turning_point(trip, time, rate)

  if stage > 0 { stage_is_best(trip, stage - 1, rate) }
  if stage < history.trees.size { stage_is_best(trip, stage, rate) }
}

// A route is best just where its loss is 0.
proof fn best_is_lossless(trip: Trip, chosen: [Int]) {
  spec network = trip.atlas.network

  require network.is_route(chosen, trip.destination), network.is_cost(chosen, trip.cost)

  claim every rate: Rate {
    if trip.atlas.range().has(rate) {
      scaled_loss(trip, rate) >= 0
        and (scaled_loss(trip, rate) == 0) == network.is_best(chosen, trip.destination, rate)
    }
  } by {
    best_is_real(trip, rate)
    route_never_undercuts(trip, chosen)
  }
}

proof fn one_answer<C: Choice>(choice: C, allowance: Int, a: Interval?, b: Interval?) {
  require is_within(choice, allowance, a), is_within(choice, allowance, b)

  claim a == b

  if a is some(first) { prove first.has(first.low) and first.has(first.high) }
  if b is some(second) { prove second.has(second.low) and second.has(second.high) }
  if a is some(first) and b is some(second) {
    same_rates_are_equal(first.low, second.low)
    same_rates_are_equal(first.high, second.high)
  }
}
