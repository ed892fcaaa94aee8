part of bestroute

// A trip's best cost is that of a real route, which no other route undercuts.
proof fn best_is_real(trip: Trip, rate: Rate) {
  spec network = trip.atlas.network
  spec history = trip.atlas.history
  spec route = trip.best_route(rate)

  require history.range.has(rate)

  claim network.is_route(route, trip.destination) and network.line(route) == Choice.best(trip, rate)
  claim network.is_best(route, trip.destination, rate)
    and trip.atlas.history.trees[history.stage_at(rate)].is_best(network, rate)
  claim route.size <= network.links.size and every edge in route { 0 <= edge < network.links.size }

  stage = history.stage_at(rate)
  stays_best(history.trees[stage], network, history.start(stage), rate, history.start(stage + 1))
  has_best_route(history.trees[stage], network, rate, trip.destination)
  route_is_real(history.trees[stage], network, trip.destination)
}

proof fn route_never_undercuts(trip: Trip, edges: [Int]) {
  require trip.atlas.network.is_route(edges, trip.destination)

  claim never_undercuts(trip, trip.atlas.network.line(edges))

  prove every rate: Rate {
    if trip.atlas.range().has(rate) {
      Choice.best(trip, rate).at(rate) <= trip.atlas.network.line(edges).at(rate)
    }
  } by {
    history = trip.atlas.history
    best_is_real(trip, rate)
    no_route_undercuts(
      history.trees[history.stage_at(rate)],
      trip.atlas.network,
      rate,
      edges,
      trip.destination,
    )
  }
}

proof fn trip_is_sound(trip: Trip, chosen: [Int]) {
  spec network = trip.atlas.network
  spec history = trip.atlas.history

  require network.is_route(chosen, trip.destination), network.is_cost(chosen, trip.cost)

  claim is_sound(trip)

  route_never_undercuts(trip, chosen)
  prove every rate: Rate {
    if history.range.has(rate) { never_undercuts(trip, Choice.best(trip, rate)) }
  } by {
    best_is_real(trip, rate)
  }
}

proof fn loss_is_real(trip: Trip, chosen: [Int]) {
  spec network = trip.atlas.network

  require network.is_cost(chosen, trip.cost)

  claim trip.loses_to_best_route(chosen)

  prove every rate: Rate {
    if trip.atlas.range().has(rate) {
      best = trip.best_route(rate)
      network.is_route(best, trip.destination)
        and network.is_best(best, trip.destination, rate)
        and network.line(best) == Choice.best(trip, rate)
    }
  } by {
    best_is_real(trip, rate)
  }
}

// A route is best just where its loss is 0.
proof fn explanation_is_within(trip: Trip, chosen: List<Int>, rates: Interval?) {
  spec network = trip.atlas.network

  require network.is_route(chosen, trip.destination), network.is_cost(chosen, trip.cost)
  require trip.atlas.explains(rates, chosen, trip.destination)

  claim is_within(trip, 0, rates)

  prove every rate: Rate {
    if trip.atlas.range().has(rate) {
      scaled_loss(trip, rate) >= 0
        and (scaled_loss(trip, rate) == 0) == network.is_best(chosen, trip.destination, rate)
    }
  } by {
    best_is_real(trip, rate)
    route_never_undercuts(trip, chosen)
  }
}

proof fn one_answer(trip: Trip, allowance: Int, a: Interval?, b: Interval?) {
  require is_within(trip, allowance, a), is_within(trip, allowance, b)

  claim a == b

  if a is some(first) { prove first.has(first.low) and first.has(first.high) }
  if b is some(second) { prove second.has(second.low) and second.has(second.high) }
  if a is some(first) and b is some(second) {
    same_rates_are_equal(first.low, second.low)
    same_rates_are_equal(first.high, second.high)
  }
}

proof fn room_for_all(survey: Survey, trip: Trip, most: Cost, travelers: Int) {
  require travelers >= 0, most.line() == trip.most_until(trip.atlas.history.last_stage())

  spec counted = survey.counted_with(trip, travelers)

  claim survey.chosen.money + travelers * trip.cost.money <= counted.money
  claim survey.chosen.time + travelers * trip.cost.time <= counted.time
  claim survey.best.most().plus(most.line().times(travelers)).is_within(counted)
}

// Routes that are best for each of the trips are best for them all together.
proof fn stays_sound(survey: Survey, trip: Trip, travelers: Int) {
  require is_sound(trip), trip.atlas.range() == survey.range, travelers >= 0

  spec range = survey.range
  spec chosen = survey.chosen.line().plus(trip.cost.line().times(travelers))

  claim every rate: Rate {
    if range.has(rate) {
      best = survey.best_with(trip, travelers, rate).at(rate)
      best <= chosen.at(rate)
        and chosen.at(rate) - best
          == scaled_loss(survey, rate) + travelers * scaled_loss(trip, rate)
    }
  } by {
    totals_scale(survey.best.line(rate), Choice.best(trip, rate), travelers, rate)
    totals_scale(survey.chosen.line(), trip.cost.line(), travelers, rate)
  }

  claim every other: Rate {
    if range.has(other) {
      every rate: Rate {
        if range.has(rate) {
          survey.best_with(trip, travelers, rate).at(rate)
            <= survey.best_with(trip, travelers, other).at(rate)
        }
      }
    }
  } by {
    prove every rate: Rate {
      if range.has(rate) {
        survey.best_with(trip, travelers, rate).at(rate)
          <= survey.best_with(trip, travelers, other).at(rate)
      }
    } by {
      totals_scale(survey.best.line(rate), Choice.best(trip, rate), travelers, rate)
      totals_scale(survey.best.line(other), Choice.best(trip, other), travelers, rate)
      prove Choice.best(trip, rate).at(rate) <= Choice.best(trip, other).at(rate)
    }
  }
}

spec fn Survey.best_with(self, trip: Trip, travelers: Int, rate: Rate) -> Line {
  @best.line(rate).plus(Choice.best(trip, rate).times(travelers))
}
