part of bestroute

proof fn room_for_all(survey: Survey, trip: Trip, most: Cost, travelers: Int) {
  require travelers >= 0, most.line() == trip.most_until(trip.atlas.history.last_stage())

  spec counted = survey.counted_with(trip, travelers)

  claim survey.chosen.money + travelers * trip.cost.money <= counted.money
  claim survey.chosen.time + travelers * trip.cost.time <= counted.time
  claim survey.best.most().plus(most.line().times(travelers)).is_within(counted)
}

// Routes that are best for each of the trips are best for them all together.
proof fn stays_sound(survey: Survey, trip: Trip, travelers: Int) {
  require is_sound(trip), trip.atlas.range() == survey.range, travelers >= 0

  spec range = survey.range
  spec chosen = survey.chosen.line().plus(trip.cost.line().times(travelers))

  claim every rate: Rate {
    if range.has(rate) {
      best = survey.best_with(trip, travelers, rate).at(rate)
      best <= chosen.at(rate)
        and chosen.at(rate) - best
          == scaled_loss(survey, rate) + travelers * scaled_loss(trip, rate)
    }
  } by {
    totals_scale(survey.best.line(rate), Choice.best(trip, rate), travelers, rate)
    totals_scale(survey.chosen.line(), trip.cost.line(), travelers, rate)
  }

  claim every other: Rate {
    if range.has(other) {
      every rate: Rate {
        if range.has(rate) {
          survey.best_with(trip, travelers, rate).at(rate)
            <= survey.best_with(trip, travelers, other).at(rate)
        }
      }
    }
  } by {
    prove every rate: Rate {
      if range.has(rate) {
        survey.best_with(trip, travelers, rate).at(rate)
          <= survey.best_with(trip, travelers, other).at(rate)
      }
    } by {
      totals_scale(survey.best.line(rate), Choice.best(trip, rate), travelers, rate)
      totals_scale(survey.best.line(other), Choice.best(trip, other), travelers, rate)
      prove Choice.best(trip, rate).at(rate) <= Choice.best(trip, other).at(rate)
    }
  }
}

spec fn Survey.best_with(self, trip: Trip, travelers: Int, rate: Rate) -> Line {
  @best.line(rate).plus(Choice.best(trip, rate).times(travelers))
}

// A survey's best routes are best in any part of its range. If it counts no money and no time, then
// all its costs are 0, even outside its range.
proof fn is_sound_within(survey: Survey, range: Interval) {
  require survey.counted == Cost {}
    or (survey.range.has(range.low) and survey.range.has(range.high))

  claim every rate: Rate {
    if range.has(rate) and not survey.range.has(rate) { survey.counted == Cost {} }
  }

  claim every rate: Rate {
    if survey.counted == Cost {} { survey.best.line(rate) == survey.chosen.line() }
  } by {
    prove survey.best.at(rate).line().is_within(survey.counted.line())
  }

  claim survey.is_sound_in(range)
}

// Routes that are best for each of two surveys are best for both together.
proof fn pool_is_sound(first: Survey, second: Survey) {
  spec range = first.range
  spec chosen = first.chosen.line().plus(second.chosen.line())

  require second.is_sound_in(range)

  claim every rate: Rate {
    if range.has(rate) {
      best = first.best_with_survey(second, rate).at(rate)
      best <= chosen.at(rate)
        and chosen.at(rate) - best == scaled_loss(first, rate) + scaled_loss(second, rate)
    }
  } by {
    totals_add(first.best.line(rate), second.best.line(rate), rate)
    prove if range.has(rate) {
      scaled_loss(first, rate) >= 0 and scaled_loss(second, rate) >= 0
    }
  }

  claim every other: Rate {
    if range.has(other) {
      every rate: Rate {
        if range.has(rate) {
          first.best_with_survey(second, rate).at(rate)
            <= first.best_with_survey(second, other).at(rate)
        }
      }
    }
  }
}

// Like `is_sound`, but for another range than its own.
spec fn Survey.is_sound_in(self, range: Interval) -> Bool {
  every rate: Rate {
    if range.has(rate) {
      scaled_loss(self, rate) >= 0 and every other: Rate {
        if range.has(other) { @best.line(rate).at(rate) <= @best.line(other).at(rate) }
      }
    }
  }
}

spec fn Survey.best_with_survey(self, other: Survey, rate: Rate) -> Line {
  @best.line(rate).plus(other.best.line(rate))
}

proof fn one_loss(survey: Survey, rate: Rate, a: Fraction, b: Fraction) {
  require is_loss(survey, rate, a), is_loss(survey, rate, b)

  claim a == b

  prove a.numerator * b.denominator * rate.denominator
    == b.numerator * a.denominator * rate.denominator

  same_totals_are_equal(a, b)
}

proof fn one_closest(survey: Survey, a: Closest, b: Closest) {
  require is_closest(survey, a), is_closest(survey, b)

  claim a == b

  prove a.rates.has(a.rates.low) and a.rates.has(a.rates.high)
  prove b.rates.has(b.rates.low) and b.rates.has(b.rates.high)

  is_least(survey, a, b.rates.low, b.loss)
  is_least(survey, b, a.rates.low, a.loss)
  same_totals_are_equal(a.loss, b.loss)
  same_rates_are_equal(a.rates.low, b.rates.low)
  same_rates_are_equal(a.rates.high, b.rates.high)
}

proof fn is_least(survey: Survey, closest: Closest, rate: Rate, loss: Fraction) {
  require is_closest(survey, closest), survey.range.has(rate), is_loss(survey, rate, loss)

  spec least = closest.loss

  claim least.numerator * loss.denominator <= loss.numerator * least.denominator
}
