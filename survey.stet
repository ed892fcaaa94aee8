// Fits one rate to the routes of many travelers. A survey's loss is the sum of all their losses.
part of bestroute

// It only keeps sums of costs, and no atlas or route.
pub type Survey {
  range: Interval,
  travelers: Amount = 0,
  // What all the travelers' routes cost, and what the best ones do at each rate.
  chosen: Cost = Cost {},
  best: EnvelopeSum = EnvelopeSum(),
  // The money and the time that count toward the limit. Neither of those costs is ever above it.
  counted: Cost = Cost {},
}

// A survey with no trips, for sweeps of this range.
pub fn Survey.new(range: Interval) -> Survey { Survey { range } }

// Adds a route from an atlas's source that some travelers took. The route is given as it is to
// `explain`. If the trip is refused, the survey stays as it was.
//
// A survey's travelers, money and time each have to fit in an Int. A traveler counts the most money
// of their own route and the winners listed for their destination, and likewise the most time.
pub fn Survey.add(edit self, atlas: Atlas, chosen: [Int], travelers: Int = 1) fails Problem {
  trip = atlas.trip(chosen)
  if travelers < 1 { fail :too_few_travelers(travelers) }
  if atlas.range() != @range { fail :different_range }

  winners = trip.winners()
  count = within_limit(@travelers, travelers, 1)
  money = within_limit(@counted.money, travelers, max(trip.cost.money, winners.most.money))
  time = within_limit(@counted.time, travelers, max(trip.cost.time, winners.most.time))

  @travelers = count
  @counted = Cost { money, time }
  @chosen.money += travelers * trip.cost.money
  @chosen.time += travelers * trip.cost.time
  @best.add(winners.times(travelers))
}

pub fn Survey.traveler_count(self) -> Int { @travelers }

// What all the travelers lose at a rate.
pub fn Survey.loss_at(self, rate: Rate) -> Fraction fails Problem { loss.loss_at(self, rate) }

// All the rates in the range at which the survey's loss is least, and that loss.
pub fn Survey.closest_rates(self) -> Closest { loss.closest_rates(self) }

// All the rates in the range at which the travelers together lose at most this much money, or none
// if there are no such rates. It's refused if an end of the interval is too large to be a Rate.
pub fn Survey.rates_within(self, allowance: Int) -> Interval? fails Problem {
  loss.rates_within(self, allowance)
}

Survey is Choice {
  fn range(self) -> Interval { @range }

  fn chosen(self) -> Cost { @chosen }

  fn best_at(self, rate: Rate) -> Cost { @best.at(rate) }
}

// Adds an amount to a total for each traveler.
fn within_limit(total: Amount, travelers: Positive, each: Amount) -> Amount fails Problem {
  Amount.of(i128(travelers) * each + total) else fail :survey_too_large
}
