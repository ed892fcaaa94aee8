// Fits one rate to the routes of many travelers. A survey's loss is the sum of all their losses.
part of bestroute

// It only keeps sums of costs, and no atlas or route.
pub type Survey {
  range: Interval,
  tally: Tally = Tally {},
  // What the best routes of all the travelers cost at each rate.
  best: EnvelopeSum = EnvelopeSum(),
}
  claim @best.most().is_within(@tally.counted.line())
  claim is_sound(self)

// A survey with no trips, for sweeps of this range.
pub fn Survey.new(range: Interval) -> Survey {
  claim result.range == range and result.tally.travelers == 0 and result.tally.counted == Cost {}
  claim every rate: Rate { scaled_loss(result, rate) == 0 }

  Survey { range }
}

// Adds a route from an atlas's source that some travelers took. The route is given as it is to
// `explain`. If the trip is refused, the survey stays as it was.
//
// A survey's travelers, money and time each have to fit in an Int. A traveler counts the most money
// of their own route and the winners listed for their destination, and likewise the most time.
pub fn Survey.add(edit self, atlas: Atlas, chosen: [Int], travelers: Int = 1) fails Problem {
  claim if succeeds { (old self).accepts(atlas.trip(chosen), travelers) }
  claim if fails and atlas.trip(chosen) returns trip { not (old self).accepts(trip, travelers) }
  claim if fails { identical(self, old self) }
  claim if succeeds {
    @range == old @range
      and @tally.adds(old @tally, travelers, atlas.trip(chosen).counted(travelers))
  }

  // The loss grows by that of each traveler.
  claim if succeeds {
    every rate: Rate {
      if @range.has(rate) {
        scaled_loss(self, rate)
          == scaled_loss(old self, rate) + travelers * scaled_loss(atlas.trip(chosen), rate)
      }
    }
  }

  trip = atlas.trip(chosen)
  if travelers < 1 { fail :too_few_travelers(travelers) }
  if atlas.range() != @range { fail :different_range }

  winners = trip.winners()
  counted = Cost {
    money: max(trip.cost.money, winners.most.money),
    time: max(trip.cost.time, winners.most.time),
  }

  proof stays_sound(self, trip, travelers)
  @tally = @tally.plus(Tally { travelers: 1, chosen: trip.cost, counted }, travelers)
  @best.add(winners.times(travelers))
  prove every rate: Rate {
    if @range.has(rate) {
      @best.line(rate) == (old self).best_with(trip, travelers, rate)
    }
  }
}

// Adds all of another survey's travelers, with the money and the time that they counted there. This
// survey keeps its range. If the pooling is refused, it stays as it was.
//
// A survey doesn't know its losses outside its range, so the other's has to cover this one's. That
// isn't needed if it's empty or its routes cost nothing, since it then loses 0 at every rate.
pub fn Survey.pool(edit self, other: Survey) fails Problem {
  claim succeeds == (old self).can_pool(other)
  claim if fails { identical(self, old self) }
  claim if succeeds {
    @range == old @range
      and @tally.adds(old @tally, other.tally.travelers, other.tally.counted.line())
  }

  // The loss grows by the other's.
  claim if succeeds {
    every rate: Rate {
      if @range.has(rate) {
        scaled_loss(self, rate) == scaled_loss(old self, rate) + scaled_loss(other, rate)
      }
    }
  }

  // It never relies on best routes that weren't swept. A route that costs nothing is always best.
  claim if succeeds {
    every rate: Rate {
      if @range.has(rate) and not other.range.has(rate) {
        other.tally.chosen == Cost {} and scaled_loss(self, rate) == scaled_loss(old self, rate)
      }
    }
  }

  is_covered = other.range.has(@range.low) and other.range.has(@range.high)
  if not is_covered and other.tally.counted != Cost {} { fail :range_not_covered }

  proof knows_range(other, @range)
  proof stays_sound(self, other, 1)
  @tally = @tally.plus(other.tally, 1)
  @best.add_all(other.best)
  prove every rate: Rate { @best.line(rate) == (old self).best_with(other, 1, rate) }
}

// The range that it was made with. No trip or pooling changes that.
pub fn Survey.range(self) -> Interval { @range }

pub fn Survey.traveler_count(self) -> Int { @tally.travelers }

// What all the travelers lose at a rate.
pub fn Survey.loss_at(self, rate: Rate) -> Fraction fails Problem {
  claim succeeds == @range.has(rate)
  claim if succeeds { is_loss(self, rate, result) }

  loss.loss_at(self, rate)
}

// All the rates in the range at which the survey's loss is least, and that loss.
pub fn Survey.closest_rates(self) -> Closest {
  claim is_closest(self, result)

  loss.closest_rates(self)
}

// All the rates in the range at which the travelers together lose at most this much money, or none
// if there are no such rates. It's refused if an end of the interval is too large to be a Rate.
pub fn Survey.rates_within(self, allowance: Int) -> Interval? fails Problem {
  claim if succeeds { allowance >= 0 and is_within(self, allowance, result) }
  claim if fails { allowance < 0 or has_no_exact_answer(self, allowance) }

  loss.rates_within(self, allowance)
}

// The answers depend only on the range and the losses. Trips and poolings just add to the losses,
// so their order changes no answer.
pub proof fn same_losses_same_answers(a: Survey, b: Survey, rate: Rate, allowance: Int) {
  require a.range == b.range
  require every each: Rate {
    if a.range.has(each) { scaled_loss(a, each) == scaled_loss(b, each) }
  }

  claim (a.loss_at(rate) succeeds) == (b.loss_at(rate) succeeds)
  claim if a.loss_at(rate) returns loss { b.loss_at(rate) == loss }
  claim a.closest_rates() == b.closest_rates()
  claim (a.rates_within(allowance) succeeds) == (b.rates_within(allowance) succeeds)
  claim if a.rates_within(allowance) returns rates { b.rates_within(allowance) == rates }

  if a.loss_at(rate) returns first and b.loss_at(rate) returns second {
    one_loss(a, rate, first, second)
  }

  prove is_closest(a, b.closest_rates())
  one_closest(a, a.closest_rates(), b.closest_rates())
  prove every answer: Interval? {
    is_within(a, allowance, answer) == is_within(b, allowance, answer)
  }

  if a.rates_within(allowance) returns first and b.rates_within(allowance) returns second {
    one_answer(a, allowance, first, second)
  }
}

Survey is Choice {
  fn range(self) -> Interval { @range }

  fn chosen(self) -> Cost { @tally.chosen }

  fn best_at(self, rate: Rate) -> Cost { @best.at(rate) }

  spec fn best(self, rate: Rate) -> Line { @best.line(rate) }
}

// The totals that a survey's limits apply to.
type Tally {
  travelers: Amount = 0,
  // What the travelers' own routes cost.
  chosen: Cost = Cost {},
  // The money and the time that they count. Neither their routes nor the best ones cost more.
  counted: Cost = Cost {},
}
  claim @chosen.line().is_within(@counted.line())
  claim if @travelers == 0 { @counted == Cost {} }

// This tally with another added so many times. It's refused if it would be over a limit.
fn Tally.plus(self, other: Tally, count: Positive) -> Tally fails Problem {
  spec travelers = other.travelers * count
  spec counted = other.counted.line().times(count)

  claim succeeds == @has_room(travelers, counted)
  claim if succeeds {
    result.adds(self, travelers, counted)
      and result.chosen.line() == @chosen.line().plus(other.chosen.line().times(count))
  }

  Tally {
    travelers: within_limit(@travelers, other.travelers, count),
    counted: Cost {
      money: within_limit(@counted.money, other.counted.money, count),
      time: within_limit(@counted.time, other.counted.time, count),
    },
    chosen: added(@chosen, times(other.chosen, count)),
  }
}

fn within_limit(total: Amount, each: Amount, count: Positive) -> Amount fails Problem {
  Amount.of(i128(each) * count + total) else fail :survey_too_large
}

// The terms in which the claims above are written.

spec fn Survey.accepts(self, trip: Trip, travelers: Int) -> Bool {
  travelers >= 1
    and trip.atlas.range() == @range
    and @tally.has_room(travelers, trip.counted(travelers))
}

spec fn Survey.can_pool(self, other: Survey) -> Bool {
  is_covered = every rate: Rate {
    if @range.has(rate) { other.range.has(rate) }
  }

  (is_covered or other.tally.counted == Cost {})
    and @tally.has_room(other.tally.travelers, other.tally.counted.line())
}

// The money and the time that so many travelers on this trip count toward the limits.
spec fn Trip.counted(self, travelers: Int) -> Line {
  most = @most_until(@atlas.history.last_stage())
  Line { money: max(@cost.money, most.money), time: max(@cost.time, most.time) }.times(travelers)
}

spec fn Tally.has_room(self, travelers: Int, counted: Line) -> Bool {
  @travelers + travelers <= Int.max_value() and @counted.line().plus(counted).fits()
}

// It has these travelers, and this money and time, on top of what it had before.
spec fn Tally.adds(self, before: Tally, travelers: Int, counted: Line) -> Bool {
  @travelers == before.travelers + travelers
    and @counted.line() == before.counted.line().plus(counted)
}
