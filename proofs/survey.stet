// Lemmas for survey.stet.
part of bestroute

// Routes that are best for a survey, and for a trip or a second survey, are best for them together.
proof fn stays_sound<C: Choice>(survey: Survey, other: C, count: Int) {
  spec range = survey.range
  spec chosen = survey.tally.chosen.line().plus(other.chosen().line().times(count))

  require is_sound(other), knows_losses(other, range), count >= 0

  claim every rate: Rate {
    if range.has(rate) {
      best = survey.best_with(other, count, rate).at(rate)
      best <= chosen.at(rate)
        and chosen.at(rate) - best == scaled_loss(survey, rate) + count * scaled_loss(other, rate)
    }
  } by {
    totals_scale(survey.best.line(rate), other.best(rate), count, rate)
    totals_scale(survey.tally.chosen.line(), other.chosen().line(), count, rate)
  }

  claim every rival: Rate {
    if range.has(rival) {
      every rate: Rate {
        if range.has(rate) {
          survey.best_with(other, count, rate).at(rate)
            <= survey.best_with(other, count, rival).at(rate)
        }
      }
    }
  } by {
    prove every rate: Rate {
      if range.has(rate) {
        survey.best_with(other, count, rate).at(rate)
          <= survey.best_with(other, count, rival).at(rate)
      }
    } by {
      totals_scale(survey.best.line(rate), other.best(rate), count, rate)
      totals_scale(survey.best.line(rival), other.best(rival), count, rate)
      prove other.best(rate).at(rate) <= other.best(rival).at(rate)
    }
  }
}

spec fn Survey.best_with<C: Choice>(self, other: C, count: Int, rate: Rate) -> Line {
  @best.line(rate).plus(other.best(rate).times(count))
}

// Its own range covers this one, or else its chosen routes are the best at every rate.
spec fn knows_losses<C: Choice>(choice: C, range: Interval) -> Bool {
  (every rate: Rate {
    if range.has(rate) { choice.range().has(rate) }
  }) or every rate: Rate { choice.best(rate) == choice.chosen().line() }
}

// If a survey counts no money and no time, then all its costs are 0, even outside its range.
proof fn knows_range(survey: Survey, range: Interval) {
  spec is_free = survey.tally.counted == Cost {}

  require is_free or (survey.range.has(range.low) and survey.range.has(range.high))

  claim every rate: Rate {
    if range.has(rate) and not survey.range.has(rate) { is_free }
  }

  claim every rate: Rate {
    if is_free { survey.best.line(rate) == survey.tally.chosen.line() }
  } by {
    prove survey.best.at(rate).line().is_within(survey.tally.counted.line())
  }

  claim knows_losses(survey, range)
}

proof fn one_loss(survey: Survey, rate: Rate, a: Fraction, b: Fraction) {
  require is_loss(survey, rate, a), is_loss(survey, rate, b)

  claim a == b

  prove a.numerator * b.denominator * rate.denominator
    == b.numerator * a.denominator * rate.denominator

  same_totals_are_equal(a, b)
}

proof fn one_closest(survey: Survey, a: Closest, b: Closest) {
  require is_closest(survey, a), is_closest(survey, b)

  claim a == b

  prove a.rates.has(a.rates.low) and a.rates.has(a.rates.high)
  prove b.rates.has(b.rates.low) and b.rates.has(b.rates.high)

  is_least(survey, a, b.rates.low, b.loss)
  is_least(survey, b, a.rates.low, a.loss)
  same_totals_are_equal(a.loss, b.loss)
  same_rates_are_equal(a.rates.low, b.rates.low)
  same_rates_are_equal(a.rates.high, b.rates.high)
}

proof fn is_least(survey: Survey, closest: Closest, rate: Rate, loss: Fraction) {
  require is_closest(survey, closest), survey.range.has(rate), is_loss(survey, rate, loss)

  spec least = closest.loss

  claim least.numerator * loss.denominator <= loss.numerator * least.denominator
}
