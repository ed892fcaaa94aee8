// How much more a choice of routes costs than the best ones do, as the rate varies.
//
// The best routes get faster as the rate rises. So the loss falls while they're slower than the
// chosen ones, and rises once they're faster.
import ./cost as costs { Cost, Fraction, break_even }
import ./problem { Problem }
import ./rate { Amount, Interval, Rate }

// The route that one traveler chose, or those of many travelers added together.
pub trait Choice {
  range(self) -> Interval
  chosen(self) -> Cost

  // The cost of the best routes to the same places, at a rate in the range.
  best_at(self, rate: Rate) -> Cost
}

// All the rates at which a loss is least, and that loss.
pub data Closest { rates: Interval, loss: Fraction }

// A rate, and the cost of some best routes there.
data Sample { rate: Rate, best: Cost }

pub fn loss_at<C: Choice>(choice: C, rate: Rate) -> Fraction fails Problem {
  if not choice.range().has(rate) { fail Problem.rate_out_of_range }
  sample(choice, rate).loss(choice.chosen())
}

pub fn closest_rates<C: Choice>(choice: C) -> Closest {
  low = first_within(choice, choice.chosen().time)
  high = first_within(choice, choice.chosen().time - 1)
  rates = Interval(low.rate, high.rate) catch _ { panic("the best routes only get faster") }
  Closest { rates, loss: low.loss(choice.chosen()) }
}

pub fn rates_within<C: Choice>(choice: C, allowance: Int) -> Interval? fails Problem {
  if allowance < 0 { fail Problem.negative_allowance(allowance) }
  least = first_within(choice, choice.chosen().time)
  if not least.is_allowed(choice.chosen(), allowance) { return none }
  Interval(lowest_allowed(choice, least, allowance), highest_allowed(choice, least, allowance))
}

// Goes down from a rate that's within the allowance, to the last that is.
fn lowest_allowed<C: Choice>(choice: C, inside: Sample, allowance: Amount) -> Rate fails Problem {
  chosen = choice.chosen()
  low = sample(choice, choice.range().low)
  if low.is_allowed(chosen, allowance) { return low.rate }
  (outside, _) = narrow(choice, low, inside, each => each.is_allowed(chosen, allowance))
  rate_of_loss(chosen, outside.best, allowance)
}

// Goes up from a rate that's within the allowance, to the last that is.
fn highest_allowed<C: Choice>(choice: C, inside: Sample, allowance: Amount) -> Rate fails Problem {
  chosen = choice.chosen()
  high = sample(choice, choice.range().high)
  if high.is_allowed(chosen, allowance) { return high.rate }
  (_, outside) = narrow(choice, inside, high, each => not each.is_allowed(chosen, allowance))
  rate_of_loss(chosen, outside.best, allowance)
}

// The rate at which the chosen cost is just this much above another. There has to be one.
fn rate_of_loss(chosen: Cost, best: Cost, loss: Amount) -> Rate fails Problem {
  money = i128(loss) + best.money - chosen.money
  time = chosen.time - best.time
  exact = costs.fraction(money.abs(), time.abs())
  Rate(Int.of(exact.numerator) else fail Problem.rate_too_large, exact.denominator)
}

// The lowest rate whose best routes take at most this much time, or else the end of the range.
fn first_within<C: Choice>(choice: C, time: Int) -> Sample {
  low = sample(choice, choice.range().low)
  if low.best.time <= time { return low }
  high = sample(choice, choice.range().high)
  if high.best.time > time { return high }
  (_, past) = narrow(choice, low, high, each => each.best.time <= time)
  past
}

// Closes in on the place between two samples where `is_past` becomes true. Returns a sample from
// each side of it, which have either the same rate or the same best cost.
//
// It only looks where two best costs break even, so it needs no list of the breakpoints. A round
// leaves at most a quarter of the area in which other best costs could lie, so there are at most
// about 64.
fn narrow<C: Choice>(
  choice: C,
  low: Sample,
  high: Sample,
  is_past: pure fn(Sample) -> Bool,
) -> (Sample, Sample) {
  var left = low, right = high
  while left.best.time > right.best.time {
    middle = sample(choice, break_even(right.best, left.best))
    if not middle.best.is_cheaper(left.best, middle.rate) {
      // Nothing wins between the two, so this is their breakpoint.
      below = Sample { ..left, rate: middle.rate }
      above = Sample { ..right, rate: middle.rate }
      if is_past(below) { return (left, below) }
      return if is_past(above) { (below, above) } else { (above, right) }
    }

    if is_past(middle) { right = middle } else { left = middle }
  }

  (left, right)
}

fn sample<C: Choice>(choice: C, rate: Rate) -> Sample {
  Sample { rate, best: choice.best_at(rate) }
}

fn Sample.loss(self, chosen: Cost) -> Fraction {
  costs.fraction(chosen.scaled(@rate) - @best.scaled(@rate), @rate.denominator)
}

fn Sample.is_allowed(self, chosen: Cost, allowance: Amount) -> Bool {
  chosen.scaled(@rate) - @best.scaled(@rate) <= i128(allowance) * @rate.denominator
}
