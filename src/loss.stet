// How much more a choice of routes costs than the best ones do, as the rate varies.
//
// The best routes get faster as the rate rises. So the loss falls while they're slower than the
// chosen ones, and rises once they're faster.
import ./cost as costs { Cost, Fraction, break_even }
import ./problem { Problem }
import ./rate { Interval, Rate }

// The route that one traveler chose, or those of many travelers added together.
pub trait Choice {
  range(self) -> Interval
  chosen(self) -> Cost

  // The cost of the best routes to the same places, at a rate in the range.
  best_at(self, rate: Rate) -> Cost
}

// All the rates at which a loss is least, and that loss.
pub data Closest { rates: Interval, loss: Fraction }

// A rate, and the cost of some best routes there.
data Sample { rate: Rate, best: Cost }

pub fn loss_at<C: Choice>(choice: C, rate: Rate) -> Fraction fails Problem {
  if not choice.range().has(rate) { fail Problem.rate_out_of_range }
  sample(choice, rate).loss(choice.chosen())
}

pub fn closest_rates<C: Choice>(choice: C) -> Closest {
  low = first_within(choice, choice.chosen().time)
  high = first_within(choice, choice.chosen().time - 1)
  rates = Interval(low.rate, high.rate) catch _ { panic("the best routes only get faster") }
  Closest { rates, loss: low.loss(choice.chosen()) }
}

// The lowest rate whose best routes take at most this much time, or else the end of the range.
fn first_within<C: Choice>(choice: C, time: Int) -> Sample {
  low = sample(choice, choice.range().low)
  if low.best.time <= time { return low }
  high = sample(choice, choice.range().high)
  if high.best.time > time { return high }
  (_, past) = narrow(choice, low, high, each => each.best.time <= time)
  past
}

// Closes in on the place between two samples where `is_past` becomes true. Returns a sample from
// each side of it, which have either the same rate or the same best cost.
//
// It only looks where two best costs break even, so it needs no list of the breakpoints. A round
// leaves at most a quarter of the area in which other best costs could lie, so there are at most
// about 64.
fn narrow<C: Choice>(
  choice: C,
  low: Sample,
  high: Sample,
  is_past: pure fn(Sample) -> Bool,
) -> (Sample, Sample) {
  var left = low, right = high
  while left.best.time > right.best.time {
    middle = sample(choice, break_even(right.best, left.best))
    if not middle.best.is_cheaper(left.best, middle.rate) {
      // Nothing wins between the two, so this is their breakpoint.
      below = Sample { ..left, rate: middle.rate }
      above = Sample { ..right, rate: middle.rate }
      if is_past(below) { return (left, below) }
      return if is_past(above) { (below, above) } else { (above, right) }
    }

    if is_past(middle) { right = middle } else { left = middle }
  }

  (left, right)
}

fn sample<C: Choice>(choice: C, rate: Rate) -> Sample {
  Sample { rate, best: choice.best_at(rate) }
}

fn Sample.loss(self, chosen: Cost) -> Fraction {
  costs.fraction(chosen.scaled(@rate) - @best.scaled(@rate), @rate.denominator)
}
