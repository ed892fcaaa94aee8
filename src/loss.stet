// How much more a choice of routes costs than the best ones do, as the rate varies.
import ./cost as costs { Cost, Fraction }
import ./problem { Problem }
import ./rate { Interval, Rate }

// The route that one traveler chose, or those of many travelers added together.
pub trait Choice {
  range(self) -> Interval
  chosen(self) -> Cost

  // The cost of the best routes to the same places, at a rate in the range.
  best_at(self, rate: Rate) -> Cost
}

pub fn loss_at<C: Choice>(choice: C, rate: Rate) -> Fraction fails Problem {
  if not choice.range().has(rate) { fail Problem.rate_out_of_range }
  costs.fraction(choice.chosen().scaled(rate) - choice.best_at(rate).scaled(rate), rate.denominator)
}
