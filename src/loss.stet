// How much more a choice of routes costs than the best ones do, as the rate varies.
//
// The best routes get faster as the rate rises. So the loss falls while they're slower than the
// chosen ones, and rises once they're faster.
part proofs/loss

import ../problem { Problem }
import ./cost as costs { Cost, Fraction, break_even }
import ./divisors { lowest_terms_are_unique }
import ./line { Line, cheap_between, faster_gains }
import ./rate { Amount, Interval, Rate, order_is_transitive, same_rates_are_equal }

// The route that one traveler chose, or those of many travelers added together.
pub trait Choice {
  range(self) -> Interval
  chosen(self) -> Cost

  // The cost of the best routes to the same places, at a rate in the range.
  best_at(self, rate: Rate) -> Cost
    claim result.line() == @best(rate)

  spec best(self, rate: Rate) -> Line
}

// All the rates at which a loss is least, and that loss.
pub data Closest { rates: Interval, loss: Fraction }

// A rate, and the cost of some best routes there.
data Sample { rate: Rate, best: Cost }

pub fn loss_at<C: Choice>(choice: C, rate: Rate) -> Fraction fails Problem {
  proved require is_sound(choice)

  claim succeeds == choice.range().has(rate)
  claim if succeeds { is_loss(choice, rate, result) }

  if not choice.range().has(rate) { fail Problem.rate_out_of_range }
  sample(choice, rate).loss(choice.chosen())
}

pub fn closest_rates<C: Choice>(choice: C) -> Closest {
  proved require is_sound(choice)

  claim is_closest(choice, result)

  low = turning_point(choice, choice.chosen().time)
  high = turning_point(choice, choice.chosen().time - 1)
  least = low.loss(choice.chosen())
  proof least_between(choice, low.rate, high.rate, least.numerator, least.denominator)
  Closest { rates: low.rates_up_to(high), loss: least }
}

pub fn rates_within<C: Choice>(choice: C, allowance: Int) -> Interval? fails Problem {
  proved require is_sound(choice)

  claim if succeeds { allowance >= 0 and is_within(choice, allowance, result) }
  claim if fails { allowance < 0 or has_no_exact_answer(choice, allowance) }

  if allowance < 0 { fail Problem.negative_allowance(allowance) }
  least = turning_point(choice, choice.chosen().time)
  if not least.is_allowed(choice.chosen(), allowance) {
    proof none_is_allowed(choice, least.rate, allowance)
    return none
  }

  low = lowest_allowed(choice, least, allowance)
  proof needs_a_high_end(choice, least.rate, allowance)
  high = highest_allowed(choice, least, allowance)
  proof allowed_between(choice, low, high, allowance)
  Interval(low, high)
}

// Goes down from a rate that's within the allowance, to the last that is.
fn lowest_allowed<C: Choice>(choice: C, inside: Sample, allowance: Amount) -> Rate fails Problem {
  proved require is_sound(choice), is_sample(choice, inside)
  proved require excess(choice, inside.rate, allowance, 1) <= 0

  claim succeeds and is_low_end(choice, result, allowance)

  chosen = choice.chosen()
  low = sample(choice, choice.range().low)
  if low.is_allowed(chosen, allowance) { return low.rate }
  (outside, near) = narrow(choice, low, inside, each => each.is_allowed(chosen, allowance))
  proof falls_through(choice, outside.best.line(), outside.rate, near.rate, allowance)
  rate_of_loss(chosen, outside.best, allowance)
}

// Goes up from a rate that's within the allowance, to the last that is.
fn highest_allowed<C: Choice>(choice: C, inside: Sample, allowance: Amount) -> Rate fails Problem {
  proved require is_sound(choice), is_sample(choice, inside)
  proved require excess(choice, inside.rate, allowance, 1) <= 0

  claim if succeeds { is_high_end(choice, result, allowance) }
  claim if fails {
    every rate: Rate { not is_high_end(choice, rate, allowance) }
  }

  chosen = choice.chosen()
  high = sample(choice, choice.range().high)
  if high.is_allowed(chosen, allowance) { return high.rate }
  (near, outside) = narrow(choice, inside, high, each => not each.is_allowed(chosen, allowance))
  proof rises_through(choice, outside.best.line(), near.rate, outside.rate, allowance)
  rate_of_loss(chosen, outside.best, allowance)
}

// The rate at which the chosen cost is just this much above another.
fn rate_of_loss(chosen: Cost, best: Cost, loss: Amount) -> Rate fails Problem {
  spec goal = discounted(chosen, loss)

  proved require (goal.time < best.time and goal.money >= best.money)
    or (goal.time > best.time and goal.money <= best.money)

  claim if succeeds { goal.at(result) == best.line().at(result) }
  claim if fails {
    chosen.time > best.time and every rate: Rate { goal.at(rate) != best.line().at(rate) }
  }

  money = i128(loss) + best.money - chosen.money
  time = chosen.time - best.time
  exact = costs.fraction(money.abs(), time.abs())
  proof meets_only_at(goal, best.line(), exact)
  Rate(Int.of(exact.numerator) else fail Problem.rate_too_large, exact.denominator)
}

// The lowest rate whose best routes take at most this much time, or else the end of the range.
// It needs no stages, so it works for a survey too. trips.stet says why `explain` has another
// search.
fn turning_point<C: Choice>(choice: C, time: Int) -> Sample {
  proved require is_sound(choice)

  claim is_sample(choice, result) and is_turning_point(choice, time, result.rate)

  low = sample(choice, choice.range().low)
  if low.best.time <= time { return low }
  high = sample(choice, choice.range().high)
  if high.best.time > time { return high }
  (before, past) = narrow(choice, low, high, each => each.best.time <= time)
  prove is_best(choice, before.best.line(), past.rate)
  past
}

// Closes in on the place between two samples where `is_past` becomes true. Returns a sample from
// each side of it, which have either the same rate or the same best cost.
//
// It only looks where two best costs break even, so it needs no list of the breakpoints. A round
// leaves at most a quarter of the area in which other best costs could lie, so there are at most
// about 64.
fn narrow<C: Choice>(
  choice: C,
  low: Sample,
  high: Sample,
  is_past: pure fn(Sample) -> Bool,
) -> (Sample, Sample) {
  proved require is_sound(choice), is_bracket(choice, low, high), not is_past(low), is_past(high)

  claim is_bracket(choice, result.0, result.1) and not is_past(result.0) and is_past(result.1)
  claim result.0.rate == result.1.rate or result.0.best == result.1.best

  var left = low, right = high
  while left.best.time > right.best.time {
    decreases left.best.time - right.best.time

    // The place is always between the two samples.
    invariant is_bracket(choice, left, right) and not is_past(left) and is_past(right)

    proof meet_inside(choice, left, right)
    middle = sample(choice, left.meets(right))
    if not middle.best.is_cheaper(left.best, middle.rate) {
      // Nothing wins between the two, so this is their breakpoint.
      below = Sample { ..left, rate: middle.rate }
      above = Sample { ..right, rate: middle.rate }
      if is_past(below) { return (left, below) }
      return if is_past(above) { (below, above) } else { (above, right) }
    }

    proof splits_bracket(choice, left, middle, right)
    if is_past(middle) { right = middle } else { left = middle }
  }

  proof is_closed(choice, left, right)
  (left, right)
}

fn sample<C: Choice>(choice: C, rate: Rate) -> Sample {
  proved require is_sound(choice), choice.range().has(rate)

  claim result.rate == rate and is_sample(choice, result)

  Sample { rate, best: choice.best_at(rate) }
}

// These two are apart from their callers, since claims can't remove a guard from a library's
// generic code.
fn Sample.rates_up_to(self, high: Sample) -> Interval {
  proved require @rate.is_at_most(high.rate)

  Interval(@rate, high.rate) catch _ { panic("the rates are in order") }
}

fn Sample.meets(self, faster: Sample) -> Rate {
  proved require faster.best.time < @best.time and faster.best.money >= @best.money

  break_even(faster.best, @best)
}

fn Sample.loss(self, chosen: Cost) -> Fraction {
  spec difference = chosen.line().at(@rate) - @best.line().at(@rate)

  proved require difference >= 0

  claim result.numerator * @rate.denominator == difference * result.denominator

  costs.fraction(chosen.scaled(@rate) - @best.scaled(@rate), @rate.denominator)
}

fn Sample.is_allowed(self, chosen: Cost, allowance: Amount) -> Bool {
  chosen.scaled(@rate) - @best.scaled(@rate) <= i128(allowance) * @rate.denominator
}

// The terms in which the claims about a loss are written.

// The loss at a rate, times the rate's denominator.
pub spec fn scaled_loss<C: Choice>(choice: C, rate: Rate) -> Int {
  choice.chosen().line().at(rate) - choice.best(rate).at(rate)
}

// This is above, at or below 0 as the loss at a rate is above, at or below top/bottom.
pub spec fn excess<C: Choice>(choice: C, rate: Rate, top: Int, bottom: Int) -> Int {
  scaled_loss(choice, rate) * bottom - top * rate.denominator
}

pub spec fn is_loss<C: Choice>(choice: C, rate: Rate, loss: Fraction) -> Bool {
  loss.numerator >= 0 and excess(choice, rate, loss.numerator, loss.denominator) == 0
}

// Each of the rates is in the range and has that loss, and the rest of the range loses more.
pub spec fn is_closest<C: Choice>(choice: C, closest: Closest) -> Bool {
  every rate: Rate {
    if closest.rates.has(rate) {
      choice.range().has(rate) and is_loss(choice, rate, closest.loss)
    } else if choice.range().has(rate) {
      excess(choice, rate, closest.loss.numerator, closest.loss.denominator) > 0
    } else {
      true
    }
  }
}

pub spec fn allows<C: Choice>(choice: C, rate: Rate, allowance: Int) -> Bool {
  choice.range().has(rate) and excess(choice, rate, allowance, 1) <= 0
}

// The answer has just the rates that are allowed. Its ends aren't rounded to the nearest Rate: each
// is an end of the range, or else loses the whole allowance.
pub spec fn is_within<C: Choice>(choice: C, allowance: Int, answer: Interval?) -> Bool {
  (every rate: Rate {
    (answer is some(rates) and rates.has(rate)) == allows(choice, rate, allowance)
  })
    and if answer is some(rates) {
      (rates.low == choice.range().low or excess(choice, rates.low, allowance, 1) == 0)
        and (rates.high == choice.range().high or excess(choice, rates.high, allowance, 1) == 0)
    }
}

// An end of the true answer isn't a Rate, so its terms have to be too large for one.
pub spec fn has_no_exact_answer<C: Choice>(choice: C, allowance: Int) -> Bool {
  every answer: Interval? { not is_within(choice, allowance, answer) }
}

// The best cost at a rate really is the least there, of the chosen one and all the other best ones.
pub spec fn is_sound<C: Choice>(choice: C) -> Bool {
  opaque

  never_undercuts(choice, choice.chosen().line()) and every rate: Rate {
    if choice.range().has(rate) { never_undercuts(choice, choice.best(rate)) }
  }
}

pub spec fn never_undercuts<C: Choice>(choice: C, line: Line) -> Bool {
  every rate: Rate {
    if choice.range().has(rate) { choice.best(rate).at(rate) <= line.at(rate) }
  }
}

// The line is as cheap as the best at this rate, and is never cheaper.
pub spec fn is_best<C: Choice>(choice: C, line: Line, rate: Rate) -> Bool {
  choice.range().has(rate)
    and line.at(rate) == choice.best(rate).at(rate)
    and never_undercuts(choice, line)
}

// At this rate, the best routes stop taking more than this much time.
pub spec fn is_turning_point<C: Choice>(choice: C, time: Int, rate: Rate) -> Bool {
  choice.range().has(rate)
    and (rate == choice.range().low
      or any cost: Cost { is_best(choice, cost.line(), rate) and cost.time > time })
    and (rate == choice.range().high
      or any cost: Cost { is_best(choice, cost.line(), rate) and cost.time <= time })
}
