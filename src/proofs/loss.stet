part of loss

spec fn is_sample<C: Choice>(choice: C, each: Sample) -> Bool {
  is_best(choice, each.best.line(), each.rate)
}

spec fn is_bracket<C: Choice>(choice: C, left: Sample, right: Sample) -> Bool {
  is_sample(choice, left) and is_sample(choice, right) and left.rate.is_at_most(right.rate)
}

// If the left one is slower, the two break even somewhere between their rates.
proof fn meet_inside<C: Choice>(choice: C, left: Sample, right: Sample) {
  require is_bracket(choice, left, right), left.best.time > right.best.time

  claim right.best.money >= left.best.money
  claim every rate: Rate {
    if left.best.line().at(rate) == right.best.line().at(rate) {
      rate.is_between(left.rate, right.rate) and choice.range().has(rate)
    }
  } by {
    meet_between(left.best.line(), right.best.line(), left.rate, rate, right.rate)
  }

  slower_is_cheaper(left.best.line(), right.best.line(), left.rate)
}

proof fn slower_is_cheaper(slower: Line, faster: Line, rate: Rate) {
  require slower.time > faster.time, slower.at(rate) <= faster.at(rate)

  claim slower.money <= faster.money
}

proof fn meet_between(slower: Line, faster: Line, low: Rate, rate: Rate, high: Rate) {
  require slower.time > faster.time, slower.at(rate) == faster.at(rate)
  require slower.at(low) <= faster.at(low), faster.at(high) <= slower.at(high)

  claim rate.is_between(low, high)

  if rate.is_at_most(low) { faster_gains(faster, slower, rate, low) }
  if high.is_at_most(rate) { faster_gains(faster, slower, high, rate) }
}

proof fn stays_in_range(range: Interval, low: Rate, rate: Rate, high: Rate) {
  require range.has(low), range.has(high), rate.is_between(low, high)

  claim range.has(rate)
}

// What's cheaper than two best costs where they break even takes a time between theirs.
proof fn splits_bracket<C: Choice>(choice: C, left: Sample, middle: Sample, right: Sample) {
  spec rate = middle.rate

  require is_bracket(choice, left, middle), is_bracket(choice, middle, right)
  require middle.best.line().at(rate) < left.best.line().at(rate)
  require middle.best.line().at(rate) < right.best.line().at(rate)

  claim right.best.time < middle.best.time < left.best.time

  faster_gains(left.best.line(), middle.best.line(), left.rate, rate)
  faster_gains(middle.best.line(), right.best.line(), rate, right.rate)
}

proof fn is_closed<C: Choice>(choice: C, left: Sample, right: Sample) {
  require is_bracket(choice, left, right), left.best.time <= right.best.time

  claim left.rate == right.rate or left.best == right.best

  same_rates_are_equal(left.rate, right.rate)
  faster_gains(left.best.line(), right.best.line(), left.rate, right.rate)
}

// The loss grows on going up from a rate that has a faster best route, or down from one that has a
// slower one.
proof fn loss_grows<C: Choice>(choice: C, best: Line, from: Rate, to: Rate, top: Int, bottom: Int) {
  spec own = choice.chosen().line()

  require is_best(choice, best, from), choice.range().has(to), bottom > 0
  require (best.time <= own.time and from.is_at_most(to))
    or (best.time >= own.time and to.is_at_most(from))

  spec before = excess(choice, from, top, bottom)
  spec after = excess(choice, to, top, bottom)

  claim if before >= 0 { after >= 0 }
  claim if before > 0 or (before == 0 and best.time != own.time and from != to) { after > 0 }

  same_rates_are_equal(from, to)
  gap_grows(own, best, from, to, top, bottom)
}

proof fn gap_grows(own: Line, best: Line, from: Rate, to: Rate, top: Int, bottom: Int) {
  require bottom > 0
  require (best.time <= own.time and from.is_at_most(to))
    or (best.time >= own.time and to.is_at_most(from))

  spec before = (own.at(from) - best.at(from)) * bottom - top * from.denominator
  spec after = (own.at(to) - best.at(to)) * bottom - top * to.denominator
  spec distance = to.numerator * from.denominator - from.numerator * to.denominator

  claim if before >= 0 { after >= 0 }
  claim if before > 0 or (before == 0 and best.time != own.time and distance != 0) { after > 0 }

  growth = (own.time - best.time) * distance

  // With the denominators cleared, the gap changes by its slope times the distance.
  prove after * from.denominator == before * to.denominator + growth * bottom
}

// A loss that's at most so much at two rates is at most that between them.
proof fn convex<C: Choice>(choice: C, low: Rate, rate: Rate, high: Rate, top: Int, bottom: Int) {
  require is_sound(choice), choice.range().has(low), choice.range().has(high), bottom > 0
  require rate.is_between(low, high)
  require excess(choice, low, top, bottom) <= 0, excess(choice, high, top, bottom) <= 0

  claim choice.range().has(rate) and excess(choice, rate, top, bottom) <= 0

  best = choice.best(rate)
  if best.time <= choice.chosen().time {
    loss_grows(choice, best, rate, high, top, bottom)
  } else {
    loss_grows(choice, best, rate, low, top, bottom)
  }
}

// The loss is least at the turning points for the chosen time and for just less. It's more below
// the first, and above the second.
proof fn least_at_turn<C: Choice>(
  choice: C,
  time: Int,
  turn: Rate,
  rate: Rate,
  top: Int,
  bottom: Int,
) {
  spec own = choice.chosen().time

  require own - 1 <= time <= own, is_turning_point(choice, time, turn)
  require choice.range().has(rate), bottom > 0

  spec before = excess(choice, turn, top, bottom)
  spec after = excess(choice, rate, top, bottom)
  spec is_beyond = if time == own { rate.is_below(turn) } else { turn.is_below(rate) }
  spec grows =
    (before < 0 or after >= 0) and (after > 0 or before < 0 or (before == 0 and not is_beyond))

  claim grows

  same_rates_are_equal(turn, rate)
  if rate.is_below(turn) {
    prove every cost: Cost {
      if is_best(choice, cost.line(), turn) and cost.time > time { grows }
    } by {
      loss_grows(choice, cost.line(), turn, rate, top, bottom)
    }
  } else if turn.is_below(rate) {
    prove every cost: Cost {
      if is_best(choice, cost.line(), turn) and cost.time <= time { grows }
    } by {
      loss_grows(choice, cost.line(), turn, rate, top, bottom)
    }
  }
}

proof fn least_between<C: Choice>(choice: C, low: Rate, high: Rate, top: Int, bottom: Int) {
  spec time = choice.chosen().time

  require is_sound(choice), bottom > 0, excess(choice, low, top, bottom) == 0
  require is_turning_point(choice, time, low), is_turning_point(choice, time - 1, high)

  claim low.is_at_most(high)
  claim every rate: Rate {
    if rate.is_between(low, high) {
      choice.range().has(rate) and excess(choice, rate, top, bottom) == 0
    }
  } by {
    convex(choice, low, rate, high, top, bottom)
    least_at_turn(choice, time, low, rate, top, bottom)
  }

  claim every rate: Rate {
    if choice.range().has(rate) and not rate.is_between(low, high) {
      excess(choice, rate, top, bottom) > 0
    }
  } by {
    least_at_turn(choice, time, low, rate, top, bottom)
    least_at_turn(choice, time - 1, high, rate, top, bottom)
  }

  least_at_turn(choice, time, low, high, top, bottom)
  least_at_turn(choice, time - 1, high, low, top, bottom)
}

// If the loss is 0 anywhere, it's 0 between the two turning points, and only there.
pub proof fn lossless_between<C: Choice>(choice: C, low: Rate, high: Rate) {
  spec time = choice.chosen().time

  require is_sound(choice)
  require is_turning_point(choice, time, low), is_turning_point(choice, time - 1, high)

  claim low.is_at_most(high)
  claim every rate: Rate {
    (choice.range().has(rate) and scaled_loss(choice, rate) == 0)
      == (scaled_loss(choice, low) == 0 and rate.is_between(low, high))
  }

  least_between(choice, low, high, scaled_loss(choice, low), low.denominator)
}

proof fn none_is_allowed<C: Choice>(choice: C, turn: Rate, allowance: Int) {
  require is_turning_point(choice, choice.chosen().time, turn), not allows(choice, turn, allowance)

  claim every rate: Rate {
    if choice.range().has(rate) { not allows(choice, rate, allowance) }
  } by {
    least_at_turn(choice, choice.chosen().time, turn, rate, allowance, 1)
  }
}

spec fn is_low_end<C: Choice>(choice: C, end: Rate, allowance: Int) -> Bool {
  allows(choice, end, allowance)
    and (end == choice.range().low or excess(choice, end, allowance, 1) == 0)
    and every rate: Rate {
      if allows(choice, rate, allowance) { end.is_at_most(rate) }
    }
}

spec fn is_high_end<C: Choice>(choice: C, end: Rate, allowance: Int) -> Bool {
  allows(choice, end, allowance)
    and (end == choice.range().high or excess(choice, end, allowance, 1) == 0)
    and every rate: Rate {
      if allows(choice, rate, allowance) { rate.is_at_most(end) }
    }
}

proof fn allowed_between<C: Choice>(choice: C, low: Rate, high: Rate, allowance: Int) {
  require is_sound(choice), is_low_end(choice, low, allowance), is_high_end(choice, high, allowance)

  claim every rate: Rate {
    if rate.is_between(low, high) { allows(choice, rate, allowance) }
  } by {
    convex(choice, low, rate, high, allowance, 1)
  }
}

proof fn needs_a_high_end<C: Choice>(choice: C, inside: Rate, allowance: Int) {
  require allows(choice, inside, allowance)

  claim every answer: Interval? {
    if is_within(choice, allowance, answer) {
      answer is some(rates) and is_high_end(choice, rates.high, allowance)
    }
  }
}

// A cost with the allowance taken off. It's as cheap as the best just where the loss is allowed.
spec fn discounted(cost: Cost, allowance: Int) -> Line {
  Line { money: cost.money - allowance, time: cost.time }
}

proof fn discount_is_excess<C: Choice>(choice: C, rate: Rate, allowance: Int) {
  claim excess(choice, rate, allowance, 1)
    == discounted(choice.chosen(), allowance).at(rate) - choice.best(rate).at(rate)
}

proof fn best_throughout<C: Choice>(choice: C, best: Line, low: Rate, rate: Rate, high: Rate) {
  require is_sound(choice), is_best(choice, best, low), is_best(choice, best, high)
  require rate.is_between(low, high)

  claim is_best(choice, best, rate)

  stays_in_range(choice.range(), low, rate, high)
  cheap_between(best, choice.best(rate), low, rate, high)
}

// If one line is best from a rate that isn't allowed up to one that is, the low end is on it.
proof fn falls_through<C: Choice>(
  choice: C,
  best: Line,
  outside: Rate,
  inside: Rate,
  allowance: Int,
) {
  spec goal = discounted(choice.chosen(), allowance)

  require is_sound(choice), is_best(choice, best, outside), is_best(choice, best, inside)
  require outside.is_at_most(inside)
  require not allows(choice, outside, allowance), allows(choice, inside, allowance)

  claim goal.time < best.time and goal.money >= best.money
  claim every end: Rate {
    if goal.at(end) == best.at(end) { is_low_end(choice, end, allowance) }
  } by {
    meet_between(best, goal, outside, end, inside)
    best_throughout(choice, best, outside, end, inside)
    discount_is_excess(choice, end, allowance)
    prove every rate: Rate {
      if allows(choice, rate, allowance) { end.is_at_most(rate) }
    } by {
      if rate.is_below(end) { loss_grows(choice, best, end, rate, allowance, 1) }
    }
  }

  discount_is_excess(choice, outside, allowance)
  discount_is_excess(choice, inside, allowance)
  faster_gains(best, goal, outside, inside)
}

// If one line is best from a rate that's allowed up to one that isn't, the high end is on it.
proof fn rises_through<C: Choice>(
  choice: C,
  best: Line,
  inside: Rate,
  outside: Rate,
  allowance: Int,
) {
  spec goal = discounted(choice.chosen(), allowance)

  require is_sound(choice), is_best(choice, best, outside), is_best(choice, best, inside)
  require inside.is_at_most(outside)
  require not allows(choice, outside, allowance), allows(choice, inside, allowance)

  claim goal.time > best.time and goal.money <= best.money
  claim every end: Rate {
    if goal.at(end) == best.at(end) { is_high_end(choice, end, allowance) }
  } by {
    meet_between(goal, best, inside, end, outside)
    best_throughout(choice, best, inside, end, outside)
    discount_is_excess(choice, end, allowance)
    prove every rate: Rate {
      if allows(choice, rate, allowance) { rate.is_at_most(end) }
    } by {
      if end.is_below(rate) { loss_grows(choice, best, end, rate, allowance, 1) }
    }
  }

  claim every end: Rate {
    if is_high_end(choice, end, allowance) { goal.at(end) == best.at(end) }
  } by {
    if outside.is_at_most(end) { convex(choice, inside, outside, end, allowance, 1) }
    best_throughout(choice, best, inside, end, outside)
  }

  discount_is_excess(choice, outside, allowance)
  discount_is_excess(choice, inside, allowance)
  faster_gains(goal, best, inside, outside)
}

// Two lines meet at just the rate that has the same terms as this fraction.
proof fn meets_only_at(a: Line, b: Line, exact: Fraction) {
  require a.time != b.time
  require exact.numerator * (a.time - b.time) == (b.money - a.money) * exact.denominator

  claim every rate: Rate {
    (a.at(rate) == b.at(rate))
      == (rate.numerator * exact.denominator == exact.numerator * rate.denominator)
  }

  claim every rate: Rate {
    if rate.numerator * exact.denominator == exact.numerator * rate.denominator {
      rate.numerator == exact.numerator
    }
  } by {
    lowest_terms_are_unique(rate.numerator, rate.denominator, exact.numerator, exact.denominator)
  }
}
