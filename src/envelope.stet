// The cost of the best routes at each rate, without their edges, and sums of those.
part proofs/envelope

import ./cost { Cost, added, times }
import ./line { Line }
import ./rate { Amount, Rate, order_is_transitive, same_rates_are_equal }

// The cost from this rate on, until the next step.
type Step { from: Rate, cost: Cost }

// A cost for each rate. It's 0 below the first step.
pub type Envelope {
  steps: List<Step> = [],
  // The most money of any step, and the most time.
  pub readonly most: Cost = Cost {},
}
  claim every at in 1..@steps.size { @steps[at - 1].from.is_below(@steps[at].from) }
  claim every step in @steps { step.cost.line().is_within(@most.line()) }

pub fn Envelope.new() -> Envelope {
  claim result.most == Cost {} and result.last_rate() is none

  Envelope {}
}

// Sets the cost from a rate on.
pub fn Envelope.push(edit self, from: Rate, cost: Cost) {
  proved require if @last_rate() is some(last) { last.is_below(from) }

  claim @extends(old self, from, cost)

  @steps.push(Step { from, cost })
  @most = Cost { money: max(@most.money, cost.money), time: max(@most.time, cost.time) }
}

pub fn Envelope.times(take self, count: Amount) -> Envelope {
  proved require @most.line().times(count).fits()

  claim result.most.line().is_within(@most.line().times(count))
  claim every rate: Rate { result.line(rate) == @line(rate).times(count) }

  spec before = @steps
  var steps = take @steps
  for edit step in steps { step.cost = times(step.cost, count) }
  prove every rate: Rate { line_of(steps, rate) == line_of(before, rate).times(count) } by {
    steps_scale(before, steps, count, rate)
  }

  Envelope { steps, most: times(@most, count) }
}

fn Envelope.at(self, rate: Rate) -> Cost {
  claim result.line() == @line(rate) and result.line().is_within(@most.line())

  past = @steps.partition_point(step => not rate.is_below(step.from))
  proof later_steps_wait(self, past, @steps.size, rate)
  if past == 0 { Cost {} } else { @steps[past - 1].cost }
}

// Merges the steps of two envelopes. A rate that both have gets a single step.
fn Envelope.plus(self, other: Envelope) -> Envelope {
  proved require @most.line().plus(other.most.line()).fits()

  claim result.most.line().is_within(@most.line().plus(other.most.line()))
  claim every rate: Rate { result.line(rate) == @line(rate).plus(other.line(rate)) }

  var sum = Envelope()
  var mine: Size = 0, theirs: Size = 0, my_cost = Cost {}, their_cost = Cost {}
  while earlier(@steps.get(mine)?.from, other.steps.get(theirs)?.from) is some(from) {
    decreases @steps.size - mine + other.steps.size - theirs

    // Both have been read as far as the sum's last step.
    invariant @is_read_up_to(sum.last_rate(), mine, my_cost)
    invariant other.is_read_up_to(sum.last_rate(), theirs, their_cost)
    invariant every rate: Rate {
      sum.line(rate) == line_of(@steps[..mine], rate).plus(line_of(other.steps[..theirs], rate))
    }

    proof reads_on(self, sum.last_rate(), mine, my_cost, from)
    proof reads_on(other, sum.last_rate(), theirs, their_cost, from)
    if @steps.get(mine) is some(step) and step.from == from {
      my_cost = step.cost
      mine += 1
    }

    if other.steps.get(theirs) is some(step) and step.from == from {
      their_cost = step.cost
      theirs += 1
    }

    sum.push(from, added(my_cost, their_cost))
  }

  sum
}

fn earlier(a: Rate?, b: Rate?) -> Rate? {
  first = a else return b
  second = b else return a
  if second.is_below(first) { second } else { first }
}

// A sum of envelopes, which can be read between one addition and the next.
//
// Merging each one into a single total would take quadratic time. So it keeps a few parts, each
// less than half the size of the one before, and only merges those that are close in size.
pub type EnvelopeSum { parts: List<Envelope> = [] }
  claim most_of(@parts).fits()

pub fn EnvelopeSum.new() -> EnvelopeSum {
  claim result.most() == Cost {}.line()
  claim every rate: Rate { result.line(rate) == Cost {}.line() }

  EnvelopeSum {}
}

pub fn EnvelopeSum.add(edit self, take envelope: Envelope) {
  proved require @most().plus(envelope.most.line()).fits()

  claim @most().is_within((old self).most().plus(envelope.most.line()))
  claim every rate: Rate {
    @line(rate) == (old self).line(rate).plus(envelope.line(rate))
  }

  spec before = @parts
  spec extra = envelope
  var merged = envelope
  while @parts.last() is some(last) and last.steps.size <= 2 * merged.steps.size {
    decreases @parts.size

    invariant most_of(@parts)
      .plus(merged.most.line())
      .is_within(most_of(before).plus(extra.most.line()))
    invariant every rate: Rate {
      total_of(@parts, rate).plus(merged.line(rate))
        == total_of(before, rate).plus(extra.line(rate))
    }

    merged = merged.plus(last)
    _ = @parts.pop()
  }

  @parts.push(merged)
}

pub fn EnvelopeSum.add_all(edit self, other: EnvelopeSum) {
  proved require @most().plus(other.most()).fits()

  claim @most().is_within((old self).most().plus(other.most()))
  claim every rate: Rate { @line(rate) == (old self).line(rate).plus(other.line(rate)) }

  for at, part in other.parts {
    invariant @most().is_within((old self).most().plus(most_of(other.parts[..at])))
    invariant every rate: Rate {
      @line(rate) == (old self).line(rate).plus(total_of(other.parts[..at], rate))
    }

    @add(part)
  }
}

pub fn EnvelopeSum.at(self, rate: Rate) -> Cost {
  claim result.line() == @line(rate) and result.line().is_within(@most())

  var total = Cost {}
  for at, part in @parts {
    // It's the sum of the parts so far, which can't overflow.
    invariant total.line() == total_of(@parts[..at], rate)
    invariant total.line().is_within(most_of(@parts[..at]))

    total = added(total, part.at(rate))
  }

  total
}

// The terms in which the claims above are written.

pub spec fn Envelope.line(self, rate: Rate) -> Line { line_of(@steps, rate) }

pub spec fn Envelope.last_rate(self) -> Rate? { @steps.last()?.from }

// It has this cost from a rate on, and is as it was below that.
pub spec fn Envelope.extends(self, before: Envelope, from: Rate, cost: Cost) -> Bool {
  @last_rate() == from
    and @most.money == max(before.most.money, cost.money)
    and @most.time == max(before.most.time, cost.time)
    and every rate: Rate {
      @line(rate) == if from.is_at_most(rate) { cost.line() } else { before.line(rate) }
    }
}

pub spec fn EnvelopeSum.line(self, rate: Rate) -> Line { total_of(@parts, rate) }

pub spec fn EnvelopeSum.most(self) -> Line { most_of(@parts) }

// The cost of the last step that starts at or below a rate.
spec fn line_of(steps: [Step], rate: Rate) -> Line {
  last = steps.last() else return Line { money: 0, time: 0 }
  if last.from.is_at_most(rate) { last.cost.line() } else { line_of(steps[..steps.size - 1], rate) }
}

spec fn total_of(parts: [Envelope], rate: Rate) -> Line {
  Line {
    money: parts.sum(part => part.line(rate).money),
    time: parts.sum(part => part.line(rate).time),
  }
}

spec fn most_of(parts: [Envelope]) -> Line {
  Line { money: parts.sum(part => part.most.money), time: parts.sum(part => part.most.time) }
}
