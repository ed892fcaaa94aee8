// The cost of the best routes at each rate, without their edges, and sums of those.
import ./cost { Cost }
import ./rate { Amount, Rate }

// The cost from this rate on, until the next step.
type Step { from: Rate, cost: Cost }

// A cost for each rate. It's 0 below the first step.
pub type Envelope {
  steps: List<Step> = [],
  // The most money of any step, and the most time.
  pub readonly most: Cost = Cost {},
}

pub fn Envelope.new() -> Envelope { Envelope {} }

// Sets the cost from a rate on, which has to be above those of all the steps so far.
pub fn Envelope.push(edit self, from: Rate, cost: Cost) {
  @steps.push(Step { from, cost })
  @most = Cost { money: max(@most.money, cost.money), time: max(@most.time, cost.time) }
}

pub fn Envelope.times(self, count: Amount) -> Envelope {
  var product = Envelope()
  for step in @steps {
    product.push(step.from, Cost { money: step.cost.money * count, time: step.cost.time * count })
  }

  product
}

fn Envelope.at(self, rate: Rate) -> Cost {
  past = @steps.partition_point(step => not rate.is_below(step.from))
  if past == 0 { Cost {} } else { @steps[past - 1].cost }
}

// Merges the steps of two envelopes. A rate that both have gets a single step.
fn Envelope.plus(self, other: Envelope) -> Envelope {
  var sum = Envelope()
  var mine: Size = 0, theirs: Size = 0, my_cost = Cost {}, their_cost = Cost {}
  while earlier(@steps.get(mine)?.from, other.steps.get(theirs)?.from) is some(from) {
    if @steps.get(mine) is some(step) and step.from == from {
      my_cost = step.cost
      mine += 1
    }

    if other.steps.get(theirs) is some(step) and step.from == from {
      their_cost = step.cost
      theirs += 1
    }

    sum.push(from, added(my_cost, their_cost))
  }

  sum
}

fn earlier(a: Rate?, b: Rate?) -> Rate? {
  first = a else return b
  second = b else return a
  if second.is_below(first) { second } else { first }
}

fn added(a: Cost, b: Cost) -> Cost { Cost { money: a.money + b.money, time: a.time + b.time } }

// A sum of envelopes, which can be read between one addition and the next.
//
// Merging each one into a single total would take quadratic time. So it keeps a few parts, each
// less than half the size of the one before, and only merges those that are close in size.
pub type EnvelopeSum { parts: List<Envelope> = [] }

pub fn EnvelopeSum.new() -> EnvelopeSum { EnvelopeSum {} }

pub fn EnvelopeSum.add(edit self, take envelope: Envelope) {
  var merged = envelope
  while @parts.last() is some(last) and last.steps.size <= 2 * merged.steps.size {
    merged = merged.plus(last)
    _ = @parts.pop()
  }

  @parts.push(merged)
}

pub fn EnvelopeSum.at(self, rate: Rate) -> Cost {
  var total = Cost {}
  for part in @parts { total = added(total, part.at(rate)) }
  total
}
