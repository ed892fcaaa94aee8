part of envelope

// If a step starts above a rate, then so do those after it, and none of them counts there.
proof fn later_steps_wait(envelope: Envelope, first: Int, end: Int, rate: Rate) {
  spec steps = envelope.steps

  require 0 <= first <= end <= steps.size
  require first == end or rate.is_below(steps[first].from)
  decreases end

  claim line_of(steps[..end], rate) == line_of(steps[..first], rate)
  claim first == end or rate.is_below(steps[end - 1].from)

  if first < end { later_steps_wait(envelope, first, end - 1, rate) }
}

proof fn steps_scale(steps: [Step], scaled: [Step], count: Int, rate: Rate) {
  require scaled.size == steps.size
  require every at, step in steps {
    scaled[at].from == step.from and scaled[at].cost.line() == step.cost.line().times(count)
  }

  claim line_of(scaled, rate) == line_of(steps, rate).times(count)

  if steps.size > 0 {
    steps_scale(steps[..steps.size - 1], scaled[..steps.size - 1], count, rate)
  }
}

// Just so many steps start at or below a rate, and the last of those has this cost.
spec fn Envelope.is_read_up_to(self, rate: Rate?, count: Int, cost: Cost) -> Bool {
  0 <= count <= @steps.size
    and cost == (if count == 0 { Cost {} } else { @steps[count - 1].cost })
    and match rate {
      some(now) => (count == 0 or @steps[count - 1].from.is_at_most(now))
        and (count == @steps.size or now.is_below(@steps[count].from))
      none => count == 0
    }
}

// Moving on to a rate that's no higher than the next step's takes in that step, or none.
proof fn reads_on(envelope: Envelope, now: Rate?, count: Int, cost: Cost, next: Rate) {
  spec steps = envelope.steps

  require envelope.is_read_up_to(now, count, cost)
  require if now is some(rate) { rate.is_below(next) }
  require count == steps.size or next.is_at_most(steps[count].from)

  spec is_taken = count < steps.size and steps[count].from == next
  spec new_count = if is_taken { count + 1 } else { count }
  spec new_cost = if is_taken { steps[count].cost } else { cost }

  claim envelope.is_read_up_to(next, new_count, new_cost)
  claim new_cost.line().is_within(envelope.most.line())
  claim every rate: Rate {
    line_of(steps[..new_count], rate)
      == if next.is_at_most(rate) { new_cost.line() } else { line_of(steps[..count], rate) }
  }

  if count < steps.size { same_rates_are_equal(steps[count].from, next) }
}
