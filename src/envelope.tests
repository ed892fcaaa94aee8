// Each item is the cost from the next whole rate on, or none to keep the cost as it was.
type Costs = List<(u8, u8)?> where it.size <= 12

fn envelope_of(costs: Costs) -> Envelope {
  var envelope = Envelope()
  for rate, cost in costs {
    if cost is some((money, time)) { envelope.push(Rate(rate), Cost { money, time }) }
  }

  envelope
}

test "a sum is what its envelopes add up to, after each one" (added: List<(Costs, u8)>) {
  var sum = EnvelopeSum(), totals = List.filled(13, Cost {})
  for (costs, count) in added {
    sum.add(envelope_of(costs).times(count))
    var cost = Cost {}
    for rate, edit total in totals {
      if costs.get(rate) is some(some((money, time))) {
        cost = Cost { money: Int(money) * count, time: Int(time) * count }
      }

      total = total.add(cost)
      expect sum.at(Rate(rate)) == total and sum.at(Rate(2 * rate + 1, 2)) == total
    }
  }
}

test "the most money and the most time may come from different steps" {
  expect envelope_of([(1, 9), (4, 5), (7, 2)]).most == Cost { money: 7, time: 9 }
}

test "a sum of many envelopes has few parts, and repeated rates take no more room" {
  var distinct = EnvelopeSum(), repeated = EnvelopeSum()
  for rate in 0..1000 {
    var envelope = Envelope()
    envelope.push(Rate(rate), Cost { money: 1 })
    distinct.add(envelope)
    expect distinct.parts.size <= 10
    repeated.add(envelope_of([(1, 9), (4, 5)]))
  }

  expect repeated.parts.map(part => part.steps.size) == [2]
}

fn sum_of(envelopes: [Costs]) -> EnvelopeSum {
  var sum = EnvelopeSum()
  for costs in envelopes { sum.add(envelope_of(costs)) }
  sum
}

test "adding a sum is the same as adding its envelopes" (first: List<Costs>, second: List<Costs>) {
  var sum = sum_of(first)
  sum.add_all(sum_of(second))
  one_by_one = sum_of(first + second)
  for halves in 0..26 {
    expect sum.at(Rate(halves, 2)) == one_by_one.at(Rate(halves, 2))
  }
}

test "a sum of many sums has few parts" {
  var total = EnvelopeSum()
  for first in 0..10_000 by 100 {
    var sum = EnvelopeSum()
    for rate in first..first + 100 {
      var envelope = Envelope()
      envelope.push(Rate(rate), Cost { money: 1 })
      sum.add(envelope)
    }

    total.add_all(sum)
    expect total.parts.size <= 14
  }
}
