// What claims and proofs need to know about a cost as the rate varies. None of this is compiled.
import ./rate { Rate }

// Like a Cost, but with no limit on its size.
pub spec data Line { money: Int, time: Int }

// money + rate * time, multiplied by the rate's denominator.
pub spec fn Line.at(self, rate: Rate) -> Int {
  opaque

  claim if @money >= 0 and @time >= 0 { result >= 0 }

  @money * rate.denominator + @time * rate.numerator
}

pub spec fn Line.plus(self, other: Line) -> Line {
  Line { money: @money + other.money, time: @time + other.time }
}

pub spec fn Line.times(self, count: Int) -> Line {
  Line { money: @money * count, time: @time * count }
}

// It's small enough to be a Cost.
pub spec fn Line.fits(self) -> Bool { @money <= Int.max_value() and @time <= Int.max_value() }

// It takes no more money, and no more time.
pub spec fn Line.is_within(self, other: Line) -> Bool {
  @money <= other.money and @time <= other.time
}

// It's cheaper at the rate, or else as cheap and faster.
pub spec fn Line.beats(self, other: Line, rate: Rate) -> Bool {
  @at(rate) < other.at(rate) or (@at(rate) == other.at(rate) and @time < other.time)
}

pub proof fn totals_add(a: Line, b: Line, rate: Rate) {
  about a.plus(b).at(rate)
  claim a.plus(b).at(rate) == a.at(rate) + b.at(rate)
}

pub proof fn totals_scale(a: Line, b: Line, count: Int, rate: Rate) {
  claim a.plus(b.times(count)).at(rate) == a.at(rate) + count * b.at(rate)
}

// A common factor of the time and the rate's denominator cancels out of a total.
pub proof fn divides_total(line: Line, rate: Rate, divisor: Int) {
  require divisor > 0, line.time % divisor == 0, rate.denominator % divisor == 0

  spec denominator = rate.denominator / divisor
  spec numerator = line.money * denominator + line.time / divisor * rate.numerator

  claim line.at(rate) / divisor == numerator
  claim line.at(rate) / divisor * rate.denominator == line.at(rate) * denominator
}

// As the rate rises, the faster of two lines never loses ground.
pub proof fn faster_gains(a: Line, b: Line, low: Rate, high: Rate) {
  require low.is_at_most(high)

  claim if a.time <= b.time and a.at(low) <= b.at(low) { a.at(high) <= b.at(high) }
  claim if a.time <= b.time and a.at(low) < b.at(low) { a.at(high) < b.at(high) }
  claim if a.time < b.time and a.at(low) <= b.at(low) and not high.is_at_most(low) {
    a.at(high) < b.at(high)
  }

  prove (b.at(high) - a.at(high)) * low.denominator - (b.at(low) - a.at(low)) * high.denominator
    == (b.time - a.time) * (high.numerator * low.denominator - low.numerator * high.denominator)
}

// A line that's as cheap as another at two rates is as cheap at every rate between them.
pub proof fn cheap_between(a: Line, b: Line, low: Rate, rate: Rate, high: Rate) {
  require rate.is_between(low, high), a.at(low) <= b.at(low), a.at(high) <= b.at(high)

  claim a.at(rate) <= b.at(rate)

  faster_gains(a, b, low, rate)
  faster_gains(b, a, rate, high)
}

// Of two lines that meet above a rate of 0, the faster one takes more money.
pub proof fn speed_has_a_price(faster: Line, slower: Line, rate: Rate) {
  require faster.time < slower.time, faster.at(rate) == slower.at(rate), rate.numerator > 0

  claim faster.money > slower.money
}

pub proof fn larger_never_beats(smaller: Line, larger: Line, rate: Rate) {
  require smaller.is_within(larger)

  claim not larger.beats(smaller, rate)
}
