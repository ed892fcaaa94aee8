// Exchange rates, as exact fractions, and intervals of them.
import ../problem { Problem }
import ./divisors { gcd_cancels, is_coprime, lowest_terms_are_unique }

pub type Amount = Int where it >= 0
pub type Positive = Int where it >= 1

// How much money one unit of time is worth. It's kept in lowest terms, so `==` compares values.
pub type Rate { pub readonly numerator: Amount, pub readonly denominator: Positive }
  claim is_coprime(@numerator, @denominator)

Rate is Equal

Rate is Shown {
  fn text(self) -> Text {
    if @denominator == 1 { "{@numerator}" } else { "{@numerator}/{@denominator}" }
  }
}

// Rate(25) is 25, and Rate(25, 2) is twelve and a half.
pub fn Rate.new(numerator: Int, denominator: Int = 1) -> Rate fails Problem {
  claim fails == (numerator < 0 or denominator < 1)
  claim if succeeds {
    result.numerator * denominator == numerator * result.denominator
  }

  if numerator < 0 or denominator < 1 { fail Problem.not_a_rate(numerator, denominator) }
  reduced(numerator, denominator)
}

// The highest rate that there is. No breakpoint is above it, so it stands for "no upper limit".
pub fn Rate.highest() -> Rate {
  claim every rate: Rate { rate.is_at_most(result) }

  Rate { numerator: Int.max_value(), denominator: 1 }
}

internal fn reduced(numerator: Amount, denominator: Positive) -> Rate {
  claim result.numerator * denominator == numerator * result.denominator

  divisor = numerator.gcd(denominator)
  proof gcd_cancels(numerator, denominator, divisor)
  Rate { numerator: numerator / divisor, denominator: denominator / divisor }
}

pub fn Rate.is_below(self, other: Rate) -> Bool {
  claim result == not other.is_at_most(self)

  i128(@numerator) * other.denominator < i128(other.numerator) * @denominator
}

// An approximation, for display.
pub fn Rate.to_float(self) -> F64 { F64(@numerator) / F64(@denominator) }

// The rates from low to high, including both. They may be equal.
pub type Interval { pub readonly low: Rate, pub readonly high: Rate }
  claim @low.is_at_most(@high)

Interval is Equal

Interval is Shown {
  fn text(self) -> Text { "{@low} to {@high}" }
}

pub fn Interval.new(low: Rate, high: Rate) -> Interval fails Problem {
  claim succeeds == low.is_at_most(high)
  claim if succeeds { result.low == low and result.high == high }

  if high.is_below(low) { fail Problem.backward_interval }
  Interval { low, high }
}

pub fn Interval.has(self, rate: Rate) -> Bool {
  claim result == rate.is_between(@low, @high)

  not rate.is_below(@low) and not @high.is_below(rate)
}

// The order of rates, for claims.
pub spec fn Rate.is_at_most(self, other: Rate) -> Bool {
  @numerator * other.denominator <= other.numerator * @denominator
}

pub spec fn Rate.is_between(self, low: Rate, high: Rate) -> Bool {
  low.is_at_most(self) and @is_at_most(high)
}

pub proof fn order_is_transitive(a: Rate, b: Rate, c: Rate) {
  claim if a.is_at_most(b) and b.is_at_most(c) { a.is_at_most(c) }
}

// `==` is true of two rates just when they're the same number.
pub proof fn same_rates_are_equal(a: Rate, b: Rate) {
  claim (a == b) == (a.numerator * b.denominator == b.numerator * a.denominator)

  lowest_terms_are_unique(a.numerator, a.denominator, b.numerator, b.denominator)
}

// A bound on how many rates are above this one. Their terms are below 2^63, so no two are closer
// than 2^-126.
pub spec fn Rate.room_above(self) -> Int {
  opaque

  claim result >= 0

  scale = Int.max_value() * Int.max_value()
  Int.max_value() * scale - @numerator * scale / @denominator
}

pub proof fn room_shrinks(low: Rate, high: Rate) {
  require low.is_below(high)

  claim high.room_above() < low.room_above()

  scale = Int.max_value() * Int.max_value()
  steps = low.numerator * scale / low.denominator
  prove (steps + 1) * high.denominator * low.denominator <= high.numerator * scale * low.denominator
}
