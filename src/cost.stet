// A pair of costs, and its total at a rate. As the rate varies, the total is a straight line.
import ../problem { Problem }
import ./divisors {
  gcd_cancels, is_coprime, lowest_terms_are_unique, remainder_cancels, sum_is_coprime,
}
import ./line { Line, divides_total }
import ./rate as rates { Amount, Positive, Rate }

// At a rate, this comes to money + rate * time. The two can stand for any costs that add up.
pub data Cost { money: Amount = 0, time: Amount = 0 }

// An exact total, in lowest terms.
pub type Fraction { pub readonly numerator: i128, pub readonly denominator: Positive }
  claim is_coprime(@numerator, @denominator)

Fraction is Equal

Fraction is Shown {
  fn text(self) -> Text {
    if @denominator == 1 { "{@numerator}" } else { "{@numerator}/{@denominator}" }
  }
}

// Puts a fraction in lowest terms.
internal fn fraction(numerator: i128, denominator: Positive) -> Fraction {
  require numerator >= 0

  claim result.numerator * denominator == numerator * result.denominator
  claim result.numerator <= numerator

  divisor = Int(numerator % denominator).gcd(denominator)
  proof remainder_cancels(numerator, denominator, divisor)
  Fraction { numerator: numerator / divisor, denominator: denominator / divisor }
}

pub fn Fraction.is_below(self, other: Fraction) -> Bool {
  claim result == (@numerator * other.denominator < other.numerator * @denominator)

  // Those products may not fit in an i128, but they do once the whole parts are taken out.
  (whole, other_whole) = (@numerator / @denominator, other.numerator / other.denominator)
  if whole != other_whole { return whole < other_whole }
  (rest, other_rest) = (@numerator % @denominator, other.numerator % other.denominator)
  rest * other.denominator < other_rest * @denominator
}

// An approximation, for display.
pub fn Fraction.to_float(self) -> F64 { F64(@numerator) / F64(@denominator) }

// Returns money + rate * time.
pub fn Cost.at(self, rate: Rate) -> Fraction {
  claim result.numerator * rate.denominator == @line().at(rate) * result.denominator

  // A rate is in lowest terms, so only the time can share a factor with its denominator.
  divisor = @time.gcd(rate.denominator)
  proof divides_total(@line(), rate, divisor)
  proof gcd_cancels(@time, rate.denominator, divisor)
  proof sum_is_coprime(@money, @time / divisor, rate.numerator, rate.denominator / divisor, divisor)
  Fraction { numerator: @scaled(rate) / divisor, denominator: rate.denominator / divisor }
}

pub fn Cost.is_cheaper(self, other: Cost, rate: Rate) -> Bool {
  claim result == (@line().at(rate) < other.line().at(rate))

  @scaled(rate) < other.scaled(rate)
}

// Of two routes that cost the same, the faster one is better, since it wins once the rate rises.
internal fn Cost.is_better(self, other: Cost, rate: Rate) -> Bool {
  claim result == @line().beats(other.line(), rate)

  (@scaled(rate), @time) < (other.scaled(rate), other.time)
}

// The cost of one route followed by another. It's refused if either sum doesn't fit in an Int.
pub fn Cost.add(self, other: Cost) -> Cost fails Problem {
  claim succeeds == @line().plus(other.line()).fits()
  claim if succeeds { result.line() == @line().plus(other.line()) }

  if @money.checked_add(other.money) is none or @time.checked_add(other.time) is none {
    fail Problem.costs_too_large
  }

  added(self, other)
}

// A sum or a multiple that's known to fit. These aren't methods, so that the package's users don't
// get them.
pub fn added(a: Cost, b: Cost) -> Cost {
  proved require a.line().plus(b.line()).fits()

  Cost { money: a.money + b.money, time: a.time + b.time }
}

pub fn times(cost: Cost, count: Amount) -> Cost {
  proved require cost.line().times(count).fits()

  Cost { money: cost.money * count, time: cost.time * count }
}

// The total at a rate, times the rate's denominator. It orders costs at one rate with no division.
internal fn Cost.scaled(self, rate: Rate) -> i128 {
  claim result == @line().at(rate)

  i128(@money) * rate.denominator + i128(@time) * rate.numerator
}

// The rate at which a faster route costs the same as a slower one that takes no more money.
internal fn break_even(faster: Cost, slower: Cost) -> Rate {
  require faster.time < slower.time, faster.money >= slower.money

  claim faster.line().at(result) == slower.line().at(result)

  rates.reduced(faster.money - slower.money, slower.time - faster.time)
}

pub spec fn Cost.line(self) -> Line { Line { money: @money, time: @time } }

// `==` is true of two totals just when they're the same number.
pub proof fn same_totals_are_equal(a: Fraction, b: Fraction) {
  claim (a == b) == (a.numerator * b.denominator == b.numerator * a.denominator)

  lowest_terms_are_unique(a.numerator, a.denominator, b.numerator, b.denominator)
}
