// What proofs need to know about fractions in lowest terms. None of this is compiled.

// Nothing above 1 divides both of these, which aren't negative.
pub spec fn is_coprime(a: Int, b: Int) -> Bool {
  opaque

  a >= 0 and b >= 0 and a + b > 0 and every d in 2..=a + b { a % d != 0 or b % d != 0 }
}

pub proof fn is_multiple(n: Int, d: Int, times: Int) {
  require d > 0, n >= 0, n == times * d

  claim n % d == 0
}

// Dividing two numbers by their greatest common divisor leaves them with no other.
pub proof fn gcd_cancels(a: Int, b: Int, gcd: Int) {
  require 0 <= a <= Int.max_value(), 0 < b <= Int.max_value(), gcd == a.gcd(b)

  claim is_coprime(a / gcd, b / gcd)

  prove every d in 2..=a / gcd + b / gcd { a / gcd % d != 0 or b / gcd % d != 0 } by {
    if a / gcd % d == 0 and b / gcd % d == 0 {
      is_multiple(a, d * gcd, a / gcd / d)
      prove gcd < d * gcd <= b
    }
  }
}

// Euclid's lemma, by his algorithm.
proof fn divides_rest(a: Int, b: Int, c: Int, d: Int) {
  require is_coprime(a, b), c >= 0, d > 0, a * c % d == 0, b * c % d == 0
  decreases (a + b, b)

  claim c % d == 0

  if a < b { divides_rest(b, a, c, d) } else if b > 0 { divides_rest(a - b, b, c, d) }
}

// A number has only one form in lowest terms.
pub proof fn lowest_terms_are_unique(a: Int, b: Int, c: Int, d: Int) {
  require is_coprime(a, b), is_coprime(c, d), b > 0, d > 0

  claim if a * d == c * b { a == c and b == d }

  if a * d == c * b {
    divides_rest(a, b, d, b)
    divides_rest(c, d, b, d)
  }
}

// whole + times * top / bottom stays in lowest terms, if `times` has nothing to cancel. The
// fraction top / (bottom * factor) is in lowest terms.
pub proof fn sum_is_coprime(whole: Int, times: Int, top: Int, bottom: Int, factor: Int) {
  require is_coprime(times, bottom), is_coprime(top, bottom * factor)
  require whole >= 0, bottom > 0, factor > 0

  spec total = whole * bottom + times * top

  claim is_coprime(total, bottom)

  prove every d in 2..=total + bottom { total % d != 0 or bottom % d != 0 } by {
    if total % d == 0 and bottom % d == 0 { divides_rest(times, bottom, top, d) }
  }
}

// The same divisor cancels out of a number of any size as out of its remainder.
pub proof fn remainder_cancels(a: Int, b: Int, gcd: Int) {
  require a >= 0, 0 < b <= Int.max_value(), gcd == (a % b).gcd(b)

  claim is_coprime(a / gcd, b / gcd) and a / gcd * b == a * (b / gcd)

  gcd_cancels(a % b, b, gcd)

  // The number is a whole part plus its remainder, and the whole part has nothing more to cancel.
  total = a / b * (b / gcd) + a % b / gcd
  prove b == b / gcd * gcd and a % b == a % b / gcd * gcd
  division_is_unique(a, gcd, total, 0)

  // So what's left is a whole number plus a fraction in lowest terms.
  sum_is_coprime(a / b, a % b / gcd, 1, b / gcd, 1)
}
