test "a rate is kept in lowest terms" {
  expect Rate(50, 4) == Rate(25, 2)
  expect "{Rate(50, 4)}, {Rate(12, 4)}, {Rate(0, 7)}" == "25/2, 3, 0"
  expect Rate(25, 2).to_float() == 12.5
}

test "a negative or undefined rate is refused" {
  expect Rate(-1) fails :not_a_rate(-1, 1)
  expect Rate(1, 0) fails :not_a_rate(1, 0)
  expect Rate(1, -2) fails :not_a_rate(1, -2)
}

test "rates that a float can't tell apart are ordered exactly" {
  top = Int.max_value()
  expect Rate(top, top - 1).is_below(Rate(top - 1, top - 2))
  expect not Rate(top - 1, top - 2).is_below(Rate(top, top - 1))
}

test "of two rates, one is below the other or they're equal" (a: u8, b: u8, c: u8, d: u8) {
  left = Rate(a, Int(b) + 1)
  right = Rate(c, Int(d) + 1)
  expect [left.is_below(right), left == right, right.is_below(left)].count(holds => holds) == 1
  expect left.is_below(Rate.highest())
}

test "an interval includes both of its ends" {
  interval = Interval(Rate(1, 2), Rate(3))
  expect "{interval}" == "1/2 to 3"
  expect interval.has(Rate(1, 2)) and interval.has(Rate(1)) and interval.has(Rate(3))
  expect not interval.has(Rate(49, 100)) and not interval.has(Rate(301, 100))
}

test "an interval may be one rate, but may not run backward" {
  expect Interval(Rate(2), Rate(2)).has(Rate(2))
  expect Interval(Rate(2), Rate(1)) fails :backward_interval
}
