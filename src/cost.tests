test "a total is an exact fraction in lowest terms" {
  cost = Cost { money: 10, time: 3 }
  expect "{cost.at(Rate(1, 2))}, {cost.at(Rate(1, 6))}, {cost.at(Rate(5, 3))}" == "23/2, 21/2, 15"
  expect cost.at(Rate(1, 2)).to_float() == 11.5
  expect "{Cost {}.at(Rate(1, 6))}" == "0"
}

test "a total is what a rate of the same size would be" (money: u8, time: u8, top: u8, bottom: u8) {
  denominator = Int(bottom) + 1
  total = Cost { money, time }.at(Rate(top, denominator))
  expect "{total}" == "{Rate(Int(money) * denominator + Int(time) * top, denominator)}"
}

test "the largest cost has an exact total at the rate with the largest terms" {
  top = Int.max_value()
  total = Cost { money: top, time: top }.at(Rate(top, top - 1))
  expect "{total}" == "170141183460469231685570443531610226691/9223372036854775806"
}

test "a toll road is cheaper only above the rate at which it breaks even" {
  toll_road = Cost { money: 12, time: 20 }
  free_road = Cost { money: 2, time: 35 }
  rate = break_even(toll_road, free_road)
  expect rate == Rate(2, 3) and toll_road.at(rate) == free_road.at(rate)
  expect free_road.is_cheaper(toll_road, Rate(66, 100))
  expect not free_road.is_cheaper(toll_road, rate) and not toll_road.is_cheaper(free_road, rate)
  expect toll_road.is_cheaper(free_road, Rate(67, 100))
}

test "costs add up to the largest Int, and a larger sum is refused" {
  top = Int.max_value()
  expect Cost { money: top - 1, time: 2 }.add(Cost { money: 1, time: top - 2 })
    == Cost { money: top, time: top }

  most = each(Cost { money: top }, Cost { time: top })
  expect most.add(most) fails :costs_too_large
}

test "a fraction is put in lowest terms, even if its numerator is too large for an Int" {
  expect "{fraction(0, 7)}, {fraction(12, 4)}, {fraction(10, 4)}" == "0, 3, 5/2"
  expect "{fraction(i128(Int.max_value()) * 6, 4)}" == "27670116110564327421/2"
}

test "small fractions are ordered as rates are" (a: u8, b: u8, c: u8, d: u8) {
  expect fraction(a, Int(b) + 1).is_below(fraction(c, Int(d) + 1))
    == Rate(a, Int(b) + 1).is_below(Rate(c, Int(d) + 1))
}

test "totals of any size at one rate are ordered as their costs are" (
  a: Cost,
  b: Cost,
  top: Amount,
  bottom: Positive,
) {
  rate = Rate(top, bottom)
  expect a.at(rate).is_below(b.at(rate)) == a.is_cheaper(b, rate)
}

test "the largest totals are ordered, whatever their denominators" {
  top = Int.max_value()
  rates = [
    Rate(top - 2, top - 1),
    Rate(top - 1, top),
    Rate(1),
    Rate(top, top - 1),
    Rate(top, 2),
    Rate(top),
  ]
  totals = rates.map(rate => Cost { money: top, time: top }.at(rate))
  (a, b) = (each(0..totals.size), each(0..totals.size))
  expect totals[a].is_below(totals[b]) == (a < b)
}
