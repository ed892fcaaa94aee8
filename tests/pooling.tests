// Worked cases for pooling one survey into another.
import bestroute { Edge, Interval, Rate, Survey }
import ./helpers {
  between, check_a_and_b, listed, summary, survey_a, survey_b, survey_of, sweep_roads,
  sweep_steep_toll, top,
}

test "the first survey answers for both, and the second stays as it was" {
  var a = survey_a(), b = survey_b()
  a.pool(b)
  check_a_and_b(a)
  expect summary(b) == "2 closest at 1/2 to 2, losing 0"
  b.pool(survey_a())
  check_a_and_b(b)
}

test "a trip that's added to either survey later doesn't change the other" {
  var a = survey_a(), b = survey_b()
  a.pool(b)
  b.add(sweep_roads(1), [2])
  check_a_and_b(a)
  expect summary(b) == "3 closest at 1/2 to 1/2, losing 0"
  a.add(sweep_roads(0), [1], travelers: 4)
  expect summary(a) == "7 closest at 1/4 to 1/2, losing 5"
  expect summary(b) == "3 closest at 1/2 to 1/2, losing 0"
}

test "pooling a survey twice counts its travelers twice" {
  var a = survey_a()
  b = survey_b()
  a.pool(b)
  a.pool(b)
  expect summary(a) == "5 closest at 1/2 to 1/2, losing 5" and "{a.loss_at(Rate(0))}" == "20"
}

test "a survey can be pooled into itself" {
  var b = survey_b()
  b.pool(b)
  expect summary(b) == "4 closest at 1/2 to 2, losing 0" and "{b.loss_at(Rate(0))}" == "20"
}

test "an empty survey adds nothing" {
  var a = survey_a(), empty = Survey(between(0, 2))
  a.pool(empty)
  empty.pool(survey_a())
  expect summary(each(a, empty)) == "1 closest at 0 to 1/4, losing 0"
}

test "the first survey keeps its range" {
  var a = survey_a()
  a.pool(survey_b(between(0, 3)))
  check_a_and_b(a)
  expect a.loss_at(Rate(3)) fails :rate_out_of_range
  expect listed(a.rates_within(100)) == "0 to 2"
  expect a.add(sweep_roads(1, between(0, 3)), [3]) fails :different_range
}

test "the rates that surveys share can be found from their ranges" {
  a = survey_a()
  var b = survey_b(between(1, 3))
  expect a.range() == between(0, 2) and b.range() == between(1, 3)

  var region = Survey(Interval(b.range().low, a.range().high))
  region.pool(a)
  region.pool(b)
  expect region.range() == between(1, 2) and summary(region) == "3 closest at 1 to 1, losing 15"
  expect b.pool(a) fails :range_not_covered
}

test "surveys that share just one rate can be pooled there" {
  var region = Survey(between(2, 2))
  region.pool(survey_a())
  region.pool(survey_of(sweep_roads(1, between(2, 3)), [2], travelers: 2))
  expect summary(region) == "3 closest at 2 to 2, losing 65"
  expect listed(region.rates_within(64)) == "none"
  expect listed(region.rates_within(65)) == "2 to 2"
}

test "the second survey's range may start lower" {
  var survey = Survey(between(1, 2))
  survey.pool(survey_a())
  expect summary(survey) == "1 closest at 1 to 1, losing 15"
  expect listed(survey.rates_within(20)) == "1 to 5/4"
  survey.add(sweep_roads(1, between(1, 2)), [2])
  expect summary(survey) == "2 closest at 1 to 1, losing 20"
}

test "the first survey's range may end at one of the second's breakpoints" {
  var below = Survey(Interval(Rate(0), Rate(1, 2))), only = Survey(Interval(Rate(1, 2), Rate(1, 2)))
  below.pool(survey_b())
  only.pool(survey_b())
  expect summary(each(below, only)) == "2 closest at 1/2 to 1/2, losing 0"
  expect listed(below.rates_within(5)) == "1/4 to 1/2"
  expect listed(only.rates_within(5)) == "1/2 to 1/2"
}

test "a survey is refused if it doesn't know its losses at all the first's rates" {
  var a = survey_a()
  a.pool(survey_b())
  range = each(between(1, 2), between(0, 0), between(1, 3), between(3, 4))
  expect a.pool(survey_b(range)) fails :range_not_covered
  check_a_and_b(a)
}

test "a survey's own range has to cover the first's, wherever its travelers came from" {
  var narrow = Survey(between(1, 2)), a = survey_a()
  narrow.pool(survey_b())
  expect a.pool(narrow) fails :range_not_covered
}

test "a survey that can't lose at any rate may have any range" {
  var a = survey_a()
  range = each(between(1, 2), between(0, 0), between(3, 4))
  a.pool(Survey(range))
  a.pool(survey_b())
  check_a_and_b(a)
  a.pool(survey_of(sweep_roads(0, range), [], travelers: 4))
  expect summary(a) == "7 closest at 1/4 to 1/2, losing 5"
}

// Five travelers took the only road there is, in a survey whose range doesn't meet survey A's.
fn on_only_road(money: Int) -> Survey {
  road = Edge { from: 0, to: 1, money, time: 0 }
  survey_of(bestroute.sweep(3, [road], source: 0, between(3, 4)), [0], travelers: 5)
}

test "travelers who have no other route only need a covering range if theirs costs something" {
  var a = survey_a()
  expect a.pool(on_only_road(money: 1)) fails :range_not_covered
  expect a.traveler_count() == 1
  a.pool(on_only_road(money: 0))
  expect summary(a) == "6 closest at 0 to 1/4, losing 0"
}

test "a pooled traveler counts the money that they did in their own survey" {
  wide = survey_of(sweep_steep_toll(), [0])
  var narrow = Survey(between(0, 1))
  narrow.pool(wide)
  expect narrow.pool(wide) fails :survey_too_large
  expect summary(narrow) == "1 closest at 0 to 1, losing 0"

  // They go on counting it in the next survey, too.
  var next = Survey(between(0, 1))
  next.pool(narrow)
  expect next.pool(narrow) fails :survey_too_large
}

test "a pooled traveler counts the time that they did in their own survey" {
  // These take 15 in time, but count the 35 of edge 0, which only wins below 1/4.
  wide = survey_of(sweep_roads(0), [1], travelers: top / 35)
  var narrow = Survey(between(1, 2))
  narrow.pool(wide)
  expect narrow.pool(survey_b()) fails :survey_too_large
  expect narrow.add(sweep_roads(0, between(1, 2)), [1]) fails :survey_too_large
  expect summary(narrow) == "{top / 35} closest at 1 to 2, losing 0"
}

test "pooled surveys may have as many travelers as fit in an Int" {
  var one = survey_of(sweep_roads(0), []), most = survey_of(sweep_roads(0), [], travelers: top - 1)
  most.pool(one)
  expect most.pool(one) fails :survey_too_large
  expect one.pool(most) fails :survey_too_large
  expect most.traveler_count() == top and one.traveler_count() == 1
}

test "pooled surveys may have all the money and time there is" {
  edges = [Edge { from: 0, to: 1, money: 1, time: 0 }, Edge { from: 0, to: 2, money: 0, time: 1 }]
  doubled = edges.map(edge => Edge { ..edge, money: 2 * edge.money, time: 2 * edge.time })
  route = [each(0, 1)]
  one = survey_of(bestroute.sweep(3, edges, source: 0, between(0, 2)), route)
  var most = survey_of(bestroute.sweep(3, doubled, source: 0, between(0, 2)), route, top / 2)
  most.pool(one)
  expect most.pool(one) fails :survey_too_large
  expect summary(most) == "{top / 2 + 1} closest at 0 to 2, losing 0"
}

test "a trip and a pooling meet the same limit, on money or on time" {
  (money, time) = each((1, 0), (0, 1))
  edges = [
    Edge { from: 0, to: 1, money: 4 * money, time: 4 * time },
    Edge { from: 0, to: 2, money: 3 * money, time: 3 * time },
  ]

  atlas = bestroute.sweep(3, edges, source: 0, between(0, 2))
  var survey = Survey(between(0, 2))
  expect survey.add(atlas, [0], travelers: 1 << 61) fails :survey_too_large
  expect survey.add(atlas, [0], travelers: 1 << 62) fails :survey_too_large
  survey.add(atlas, [0], travelers: (1 << 61) - 1)

  one = survey_of(atlas, [1])
  if each(true, false) { survey.add(atlas, [1]) } else { survey.pool(one) }
  expect survey.add(atlas, [1]) fails :survey_too_large
  expect survey.pool(one) fails :survey_too_large
  expect survey.traveler_count() == 1 << 61
}

test "a pooling with both faults is refused for its range" {
  var most = survey_of(sweep_roads(0), [], travelers: top)
  expect most.pool(survey_b(between(1, 2))) fails :range_not_covered
}
