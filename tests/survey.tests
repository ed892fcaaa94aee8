// Worked cases for a survey, and for adding trips to it.
import bestroute { Rate, Survey }
import ./helpers {
  between, check_a_and_b, shown, sweep_extremes, sweep_roads, sweep_steep_toll, top,
}

test "an empty survey loses nothing anywhere" {
  survey = Survey(between(0, 2))
  expect survey.traveler_count() == 0 and "{survey.loss_at(Rate(1, 3))}" == "0"
  expect shown(survey.closest_rates()) == "0 to 2, losing 0"
  expect survey.rates_within(0) == between(0, 2)
  expect survey.loss_at(Rate(3)) fails :rate_out_of_range
  expect survey.rates_within(-1) fails :negative_allowance(-1)
}

test "a survey can be asked between trips from different sources" {
  var survey = Survey(between(0, 2))
  survey.add(sweep_roads(), [0])
  survey.add(sweep_roads(source: 1), [3])
  expect shown(survey.closest_rates()) == "1/4 to 1/4, losing 5/2"
  survey.add(sweep_roads(source: 1), [3])
  check_a_and_b(survey)
}

test "a refused trip leaves the survey as it was" {
  var survey = Survey(between(0, 2))
  survey.add(sweep_roads(source: 1), [3], travelers: 2)
  survey.add(sweep_roads(), [0])
  check_a_and_b(survey)
  expect survey.add(sweep_roads(), [0], travelers: 0) fails :too_few_travelers(0)
  check_a_and_b(survey)
  expect survey.add(sweep_roads(source: 1), [0]) fails :broken_route(0)
  check_a_and_b(survey)
  expect survey.add(sweep_roads(range: between(0, 3)), [0]) fails :different_range
  check_a_and_b(survey)

  // There's room for their money, at 7 each, but not for their time.
  expect survey.add(sweep_roads(), [0], travelers: top / 10) fails :survey_too_large
  check_a_and_b(survey)
}

test "a trip with several faults is refused for the first" {
  var survey = Survey(between(0, 3))
  expect survey.add(sweep_roads(), [4], travelers: -1) fails :no_such_edge(4)
  expect survey.add(sweep_roads(), [0], travelers: -1) fails :too_few_travelers(-1)
  expect survey.add(sweep_roads(), [0], travelers: top) fails :different_range
}

test "a survey takes as many travelers as fit in an Int" {
  var survey = Survey(between(0, 2))
  survey.add(sweep_roads(), [], travelers: top)
  expect survey.add(sweep_roads(), []) fails :survey_too_large
  expect survey.traveler_count() == top
}

test "a winner's money counts toward the limit, though nobody chose it" {
  var survey = Survey(between(0, top))
  survey.add(sweep_steep_toll(), [0])
  expect survey.add(sweep_steep_toll(), [0]) fails :survey_too_large
  expect survey.rates_within(1 << 62) == between(0, 1 << 62)
  expect survey.rates_within((1 << 62) + 1) fails :rate_too_large
}

test "a route that only ties at the top of the range isn't listed, so it doesn't count" {
  var survey = Survey(between(0, 1 << 61))
  survey.add(sweep_steep_toll(high: 1 << 61), [0], travelers: 2)
  expect survey.closest_rates().rates == between(0, 1 << 61)
}

test "a survey may have all the money and time there is" {
  var survey = Survey(between(0, top))
  survey.add(sweep_extremes(), [each(0, 1)])
  expect survey.loss_at(Rate(1)).numerator == 0 and survey.rates_within(top) is not none
  expect survey.add(sweep_roads(range: between(0, top)), [0]) fails :survey_too_large
}
