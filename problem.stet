// The reasons for which the package refuses its input. Callers know them as `bestroute.Problem`.
//
// A wrapper for another language can only fail with a type that's declared in a pub module, and an
// alias there isn't enough.

pub module

pub type Problem =
  // Holds the numerator and the denominator.
  | not_a_rate(Int, Int)
  | backward_interval
  | rate_out_of_range
  | no_such_node(Int)
  // Holds the node count and the limit on it.
  | too_many_nodes(Int, Int)
  // These three hold an edge's number.
  | no_such_edge(Int)
  | loose_edge(Int)
  | negative_cost(Int)
  // Holds a position in the route.
  | broken_route(Int)
  | costs_too_large
  | negative_allowance(Int)
  | rate_too_large
  | too_few_travelers(Int)
  | different_range
  | survey_too_large
  | range_not_covered

Problem is Shown {
  fn text(self) -> Text {
    match self {
      :not_a_rate(numerator, denominator) =>
        "{numerator}/{denominator} isn't a rate: it needs a numerator of 0 or more, over 1 or more"
      :backward_interval => "the interval's low rate is above its high rate"
      :rate_out_of_range => "the rate is outside the range that was swept"
      :no_such_node(node) => "there's no node {node}"
      :too_many_nodes(count, limit) => "there are {count} nodes, and max_nodes is {limit}"
      :no_such_edge(edge) => "there's no edge {edge}"
      :loose_edge(edge) => "edge {edge} starts or ends at a node that doesn't exist"
      :negative_cost(edge) => "edge {edge} has a negative cost"
      :broken_route(step) => "step {step} of the route doesn't start where the route has got to"
      :costs_too_large => "the edges' money or their time adds up to more than 2^63 - 1"
      :negative_allowance(allowance) => "the allowance is {allowance}, and can't be negative"
      :rate_too_large => "the answer ends at a rate whose numerator is more than 2^63 - 1"
      :too_few_travelers(count) => "the trip has {count} travelers, and needs at least 1"
      :different_range => "the range that was swept isn't the survey's"
      :survey_too_large => "the survey's travelers, money or time would be more than 2^63 - 1"
      :range_not_covered => "the second survey's range doesn't cover all of the first's"
    }
  }
}
