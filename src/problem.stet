// The reasons for which the package refuses its input.

pub type Problem =
  | not_a_rate(Int, Int)  // Holds the numerator and the denominator.
  | backward_interval
  | rate_out_of_range
  | no_such_node(Int)
  | loose_edge(Int)     // Holds the edge's number.
  | negative_cost(Int)  // Holds the edge's number.
  | costs_too_large

Problem is Shown {
  fn text(self) -> Text {
    match self {
      :not_a_rate(numerator, denominator) =>
        "{numerator}/{denominator} isn't a rate: it needs a numerator of 0 or more, over 1 or more"
      :backward_interval => "the interval's low rate is above its high rate"
      :rate_out_of_range => "the rate is outside the range that was swept"
      :no_such_node(node) => "there's no node {node}"
      :loose_edge(edge) => "edge {edge} starts or ends at a node that doesn't exist"
      :negative_cost(edge) => "edge {edge} has a negative cost"
      :costs_too_large => "the edges' money or their time adds up to more than 2^63 - 1"
    }
  }
}
