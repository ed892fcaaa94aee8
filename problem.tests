fn message(problem: Problem) -> Text { "{problem}" }

test message {
  :not_a_rate(-1, 2)      => "-1/2 isn't a rate: it needs a numerator of 0 or more, over 1 or more"
  :backward_interval      => "the interval's low rate is above its high rate"
  :rate_out_of_range      => "the rate is outside the range that was swept"
  :no_such_node(4)        => "there's no node 4"
  :too_many_nodes(4, 3)   => "there are 4 nodes, and max_nodes is 3"
  :no_such_edge(6)        => "there's no edge 6"
  :loose_edge(1)          => "edge 1 starts or ends at a node that doesn't exist"
  :negative_cost(1)       => "edge 1 has a negative cost"
  :broken_route(2)        => "step 2 of the route doesn't start where the route has got to"
  :costs_too_large        => "the edges' money or their time adds up to more than 2^63 - 1"
  :negative_allowance(-1) => "the allowance is -1, and can't be negative"
  :rate_too_large         => "the answer ends at a rate whose numerator is more than 2^63 - 1"
  :too_few_travelers(0)   => "the trip has 0 travelers, and needs at least 1"
  :different_range        => "the range that was swept isn't the survey's"
  :survey_too_large       => "the survey's travelers, money or time would be more than 2^63 - 1"
  :range_not_covered      => "the second survey's range doesn't cover all of the first's"
}
