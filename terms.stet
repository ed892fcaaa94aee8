// The terms in which the claims in bestroute.stet are written. src/network.stet has the rest.
part of bestroute

// It's a route from the source to the destination, and its cost is what its edges add up to.
spec fn Atlas.is_route(self, route: Route, destination: Int) -> Bool {
  @network.is_route(route.edges, destination) and @network.is_cost(route.edges, route.cost)
}

// What `tree_at` returns.
spec fn Atlas.tree(self, rate: Rate) -> [Int?] { @history.trees[@history.stage_at(rate)].parents }

// It's a route, and no other is cheaper at any rate in its interval.
spec fn Atlas.wins(self, winner: Winner, destination: Int) -> Bool {
  @is_route(winner.route, destination) and every rate: Rate {
    if winner.rates.has(rate) { @network.is_best(winner.route.edges, destination, rate) }
  }
}

// The intervals run from one rate to another, and each starts where the one before it ends.
spec fn covers(winners: [Winner], low: Rate, high: Rate) -> Bool {
  winners.size > 0
    and winners[0].rates.low == low
    and winners[winners.size - 1].rates.high == high
    and every at in 1..winners.size { winners[at - 1].rates.high == winners[at].rates.low }
}

// The winners that a Walk has still to give, once it has got to a stage.
spec fn Atlas.winners_from(self, node: Int, stage: Int) -> [Winner] {
  decreases @history.trees.size - stage

  if not (0 <= node < @network.node_count() and 0 <= stage < @history.trees.size) { return [] }
  (route, last) = @route_in(node, stage) else return []
  [Winner { rates: @history.rates_of(stage, last), route }] + @winners_from(node, last + 1)
}

spec fn without_edges(winners: [Winner]) -> [WinningCost] {
  winners.map(winner => WinningCost { rates: winner.rates, cost: winner.route.cost })
}

spec fn tie(a: Route, b: Route, rate: Rate) -> Bool {
  a.cost.line().at(rate) == b.cost.line().at(rate)
}

spec fn trades_money_for_time(before: Route, after: Route) -> Bool {
  after.cost.money > before.cost.money and after.cost.time < before.cost.time
}

// It has more than one rate, unless the range itself doesn't.
spec fn Atlas.is_wide(self, rates: Interval) -> Bool {
  rates.low.is_below(rates.high) or @range().low == @range().high
}

// It's the route that `tree_at` and `route_at` give, until the next winner's interval starts.
spec fn Atlas.is_in_trees(self, winner: Winner) -> Bool {
  every rate: Rate {
    if winner.rates.has(rate) and (rate != winner.rates.high or rate == @range().high) {
      @network.keeps_to(winner.route.edges, @tree(rate))
    }
  }
}

// Of the routes that cost the same at this rate, it's the fastest, which wins just above. At the
// top of a range it's the slowest, which wins just below.
spec fn Atlas.wins_ties(self, route: Route, destination: Int, rate: Rate) -> Bool {
  every rival: List<Int> {
    if @network.is_route(rival, destination)
        and @network.line(rival).at(rate) == route.cost.line().at(rate) {
      if rate == @range().high and rate != @range().low {
        route.cost.time >= @network.line(rival).time
      } else {
        route.cost.time <= @network.line(rival).time
      }
    }
  }
}

// It's strictly inside the range, and at it some node has two best routes that take different
// times.
spec fn Atlas.is_breakpoint(self, rate: Rate) -> Bool {
  @range().low.is_below(rate)
    and rate.is_below(@range().high)
    and any node in 0..@network.node_count() { @network.changes_winner(node, rate) }
}

// The answer has just those rates in the range at which the route is best.
spec fn Atlas.explains(self, answer: Interval?, edges: [Int], destination: Int) -> Bool {
  every rate: Rate {
    (answer is some(interval) and interval.has(rate))
      == (@range().has(rate) and @network.is_best(edges, destination, rate))
  }
}
