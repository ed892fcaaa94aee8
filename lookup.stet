// How an atlas finds its answers. The breakpoints divide its range into stages, which have one tree
// each, and a route is put together by following a stage's tree back to the source.
part of bestroute

// Goes through a destination's winners, from the low end of the range to the high end. It holds
// none of their routes, so a caller that drops the edges only ever has one route in memory.
type Walk { atlas: read Atlas, destination: Size, stage: Size = 0 }
  claim @destination < @atlas.network.node_count()

Walk is Iterator {
  // As a call, this made listing short routes about a tenth slower.
  inline fn next(edit self) -> Winner? {
    claim match result {
      some(winner) => (old self).remaining() == [winner] + @remaining()
      none => (old self).remaining().is_empty()
    }

    if @stage > @atlas.history.last_stage() { return none }
    (route, last_stage) = try @atlas.route_in(@destination, @stage)
    interval = @atlas.history.rates_of(@stage, last_stage)
    @stage = last_stage + 1
    Winner { rates: interval, route }
  }
}

spec fn Walk.remaining(self) -> [Winner] { @atlas.winners_from(@destination, @stage) }

fn Atlas.stage_at(self, rate: Rate) -> Size fails Problem {
  if not @range().has(rate) { fail :rate_out_of_range }
  @history.stage_at(rate)
}

// The winner in a stage, for a destination that can be reached.
fn Atlas.winner_in(self, destination: Size, stage: Size) -> Route {
  proved require stage <= @history.last_stage() and destination < @network.node_count()
  proved require @network.reaches(destination)

  claim @is_route(result, destination) and @is_route_in(result, destination, stage)
  claim every rate: Rate {
    if rate.is_between(@history.start(stage), @history.start(stage + 1)) {
      @network.is_best(result.edges, destination, rate)
    }
  }

  (route, _) = @route_in(destination, stage) else panic("the destination can be reached")
  proof wins_stages(self, route, destination, stage, stage)
  route
}

// Follows a stage's tree back from a node. Also returns the last stage that has the same route.
fn Atlas.route_in(self, destination: Size, stage: Size) -> (Route, Size)? {
  require stage <= @history.last_stage(), destination < @network.node_count()

  claim match result {
    some((route, last)) => @is_route(route, destination)
      and stage <= last <= @history.last_stage()
      and (every each in stage..=last { @is_route_in(route, destination, each) })
      and (last == @history.last_stage()
        or not @network.keeps_to(route.edges, @history.trees[last + 1].parents))
    none => not @network.reaches(destination)
  }

  proof unreached(self, destination, stage)
  var edges = List<Int>(), cost = Cost {}
  var node = destination, last_stage = @history.last_stage()
  while node != @network.source {
    decreases @history.trees[stage].route(node).size

    invariant @is_traced(destination, stage, last_stage, node, edges, cost.line())

    parent = try @history.parent(node, stage)
    proof steps_back(self, destination, stage, last_stage, node, edges, cost.line(), parent)
    link = @network.links[parent.edge]
    edges.push(parent.edge)
    cost = added(cost, link.cost)
    last_stage = min(last_stage, parent.last_stage)
    node = link.from
  }

  edges.reverse()
  (Route { edges, cost }, last_stage)
}
