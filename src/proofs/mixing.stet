// Why there's a best tree between two swaps at one rate. A node that has taken its new edge has its
// whole new route, and any other follows old edges back until it meets such a node.
part of tree

// A tree on its way from one to another, in which some nodes still have their old edges.
spec data Halfway { before: Tree, after: Tree, waiting: List<Int>, parents: List<Int?> }

spec fn Halfway.is_valid(self, network: Network, rate: Rate) -> Bool {
  @before.adds_up(network)
    and @after.adds_up(network)
    and @after.is_only_faster(@before, rate)
    and @parents.size == @after.parents.size
    and every node, parent in @parents {
      if @waiting.has(node) {
        parent == @before.parents[node] and @before.has_parent(node)
      } else {
        parent == @after.parents[node] and not @waiting.has(@after.node_before(network, node))
      }
    }
}

spec fn Halfway.route(self, network: Network, node: Int) -> [Int] {
  decreases @before.route(node).size

  from = @before.node_before(network, node)
  if @waiting.has(node) and @before.route(from).size < @before.route(node).size {
    @route(network, from) + [@before.route(node)[@before.route(node).size - 1]]
  } else {
    @after.route(node)
  }
}

proof fn new_route_is_ready(halfway: Halfway, network: Network, rate: Rate, node: Int) {
  require halfway.is_valid(network, rate), halfway.after.has(node), not halfway.waiting.has(node)
  decreases halfway.after.route(node).size

  claim network.keeps_to(halfway.after.route(node), halfway.parents)
  claim every edge in halfway.after.route(node) { not halfway.waiting.has(network.end_of(edge)) }

  if halfway.after.parents[node] is some(edge) {
    from = network.links[edge].from
    new_route_is_ready(halfway, network, rate, from)
  }
}

proof fn mixed_route_is_real(halfway: Halfway, network: Network, rate: Rate, node: Int) {
  spec before = halfway.before
  spec route = halfway.route(network, node)

  require halfway.is_valid(network, rate), before.has(node)
  decreases before.route(node).size

  claim network.is_route(route, node) and network.keeps_to(route, halfway.parents)
  claim network.line(route).at(rate) == before.line(node).at(rate)
  claim network.is_simple(route)
  claim every edge in route {
    not halfway.waiting.has(network.end_of(edge))
      or before.route(network.end_of(edge)).size <= before.route(node).size
  }

  if halfway.waiting.has(node) and before.parents[node] is some(edge) {
    from = network.links[edge].from
    mixed_route_is_real(halfway, network, rate, from)
    prove route == halfway.route(network, from) + [edge]
    prove route[..route.size - 1] == halfway.route(network, from)
    step = network.links[edge].cost.line()
    prove before.line(node).at(rate) == before.line(from).at(rate) + step.at(rate)
  } else {
    route_is_real(halfway.after, network, node)
    route_is_simple(halfway.after, network, node)
    new_route_is_ready(halfway, network, rate, node)
  }
}

proof fn halfway_is_best(halfway: Halfway, network: Network, rate: Rate) {
  require halfway.is_valid(network, rate), halfway.before.is_best(network, rate)

  claim network.is_best_tree(halfway.parents, rate)

  prove every node in 0..halfway.parents.size {
    if network.reaches(node) {
      network.has_best_in(halfway.parents, node, rate)
    } else {
      halfway.parents[node] is none
    }
  } by {
    has_best_route(halfway.before, network, rate, node)
    if halfway.before.has(node) {
      route_is_real(halfway.before, network, node)
      mixed_route_is_real(halfway, network, rate, node)
      pigeonhole_in_range(halfway.route(network, node), edge => edge, 0, network.links.size)
    }
  }
}

// The nodes that a search improved can take their new edges one by one, in the order it lists them.
pub proof fn mixes_are_best(
  before: Tree,
  after: Tree,
  network: Network,
  improved: [Size],
  rate: Rate,
) {
  require before.adds_up(network), before.is_best(network, rate), after.adds_up(network)
  require after.is_only_faster(before, rate), after.differs_only_at(before, improved)
  require after.lists_parents_first(network, improved)
  require every node in improved {
    after.is_better_at(node, before, rate) and before.has_parent(node)
  }

  claim every count in 0..=improved.size {
    network.is_best_tree(mix(before.parents, after.parents, improved[..count]), rate)
  } by {
    waiting = improved[count..]
    parents = mix(before.parents, after.parents, improved[..count])
    prove every node in 0..parents.size {
      parents[node] == if waiting.has(node) { before.parents[node] } else { after.parents[node] }
    }

    prove every node in 0..parents.size {
      waiting.has(node) or not waiting.has(after.node_before(network, node))
    } by {
      if not improved.has(node) and after.parents[node] is some(edge) {
        from = network.links[edge].from
        prove after.line(node) == before.line(node) and before.parents[node] == edge
        prove after.line(from) == before.line(from)
      }
    }

    halfway_is_best(Halfway { before, after, waiting, parents }, network, rate)
  }
}
