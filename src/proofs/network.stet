part of network

// Each edge of a route exists, and starts where the edges before it end.
proof fn route_so_far(network: Network, edges: [Int], to: Int, step: Int) {
  require 0 <= step < edges.size

  claim if network.is_route(edges, to) {
    network.links.get(edges[step]) is some(link) and network.is_route(edges[..step], link.from)
  }

  if step < edges.size - 1 and network.links.get(edges[edges.size - 1]) is some(link) {
    route_so_far(network, edges[..edges.size - 1], link.from, step)
  }
}

pub proof fn prepend(network: Network, edge: Int, rest: [Int], to: Int) {
  require 0 <= edge < network.links.size

  spec link = network.links[edge]

  claim if network.leads(link.to, rest, to) { network.leads(link.from, [edge] + rest, to) }
  claim network.line([edge] + rest) == link.cost.line().plus(network.line(rest))

  if rest.last() is some(last) and network.links.get(last) is some(other) {
    prepend(network, edge, rest[..rest.size - 1], other.from)
  }
}

// A route that's best at two rates is best at every rate between them.
pub proof fn best_between(network: Network, edges: [Int], to: Int, low: Rate, high: Rate) {
  require network.is_best(edges, to, low), network.is_best(edges, to, high)

  claim every rate: Rate {
    if rate.is_between(low, high) { network.is_best(edges, to, rate) }
  } by {
    prove every rival: List<Int> {
      if network.is_route(rival, to) {
        network.line(edges).at(rate) <= network.line(rival).at(rate)
      }
    } by {
      cheap_between(network.line(edges), network.line(rival), low, rate, high)
    }
  }
}

// Edges that are all different, and are among the first so many, cost no more than those do.
proof fn costs_at_most_all(network: Network, edges: [Int], count: Int) {
  require network.is_simple(edges), 0 <= count <= network.links.size
  require every edge in edges { edge < count }
  decreases count

  spec total = total_of(network.links[..count])

  claim network.line(edges).money <= total.money and network.line(edges).time <= total.time

  if edges.find(count - 1) is some(at) {
    costs_at_most_all(network, edges.without(at), count - 1)
  } else if count > 0 {
    costs_at_most_all(network, edges, count - 1)
  }
}

// One more edge fits after any others, as long as none is used twice.
pub proof fn simple_route_fits(network: Network, edges: [Int], edge: Int) {
  require network.is_simple(edges), 0 <= edge < network.links.size, not edges.has(edge)

  spec longer = network.line(edges + [edge])

  claim network.is_simple(edges + [edge])
  claim longer == network.line(edges).plus(network.links[edge].cost.line()) and longer.fits()

  costs_at_most_all(network, edges + [edge], network.links.size)
}
