part of network

// Each edge of a route exists, and starts where the edges before it end.
proof fn route_so_far(network: Network, edges: [Int], to: Int, step: Int) {
  require 0 <= step < edges.size

  claim if network.is_route(edges, to) {
    network.links.get(edges[step]) is some(link) and network.is_route(edges[..step], link.from)
  }

  if step < edges.size - 1 and network.links.get(edges[edges.size - 1]) is some(link) {
    route_so_far(network, edges[..edges.size - 1], link.from, step)
  }
}

pub proof fn prepend(network: Network, edge: Int, rest: [Int], to: Int) {
  require 0 <= edge < network.links.size

  spec link = network.links[edge]

  claim if network.leads(link.to, rest, to) { network.leads(link.from, [edge] + rest, to) }
  claim network.line([edge] + rest) == link.cost.line().plus(network.line(rest))

  if rest.last() is some(last) and network.links.get(last) is some(other) {
    prepend(network, edge, rest[..rest.size - 1], other.from)
  }
}

// A route that's best at two rates is best at every rate between them.
pub proof fn best_between(network: Network, edges: [Int], to: Int, low: Rate, high: Rate) {
  require network.is_best(edges, to, low), network.is_best(edges, to, high)

  claim every rate: Rate {
    if rate.is_between(low, high) { network.is_best(edges, to, rate) }
  } by {
    prove every rival: List<Int> {
      if network.is_route(rival, to) {
        network.line(edges).at(rate) <= network.line(rival).at(rate)
      }
    } by {
      cheap_between(network.line(edges), network.line(rival), low, rate, high)
    }
  }
}
