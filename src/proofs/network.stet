part of network

// Each edge of a route exists, and starts where the edges before it end.
proof fn route_so_far(network: Network, edges: [Int], to: Int, step: Int) {
  require 0 <= step < edges.size

  claim if network.is_route(edges, to) {
    network.links.get(edges[step]) is some(link) and network.is_route(edges[..step], link.from)
  }

  if step < edges.size - 1 and network.links.get(edges[edges.size - 1]) is some(link) {
    route_so_far(network, edges[..edges.size - 1], link.from, step)
  }
}
