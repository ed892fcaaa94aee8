part of bestroute

// No route leads to a node that a stage's tree doesn't have.
proof fn unreached(atlas: Atlas, node: Int, stage: Int) {
  require 0 <= stage < atlas.history.trees.size

  spec tree = atlas.history.trees[stage]

  claim tree.has(node) or not atlas.network.reaches(node)

  prove every edges: List<Int> {
    if atlas.network.is_route(edges, node) { tree.has(node) }
  } by {
    no_route_undercuts(tree, atlas.network, atlas.history.start(stage), edges, node)
  }
}

// The edges, read backward, are how the destination's route goes on from this node in each of these
// stages, and not in the next. `line` is what they cost.
spec fn Atlas.is_traced(
  self,
  destination: Int,
  first: Int,
  last: Int,
  node: Int,
  edges: [Int],
  line: Line,
) -> Bool {
  trees = @history.trees
  0 <= node < @network.node_count()
    and 0 <= first <= last < trees.size
    and @network.leads(node, edges.reversed(), destination)
    and @network.line(edges.reversed()) == line
    and trees[first].has(node) == trees[first].has(destination)
    and (every stage in first..=last {
      trees[stage].line(destination) == trees[stage].line(node).plus(line)
        and trees[stage].route(destination) == trees[stage].route(node) + edges.reversed()
    })
    and (last == trees.size - 1 or not @network.keeps_to(edges, trees[last + 1].parents))
}

// Taking the node's edge traces more of the route, for as long as the node keeps that edge.
proof fn steps_back(
  atlas: Atlas,
  destination: Int,
  first: Int,
  last: Int,
  node: Int,
  edges: [Int],
  line: Line,
  parent: Parent,
) {
  spec network = atlas.network
  spec trees = atlas.history.trees

  require atlas.is_traced(destination, first, last, node, edges, line)
  require atlas.history.parent(node, first) == parent

  spec link = network.links[parent.edge]
  spec until = min(last, parent.last_stage)
  spec longer = line.plus(link.cost.line())

  claim parent.edge < network.links.size
  claim atlas.is_traced(destination, first, until, link.from, edges + [parent.edge], longer)

  // There's room for the edge and its cost, and the source is nearer.
  claim edges.size < network.links.size and longer.fits()
  claim trees[first].route(link.from).size < trees[first].route(node).size

  prove every stage in first..=until {
    link.to == node
      and trees[stage].has(link.from)
      and trees[stage].line(node) == trees[stage].line_by(link)
      and trees[stage].route(node) == trees[stage].route(link.from) + [parent.edge]
  } by {
    follows_edge(trees[stage], network, node, parent.edge)
  }

  route_is_real(trees[first], network, destination)
  prepend(network, parent.edge, edges.reversed(), destination)
  prove (edges + [parent.edge]).reversed() == [parent.edge] + edges.reversed()
}
