part of sweep

// The edge doesn't undercut the tree before it's due. One that saves no time never starts to.
spec fn is_in_time(tree: Tree, link: Link, due: Rate) -> Bool {
  not (tree.is_shortcut(link) and tree.is_undercut_by(link, due))
}

spec fn misses_nothing(schedule: Schedule, tree: Tree, network: Network) -> Bool {
  every edge, link in network.links { is_in_time(tree, link, schedule.due(edge)) }
}

spec fn is_due_from(schedule: Schedule, now: Rate) -> Bool {
  every edge in 0..schedule.size() { now.is_at_most(schedule.due(edge)) }
}

// Each edge is due above this rate, or never.
spec fn is_due_after(schedule: Schedule, now: Rate) -> Bool {
  every edge in 0..schedule.size() {
    now.is_below(schedule.due(edge)) or schedule.due(edge) == schedule.end
  }
}

// The schedule has every edge, and all that it holds is still to come.
spec fn is_ahead(schedule: Schedule, network: Network, now: Rate, end: Rate) -> Bool {
  schedule.size() >= network.links.size
    and schedule.end == end
    and now.is_at_most(end)
    and is_due_after(schedule, now)
    and every spare in network.links.size..schedule.size() { schedule.due(spare) == end }
}

spec fn stays_ahead(before: Schedule, after: Schedule, tree: Tree, network: Network) -> Bool {
  after.end == before.end
    and after.size() == before.size()
    and (every spare in network.links.size..after.size() { after.due(spare) == before.due(spare) })
    and every now: Rate {
      if tree.is_settled(network, now) and is_due_after(before, now) { is_due_after(after, now) }
    }
}

// A tree stays the best one until an edge is due, and then only the due edges can improve it.
proof fn best_until_due(tree: Tree, network: Network, schedule: Schedule, now: Rate, rate: Rate) {
  require tree.is_settled(network, now), misses_nothing(schedule, tree, network)
  require now.is_at_most(rate), is_due_from(schedule, rate), schedule.size() >= network.links.size

  claim every edge, link in network.links {
    not tree.is_undercut_by(link, rate)
      and (schedule.due(edge).is_at_most(rate) or not tree.is_improved_by(link, rate))
  } by {
    faster_gains(tree.line(link.to), tree.line_by(link), now, rate)
    faster_gains(tree.line_by(link), tree.line(link.to), rate, schedule.due(edge))
  }
}

// When only the node at an edge's end gets a faster route, the edge breaks even no sooner.
proof fn stays_in_time(before: Tree, after: Tree, link: Link, now: Rate, due: Rate) {
  require after.is_only_faster(before, now), now.is_at_most(due)
  require link.from < after.costs.size, link.to < after.costs.size
  require after.line(link.from) == before.line(link.from), is_in_time(before, link, due)

  claim is_in_time(after, link, due)

  faster_gains(after.line(link.to), before.line(link.to), now, due)
}

proof fn is_breakpoint(before: Tree, after: Tree, network: Network, improved: [Size], rate: Rate) {
  require after.is_only_faster(before, rate), after.differs_only_at(before, improved)
  require every node in improved { after.is_better_at(node, before, rate) }
  require before.adds_up(network), after.adds_up(network)

  claim improved.is_empty() or (after.speeds_up(before, rate) and after.parents != before.parents)
  claim every node in improved { after.has_parent(node) and before.has_parent(node) }
  claim every node in improved { after.is_faster_at(node, before) }

  if improved.size > 0 {
    prove after.is_faster_at(improved[0], before)
    if after.parents == before.parents { same_edges_same_cost(before, after, network, improved[0]) }
  }
}
