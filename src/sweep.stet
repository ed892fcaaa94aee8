// Raises the rate from one end of a range to the other, and keeps the tree the best one.
//
// Each edge that's outside the tree offers a second route to the node at its end. If that route is
// faster, there's a rate at which it breaks even, and the edge is scheduled for then. Nothing
// happens between those rates, so the sweep jumps from one to the next.
//
// When a node gets a faster route, the edges that leave it break even sooner, so they're scheduled
// again. Those that enter it break even later, which is found out when they come due.

part proofs/sweep

import ./cost { break_even }
import ./history { History }
import ./line { faster_gains }
import ./network { Link, Network, are_edges }
import ./rate { Interval, Rate, order_is_transitive, room_shrinks }
import ./schedule { Schedule }
import ./tree { Tree, mixes_are_best, same_edges_same_cost }

pub fn run(network: Network, range: Interval) -> History {
  claim result.range == range and result.is_right(network)

  var tree = Tree(network, range.low)
  var history = History(range, tree)
  var schedule = Schedule(network.links.size, range.high)
  spec var now = range.low
  for node, edges in network.outgoing {
    invariant every edge, link in network.links {
      link.from >= node or is_in_time(tree, link, schedule.due(edge))
    }

    reschedule(edit schedule, tree, network, edges)
  }

  while schedule.next_rate() is some(rate) {
    decreases now.room_above()

    // The tree is the best at the rate that the sweep has reached.
    invariant tree.adds_up(network) and tree.is_settled(network, now) and tree.has_room(network)

    // No edge can undercut it before that edge is due.
    invariant is_ahead(schedule, network, now, range.high)
    invariant misses_nothing(schedule, tree, network)

    // The history is right up to here, and ends with this tree.
    invariant history.is_right_so_far(network, now)
    invariant history.trees[history.trees.size - 1] == tree

    proof best_until_due(tree, network, schedule, now, rate)
    proof room_shrinks(now, rate)
    spec tree_before = tree
    spec schedule_before = schedule
    due = schedule.take_due(rate)
    improved = tree.settle(network, due, rate)
    proof is_breakpoint(tree_before, tree, network, improved, rate)
    prove history.can_mix_in(network, tree, improved, rate) by {
      mixes_are_best(tree_before, tree, network, improved, rate)
    }

    if not improved.is_empty() { history.add_stage(rate, tree, improved) }

    prove history.is_right_so_far(network, rate)
    spec now = rate
    prove is_ahead(schedule, network, now, range.high)
    prove every edge, link in network.links {
      if not due.has(edge) and not improved.has(link.from) {
        is_in_time(tree, link, schedule.due(edge))
      }
    } by {
      stays_in_time(tree_before, tree, link, rate, schedule_before.due(edge))
    }

    reschedule(edit schedule, tree, network, due)
    for at, node in improved {
      invariant every edge, link in network.links {
        improved[at..].has(link.from) or is_in_time(tree, link, schedule.due(edge))
      }

      reschedule(edit schedule, tree, network, network.outgoing[node])
    }
  }

  proof best_until_due(tree, network, schedule, now, range.high)
  history
}

// Brings forward each of the edges that would otherwise be looked at too late.
fn reschedule(edit schedule: Schedule, tree: Tree, network: Network, edges: [Size]) {
  proved require schedule.size() >= network.links.size, are_edges(edges, network.links.size)
  proved require tree.has_room(network), any now: Rate { tree.is_settled(network, now) }

  claim every edge, link in network.links {
    if edges.has(edge) or is_in_time(tree, link, (old schedule).due(edge)) {
      is_in_time(tree, link, schedule.due(edge))
    }
  }

  claim stays_ahead(old schedule, schedule, tree, network)

  for edge in edges {
    (faster, current) = tree.shortcut(network, edge) else continue
    if faster.is_cheaper(current, schedule.rate_of(edge)) {
      rate = break_even(faster, current)
      prove every now: Rate {
        if tree.is_settled(network, now) { now.is_below(rate) }
      } by {
        if rate.is_at_most(now) { faster_gains(faster.line(), current.line(), rate, now) }
      }

      schedule.set(edge, rate)
    }
  }
}
