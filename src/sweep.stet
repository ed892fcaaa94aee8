// Raises the rate from one end of a range to the other, and keeps the tree the best one.
//
// Each edge that's outside the tree offers a second route to the node at its end. If that route is
// faster, there's a rate at which it breaks even, and the edge is scheduled for then. Nothing
// happens between those rates, so the sweep jumps from one to the next.
//
// When a node gets a faster route, the edges that leave it break even sooner, so they're scheduled
// again. Those that enter it break even later, which is found out when they come due.
import ./cost { break_even }
import ./history { History }
import ./network { Network }
import ./rate { Interval }
import ./schedule { Schedule }
import ./tree { Tree }

pub fn run(network: Network, range: Interval) -> History {
  var tree = Tree(network, range.low)
  var history = History(range, tree)
  var schedule = Schedule(network.links.size, range.high)
  for edges in network.outgoing { reschedule(edit schedule, tree, network, edges) }

  while schedule.next_rate() is some(rate) {
    due = schedule.take_due(rate)
    improved = tree.settle(network, due, rate)
    if not improved.is_empty() { history.add_stage(rate, tree, improved) }
    reschedule(edit schedule, tree, network, due)
    for node in improved {
      reschedule(edit schedule, tree, network, network.outgoing[node])
    }
  }

  history
}

// Brings forward each of the edges that would otherwise be looked at too late.
fn reschedule(edit schedule: Schedule, tree: Tree, network: Network, edges: [Size]) {
  for edge in edges {
    (faster, current) = tree.shortcut(network, edge) else continue
    if faster.is_cheaper(current, schedule.rate_of(edge)) {
      schedule.set(edge, break_even(faster, current))
    }
  }
}
