// One change to a tree, and what claims need to say about a list of them.
import ./network { Network }
import ./rate { Rate }

// At this rate, the route to a node stops arriving by one edge, and starts arriving by another.
pub data Swap { rate: Rate, node: Int, old_edge: Int, new_edge: Int }

// The tree that's left when the swaps are made in order.
pub spec fn after_swaps(tree: [Int?], swaps: [Swap]) -> [Int?] {
  claim result.size == tree.size

  last = swaps.last() else return tree
  before = after_swaps(tree, swaps[..swaps.size - 1])
  if 0 <= last.node < before.size { before.with_item_at(last.node, last.new_edge) } else { before }
}

pub spec fn swaps_up_to(swaps: [Swap], rate: Rate) -> [Swap] {
  swaps.filter(swap => swap.rate.is_at_most(rate))
}

// Each swap replaces the edge that its node has by then with another. Their rates never fall, and
// no node is swapped twice at one rate.
pub spec fn are_in_turn(tree: [Int?], swaps: [Swap]) -> Bool {
  opaque

  every at, swap in swaps { can_follow(tree, swaps[..at], swap) }
}

pub spec fn can_follow(tree: [Int?], earlier: [Swap], swap: Swap) -> Bool {
  0 <= swap.node < tree.size
    and after_swaps(tree, earlier)[swap.node] == swap.old_edge
    and swap.new_edge != swap.old_edge
    and every other in earlier {
      other.rate.is_below(swap.rate) or (other.rate == swap.rate and other.node != swap.node)
    }
}

pub proof fn takes_its_turn(tree: [Int?], swaps: [Swap], swap: Swap) {
  require are_in_turn(tree, swaps), can_follow(tree, swaps, swap)

  claim are_in_turn(tree, swaps + [swap])
  claim after_swaps(tree, swaps + [swap])
    == after_swaps(tree, swaps).with_item_at(swap.node, swap.new_edge)
}

// Swaps at a higher rate don't count toward a lower one.
pub proof fn later_swaps_wait(earlier: [Swap], later: [Swap], rate: Rate) {
  require every swap in later { rate.is_below(swap.rate) }

  claim swaps_up_to(earlier + later, rate) == swaps_up_to(earlier, rate)
}

// The tree has the later one's edges at these nodes, and the earlier one's at the rest.
pub spec fn mix(earlier: [Int?], later: [Int?], nodes: [Int]) -> [Int?] {
  opaque

  claim result.size == earlier.size
  claim every node in 0..min(earlier.size, later.size) {
    result[node] == if nodes.has(node) { later[node] } else { earlier[node] }
  }

  range_list(0, earlier.size)
    .map(node => edge_of(if nodes.has(node) { later } else { earlier }, node))
}

spec fn edge_of(tree: [Int?], node: Int) -> Int? {
  if 0 <= node < tree.size { tree[node] } else { none }
}

// After each swap, the tree is a best one at that swap's rate.
pub spec fn leave_best_trees(network: Network, tree: [Int?], swaps: [Swap]) -> Bool {
  opaque

  every at, swap in swaps {
    network.is_best_tree(after_swaps(tree, swaps[..at + 1]), swap.rate)
  }
}
