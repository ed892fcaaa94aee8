// One change to a tree, and what claims need to say about a list of them.
import ./rate { Rate }

// At this rate, the route to a node stops arriving by one edge, and starts arriving by another.
pub data Swap { rate: Rate, node: Int, old_edge: Int, new_edge: Int }

// The tree that's left when the swaps are made in order.
pub spec fn after_swaps(tree: [Int?], swaps: [Swap]) -> [Int?] {
  claim result.size == tree.size

  last = swaps.last() else return tree
  before = after_swaps(tree, swaps[..swaps.size - 1])
  if 0 <= last.node < before.size { before.with_item_at(last.node, last.new_edge) } else { before }
}

pub spec fn swaps_up_to(swaps: [Swap], rate: Rate) -> [Swap] {
  swaps.filter(swap => swap.rate.is_at_most(rate))
}

// Each swap replaces the edge that its node has by then with another. Their rates never fall, and
// no node is swapped twice at one rate.
pub spec fn are_in_turn(tree: [Int?], swaps: [Swap]) -> Bool {
  opaque

  every at, swap in swaps { can_follow(tree, swaps[..at], swap) }
}

pub spec fn can_follow(tree: [Int?], earlier: [Swap], swap: Swap) -> Bool {
  0 <= swap.node < tree.size
    and after_swaps(tree, earlier)[swap.node] == swap.old_edge
    and swap.new_edge != swap.old_edge
    and every other in earlier {
      other.rate.is_below(swap.rate) or (other.rate == swap.rate and other.node != swap.node)
    }
}

pub proof fn takes_its_turn(tree: [Int?], swaps: [Swap], swap: Swap) {
  require are_in_turn(tree, swaps), can_follow(tree, swaps, swap)

  claim are_in_turn(tree, swaps + [swap])
  claim after_swaps(tree, swaps + [swap])
    == after_swaps(tree, swaps).with_item_at(swap.node, swap.new_edge)

  prove (swaps + [swap])[..swaps.size] == swaps
  prove every at, each in swaps { can_follow(tree, (swaps + [swap])[..at], each) } by {
    prove (swaps + [swap])[..at] == swaps[..at]
  }
}

// Swaps at a higher rate don't count toward a lower one.
pub proof fn later_swaps_wait(earlier: [Swap], later: [Swap], rate: Rate) {
  require every swap in later { rate.is_below(swap.rate) }

  claim swaps_up_to(earlier + later, rate) == swaps_up_to(earlier, rate)
}
