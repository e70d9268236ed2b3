// A lower bound on the number of rounds, for when a few nodes meet each other many times.
import ./board { Board, NodeId, Pair, busiest_load_is_right, load_of }
import ./repeats { few_join_a_group, has_listings, joins_any }

// A round can't hold more of a group's own pairs than half the group's size, rounded down. So three
// nodes that each have 20 pairs with the other two need 30 rounds. This tries the busiest two nodes
// as the group, then the busiest three, and so on, and returns the most rounds that any needs.
pub fn rounds_needed(board: Board) -> Size {
  claim result <= board.pairs.size

  // It never asks for more than Vizing's bound.
  claim has_listings(board.pairs, result - board.busiest_load)

  // The size of the first group that has each node, and then of the first that has each pair.
  var joins_at = List.filled(board.loads.size, 0)
  nodes: List<NodeId> = List.filled_by(board.loads.size, node => node)
  prove every node in 0..board.loads.size { nodes[node] == node and nodes.has(node) }
  busiest_first = nodes.sorted_by(node => -board.loads[node])
  prove every node in 0..board.loads.size { busiest_first.has(node) }
  for rank, node in busiest_first {
    invariant joins_at.size == board.loads.size
    invariant every other in busiest_first[..rank] { is_ranked(busiest_first, joins_at, other) }

    joins_at[node] = rank + 1
  }

  prove every node in 0..board.loads.size { is_ranked(busiest_first, joins_at, node) }
  group_sizes = board.pairs.map(pair => max(joins_at[pair.first], joins_at[pair.second])).sorted()
  prove every size in group_sizes { 2 <= size <= busiest_first.size }

  var needed: Size = 0
  for earlier, size in group_sizes {
    invariant has_listings(board.pairs, needed - board.busiest_load)

    spec group = busiest_first[..size]
    prove earlier + 1 <= group_sizes.count(other => other <= size) by {
      count_join(group_sizes[..earlier + 1], group_sizes[earlier + 1..], other => other <= size)
    }

    prove group_sizes.count(other => other <= size)
      == board.pairs.count(pair => max(joins_at[pair.first], joins_at[pair.second]) <= size)
    prove every node in 0..board.loads.size {
      if joins_at[node] <= size { group.has(node) }
    } by {
      prove if joins_at[node] <= size { group[joins_at[node] - 1] == node }
    }

    prove earlier + 1 <= pairs_within(board.pairs, group)
    proof group_is_within_bound(board, group, (earlier + 1).ceil_div(size / 2))
    needed = max(needed, (earlier + 1).ceil_div(size / 2))
  }

  needed
}

spec fn is_ranked(order: [NodeId], joins_at: [Int], node: Int) -> Bool {
  joins_at.get(node) is some(size) and 1 <= size <= order.size and order[size - 1] == node
}

spec fn pairs_within(pairs: [Pair], group: [NodeId]) -> Int {
  pairs.count(pair => group.has(pair.first) and group.has(pair.second))
}

// How many times the group's members are named in the pairs.
spec fn mentions(pairs: [Pair], group: [NodeId]) -> Int {
  pairs.sum(pair => Int(group.has(pair.first)) + Int(group.has(pair.second)))
}

// Each of a group's own pairs names two members. The first member is named at most `times` for each
// of the rest, and each of those at most as often as the busiest node.
proof fn group_is_within_bound(board: Board, group: [NodeId], rounds: Int) {
  require group.size >= 2, (rounds - 1) * (group.size / 2) < pairs_within(board.pairs, group)
  claim has_listings(board.pairs, rounds - board.busiest_load)

  times = rounds - board.busiest_load - 1
  if not has_listings(board.pairs, times + 1) {
    rest = group[1..]
    few_join_a_group(board.pairs, group[0], rest, times)
    few_mention_a_group(board, rest)
    prove every node: NodeId { group.has(node) == (node == group[0] or rest.has(node)) }
    prove 2 * pairs_within(board.pairs, group)
      <= mentions(board.pairs, rest) + board.pairs.count(pair => joins_any(pair, group[0], rest))
    prove 2 * pairs_within(board.pairs, group) <= rest.size * (rounds - 1)
  }
}

proof fn few_mention_a_group(board: Board, group: [NodeId]) {
  decreases group.size
  claim mentions(board.pairs, group) <= group.size * board.busiest_load

  if group.size > 0 {
    few_mention_a_group(board, group[1..])
    prove every node: NodeId {
      group.has(node) == (node == group[0] or group[1..].has(node))
    }

    prove mentions(board.pairs, group)
      <= load_of(board.pairs, group[0]) + mentions(board.pairs, group[1..])
  }
}
