// A lower bound on the number of rounds, for when a few nodes meet each other many times.
import ./board { Board, NodeId, Pair, load_of }
import ./repeats { few_join_a_group, has_listings, joins_any }

// A round can't hold more of a group's own pairs than half the group's size, rounded down. So three
// nodes that each have 20 pairs with the other two need 30 rounds. This tries groups of the busiest
// nodes, and groups around a node that has run out of room, and returns the most that any needs.
pub fn rounds_needed(board: Board, stuck: NodeId) -> Size {
  proved require stuck < board.node_count()
  claim result <= board.pairs.size

  // It never asks for more than Vizing's bound.
  claim has_listings(board.pairs, result - board.busiest_load())

  max(needed_by_best(board, board.loads.counts), needed_by_best(board, closeness(board, stuck)))
}

// Grows a group from one node, by always adding whoever has the most pairs with it. Returns a score
// for each node, which is higher the sooner it joined, and 0 if it never did.
fn closeness(board: Board, start: NodeId) -> List<Size> {
  proved require start < board.node_count()
  claim result.size == board.node_count()

  var partners = List.filled(board.node_count(), List<NodeId>())
  for pair in board.pairs {
    invariant every others in partners {
      every other in others { other < board.node_count() }
    }

    partners[pair.first].push(pair.second)
    partners[pair.second].push(pair.first)
  }

  // A node is queued again for each pair that it has with the group, so each pair is queued once.
  var scores: List<Size> = List.filled(board.node_count(), 0)
  var ties = List.filled(board.node_count(), 0)
  var queue = Heap<(Int, NodeId)>()
  queue.push((0, start), (a, b) => a > b)
  for score in reverse 1..board.pairs.size + 2 {
    invariant every entry in queue.items() { entry.1 < board.node_count() }

    (_, node) = queue.pop((a, b) => a > b) else break
    if scores[node] > 0 { continue }
    scores[node] = score
    for partner in partners[node] {
      invariant every count in ties { count + score <= queue.size + board.pairs.size + 2 }

      if scores[partner] > 0 { continue }
      ties[partner] += 1
      queue.push((ties[partner], partner), (a, b) => a > b)
    }
  }

  scores
}

// Tries the two nodes with the best scores as the group, then the best three, and so on.
fn needed_by_best(board: Board, scores: [Size]) -> Size {
  proved require scores.size == board.node_count()
  claim result <= board.pairs.size
  claim has_listings(board.pairs, result - board.busiest_load())

  // The size of the first group that has each node, and then of the first that has each pair.
  var joins_at = List.filled(board.node_count(), 0)
  nodes: List<NodeId> = List.filled_by(board.node_count(), node => node)
  prove every node in 0..board.node_count() { nodes[node] == node and nodes.has(node) }
  best_first = nodes.sorted_by(node => -scores[node])
  prove every node in 0..board.node_count() { best_first.has(node) }
  for rank, node in best_first {
    invariant joins_at.size == board.node_count()
    invariant every other in best_first[..rank] { is_ranked(best_first, joins_at, other) }

    joins_at[node] = rank + 1
  }

  prove every node in 0..board.node_count() { is_ranked(best_first, joins_at, node) }
  group_sizes = board.pairs.map(pair => max(joins_at[pair.first], joins_at[pair.second])).sorted()
  prove every size in group_sizes { 2 <= size <= best_first.size }

  var needed: Size = 0
  for earlier, size in group_sizes {
    invariant has_listings(board.pairs, needed - board.busiest_load())

    spec group = best_first[..size]
    prove earlier + 1 <= group_sizes.count(other => other <= size) by {
      count_join(group_sizes[..earlier + 1], group_sizes[earlier + 1..], other => other <= size)
    }

    prove group_sizes.count(other => other <= size)
      == board.pairs.count(pair => max(joins_at[pair.first], joins_at[pair.second]) <= size)
    prove every node in 0..board.node_count() {
      if joins_at[node] <= size { group.has(node) }
    } by {
      prove if joins_at[node] <= size { group[joins_at[node] - 1] == node }
    }

    prove earlier + 1 <= pairs_within(board.pairs, group)
    proof group_is_within_bound(board, group, (earlier + 1).ceil_div(size / 2))
    needed = max(needed, (earlier + 1).ceil_div(size / 2))
  }

  needed
}

spec fn is_ranked(order: [NodeId], joins_at: [Int], node: Int) -> Bool {
  joins_at.get(node) is some(size) and 1 <= size <= order.size and order[size - 1] == node
}

spec fn pairs_within(pairs: [Pair], group: [NodeId]) -> Int {
  pairs.count(pair => group.has(pair.first) and group.has(pair.second))
}

// How many times the group's members are named in the pairs.
spec fn mentions(pairs: [Pair], group: [NodeId]) -> Int {
  pairs.sum(pair => Int(group.has(pair.first)) + Int(group.has(pair.second)))
}

// Each of a group's own pairs names two members. The first member is named at most `times` for each
// of the rest, and each of those at most as often as the busiest node.
proof fn group_is_within_bound(board: Board, group: [NodeId], rounds: Int) {
  require group.size >= 2, (rounds - 1) * (group.size / 2) < pairs_within(board.pairs, group)
  claim has_listings(board.pairs, rounds - board.busiest_load())

  times = rounds - board.busiest_load() - 1
  if not has_listings(board.pairs, times + 1) {
    rest = group[1..]
    few_join_a_group(board.pairs, group[0], rest, times)
    few_mention_a_group(board, rest)
    prove every node: NodeId { group.has(node) == (node == group[0] or rest.has(node)) }
    prove 2 * pairs_within(board.pairs, group)
      <= mentions(board.pairs, rest) + board.pairs.count(pair => joins_any(pair, group[0], rest))

    // That's too few pairs to need this many rounds.
    prove 2 * pairs_within(board.pairs, group) <= rest.size * (rounds - 1)
  }
}

proof fn few_mention_a_group(board: Board, group: [NodeId]) {
  decreases group.size
  claim mentions(board.pairs, group) <= group.size * board.busiest_load()

  if group.size > 0 {
    few_mention_a_group(board, group[1..])
    prove every node: NodeId {
      group.has(node) == (node == group[0] or group[1..].has(node))
    }

    prove mentions(board.pairs, group)
      <= load_of(board.pairs, group[0]) + mentions(board.pairs, group[1..])
  }
}
