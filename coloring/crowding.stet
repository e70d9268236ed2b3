// A lower bound on the number of rounds, for when a few nodes meet each other many times.
import ./board { Board }

// A round can't hold more of a group's own pairs than half the group's size, rounded down. So three
// nodes that each have 20 pairs with the other two need 30 rounds. This tries the busiest two nodes
// as the group, then the busiest three, and so on, and returns the most rounds that any needs.
pub fn rounds_needed(board: Board) -> Size {
  claim result <= board.pairs.size

  // The size of the first group that has each node, and then of the first that has each pair.
  var joins_at = List.filled(board.loads.size, 0)
  busiest_first =
    List.filled_by(board.loads.size, node => node).sorted_by(node => -board.loads[node])
  for rank, node in busiest_first { joins_at[node] = rank + 1 }
  group_sizes = board.pairs.map(pair => max(joins_at[pair.first], joins_at[pair.second])).sorted()

  var needed: Size = 0
  for earlier, size in group_sizes { needed = max(needed, (earlier + 1).ceil_div(size / 2)) }
  needed
}
